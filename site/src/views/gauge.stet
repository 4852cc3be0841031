// The awning from above, with its pool, the tilt and whoever is underneath. It's drawn in meters.
import ../game
import ../rules/pool
import ../rules/venue { awning_radius }

pub view Gauge() {
  live center = game.round.pool.center
  live pooled = game.round.water.pooled
  live speaker = game.round.speech.position()
  live downhill = (game.round.slope() * 60.0).at_most(awning_radius)
  live is_brimming = game.round.pool.is_brimming(@pooled)

  <figure class.brimming={@is_brimming}>
    <svg viewBox="-5.2 -5.2 10.4 10.4" role="img" aria-label="The awning, seen from above">
      <circle class="deck" r="5.15"/>
      <circle class="pool" cx={@center.x} cy={@center.y} r={pool.radius(@pooled)}/>
      <circle class="hem" r={awning_radius}/>
      <path class="cross" d="M -3.7 0 H 3.7 M 0 -3.7 V 3.7"/>
      <line class="tilt" x1="0" y1="0" x2={@downhill.x} y2={@downhill.y}/>
      <circle class="weight" cx={@downhill.x} cy={@downhill.y} r="0.32"/>
      <circle class="speaker" cx={@speaker.x} cy={@speaker.y} r="0.5"/>
      <path class="couple" d="M 0 5 L -0.55 4.4 A 0.3 0.3 0 0 1 0 4.1 A 0.3 0.3 0 0 1 0.55 4.4 Z"/>
      <circle class="dog" cx={game.round.dog.position.x} cy={game.round.dog.position.y} r="0.24"/>
    </svg>
    <figcaption>
      if not game.round.water.falling.is_empty() {
        "Pouring!"
      } else if @is_brimming {
        "On the brink!"
      } else if @downhill.length() > 1.0 {
        "Leaning"
      } else {
        "Level"
      }
    </figcaption>
  </figure>
}
