// The figures, the speech and the buttons round the edge of the window.
import icons { Icon }
import ../game
import ../paint/ribbon
import ../pointer
import ../rules/verdict { liters }
import ../sound
import ./gauge { Gauge }

pub view Hud() {
  live speech = game.round.speech
  live is_speaking = game.round.phase == :speaking
  live pooled = liters(game.round.water.pooled)
  live soaking = liters(game.round.soaking.now)
  live prospect = game.round.prospect()

  <header>
    <div class="plate">
      <small id="progress">
        "Speech {@speech.number()} of 5"
        if @is_speaking { " · {game.round.seconds_left()} s left" }
      </small>
      <h2>{@speech.speaker}</h2>
    </div>
    <dl class="plate">
      <div class.enough={@prospect is not none}>
        <dt>"In the awning"</dt>
        <dd id="pooled">"{@pooled} L"</dd>
        if @prospect is some(rosette) {
          <dd id="prospect" style.background-color={ribbon.color(rosette)}>{rosette.name}</dd>
        }
      </div>
      <div class.enough={@soaking >= @speech.liters}>
        <dt>"Soaking"</dt>
        <dd id="soaking">"{@soaking} " <small>"of {@speech.liters} L"</small></dd>
      </div>
    </dl>
  </header>
  <footer>
    <Gauge/>
    <Caption/>
    <div class="buttons">
      <IconButton aria-label="Sound" aria-pressed={sound.is_on} on.press={sound.toggle()}>
        <Icon name={if sound.is_on { icons.volume_2 } else { icons.volume_x }}/>
      </IconButton>
      <IconButton aria-label="Pause" on.press={game.pause()}><Icon name={icons.pause}/></IconButton>
      <button
        class="bark"
        class.sit={not @is_speaking}
        on.pointerdown={pointer.down_on_big_button(event)}
        on.click={pointer.click_big_button(event)}
      >
        if @is_speaking { "Bark!" } else if game.round.can_snap() { "Snap!" } else { "Sit!" }
      </button>
    </div>
  </footer>
}

// Works even while another finger is on the deck.
view IconButton(children: view(), on.press, ...button) {
  <button
    class="icon"
    on.pointerup={if pointer.does_lift_count(event) { on.press() }}
    on.click={if pointer.does_click_count(event) { on.press() }}
    ...
  >
    children()
  </button>
}

view Caption() {
  live line = game.round.line()

  <p id="caption" class.urgent={game.round.phase != :speaking} role="status">
    if game.round.phase != :speaking {
      <q>"Photograph in {game.round.seconds_left()}…"</q>
      <small>
        if game.round.has_snapped {
          "Good dog. Stay."
        } else if game.round.can_snap() {
          "Good dog. Press again for the photograph."
        } else {
          "Run to the gold circle, and sit!"
        }
      </small>
    } else {
      match game.round.outcome() {
        :silenced => <q>"And another thi—blblblblbl"</q>
        :couple_wet => <q>"NOT THE DRESS!"</q>
        :unstopped => {
          <q>{@line.words}</q>
          if game.round.cue() is some(cue) {
            <small>{cue.direction}</small>
          }
        }
      }
    }
  </p>
}
