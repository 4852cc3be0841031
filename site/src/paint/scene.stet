// Paints the whole reception, from the back to the front.
import browser
import ../rules/round { Round }
import ../rules/vector { Vector }
import ../rules/venue
import ./awning
import ./brush { Brush }
import ./camera { Camera }
import ./collie
import ./deluge
import ./guests
import ./markings
import ./pontoon
import ./top_table
import ./waterfront

// The parts that only need painting again when the framing changes.
pub type Scenery { town: HTMLCanvasElement, deck: HTMLCanvasElement }

pub fn Scenery.new(framing: Camera, pixel_ratio: F64) -> Scenery {
  Scenery {
    town: waterfront.town(framing, pixel_ratio),
    deck: pontoon.surface(framing.scale * pixel_ratio),
  }
}

pub fn paint(brush: Brush, framing: Camera, scenery: Scenery, round: Round, seconds: F64) {
  camera = Camera { ..framing, slope: round.slope() }
  waterfront.paint(brush, camera, scenery.town, seconds)
  if round.is_talking() { waterfront.rain(brush, camera, seconds) }
  pontoon.paint(brush, camera, scenery.deck, seconds)
  camera.flat(brush, 0.0, () => deluge.stains(brush, round.traces.stains))
  camera.flat(brush, 0.0, () => markings.on_deck(brush, round, seconds))
  awning.rigging(brush, camera, round.pool)
  deluge.falling(brush, camera, round.water.falling.filter(drop => drop.position.y < 0.0))
  everyone(brush, camera, round, seconds)
  awning.paint(brush, camera, round.pool, round.water.pooled, seconds)
  deluge.falling(brush, camera, round.water.falling.filter(drop => drop.position.y >= 0.0))
  deluge.sprays(brush, camera, round.traces.sprays)
  markings.over_dog(brush, camera, round)
}

type Actor = guest(Int) | musician(Int) | speaker | bride | groom | dog

fn back_to_front(round: Round) -> List<(Actor, Vector)> {
  var actors: List<(Actor, Vector)> = [
    (:speaker, round.speech.position()),
    (:groom, venue.groom),
    (:bride, venue.bride),
    (:dog, round.dog.position),
  ]

  for i, guest in round.crowd.guests { actors.push((:guest(i), guest.position)) }
  for i, place in venue.band { actors.push((:musician(i), place)) }
  actors.sorted_by(((_, place)) => place.y)
}

fn everyone(brush: Brush, camera: Camera, round: Round, seconds: F64) {
  actors = back_to_front(round)
  camera.flat(brush, 0.0, () => {
    for (_, place) in actors { brush.disc("#0d082448", place.x, place.y, 0.33) }
  })

  for (actor, place) in actors {
    camera.standing(brush, place, () => match actor {
      :guest(index) => guests.paint(brush, round, index)
      :musician(index) => top_table.musician(brush, index, seconds)
      :speaker => top_table.speaker(brush, round, seconds)
      :bride => top_table.bride(brush, round)
      :groom => top_table.groom(brush, round)
      :dog => collie.paint(brush, round, seconds)
    })
  }
}
