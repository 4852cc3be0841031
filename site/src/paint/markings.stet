// The lines on the deck that show what's about to happen.
import browser
import ../rules/guest { Guest, glance_ticks }
import ../rules/round { Round, mark_radius }
import ../rules/vector { Vector }
import ../rules/venue { drip_line, speaker_radius }
import ./brush { Brush, cream, faded, gold, green, red }
import ./camera { Camera }

// These are painted under everyone's feet, in meters.
pub fn on_deck(brush: Brush, round: Round, seconds: F64) {
  claim if round.phase != :photographed {
    every each in round.crowd.guests { glance(guest: each) called }
  }

  match round.phase {
    :speaking => aim(brush, round)
    :posing(_) => mark(brush, round.mark(), seconds)
    :photographed => return
  }

  for guest in round.crowd.guests { glance(brush, guest) }
  if round.ticks_since_bark() is some(ticks) and ticks < 30 {
    spread = F64(ticks) / 30.0
    for reach in [3.0, 5.0] {
      brush.ring(faded(cream, 0.7 * (1.0 - spread)), 0.1, round.dog.position, spread * reach)
    }
  }
}

// The dotted line shows where a bark would send everyone.
fn aim(brush: Brush, round: Round) {
  (from, to, target) = (round.dog.position, round.dog.aim() * drip_line, round.speech.position())
  color = match round.aim() {
    :at_couple => faded(red, 1.0)
    :at_speaker => faded(green, 1.0)
    :elsewhere => faded(cream, 0.4)
  }

  brush.glow(green, target, 1.2, if round.aim() == :at_speaker { 0.7 } else { 0.3 })
  brush.ring(green, 0.06, target, speaker_radius)
  brush.layer(() => {
    brush.pen.set_line_dash([0.02, 0.3])
    brush.line(color, 0.1, [to.x, to.y, from.x, from.y])
  })

  if round.aim() == :at_couple {
    cross(brush, color, to * 1.1)
  } else {
    arrowhead(brush, color, to * 1.13, to.unit())
  }
}

fn mark(brush: Brush, place: Vector, seconds: F64) {
  brush.glow(gold, place, 1.5, 0.8)
  brush.ring(gold, 0.08, place, mark_radius * (0.9 + 0.08 * (seconds * 7.0).sin()))
}

// The arrow grows for as long as the glance lasts, and the guest sets off once it's whole.
fn glance(brush: Brush, guest: Guest) {
  claim (arrowhead called) == (guest.glance is not none)

  look = guest.glance else return
  (from, way) = (guest.position, look.errand.goal - guest.position)
  tip = from + way * (0.55 + 0.45 * F64(look.ticks) / F64(glance_ticks))
  brush.line(faded(gold, 0.6), 0.08, [from.x, from.y, tip.x, tip.y])
  arrowhead(brush, gold, tip + way.unit() * 0.2, way.unit())
}

fn arrowhead(brush: Brush, color: Str, tip: Vector, ahead: Vector) {
  (base, side) = (tip - ahead * 0.36, ahead.quarter_turn() * 0.2)
  brush.shape(color, [
    tip.x,
    tip.y,
    base.x + side.x,
    base.y + side.y,
    base.x - side.x,
    base.y - side.y,
  ])
}

fn cross(brush: Brush, color: Str, middle: Vector) {
  for arm in [Vector { x: 0.22, y: 0.28 }, Vector { x: -0.22, y: 0.28 }] {
    (from, to) = (middle - arm, middle + arm)
    brush.line(color, 0.12, [from.x, from.y, to.x, to.y])
  }
}

// This is painted over everyone, so that the dog can be found in a crowd.
pub fn over_dog(brush: Brush, camera: Camera, round: Round) {
  if round.phase == :photographed or round.dog.is_sitting() { return }
  camera.standing(brush, round.dog.position, () => {
    if round.ticks_since_bark() is some(ticks) and ticks < 36 {
      brush.write(gold, "italic 900 40px sans-serif", "WOOF!", 0.0, -110.0 - F64(ticks))
    } else {
      brush.shape(green, [-9.0, -108.0, 9.0, -108.0, 0.0, -94.0])
    }
  })
}
