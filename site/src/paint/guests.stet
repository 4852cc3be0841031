// The guests, with their glances and their props.
import browser
import ../rules/guest { Guest, Kind }
import ../rules/round { Round }
import ../rules/vector { Vector }
import ./brush { Brush, cream, gold, ink }
import ./figure { Face, Stance, head_y }
import ./wardrobe

pub fn paint(brush: Brush, round: Round, index: Int) {
  guest = round.crowd.guests[index]
  beat = F64(round.ticks) + F64(index) * 9.0
  gaze = gaze_of(guest, round)
  pace = if guest.is_startled() { 0.42 } else { 0.24 }
  stride = if guest.errand is none or guest.kind == :granny { 0.0 } else { (beat * pace).sin() }
  stance = Stance { face: face_of(guest, round), gaze, stride }

  brush.pen.rotate(lean_of(guest, beat))
  size = if guest.kind == :child { 0.6 } else { 0.88 }
  brush.pen.scale(size, size)
  figure.paint(brush, wardrobe.of_guest(guest.kind, index), with_hands(guest, stance))
  prop(brush, guest.kind, gaze)
  if guest.glance is not none and guest.is_startled() {
    brush.write(gold, "900 44px sans-serif", "!", 0.0, -182.0)
  }
}

// Everyone leans to the side that they're about to go to. This is in radians, to the right.
fn lean_of(guest: Guest, beat: F64) -> F64 {
  if guest.glance is not none {
    return (guest.destination() - guest.position).unit().x * 0.11
  }

  if guest.kind == :vicar { (beat * 0.04).sin() * 0.09 } else { 0.0 }
}

fn gaze_of(guest: Guest, round: Round) -> Vector {
  if guest.kind == :uncle { return (round.dog.position - guest.position).unit() }
  if round.phase == :photographed { return Vector {} }
  ahead = (guest.destination() - guest.position).unit()
  if guest.glance is not none { return ahead * 1.25 }
  if guest.errand is not none { return ahead * 0.6 }
  if guest.kind == :teenager { return Vector { y: 0.9 } }
  (round.speech.position() - guest.position).unit() * 0.25
}

fn face_of(guest: Guest, round: Round) -> Face {
  match round.outcome() {
    :silenced => :happy
    :couple_wet => :alarmed
    :unstopped if guest.is_startled() or guest.glance is not none => :alarmed
    :unstopped => if guest.kind is :child | :granny | :vicar { :happy } else { :calm }
  }
}

fn with_hands(guest: Guest, stance: Stance) -> Stance {
  match guest.kind {
    :waiter | :vicar => Stance { ..stance, right_hand: Vector { x: 26.0, y: -14.0 } }
    :teenager => Stance { ..stance, right_hand: Vector { x: -6.0, y: 14.0 } }
    :uncle => if guest.glance is none { stance } else { stance.with_hands_up() }
    else => if guest.is_startled() { stance.with_hands_up() } else { stance }
  }
}

fn prop(brush: Brush, kind: Kind, gaze: Vector) {
  match kind {
    :uncle => brush.oval("#8d8496", gaze.x * 11.0, head_y + 9.5 + gaze.y * 4.0, 12.0, 4.0)
    :waiter => {
      brush.line("#cfd6e6", 4.0, [20.0, -107.0, 60.0, -107.0])
      for x in [31.0, 42.0, 53.0] { glass(brush, x, -109.0) }
    }
    :teenager => {
      brush.glow("#8fe3ff", Vector { y: -98.0 }, 34.0, 0.5)
      brush.box("#c9f3ff", -6.0, -88.0, 12.0, 18.0, corner: 2.0)
    }
    :granny => scooter(brush)
    :vicar => {
      brush.box(cream, -6.0, -93.0, 12.0, 6.0)
      glass(brush, 40.0, -101.0)
    }
    :aunt | :child => {}
  }
}

fn glass(brush: Brush, x: F64, y: F64) {
  brush.line(cream, 1.5, [x, y, x, y - 9.0])
  brush.box(gold, x - 3.5, y - 22.0, 7.0, 14.0, corner: 3.0)
}

fn scooter(brush: Brush) {
  for x in [-30.0, 30.0] { brush.oval(ink, x, -10.0, 8.0, 13.0) }
  brush.box("#e23b55", -32.0, -34.0, 64.0, 27.0, corner: 11.0)
  brush.box("#e23b55", -9.0, -66.0, 18.0, 40.0, corner: 6.0)
  brush.line("#cfd6e6", 5.0, [-24.0, -60.0, 0.0, -67.0, 24.0, -60.0])
  brush.disc(gold, 0.0, -27.0, 6.5)
}
