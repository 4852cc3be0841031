// The sheepdog, in centimeters from its paws.
import browser
import ../rules/round { Round }
import ../rules/vector { Vector }
import ./brush { Brush, gold, ink, pink }

const coat = "#17131f"
const white = "#fffaf2"

pub fn paint(brush: Brush, round: Round, seconds: F64) {
  dog = round.dog
  wag = (seconds * 16.0).sin()
  brush.pen.scale(1.12, 1.12)

  // A black dog on a dark floor would be easy to lose.
  brush.glow(gold, Vector { y: -34.0 }, 72.0, 0.42)
  if dog.is_sitting() {
    sitting(brush, wag)
    if round.pose() == :innocent { halo(brush) }
    return
  }

  // At rest, it faces the way that it would bark.
  facing = if dog.is_running() { dog.heading } else { dog.aim() }
  if facing.x < 0.0 { brush.pen.scale(-1, 1) }
  stride = if dog.is_running() { (F64(round.ticks) * 0.5).sin() } else { 0.0 }
  brush.pen.translate(0, -5.0 * stride.abs())
  body(brush, stride, wag)
  profile(brush, round.ticks_since_bark() is some(ticks) and ticks < 22)
}

fn body(brush: Brush, stride: F64, wag: F64) {
  for (hip, swing) in [(-20.0, 14.0), (-13.0, 9.0), (11.0, -9.0), (18.0, -14.0)] {
    paw = hip + stride * swing
    brush.line(if hip < 0.0 { coat } else { white }, 7.0, [hip, -26.0, paw, -4.0])
    brush.oval(white, paw + 1.5, -3.0, 5.5, 3.8)
  }

  tip = Vector { x: -47.0 + wag * 4.0, y: -51.0 - wag * 2.0 }
  brush.curve(coat, 10.0, [-24.0, -34.0, -44.0, -32.0, tip.x, tip.y])
  brush.disc(white, tip.x, tip.y, 6.0)
  brush.oval(coat, -2.0, -32.0, 28.0, 14.0)
  brush.oval(white, 17.0, -35.0, 12.0, 16.0, turn: 0.3)
  brush.line(pink, 4.0, [14.0, -47.0, 28.0, -39.0])
}

fn profile(brush: Brush, is_barking: Bool) {
  brush.pen.translate(28, -53)
  if is_barking { brush.pen.rotate(-0.35) }
  brush.oval("#ff7d9c", 15.0, 10.0, 4.0, 6.5, turn: -0.3)
  if is_barking { brush.oval(white, 11.0, 14.0, 12.0, 3.8, turn: 0.6) }
  brush.shape(coat, [-13.0, -4.0, -14.0, -24.0, 0.0, -12.0, 3.0, -24.0, 10.0, -7.0])
  brush.disc(coat, 0.0, 0.0, 14.0)
  brush.oval(white, 14.0, 3.5, 12.0, 6.5)
  brush.line(white, 4.0, [7.0, -11.0, 12.0, 0.0])
  brush.disc(ink, 25.0, 1.0, 3.8)
  brush.disc(white, 3.0, -3.0, 4.0)
  brush.disc(ink, 4.2, -3.0, 2.4)
}

fn sitting(brush: Brush, wag: F64) {
  brush.curve(coat, 10.0, [12.0, -8.0, 34.0, -6.0, 36.0 + wag * 4.0, -26.0])
  brush.disc(white, 36.0 + wag * 4.0, -26.0, 6.0)
  brush.oval(coat, 0.0, -12.0, 24.0, 13.0)
  brush.oval(coat, 0.0, -30.0, 17.0, 24.0)
  brush.oval(white, 0.0, -35.0, 11.0, 16.0)
  brush.line(pink, 4.0, [-10.0, -47.0, 0.0, -44.0, 10.0, -47.0])
  for side in [-1.0, 1.0] {
    brush.line(white, 7.0, [side * 6.0, -26.0, side * 6.0, -2.0])
    brush.oval(white, side * 20.0, -2.0, 6.5, 4.0)
  }

  // Nothing is as innocent as a head on one side.
  brush.pen.translate(0, -64)
  brush.pen.rotate(0.22)
  brush.shape(coat, [-18.0, -4.0, -20.0, -29.0, -3.0, -16.0])
  brush.oval(coat, 18.0, -9.0, 11.0, 6.5, turn: 0.8)
  brush.disc(coat, 0.0, 0.0, 18.0)
  brush.line(white, 4.5, [0.0, -16.0, 0.0, 4.0])
  brush.oval("#ff7d9c", 0.0, 17.0, 3.8, 5.5)
  brush.oval(white, 0.0, 9.0, 10.0, 7.5)
  brush.oval(ink, 0.0, 6.5, 4.2, 3.0)
  for x in [-8.5, 8.5] {
    brush.disc(white, x, -3.0, 5.6)
    brush.disc("#4a2814", x, -3.5, 4.4)
    brush.disc(white, x - 1.3, -5.2, 1.7)
  }
}

fn halo(brush: Brush) {
  brush.glow(gold, Vector { y: -36.0 }, 30.0, 0.6)
  brush.pen.scale(1, 0.35)
  brush.ring("#ffe873", 6.0, Vector { y: -104.0 }, 16.0)
}
