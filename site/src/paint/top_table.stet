// The people who stay put: the speaker, the couple and the band.
import browser
import math { pi, tau }
import ../rules/round { Round }
import ../rules/vector { Vector }
import ./brush { Brush, cream, gold, ink }
import ./figure { Face, Stance }
import ./wardrobe

pub fn speaker(brush: Brush, round: Round, seconds: F64) {
  (look, stance) = (wardrobe.of_speaker(round.speech), speaker_stance(round, seconds))
  brush.pen.scale(1.06, 1.06)
  figure.paint(brush, look, stance)
  if stance.face == :drenched {
    brush.line(ink, 5.0, [34.0, 4.0, 52.0, 0.0])
    brush.disc("#aab0c4", 55.0, -1.0, 6.0)
    return
  }

  hand = stance.left_hand + Vector { x: 5.0 - look.girth, y: figure.shoulder_y }
  if not is_mopping(round) {
    brush.box(cream, hand.x - 13.0, hand.y - 18.0, 22.0, 15.0, corner: 2.0)
  }

  brush.line(ink, 5.0, [look.girth + 1.0, -81.0, 15.0, -94.0])
  brush.disc("#aab0c4", 14.0, -97.0, 6.0)
  if round.speech == :encore { ukulele(brush) }
  if is_mopping(round) { towel(brush, hand, look.skin) }
}

fn is_mopping(round: Round) -> Bool { round.is_talking() and round.soaking.now > 0 }

fn speaker_stance(round: Round, seconds: F64) -> Stance {
  wetness = F64(round.soaking.now) / F64(round.speech.liters * 1000)
  if wetness >= 1.0 { return Stance { face: :drenched, wetness: 1.0 } }

  is_mouth_open = (seconds * 15.0).sin() + (seconds * 4.3).sin() > 0.0
  face: Face = if round.outcome() == :couple_wet {
    :alarmed
  } else if is_mouth_open {
    :talking
  } else {
    :happy
  }

  // The towel keeps to the side of the head, so that they can be seen to talk on.
  left_hand = if is_mopping(round) {
    Vector { x: (seconds * 11.0).cos() * 4.0 - 11.0, y: (seconds * 11.0).sin() * 11.0 - 32.0 }
  } else {
    Vector { x: -32.0, y: (seconds * 2.6).sin() * 22.0 - 6.0 }
  }

  gaze = Vector { x: (seconds * 0.7).sin() * 0.4 }
  Stance { face, gaze, wetness, left_hand, right_hand: Vector { x: 6.0, y: 4.0 } }
}

fn towel(brush: Brush, hand: Vector, skin: Str) {
  brush.box("#ffffff", hand.x - 13.0, hand.y - 14.0, 26.0, 46.0, corner: 7.0)
  for y in [10.0, 21.0] { brush.box("#ff7a1a", hand.x - 13.0, hand.y + y, 26.0, 6.0) }
  brush.disc(skin, hand.x - 5.0, hand.y - 2.0, 5.5)
}

fn ukulele(brush: Brush) {
  brush.line("#7a4420", 5.0, [0.0, -56.0, -34.0, -72.0])
  brush.oval("#f0a24e", 6.0, -53.0, 17.0, 12.0, turn: 0.45)
  brush.disc(ink, 3.0, -54.5, 4.0)
}

// While the speech goes on, their eyes slide toward the speaker.
fn newlywed(round: Round) -> Stance {
  match round.outcome() {
    :silenced => Stance { face: :happy }
    :couple_wet => Stance { face: :drenched }
    :unstopped => Stance { gaze: Vector { x: round.speech.position().x.sign() * 0.5 } }
  }
}

pub fn bride(brush: Brush, round: Round) {
  figure.paint(brush, wardrobe.bride, Stance {
    ..newlywed(round),
    right_hand: Vector { x: -8.0, y: 26.0 },
  })

  brush.disc("#3f9f6c", 0.0, -66.0, 12.0)
  for (x, y) in [(-7.0, -69.0), (6.0, -71.0), (0.0, -62.0)] { brush.disc("#ff7ab6", x, y, 6.0) }
}

// His umbrella is enough for the drizzle, but not for the awning.
pub fn groom(brush: Brush, round: Round) {
  brush.line(cream, 2.5, [-34.0, -78.0, -34.0, -178.0])
  figure.paint(brush, wardrobe.groom, Stance {
    ..newlywed(round),
    left_hand: Vector { x: -20.0, y: 4.0 },
  })

  if round.outcome() == :couple_wet {
    brush.shape("#ffffffa0", [
      -34.0, -152.0, -72.0, -192.0, -46.0, -182.0, -28.0, -200.0, 2.0, -184.0,
    ])
    return
  }

  brush.pen.begin_path()
  brush.pen.ellipse(-34, -150, 64, 24, 0, pi, tau)
  brush.pen.close_path()
  brush.fill("#ffffff40")
  brush.stroke("#ffffffc0", 2.0)
}

pub fn musician(brush: Brush, index: Int, seconds: F64) {
  brush.pen.rotate((seconds * 1.1 + F64(index) * 2.0).sin() * 0.03)
  figure.paint(brush, wardrobe.band[index], Stance { gaze: Vector { y: -0.6 } })
  if index == 0 { tuba(brush) } else { double_bass(brush) }
}

fn tuba(brush: Brush) {
  brush.ring("#e6b04a", 10.0, Vector { x: 6.0, y: -62.0 }, 16.0)
  brush.shape("#e6b04a", [17.0, -62.0, 28.0, -62.0, 56.0, -122.0, 20.0, -130.0])
  brush.oval(gold, 39.0, -127.0, 24.0, 10.0, turn: 0.25)
  brush.oval("#7a5018", 39.0, -127.0, 16.0, 5.5, turn: 0.25)
}

fn double_bass(brush: Brush) {
  brush.disc("#b8682e", -28.0, -30.0, 25.0)
  brush.disc("#b8682e", -28.0, -64.0, 19.0)
  brush.line(ink, 5.0, [-28.0, -28.0, -28.0, -146.0])
}
