// One cartoon person, in centimeters from their feet.
import browser
import math { pi, tau }
import ../rules/vector { Vector }
import ./brush { Brush, cream, ink }

pub type Outfit = suit | dress | gown
pub type Hair = short | quiff | bald | curls | long | bun | hat | veil
pub type Face = calm | happy | alarmed | talking | drenched

pub data Look {
  outfit: Outfit,
  cloth: Text,
  trim: Text,
  skin: Text,
  hair: Hair,
  hair_color: Text,
  girth: F64,
}

// `gaze` is a direction on the deck, and `stride` swings from -1 to 1 as they walk. The hands are
// measured from their shoulders. `wetness` runs from 0 for dry to 1 for wet through.
pub data Stance {
  face: Face = :calm,
  gaze: Vector = Vector {},
  stride: F64 = 0.0,
  wetness: F64 = 0.0,
  left_hand: Vector = Vector { x: -7.0, y: 32.0 },
  right_hand: Vector = Vector { x: 7.0, y: 32.0 },
}

pub const head_y: F64 = -116.0
pub const shoulder_y: F64 = -86.0

pub fn Stance.with_hands_up(self) -> Stance {
  Stance {
    ..self,
    left_hand: Vector { x: -19.0, y: -24.0 },
    right_hand: Vector { x: 19.0, y: -24.0 },
  }
}

pub fn paint(brush: Brush, look: Look, stance: Stance) {
  for side in [-1.0, 1.0] { leg(brush, look, side, stance.stride * side) }
  brush.layer(() => {
    brush.pen.translate(0, -4.0 * stance.stride.abs())
    brush.layer(() => {
      brush.pen.translate(stance.gaze.x * 3.0, head_y)
      hair_behind(brush, look)
    })

    arm(brush, look, -1.0, stance.left_hand)
    torso(brush, look)
    if stance.wetness > 0.0 { wet_patch(brush, look, stance.wetness) }
    brush.layer(() => head(brush, look, stance))
    arm(brush, look, 1.0, stance.right_hand)
  })
}

fn leg(brush: Brush, look: Look, side: F64, swing: F64) {
  (x, y) = (side * 8.0 + swing * 5.0, -4.0 - max(swing, 0.0) * 9.0)
  (color, width) = if look.outfit == :suit { (look.cloth, 12.0) } else { (look.skin, 7.0) }
  brush.line(color, width, [side * 8.0, -45.0, x, y - 3.0])
  brush.oval(ink, x + side * 2.0, y + 1.0, 8.5, 4.5)
}

fn arm(brush: Brush, look: Look, side: F64, reach: Vector) {
  shoulder = Vector { x: side * (look.girth - 5.0), y: shoulder_y }
  hand = shoulder + reach
  elbow = (shoulder + hand) / 2.0 + Vector { x: side * 8.0, y: 7.0 }
  (color, width) = if look.outfit == :suit { (look.cloth, 10.0) } else { (look.skin, 7.0) }
  brush.curve(color, width, [shoulder.x, shoulder.y, elbow.x, elbow.y, hand.x, hand.y])
  brush.disc(look.skin, hand.x, hand.y, 5.5)
}

fn torso(brush: Brush, look: Look) {
  girth = look.girth
  if look.outfit == :suit {
    brush.box(look.cloth, -girth, -97.0, girth * 2.0, 60.0, corner: girth * 0.75)
    brush.shape(cream, [-9.0, -96.0, 9.0, -96.0, 0.0, -62.0])
    brush.shape(look.trim, [0.0, -95.0, 4.0, -74.0, 0.0, -66.0, -4.0, -74.0])
    return
  }

  (flare, hem) = if look.outfit == :gown { (girth + 21.0, -3.0) } else { (girth + 9.0, -29.0) }
  brush.box(look.cloth, 2.0 - girth, -96.0, girth * 2.0 - 4.0, 42.0, corner: 13.0)
  brush.shape(look.cloth, [4.0 - girth, -68.0, girth - 4.0, -68.0, flare, hem, -flare, hem])
  brush.oval(look.cloth, 0.0, hem, flare, 7.0)
  brush.line(look.trim, 5.0, [5.0 - girth, -66.0, girth - 5.0, -66.0])
}

// It spreads down from the shoulders, and drips from its lower edge.
fn wet_patch(brush: Brush, look: Look, wetness: F64) {
  depth = 60.0 * wetness.sqrt()
  brush.box("#0a185890", -look.girth, -97.0, look.girth * 2.0, depth, corner: look.girth * 0.75)
  for i in 0..(wetness * 7.0).ceil().to_int_clamped(0, 7) {
    x = look.girth * (F64(i * 3 % 7) / 3.5 - 0.85)
    brush.oval("#b5f0ff", x, depth - 95.0 + F64(i % 3) * 9.0, 2.4, 4.4)
  }
}

// The whole head turns and tips with a glance, so that it can be read from across the room.
fn head(brush: Brush, look: Look, stance: Stance) {
  brush.pen.translate(stance.gaze.x * 5.0, head_y)
  brush.pen.rotate(stance.gaze.x * 0.14)
  brush.disc(look.skin, 0.0, 0.0, 23.0)
  if stance.face == :drenched or stance.wetness >= 0.5 {
    wet_hair(brush, look)
  } else {
    hair_on_top(brush, look)
  }

  brush.pen.translate(stance.gaze.x * 7.0, stance.gaze.y * 4.0)
  for side in [-1.0, 1.0] { eye(brush, look, stance, side * 8.5) }
  mouth(brush, stance.face)
}

fn eye(brush: Brush, look: Look, stance: Stance, x: F64) {
  size = if stance.face == :alarmed { 8.2 } else { 6.6 }
  brush.oval("#ff5f7a40", x * 1.5, 9.0, 4.5, 3.0)
  brush.disc("#ffffff", x, 0.0, size)
  brush.disc(ink, x + stance.gaze.x * 3.6, stance.gaze.y * 3.4, 3.2)
  if stance.face == :drenched {
    brush.box(look.skin, x - 7.0, -7.0, 14.0, 6.0)
    brush.line(ink, 1.6, [x - 6.5, -1.0, x + 6.5, -1.0])
  }
}

fn mouth(brush: Brush, face: Face) {
  match face {
    :calm => brush.line(ink, 1.8, [-3.5, 13.0, 3.5, 13.0])
    :happy => brush.curve(ink, 2.0, [-6.5, 11.0, 0.0, 19.0, 6.5, 11.0])
    :alarmed => brush.oval("#5a1630", 0.0, 14.5, 3.6, 4.6)
    :talking => brush.oval("#5a1630", 0.0, 13.5, 7.0, 5.5)
    :drenched => brush.curve(ink, 2.0, [-7.0, 16.0, 0.0, 9.0, 7.0, 16.0])
  }
}

fn hair_behind(brush: Brush, look: Look) {
  color = look.hair_color
  match look.hair {
    :curls | :hat => {
      for (x, y) in [
        (-21.0, 5.0), (21.0, 5.0), (-19.0, -11.0), (19.0, -11.0), (-8.0, -20.0), (8.0, -20.0),
      ] {
        brush.disc(color, x, y, 10.0)
      }
    }
    :long => brush.box(color, -27.0, -25.0, 54.0, 62.0, corner: 22.0)
    :bun => brush.disc(color, 0.0, -28.0, 11.0)
    :veil => {
      brush.shape("#ffffff90", [-17.0, -24.0, 17.0, -24.0, 40.0, 70.0, -44.0, 70.0])
      brush.box(color, -26.0, -25.0, 52.0, 54.0, corner: 22.0)
    }
    :bald => brush.oval(color, 0.0, -2.0, 28.0, 10.0)
    :short | :quiff => {}
  }
}

fn hair_on_top(brush: Brush, look: Look) {
  if look.hair == :bald { return }
  brush.pen.begin_path()
  brush.pen.arc(0, 0, 24.5, pi, tau)
  brush.pen.quadratic_curve_to(6, -25, -24.5, 0)
  brush.fill(look.hair_color)

  match look.hair {
    :quiff => brush.oval(look.hair_color, 6.0, -25.0, 20.0, 10.0, turn: -0.35)
    :hat => {
      brush.curve(look.trim, 5.0, [8.0, -28.0, 16.0, -54.0, 31.0, -46.0])
      brush.box(look.cloth, -17.0, -37.0, 32.0, 20.0, corner: 9.0)
      brush.oval(look.cloth, 0.0, -19.0, 36.0, 7.5, turn: -0.1)
      brush.line(look.trim, 4.0, [-15.0, -24.0, 13.0, -26.5])
    }
    :veil => {
      for x in [-16.0, -8.0, 0.0, 8.0, 16.0] { brush.disc(cream, x, x.abs() * 0.4 - 24.0, 4.4) }
    }
    else => {}
  }
}

fn wet_hair(brush: Brush, look: Look) {
  if look.hair != :bald {
    brush.oval(look.hair_color, 0.0, -17.0, 19.0, 8.0)
    for x in [-23.0, -14.0, -5.0, 5.0, 14.0, 23.0] {
      end = if x.abs() > 20.0 { 10.0 } else { -9.0 }
      brush.curve(look.hair_color, 6.0, [x * 0.5, -21.0, x, -19.0, x, end])
    }
  }

  for (x, y) in [
    (-24.0, 22.0), (24.0, 27.0), (-9.0, 40.0), (8.0, 58.0), (-13.0, 72.0), (-8.0, -18.0),
  ] {
    brush.oval("#b5f0ff", x, y, 2.4, 4.4)
  }
}
