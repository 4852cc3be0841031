// Turns places on the tilting deck into pixels, and back.
import browser
import ../rules/vector { Vector }
import ./brush { Brush }

// `origin` is the pixel at the middle of the deck, and `scale` is the pixels in a meter. `stretch`
// makes everything taller, to use the room on an upright phone. `elevation` is below 1 for a view
// from nearer the water.
pub data Camera {
  size: Vector,
  origin: Vector,
  scale: F64,
  stretch: F64 = 1.0,
  elevation: F64 = 1.0,
  slope: Vector = Vector {},
}

// Fits the whole reception into a window of this size, above the caption.
pub fn fitting(size: Vector) -> Camera {
  room = max(size.y - footer_height(size.x), size.y / 2.0)
  scale = min(size.x / 10.9, min(size.y / 9.8, room / 8.75))
  stretch = (min(size.y / 14.0, room / 10.5) / scale).clamp(1.0, 1.35)
  upright = scale * stretch
  origin = Vector { x: size.x / 2.0, y: min(size.y / 2.0 + 1.25 * upright, room - 2.6 * upright) }
  Camera { size, origin, scale, stretch }
}

// How many pixels up the window the longest caption reaches, as views/hud.css lays it out.
fn footer_height(width: F64) -> F64 {
  if width <= 560.0 { 216.0 } else if width <= 700.0 { 104.0 } else { 84.0 }
}

// The pixels in an upright meter.
pub fn Camera.upright(self) -> F64 { @scale * @stretch }

// The deck is seen from in front and above, which flattens it. The awning is nearer to eye level,
// so it's flatter still.
fn Camera.squash(self, height: F64) -> F64 { (0.43 - 0.026 * height) * @elevation }

pub fn Camera.at(self, place: Vector, height: F64 = 0.0) -> Vector {
  // Pitch is shown at half its size, or a backward tilt would turn the awning edge on.
  lean = Vector { x: @slope.x, y: @slope.y * 0.5 }
  ground = place + lean * height
  rise = height - lean.dot(place)
  @origin + Vector { x: ground.x * @scale, y: (ground.y * @squash(height) - rise) * @upright() }
}

// The place on the deck that's shown at `pixel`.
pub fn Camera.place_at(self, pixel: Vector) -> Vector {
  x = (pixel.x - @origin.x) / @scale
  middle = @at(Vector { x }).y
  Vector { x, y: (pixel.y - middle) / (@at(Vector { x, y: 1.0 }).y - middle) }
}

// Has `paint` work in meters, on a plane that's `height` above the deck.
pub fn Camera.flat(self, brush: Brush, height: F64, paint: fn()) {
  middle = @at(Vector {}, height: height)
  right = @at(Vector { x: 1.0 }, height: height) - middle
  front = @at(Vector { y: 1.0 }, height: height) - middle
  brush.layer(() => {
    brush.pen.transform(right.x, right.y, front.x, front.y, middle.x, middle.y)
    paint()
  })
}

// Has `paint` work in centimeters, for a figure whose feet are at `place`. Up is negative.
pub fn Camera.standing(self, brush: Brush, place: Vector, paint: fn()) {
  feet = @at(place)
  zoom = @upright() / 100.0 * (1.0 + 0.018 * place.y)
  brush.layer(() => {
    brush.pen.translate(feet.x, feet.y)
    brush.pen.rotate(@slope.x / @stretch)
    brush.pen.scale(zoom, zoom)
    paint()
  })
}

test "a pixel leads back to the place that it shows" (x: i8, y: i8, roll: i8, pitch: i8) {
  slope = Vector { x: F64(roll), y: F64(pitch) } / 400.0
  camera = Camera { ..fitting(Vector { x: 390.0, y: 800.0 }), slope }
  place = Vector { x: F64(x), y: F64(y) } / 25.0
  expect camera.place_at(camera.at(place)).distance_to(place) < 1e-6
}
