// How weight tilts the pontoon. It's added up in whole grams and millimeters, so that a balanced
// deck is exactly level, and the rules can be proved without any rounding.
import ./vector { Vector }

// The turning force that would give the deck a slope of 1, in gram millimeters.
const buoyancy = 22e9

pub data Load { grams: Size, x: Int, y: Int }

// A turning force in gram millimeters, which presses down the right side and the front.
pub data Torque { right: Int, front: Int }

pub fn load(grams: Size, place: Vector) -> Load {
  Load { grams, x: millimeters(place.x), y: millimeters(place.y) }
}

pub fn millimeters(meters: F64) -> Int {
  claim if meters.abs() <= 100.0 { (F64(result) - meters * 1000.0).abs() <= 0.501 }

  (meters * 1000.0).round().to_int_clamped()
}

pub fn torque(loads: [Load]) -> Torque {
  claim result.right == loads.sum(it => it.grams * it.x)
  claim result.front == loads.sum(it => it.grams * it.y)

  // A side never goes down unless something is on it.
  claim if loads.all(it => it.x <= 0) { result.right <= 0 }
  claim if loads.all(it => it.x >= 0) { result.right >= 0 }
  claim if loads.all(it => it.y <= 0) { result.front <= 0 }
  claim if loads.all(it => it.y >= 0) { result.front >= 0 }

  var right = 0, front = 0
  for each in loads {
    right += each.grams * each.x
    front += each.grams * each.y
  }

  Torque { right, front }
}

// Points downhill, and its length is how far the deck drops in each meter.
pub fn Torque.slope(self) -> Vector {
  claim identical(result.x, F64(@right) / 22e9) and identical(result.y, F64(@front) / 22e9)

  // The heavier side goes down, and a balanced deck is level.
  claim (result.x > 0.0) == (@right > 0) and (result.x < 0.0) == (@right < 0)
  claim (result.y > 0.0) == (@front > 0) and (result.y < 0.0) == (@front < 0)

  Vector { x: F64(@right), y: F64(@front) } / buoyancy
}

pub fn slope(loads: [Load]) -> Vector { torque(loads).slope() }
