const speaker = Body { place: :speaker, position: Vector { x: 4.0 }, radius: 0.5, height: 1.6 }
const dog = Body { place: :dog, position: Vector { x: 4.4 }, radius: 0.4, height: 0.6 }

// Drops a liter from above `x`, and waits for it to land.
fn pour_at(x: F64, slope: Vector = Vector {}) -> Tally {
  var water = Water()
  water.rain(1000)
  water.spill(1000, Vector { x }, Vector {})
  for _ in 0..fall_ticks { _ = water.fall(slope, [dog, speaker]) }
  water.landed
}

test "water lands on whatever is under it" {
  expect pour_at(3.6) == Tally { speaker: 1000 }
  expect pour_at(3.4) == Tally { deck: 1000 }
  expect pour_at(4.7) == Tally { dog: 1000 }
  expect pour_at(5.3) == Tally { harbor: 1000 }
}

test "someone tall shelters someone short" { expect pour_at(4.3) == Tally { speaker: 1000 } }

test "on a tilted deck, water lands further downhill" {
  expect pour_at(3.4, slope: Vector { x: 0.15 }) == Tally { speaker: 1000 }
  expect pour_at(3.6, slope: Vector { x: -0.15 }) == Tally { deck: 1000 }
}

test "the awning can't spill more than it holds" {
  var water = Water()
  water.rain(300)
  water.spill(1000, Vector {}, Vector {})
  water.spill(1000, Vector {}, Vector {})
  expect water.falling.map(drop => drop.milliliters) == [300]
}
