const speaker = Body { place: :speaker, position: Vector { x: 4.0 }, radius: 0.5, height: 1.6 }
const dog = Body { place: :dog, position: Vector { x: 4.4 }, radius: 0.4, height: 0.6 }

// Drops a liter from above `x`, and waits for it to land.
fn pour_at(x: F64, slope: Vector = Vector {}) -> Tally {
  var water = Water()
  water.rain(1000)
  water.spill(1000, Vector { x }, Vector {})
  for _ in 0..fall_ticks { _ = water.fall(slope, [dog, speaker]) }
  water.landed
}

test "water lands on whatever is under it" {
  expect pour_at(3.6) == Tally { speaker: 1000 }
  expect pour_at(3.4) == Tally { deck: 1000 }
  expect pour_at(4.7) == Tally { dog: 1000 }
  expect pour_at(5.3) == Tally { harbor: 1000 }
}

test "someone tall shelters someone short" { expect pour_at(4.3) == Tally { speaker: 1000 } }

test "on a tilted deck, water lands further downhill" {
  expect pour_at(3.4, slope: Vector { x: 0.15 }) == Tally { speaker: 1000 }
  expect pour_at(3.6, slope: Vector { x: -0.15 }) == Tally { deck: 1000 }
}

test "the awning can't spill more than it holds" {
  var water = Water()
  water.rain(300)
  water.spill(1000, Vector {}, Vector {})
  water.spill(1000, Vector {}, Vector {})
  expect water.falling.map(drop => drop.milliliters) == [300]
}

test "a drop follows a parabola, and takes as long to fall 4.5 m as a real one would" {
  var water = Water()
  water.rain(1)
  water.spill(1, Vector { x: 1.0 }, Vector { x: 0.5 })
  for tick in 1..58 {
    expect water.fall(Vector { y: 0.1 }, []).is_empty()
    (drop, seconds) = (water.falling[0], F64(tick) / 60.0)
    expect drop.position.x.is_near(1.0 + 0.5 * seconds, 1e-9)
    expect drop.position.y.is_near(0.49 * seconds * seconds, 0.01)
    expect drop.height().is_near(4.5 - 4.9 * seconds * seconds, 0.1)
  }

  expect water.fall(Vector { y: 0.1 }, []).map(splash => splash.place) == [:deck]
}
