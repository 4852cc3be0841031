// What's left in the awning after ten seconds on a slope.
fn left_after(milliliters: Size, slope: Vector) -> Size {
  var pool = Pool {}, left = milliliters
  for _ in 0..600 { left -= pool.slosh(slope, left) }
  left
}

test "a level awning keeps all its water" { expect left_after(500_000, Vector {}) == 500_000 }

test "a slope that a small pool rides out is too much for a big one" {
  expect left_after(80_000, Vector { x: 0.04 }) == 80_000
  expect left_after(450_000, Vector { x: 0.04 }) < dregs
}

test "a hard tilt sends the whole lot over the low side" {
  var pool = Pool {}
  for _ in 0..180 { _ = pool.slosh(Vector { x: -0.06, y: 0.08 }, 200_000) }
  expect pool.center.unit().distance_to(Vector { x: -0.6, y: 0.8 }) < 1e-6
  expect left_after(200_000, Vector { x: -0.06, y: 0.08 }) < dregs
}

// How much a level awning loses, once its pool has hit the hem at this speed.
fn lost_at(speed: F64) -> Int {
  var pool = Pool { center: Vector { x: 1.9 }, velocity: Vector { x: speed } }, lost = 0
  for _ in 0..300 { lost += pool.slosh(Vector {}, 200_000) }
  lost
}

test "a pool that brushes the hem loses nothing, and one that lingers loses a dribble" {
  expect lost_at(0.8) == 0
  expect 0 < lost_at(1.1) < 5000
}
