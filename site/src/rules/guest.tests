test "a guest glances for half a second, and then goes exactly there" (
  kind: Kind,
  is_hurried: Bool,
) {
  var guest = Guest(kind, Vector {})
  guest.consider(Vector { x: 1.0 }, is_hurried: is_hurried)
  for _ in 0..30 { guest.tick() }
  expect guest.position == Vector {}
  for _ in 0..120 { guest.tick() }
  expect guest.position == Vector { x: 1.0 } and guest.is_idle()
}

test "a change of mind needs a glance of its own" {
  var guest = Guest(:aunt, Vector {})
  guest.consider(Vector { x: 3.0 })
  for _ in 0..40 { guest.tick() }
  guest.consider(Vector { y: 3.0 })
  for _ in 0..30 { guest.tick() }
  expect guest.position.y == 0.0
  for _ in 0..5 { guest.tick() }
  expect guest.position.y > 0.0
}

test "nobody heads off the dance floor" {
  var guest = Guest(:uncle, Vector {})
  guest.consider(Vector { y: -20.0 })
  expect guest.destination() == Vector { y: -floor_radius }
}

// The claims take a step's geometry on trust, so this measures it without Vector's help.
test "a step is straight at the goal, and as long as a tick at the guest's own speed" (
  kind: Kind,
  is_hurried: Bool,
  degrees: u16,
) {
  (east, south) = (F64(degrees).to_radians().sin(), F64(degrees).to_radians().cos())
  var guest = Guest(kind, Vector { x: 1.0, y: -0.5 })
  guest.consider(Vector { x: 1.0 + 2.0 * east, y: -0.5 + 2.0 * south }, is_hurried: is_hurried)
  for _ in 0..32 { guest.tick() }
  meters = (if is_hurried { kind.run } else { kind.walk }) / 60.0
  expect guest.position.x.is_near(1.0 + meters * east, 1e-9)
  expect guest.position.y.is_near(-0.5 + meters * south, 1e-9)
}
