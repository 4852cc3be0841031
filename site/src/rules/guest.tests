test "a guest glances for half a second, and then goes exactly there" (
  kind: Kind,
  is_hurried: Bool,
) {
  var guest = Guest(kind, Vector {})
  guest.consider(Vector { x: 1.0 }, is_hurried: is_hurried)
  for _ in 0..30 { guest.tick() }
  expect guest.position == Vector {}
  for _ in 0..120 { guest.tick() }
  expect guest.position == Vector { x: 1.0 } and guest.is_idle()
}

test "a change of mind needs a glance of its own" {
  var guest = Guest(:aunt, Vector {})
  guest.consider(Vector { x: 3.0 })
  for _ in 0..40 { guest.tick() }
  guest.consider(Vector { y: 3.0 })
  for _ in 0..30 { guest.tick() }
  expect guest.position.y == 0.0
  for _ in 0..5 { guest.tick() }
  expect guest.position.y > 0.0
}

test "nobody heads off the dance floor" {
  var guest = Guest(:uncle, Vector {})
  guest.consider(Vector { y: -20.0 })
  expect guest.destination() == Vector { y: -floor_radius }
}
