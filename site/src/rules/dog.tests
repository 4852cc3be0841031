test "the dog stops at the edge of the deck" {
  var dog = Dog(Vector {})
  dog.run_to(Vector { x: 50.0 })
  for _ in 0..120 { dog.tick() }
  expect dog.position == Vector { x: reach } and dog.aim() == Vector { x: -1.0 }
}

test "a dog in the very middle still barks somewhere" {
  expect Dog(Vector {}).aim().length() == 1.0
}
