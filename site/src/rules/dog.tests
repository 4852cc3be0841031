fn Dog.run_for_a_while(edit self) {
  for _ in 0..120 { @tick() }
}

test "the dog stops at the edge of the deck" {
  var dog = Dog(Vector {})
  dog.lead_to(Vector { x: 50.0 })
  dog.run_for_a_while()
  expect dog.position == Vector { x: reach } and dog.aim() == Vector { x: -1.0 }
}

test "a dog in the very middle still barks somewhere" {
  expect Dog(Vector {}).aim().length() == 1.0
}

test "a dog that's told to sit gets there first, and stays until it's really led away" {
  var dog = Dog { position: Vector {}, goal: Vector { x: 2.0 }, is_told_to_sit: true }
  expect not dog.is_sitting()
  dog.run_for_a_while()
  dog.lead_to(Vector { x: 2.3 })
  expect dog.is_sitting()
  dog.lead_to(Vector {})
  dog.run_for_a_while()
  expect not dog.is_sitting()
}

test "a dog that was sat down by a click beyond the edge stays for a twitch of the mouse" {
  var dog = Dog(Vector {})
  dog.lead_to(Vector { x: 2.0, y: 5.9 })
  dog.is_told_to_sit = true
  dog.run_for_a_while()
  dog.lead_to(Vector { x: 2.02, y: 5.9 })
  expect dog.is_sitting()
}

test "wherever the dog was told to sit, a small tug moves it only if it's firm" (
  x: i8,
  y: i8,
  tug: (i8, i8),
  is_firm: Bool,
) {
  pointer = Vector { x: F64(x), y: F64(y) } / 12.0
  var dog = Dog(Vector {})
  dog.lead_to(pointer)
  dog.is_told_to_sit = true
  dog.run_for_a_while()
  dog.lead_to(pointer + Vector { x: F64(tug.0), y: F64(tug.1) } / 200.0, is_firm: is_firm)
  expect dog.is_sitting() == not is_firm
}
