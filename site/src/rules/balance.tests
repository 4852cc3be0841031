expect slope([]) == Vector {}

test "a child far out balances an adult near the middle" {
  child = load(25_000, Vector { x: -3.0, y: 1.5 })
  adult = load(75_000, Vector { x: 1.0, y: -0.5 })
  expect slope([child, adult]) == Vector {}
}

test "the deck goes down on the side where the weight is" {
  expect slope([load(220_000, Vector { x: 2.0, y: -1.0 })]) == Vector { x: 0.02, y: -0.01 }
}
