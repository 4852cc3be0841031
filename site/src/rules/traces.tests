import ./water { Drop, Place }

fn splash(x: F64, place: Place) -> Splash {
  Splash { drop: Drop { milliliters: 100, position: Vector { x }, velocity: Vector {} }, place }
}

test "spray fades, but stains run together and stay" {
  var traces = Traces {}
  traces.tick([splash(4.0, :deck), splash(4.1, :speaker), splash(6.0, :harbor)])
  expect traces.sprays.size == 3
  for _ in 0..spray_ticks { traces.tick([]) }
  expect traces == Traces { stains: [Stain { position: Vector { x: 4.0 }, milliliters: 200 }] }
}
