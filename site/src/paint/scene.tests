test "everyone is painted once, where they stand and not where they're heading" {
  var round = Round(:encore, 1)
  round.lead_dog(Vector { x: 4.0 })
  expect round.bark()
  actors = back_to_front(round)
  expect actors.size == 18
  expect actors.has((:dog, round.dog.position)) and actors.has((:speaker, round.speech.position()))
  expect actors.has((:bride, venue.bride)) and actors.has((:groom, venue.groom))
  for i, guest in round.crowd.guests { expect actors.has((:guest(i), guest.position)) }
  for i, place in venue.band { expect actors.has((:musician(i), place)) }
}
