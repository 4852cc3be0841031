// The slope of the deck.
import ../round { Round }
import ../speeches { Speech }
import ../vector { bearing }
import ../venue

test "at every tick, the tilt is what the people and the water add up to" (speech: Speech) {
  var round = Round(speech, 7)
  for tick in 0..1500 {
    round.lead_dog(bearing(F64(tick)) * 2.5)
    if tick == 1000 { expect round.bark() }
    round.tick()

    var kilogram_meters = (venue.bride + venue.groom) * 70.0 + speech.position() * 80.0
    kilogram_meters += (venue.band[0] + venue.band[1]) * 71.0 + round.dog.position * 8.0
    kilogram_meters += round.pool.center * (F64(round.water.pooled) / 1000.0)
    for guest in round.crowd.guests {
      kilogram_meters += guest.position * (F64(guest.kind.grams) / 1000.0)
    }

    expect round.slope().distance_to(kilogram_meters / 22_000.0) < 1e-4
  }
}
