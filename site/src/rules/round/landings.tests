// Where water leaves the awning, and who it lands on.
import ../pool { Pool }
import ../round { Round, bodies_of, spill_from, with_pool }
import ../speeches { Speech }
import ../vector { Vector, bearing }
import ../venue
import ../water { Place, Water }

test "water leaves from the hem, on the side where the pool is" (degrees: u16, seed: u8) {
  outward = bearing(F64(degrees))
  var round = with_pool(Round(:best_man, seed), Pool { center: outward * 3.0 })
  spill_from(edit round, 2000)
  expect round.water.falling.sum(drop => drop.milliliters) == 2000
  for drop in round.water.falling {
    expect drop.position.distance_to(outward * 3.7) <= 0.35
    expect 0.24 < drop.velocity.dot(outward) < 0.56
  }
}

test "a spill that doesn't divide evenly into drops takes no extra water with it" {
  var round = with_pool(Round(:best_man, 1), Pool { center: Vector { x: 3.0 } })
  spill_from(edit round, 1001)
  expect round.water.falling.sum(drop => drop.milliliters) == 1001
}

test "water over the bride, the groom or the speaker is counted as theirs" (speech: Speech) {
  var water = Water()
  water.rain(111)
  water.spill(1, venue.bride, Vector {})
  water.spill(10, venue.groom, Vector {})
  water.spill(100, speech.position(), Vector {})
  for _ in 0..60 { _ = water.fall(Vector {}, bodies_of(Round(speech, 1))) }
  expect water.landed.couple == 11 and water.landed.speaker == 100
}

// Where a drop from straight above `spot` would land, if everyone kept still on a level deck.
fn under(round: Round, spot: Vector) -> Place? {
  var water = Water()
  water.rain(1)
  water.spill(1, spot, Vector {})
  for _ in 0..60 { _ = water.fall(Vector {}, bodies_of(round)) }
  Place.all.first_where(place => water.landed.on(place) == 1)
}

test "a splash on a shoulder wets the couple, and one just past it doesn't" (speech: Speech) {
  round = Round(speech, 1)
  for (feet, outward) in [(venue.bride, -90.0), (venue.groom, 90.0)] {
    for degrees in [0.0, outward, 180.0] {
      expect under(round, feet + bearing(degrees) * 0.35) == :couple
      expect under(round, feet + bearing(degrees) * 0.37) == :deck
    }
  }
}

test "only water inside the speaker's green ring scores" (speech: Speech, degrees: u16) {
  (round, outward) = (Round(speech, 1), bearing(F64(degrees)))
  expect under(round, speech.position() + outward * 0.59) == :speaker
  expect under(round, speech.position() + outward * 0.61) == :deck
}

test "water hits the guests and the dog where they stand, and not where they're heading" {
  var round = Round(:encore, 1)
  expect round.bark()
  for _ in 0..31 { round.tick() }
  round.lead_dog(Vector { x: 4.5 })
  round.tick()
  expect under(round, round.dog.position) == :dog and under(round, round.dog.goal) == :deck
  expect round.crowd.guests.all(guest => under(round, guest.position) == :guests)
  expect venue.band.all(musician => under(round, musician) == :guests)

  // The first row of the huddle is well clear of where anyone starts.
  for guest in round.crowd.guests[..5] { expect under(round, guest.destination()) == :deck }
}
