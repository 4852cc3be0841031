// Taking the photograph without the rest of the countdown.
import ../bot
import ../fixtures { barked_at_the_toast, finish, just_poured }
import ../round { Round, with_water }
import ../vector { Vector, bearing }
import ../venue
import ../verdict { Outcome, Pose, liters }

// Runs to `place`, and only then presses.
fn sit_at(edit round: Round, place: Vector) {
  round.lead_dog(place, lead: :firm)
  while round.dog.is_running() { round.tick() }
  round.sit_or_snap()
}

test "a second press brings the photograph forward, with the same figures as waiting for it" {
  var patient = just_poured()
  since = patient.ticks
  sit_at(edit patient, patient.mark())
  while patient.ticks < since + 120 { patient.tick() }
  expect patient.can_snap() and patient.seconds_left() == 3

  var quick = copy patient
  quick.sit_or_snap()
  expect quick.phase == :photographed and quick.ticks == since + 120
  expect quick.verdict().scored_milliliters() == 340_000 and quick.soaking.toweled == 15_000
  expect quick.pose() == :innocent and quick.rosette() == :gold

  finish(edit patient)
  expect patient.ticks == since + 300
  expect patient.verdict() == quick.verdict() and patient.rosette() == :gold
}

test "a dog that's sitting outside the gold circle has its five seconds, however often it's told" {
  for (meters, ticks, pose) in [
    (0.89, 120, Pose.innocent),
    (0.91, 300, :absent),
    (2.0, 300, :absent),
  ] {
    var round = just_poured()
    since = round.ticks
    sit_at(edit round, round.mark() - Vector { y: meters })
    while round.ticks < since + 120 { round.tick() }
    for _ in 0..3 { round.sit_or_snap() }
    finish(edit round)
    expect round.ticks == since + ticks and round.pose() == pose
  }
}

test "no press on the way snaps, even inside the circle" {
  var round = just_poured()
  since = round.ticks
  round.lead_dog(round.mark())
  while round.dog.is_running() {
    round.sit_or_snap()
    round.tick()
  }

  finish(edit round)
  expect round.ticks == since + 300 and round.pose() == :innocent
}

test "pressing on the mark during the speech neither sits nor snaps" {
  var round = Round(:best_man, 1)
  sit_at(edit round, round.mark())
  round.sit_or_snap()
  expect round.phase == :speaking and round.pose() == :shifty
}

test "a snap leaves a whole speech's rain in the awning" {
  var round = Round(:best_man, 1)
  bot.herd(edit round, 70)
  sit_at(edit round, round.mark())
  round.sit_or_snap()
  expect round.phase == :photographed and round.outcome() == :unstopped
  expect liters(round.water.pooled) == 438 and round.water.landed.total() == 0
}

test "a snap can't cut a pour short, and the dog holds its pose until the last drop lands" {
  for (degrees, ending) in [(-70.0, Outcome.silenced), (12.0, Outcome.couple_wet)] {
    var patient = barked_at_the_toast(bearing(degrees) * 4.45)
    sit_at(edit patient, patient.mark())
    while patient.water.falling.is_empty() { patient.tick() }
    expect patient.seconds_left() > 0 and patient.water.landed.total() == 0

    var quick = copy patient
    quick.sit_or_snap()
    while not quick.water.falling.is_empty() {
      expect quick.phase is :posing(_) and quick.seconds_left() == 0
      quick.lead_dog(Vector {}, lead: :firm)
      quick.tick()
    }

    finish(edit patient)
    expect quick.phase == :photographed and quick.pose() == :innocent
    expect quick.verdict() == patient.verdict() and quick.outcome() == ending
  }
}

test "a snap with a drop in the air is taken as that lands, and not at the end of the countdown" {
  var round = just_poured()
  since = round.ticks
  sit_at(edit round, round.mark())
  var water = round.water
  water.spill(1000, venue.bride, Vector {})
  round = with_water(round, water)
  round.sit_or_snap()
  expect round.phase is :posing(_) and round.outcome() == :silenced
  while not round.water.falling.is_empty() { round.tick() }
  expect round.phase == :photographed and round.ticks < since + 180
  expect round.outcome() == :couple_wet and round.rosette() is none
}
