// How a whole try ends. The files in round/ each test one subject.
import ./bot
import ./fixtures { barked_at_the_toast }

// Only this file can reach inside a round, so other tests do that through these.
pub fn skipped_to(round: Round, ticks: Size) -> Round { Round { ..round, ticks } }
pub fn with_dog(round: Round, dog: Dog) -> Round { Round { ..round, dog } }
pub fn with_pool(round: Round, pool: Pool) -> Round { Round { ..round, pool } }
pub fn with_water(round: Round, take water: Water) -> Round { Round { ..round, water } }
pub fn bodies_of(round: Round) -> List<Body> { round.bodies() }
pub fn spill_from(edit round: Round, milliliters: Size) { round.spill(milliliters) }

test "tipping it on the couple ends the speech, and scores nothing" {
  var round = Round(:best_man, 1)
  bot.herd(edit round, 20)
  bot.tip_toward(edit round, bearing(12.0) * 4.0)
  expect round.outcome() == :couple_wet and round.phase is :posing(_)
  expect round.verdict().scored_milliliters() == 0
}

test "a miss scores nothing, and the speech goes on" {
  var round = Round(:best_man, 1)
  bot.herd(edit round, 20)
  bot.tip_toward(edit round, bearing(-150.0) * 4.0)
  expect round.water.landed.total() > 150_000 and round.verdict().scored_milliliters() == 0
  expect round.phase == :speaking
}

test "however the dog behaves, the speech ends in a photograph with every drop accounted for" (
  speech: Speech,
) {
  for seed in 0..8 {
    var round = Round(speech, seed), rng = random.new(seed), talked = 0, wet = 0
    for tick in 0..100 * 60 {
      if tick % 45 == 0 {
        round.lead_dog(bearing(360.0 * rng.float()) * (6.0 * rng.float()))
      }

      if rng.below(2000) < seed { _ = round.bark() }
      before = round.water.landed
      if wet < speech.liters * 1000 and before.couple == 0 and tick + 1 < 70 * 60 {
        talked += 1
        wet = max(wet - 200, 0)
      }

      round.tick()
      wet += round.water.landed.speaker - before.speaker
      expect round.soaking.now == wet
    }

    expect round.phase == :photographed and round.water.falling.is_empty()
    expect round.water.pooled + round.water.landed.total() == 40_000 + talked * speech.rain
    expect round.crowd.guests.all(guest => guest.position.length() < venue.floor_radius + 1e-9)
  }
}

test "water that's spilled during the pose can still win a speech, or wet the couple" {
  for (degrees, ending) in [(-70.0, Outcome.silenced), (12.0, Outcome.couple_wet)] {
    var round = barked_at_the_toast(bearing(degrees) * 4.45)
    expect round.phase is :posing(_) and round.water.pooled == round.water.rained
    bot.wait(edit round, 5)
    expect round.phase is :posing(_) and not round.water.falling.is_empty()
    bot.wait(edit round, 10)
    expect round.phase == :photographed and round.verdict().outcome() == ending
  }
}
