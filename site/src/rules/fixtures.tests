// Rounds that are ready for a test, and the steps that make them.
import ./bot
import ./round { Round, skipped_to, with_water }
import ./speeches { Speech }
import ./vector { Vector }

// Adds water that's just above the head of whoever stands at `spot`, and lands it in one tick.
pub fn hit(edit round: Round, spot: Vector, milliliters: Size) {
  var water = round.water
  water.rain(milliliters)
  water.spill(milliliters, spot, Vector {})
  for _ in 0..46 { _ = water.fall(Vector {}, []) }
  round = with_water(round, water)
  round.tick()
}

pub fn soaked(speech: Speech, milliliters: Size) -> Round {
  var round = Round(speech, 1)
  hit(edit round, speech.position(), milliliters)
  round
}

pub fn finish(edit round: Round) {
  while round.phase != :photographed { round.tick() }
}

// A whole try, in which the speaker towels off one splash and then gets another.
pub fn photographed(speech: Speech, milliliters: Size, toweled: Size = 0) -> Round {
  var round = soaked(speech, toweled)
  while round.soaking.now > 0 { bot.herd(edit round, 1) }
  hit(edit round, speech.position(), milliliters)
  finish(edit round)
  round
}

// The pose has just begun, with 340 liters on the best man and 15 of them toweled off.
pub fn just_poured() -> Round {
  var round = soaked(:best_man, 15_000)
  bot.herd(edit round, 2)
  hit(edit round, round.speech.position(), 325_000)
  round
}

// The dog has herded for this many seconds, and then tipped the pool toward the speaker.
pub fn tipped_on_speaker(speech: Speech, seconds: Int, seed: Int = 1) -> Round {
  var round = Round(speech, seed)
  bot.herd(edit round, seconds)
  bot.tip_toward(edit round, speech.position())
  round
}

// Barks everyone toward `target` as the 70 seconds run out, with 34 seconds' rain overhead.
pub fn barked_at_the_toast(target: Vector) -> Round {
  var round = Round(:best_man, 1)
  bot.herd(edit round, 34)
  round.lead_dog(target * -0.6)
  while round.dog.is_running() { round.tick() }
  round = skipped_to(round, 70 * 60 - 1)
  _ = round.bark()
  round.tick()
  round
}
