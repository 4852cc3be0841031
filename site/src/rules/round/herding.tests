// What a dog can do by herding and barking.
import ../bot
import ../fixtures { finish, tipped_on_speaker }
import ../round { Round }
import ../speeches { Speech }

test "herding holds the pool for longer than doing nothing" {
  var accidents = 0
  for seed in 0..12 {
    var herded = Round(:boss, seed), ignored = Round(:boss, seed)
    bot.herd(edit herded, 30)
    bot.wait(edit ignored, 30)
    expect herded.water.pooled == 40_000 + 30 * 60 * 110
    if ignored.water.pooled < 100_000 { accidents += 1 }
  }

  expect accidents > 6
}

test "in every speech, herding can hold all the rain for fifty seconds" (speech: Speech) {
  var held = 0
  for seed in 0..6 {
    var round = Round(speech, seed)
    bot.herd(edit round, 50)
    if round.water.pooled == 40_000 + 50 * 60 * speech.rain { held += 1 }
  }

  expect held >= 4
}

test "every speech can be won by herding and then barking" (speech: Speech) {
  var wins = 0
  for seed in 0..6 {
    if tipped_on_speaker(speech, 34, seed: seed).outcome() == :silenced { wins += 1 }
  }

  expect wins >= 4
}

test "every speech's gold can be won by herding for longer" (speech: Speech) {
  var golds = 0
  for seed in 0..6 {
    var round = tipped_on_speaker(speech, 295_000 / (60 * speech.rain), seed: seed)
    finish(edit round)
    if round.rosette() == :gold { golds += 1 }
  }

  expect golds >= 4
}

test "the dog has to get its breath back between barks" {
  var round = Round(:best_man, 1)
  expect round.bark()
  expect not round.bark()
  bot.wait(edit round, 1)
  expect round.bark()
}

test "a second bark from the same spot makes nobody glance, but starts its seven seconds again" {
  var round = Round(:best_man, 1)
  expect round.bark()
  bot.wait(edit round, 4)
  huddle = copy round.crowd.guests
  expect huddle.all(it => it.is_idle())
  expect round.bark()
  expect round.ticks_since_bark() == 0
  while round.ticks < 11 * 60 {
    expect round.crowd.guests == huddle
    round.tick()
  }

  expect round.crowd.guests.all(it => it.kind != :child or it.glance is not none)
}
