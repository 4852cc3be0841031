// The speaker's towel, and the soaking that it takes to stop them.
import ../bot
import ../fixtures { finish, hit, soaked }
import ../rosette { Rosette }
import ../round { Round, skipped_to }
import ../soaking { Soaking }
import ../speeches { Speech }
import ../venue
import ../verdict { Outcome, liters }

test "a speaker towels off 12 liters a second, which still count as theirs" {
  var round = soaked(:best_man, 60_000)
  expect round.soaking.now == 60_000
  for (seconds, left) in [(2, 36_000), (3, 0), (3, 0)] {
    bot.wait(edit round, seconds)
    expect round.soaking == Soaking { now: left, highest: 60_000, toweled: 60_000 - left }
    expect round.verdict().scored_milliliters() == 60_000
  }
}

test "the towel takes its share before the next water hits, so 299 mL more isn't enough" {
  var round = soaked(:best_man, 199_900)
  hit(edit round, round.speech.position(), 299)
  expect round.soaking.now == 199_999 and liters(round.soaking.now) == 199
  expect round.is_talking()
}

test "at the target, the talking, the rain and the towel all stop for good" {
  var round = soaked(:best_man, 199_900)
  hit(edit round, round.speech.position(), 300)
  rained = round.water.rained
  while round.phase != :photographed {
    expect round.outcome() == :silenced and not round.is_talking()
    round.tick()
    expect round.soaking.now == 200_000 and round.water.rained == rained
  }
}

test "each speech takes ten liters more than the last" {
  for i, target in [200_000, 210_000, 220_000, 230_000, 240_000] {
    expect soaked(Speech.all[i], target - 1).outcome() == :unstopped
    expect soaked(Speech.all[i], target).outcome() == :silenced
  }
}

test "a bark every five seconds lands over 400 liters, but never stops anyone" (speech: Speech) {
  for seed in 0..6 {
    var round = Round(speech, seed)
    while round.phase != :photographed {
      _ = round.bark()
      bot.wait(edit round, 5)
    }

    expect round.water.landed.speaker > 400_000 and round.soaking.highest < 100_000
    expect round.outcome() == :unstopped and round.rosette() is none
  }
}

test "after the toast there's no towel, and what lands in the pose adds to the soaking" {
  for (on_speaker, on_bride, ending) in [
    (50_000, 0, Outcome.silenced),
    (49_999, 0, Outcome.unstopped),
    (200_000, 1, Outcome.couple_wet),
  ] {
    var round = skipped_to(soaked(:best_man, 150_000), 70 * 60 - 1)
    bot.wait(edit round, 2)
    expect round.phase is :posing(_) and round.soaking.now == 150_000
    hit(edit round, round.speech.position(), on_speaker)
    hit(edit round, venue.bride, on_bride)
    finish(edit round)
    expect round.soaking.now == 150_000 + on_speaker and round.outcome() == ending
    expect round.rosette() == if ending == :silenced { some(Rosette.bronze) } else { none }
  }
}
