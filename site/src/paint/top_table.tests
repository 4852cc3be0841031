import ../rules/bot
import ../rules/fixtures { soaked }
import ../rules/speeches { Speech }

test "a speaker mops, and looks drier, until there's nothing left" {
  var round = soaked(:best_man, 60_000)
  for (seconds, wetness) in [(0, 0.3), (2, 0.18), (3, 0.0)] {
    bot.wait(edit round, seconds)
    stance = speaker_stance(round, 0.1)
    expect stance.wetness.is_near(wetness, 1e-9) and stance.face == :talking
    expect is_mopping(round) == (wetness > 0.0)
  }
}

test "a speaker who has been stopped is wet through, and has given up mopping" (speech: Speech) {
  round = soaked(speech, 240_000)
  expect speaker_stance(round, 0.1) == Stance { face: :drenched, wetness: 1.0 }
  expect not is_mopping(round)
}
