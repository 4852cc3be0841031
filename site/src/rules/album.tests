import ./bot

fn attempt(speech: Speech, seconds: Int) -> Round {
  var game = Round(speech, 1)
  bot.herd(edit game, seconds)
  bot.tip_toward(edit game, speech.position())
  while game.phase != :photographed { game.tick() }
  game
}

test "the album keeps the best attempt at each speech, in order" {
  (timid, fair, daring) = (attempt(:best_man, 3), attempt(:best_man, 34), attempt(:best_man, 40))
  second = attempt(:father, 34)
  var album = Album()
  album.offer(timid)
  album.offer(second)
  expect album.score() == 0 and album.next_speech() == :best_man

  for each in [fair, daring, fair, timid, second] { album.offer(each) }
  expect album.score() == daring.water.landed.speaker / 1000 + second.water.landed.speaker / 1000
  expect album.next_speech() == :maid and album.score_for(:maid) is none
}
