import ./fixtures { finish, photographed, tipped_on_speaker }

fn attempt(speech: Speech, seconds: Int) -> Round {
  var round = tipped_on_speaker(speech, seconds)
  finish(edit round)
  round
}

test "the album keeps the best attempt at each speech, in order" {
  (timid, fair, daring) = (attempt(:best_man, 3), attempt(:best_man, 34), attempt(:best_man, 40))
  second = attempt(:father, 34)
  var album = Album()
  album.offer(timid)
  album.offer(second)
  expect album.total_liters() == 0 and album.next_speech() == :best_man

  for each in [fair, daring, fair, timid, second] { album.offer(each) }
  expect album.total_liters()
    == daring.water.landed.speaker / 1000 + second.water.landed.speaker / 1000
  expect album.next_speech() == :maid and album.liters_for(:maid) is none
}

test "going back to the father changes just his page of a full album, and only for a win" {
  var album = Album()
  for speech in Speech.all { album.offer(photographed(speech, 300_000)) }
  album.offer(photographed(:father, 200_000, toweled: 140_000))
  expect album.total_liters() == 1500

  album.offer(photographed(:father, 340_000))
  expect album.pages.map(it => it.verdict().scored_milliliters())
    == [300_000, 340_000, 300_000, 300_000, 300_000]
  expect album.total_liters() == 1540 and album.next_speech() is none
  expect album.pages[1].crowd.guests.size == 8
}
