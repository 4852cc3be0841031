import ./album { Album }
import ./fixtures { photographed, soaked }

test "each speech keeps its best rosette, and gets none from a loss or an unfinished win" {
  var honors = Honors()
  honors.offer(soaked(:best_man, 330_000))
  honors.offer(photographed(:father, 209_000))
  expect honors.best.is_empty()

  honors.offer(photographed(:encore, 240_000))
  for (soaking, best) in [
    (230_000, Rosette.bronze), (280_000, Rosette.silver), (230_000, Rosette.silver),
    (330_000, Rosette.gold), (280_000, Rosette.gold), (1000, Rosette.gold),
  ] {
    honors.offer(photographed(:maid, soaking))
    expect Speech.all.map(it => honors.best.get(it)?.name else "-")
      == ["-", "-", best.name, "-", "bronze"]
  }
}

test "a gold is kept, though the album prefers a bronze that landed more" {
  var album = Album(), honors = Honors()
  for (soaking, toweled, best) in [
    (210_000, 190_000, Rosette.bronze),
    (325_000, 15_000, Rosette.gold),
  ] {
    attempt = photographed(:best_man, soaking, toweled: toweled)
    expect attempt.rosette() == best and attempt.soaking.toweled == toweled
    album.offer(attempt)
    honors.offer(attempt)
    expect album.total_liters() == 400 and album.pages[0].rosette() == :bronze
    expect honors.best.get(:best_man) == best
  }
}
