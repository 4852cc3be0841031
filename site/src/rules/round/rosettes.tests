// The rosette that a try earns, and the one that's in prospect.
import ../fixtures { soaked }
import ../rosette { Rosette }
import ../round { with_water }
import ../speeches { Speech }

test "a win's rosette goes by its soaking, and waits for the photograph" (speech: Speech) {
  for (milliliters, earned) in [
    (269_999, Rosette.bronze),
    (270_000, Rosette.silver),
    (319_999, Rosette.silver),
    (320_000, Rosette.gold),
  ] {
    var round = soaked(speech, milliliters)
    while round.phase != :photographed {
      expect round.rosette() is none
      round.tick()
    }

    expect round.rosette() == earned
  }
}

fn prospect_of(soaking: Size, pooled: Size) -> Rosette? {
  round = soaked(:best_man, soaking)
  var water = round.water
  water.rain(pooled - water.pooled)
  with_water(round, water).prospect()
}

test prospect_of {
  30_000, 169_000 => none
  30_999, 169_999 => none
  30_000, 170_000 => :bronze
  30_000, 239_000 => :bronze
  30_000, 240_000 => :silver
  30_000, 290_000 => :gold
}
