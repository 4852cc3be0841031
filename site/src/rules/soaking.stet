// How wet the speaker is, in milliliters.
const towel_milliliters = 200

pub data Soaking { now: Size = 0, highest: Size = 0, toweled: Size = 0 }

// One tick's mopping.
pub fn Soaking.towel(edit self) {
  taken = min(towel_milliliters, @now)
  @now -= taken
  @toweled += taken
}

pub fn Soaking.add(edit self, milliliters: Size) {
  @now += milliliters
  @highest = max(@highest, @now)
}
