// What landed water leaves to be seen. None of this has any weight, or counts toward the score.
import ./vector { Vector }
import ./water { Splash }

pub const spray_ticks = 28

pub data Spray { splash: Splash, age: Size = 0 }
pub data Stain { position: Vector, milliliters: Size }
pub data Traces { sprays: List<Spray> = [], stains: List<Stain> = [] }

pub fn Traces.tick(edit self, splashes: [Splash]) {
  for edit spray in @sprays { spray.age += 1 }
  @sprays.retain(spray => spray.age < spray_ticks)
  for splash in splashes {
    @sprays.push(Spray { splash })
    if splash.place != :harbor { @soak(splash.drop.position, splash.drop.milliliters) }
  }
}

fn Traces.soak(edit self, position: Vector, milliliters: Size) {
  if @stains.find_where(stain => stain.position.distance_to(position) < 0.3) is some(index) {
    @stains[index].milliliters += milliliters
  } else {
    @stains.push(Stain { position, milliliters })
  }
}
