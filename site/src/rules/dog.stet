// The player, who runs wherever they're led.
import ./vector { Vector }
import ./venue { deck_radius, tick_seconds }

pub const grams = 8000

const speed = 6.5
const reach = deck_radius - 0.35

pub data Dog {
  position: Vector,
  goal: Vector,
  heading: Vector = Vector { y: 1.0 },
  is_told_to_sit: Bool = false,
}

pub fn Dog.new(position: Vector) -> Dog { Dog { position, goal: position } }

pub fn Dog.is_running(self) -> Bool { @position != @goal }
pub fn Dog.is_sitting(self) -> Bool { @is_told_to_sit and not @is_running() }

// The nearest that the dog can get to `place`, without leaving the deck.
pub fn within_reach(place: Vector) -> Vector { place.at_most(reach) }

pub fn Dog.run_to(edit self, place: Vector) {
  @goal = within_reach(place)
  @is_told_to_sit = false
}

// The way that a bark sends everyone, which is straight across the floor from the dog.
pub fn Dog.aim(self) -> Vector {
  if @position.length() < 0.01 { @heading } else { -@position.unit() }
}

pub fn Dog.tick(edit self) {
  if not @is_running() { return }
  @heading = (@goal - @position).unit()
  @position = @position.step_toward(@goal, speed * tick_seconds)
}
