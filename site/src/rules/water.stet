// Accounts for the rain, in whole milliliters, from the awning to wherever it lands.
import ./vector { Vector }
import ./venue { awning_height, deck_radius, tick_seconds }

const gravity = 9.8

// How long water takes to fall from the awning to the deck.
pub const fall_ticks = 58

pub type Place = speaker | couple | guests | dog | deck | harbor

// Someone who can be hit, who is taken to be an upright cylinder.
pub data Body { place: Place, position: Vector, radius: F64, height: F64 }

pub data Drop { milliliters: Size, position: Vector, velocity: Vector, age: Size = 0 }
pub data Splash { drop: Drop, place: Place }

pub fn Drop.height(self) -> F64 {
  progress = F64(@age) / F64(fall_ticks)
  awning_height * (1.0 - progress * progress)
}

// Water falls straight down, so seen from a tilted deck it curves toward the low side.
fn Drop.fallen(self, slope: Vector) -> Drop {
  velocity = @velocity + slope * (gravity * tick_seconds)
  Drop { ..self, position: @position + velocity * tick_seconds, velocity, age: @age + 1 }
}

pub fn Drop.touches(self, body: Body) -> Bool {
  @height() <= body.height and @position.distance_to(body.position) <= body.radius
}

// Where the drop has landed, or none if it's still in the air.
pub fn Drop.landing(self, bodies: [Body]) -> Place? {
  claim if @age >= fall_ticks { result is not none }
  claim if result == :speaker {
    bodies.any(body => body.place == :speaker and @touches(body))
  }

  claim if bodies.any(body => @touches(body)) {
    bodies.any(body => result == body.place and @touches(body))
  }

  if bodies.first_where(body => @touches(body)) is some(body) { return body.place }
  if @age < fall_ticks { return none }
  if @position.length() <= deck_radius { :deck } else { :harbor }
}

pub data Tally {
  speaker: Size = 0,
  couple: Size = 0,
  guests: Size = 0,
  dog: Size = 0,
  deck: Size = 0,
  harbor: Size = 0,
}

pub fn Tally.on(self, place: Place) -> Size {
  match place {
    :speaker => @speaker
    :couple => @couple
    :guests => @guests
    :dog => @dog
    :deck => @deck
    :harbor => @harbor
  }
}

pub fn Tally.total(self) -> Int { @speaker + @couple + @guests + @dog + @deck + @harbor }

fn Tally.add(edit self, place: Place, milliliters: Size) {
  claim every other: Place {
    @on(other) == old @on(other) + (if other == place { milliliters } else { 0 })
  }

  match place {
    :speaker => @speaker += milliliters
    :couple => @couple += milliliters
    :guests => @guests += milliliters
    :dog => @dog += milliliters
    :deck => @deck += milliliters
    :harbor => @harbor += milliliters
  }
}

pub type Water {
  pub readonly rained: Size = 0,
  pub readonly pooled: Size = 0,
  pub readonly falling: List<Drop> = [],
  pub readonly landed: Tally = Tally {},
}
  // All the rain is in the awning, in the air, or where it landed.
  claim @rained == @pooled + volume(@falling) + @landed.total()
  // Nothing hangs in the air for longer than a fall takes.
  claim every drop in @falling { drop.age < fall_ticks }

pub fn Water.new() -> Water { Water {} }

pub fn Water.rain(edit self, milliliters: Size) {
  claim @pooled == old @pooled + milliliters and @landed == old @landed

  @rained += milliliters
  @pooled += milliliters
}

// Sends a drop over the edge, of no more water than the awning has.
pub fn Water.spill(edit self, wanted: Size, position: Vector, velocity: Vector) {
  claim @pooled == max(old @pooled - wanted, 0)
  claim @rained == old @rained and @landed == old @landed
  claim has_only_gained(old @falling, @falling)
  claim @most_ticks_to_land() <= old @most_ticks_to_land()

  milliliters = min(wanted, @pooled)
  if milliliters == 0 { return }
  @pooled -= milliliters
  @falling.push(Drop { milliliters, position, velocity })
}

// Lets every drop fall for one tick, and returns those that landed.
pub fn Water.fall(edit self, slope: Vector, bodies: [Body]) -> List<Splash> {
  claim @rained == old @rained and @pooled == old @pooled
  claim every target: Place {
    @landed.on(target) == old @landed.on(target) + arriving(old @falling, target, slope, bodies)
  }

  claim 0 <= @most_ticks_to_land() <= old @most_ticks_to_land() - old @falling.size
  claim @falling.size <= old @falling.size

  var splashes = List<Splash>(), airborne = List<Drop>(), landed = @landed
  for i, before in @falling {
    // Each drop so far is still in the air, or has been counted just where it landed.
    invariant volume(airborne) + landed.total() == volume(@falling[..i]) + @landed.total()
    invariant every target: Place {
      landed.on(target) == @landed.on(target) + arriving(@falling[..i], target, slope, bodies)
    }

    invariant ticks_to_land(airborne) <= ticks_to_land(@falling[..i]) - i

    drop = before.fallen(slope)
    if drop.landing(bodies) is some(place) {
      landed.add(place, drop.milliliters)
      splashes.push(Splash { drop, place })
    } else {
      airborne.push(drop)
    }
  }

  @falling = airborne
  @landed = landed
  splashes
}

// How long the water could keep falling, if it left a milliliter at a time with no more rain.
pub spec fn Water.most_ticks_to_land(self) -> Int { @pooled * fall_ticks + ticks_to_land(@falling) }

spec fn ticks_to_land(drops: [Drop]) -> Int { drops.sum(drop => fall_ticks - drop.age) }
spec fn volume(drops: [Drop]) -> Int { drops.sum(drop => drop.milliliters) }

// The same drops are in the air, followed by any that have only just left the awning.
pub spec fn has_only_gained(was: [Drop], now: [Drop]) -> Bool {
  now.size >= was.size
    and identical(now[..was.size], was)
    and every i in was.size..now.size { now[i].age == 0 }
}

pub proof fn new_drops_hit_nobody(
  was: [Drop],
  now: [Drop],
  place: Place,
  slope: Vector,
  bodies: [Body],
) {
  require has_only_gained(was, now) and was.all(drop => drop.age < fall_ticks)
  require every body in bodies { body.height <= 2.0 }

  claim arriving(now, place, slope, bodies) == arriving(was, place, slope, bodies)

  prove every drop in now[was.size..] { drop.fallen(slope).height() > 4.0 }
}

// How much of this water lands on `place` in the next tick.
pub spec fn arriving(drops: [Drop], place: Place, slope: Vector, bodies: [Body]) -> Int {
  drops.sum(drop => if drop.fallen(slope).landing(bodies) == place { drop.milliliters } else { 0 })
}
