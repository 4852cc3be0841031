// A guest, who never goes anywhere without glancing there first. Other files can only suggest a
// place, so no trick of herding can get round that.
import ./vector { Vector }
import ./venue { floor_radius, tick_seconds, ticks_per_second }

// Half a second is long enough to see a glance and do something about it.
pub const glance_ticks = 30

// In meters. Anything shorter isn't worth a glance.
pub const shortest_walk: F64 = 0.25

// Speeds are in meters a second.
pub table Kind | grams: Size | walk: F64 | run: F64 {
  aunt         | 75_000      | 1.2       | 2.9
  child        | 25_000      | 2.3       | 3.4
  uncle        | 135_000     | 1.0       | 2.7
  waiter       | 70_000      | 1.1       | 3.0
  teenager     | 65_000      | 0.9       | 2.6
  granny       | 120_000     | 0.6       | 3.0
  vicar        | 90_000      | 0.8       | 2.8
}

pub data Errand { goal: Vector, is_hurried: Bool = false }
pub data Glance { errand: Errand, ticks: Size = 0 }

pub type Guest {
  pub readonly kind: Kind,
  pub readonly position: Vector,
  pub readonly errand: Errand? = none,

  // A guest can glance at the next place while still walking to the last.
  pub readonly glance: Glance? = none,
}

// All that can happen to a guest between ticks: they may start a new glance.
pub spec fn has_only_glanced(was: Guest, now: Guest) -> Bool {
  now.kind == was.kind
    and identical(now.position, was.position)
    and identical(now.errand, was.errand)
    and (identical(now.glance, was.glance) or now.glance?.ticks == 0)
    and not has_glanced_for_nothing(was, now)
}

spec fn has_glanced_for_nothing(was: Guest, now: Guest) -> Bool {
  was.is_idle()
    and now.glance is some(glance)
    and was.position.distance_to(glance.errand.goal) < 0.25
}

// All that can happen to a guest in a tick.
pub spec fn has_taken_own_step(was: Guest, now: Guest) -> Bool {
  place = if was.errand is some(errand) {
    was.position.step_toward(errand.goal, stride(was.kind, errand))
  } else {
    was.position
  }

  is_errand_announced = now.errand is none
    or identical(now.errand, was.errand)
    or (was.glance is some(seen)
      and 2 * seen.ticks >= ticks_per_second
      and identical(now.errand, some(seen.errand)))
  is_glance_timed = if now.glance is some(glance) and glance.ticks > 1 {
    was.glance is some(before)
      and glance.ticks == before.ticks + 1
      and identical(glance.errand, before.errand)
  } else {
    true
  }

  now.kind == was.kind
    and identical(now.position, place)
    and is_errand_announced
    and is_glance_timed
    and not has_glanced_for_nothing(was, now)
}

// A glance isn't a feint: it goes on for half a second, and then they set off for that place.
pub spec fn has_followed_through(was: Guest, now: Guest) -> Bool {
  glance = was.glance else return true
  if 2 * glance.ticks >= ticks_per_second { return identical(now.errand, some(glance.errand)) }
  now.glance is some(next)
    and next.ticks == glance.ticks + 1
    and identical(next.errand, glance.errand)
}

pub fn Guest.new(kind: Kind, position: Vector) -> Guest {
  claim result.errand is none and result.glance is none

  Guest { kind, position }
}

pub fn Guest.is_idle(self) -> Bool { @errand is none and @glance is none }

// The last thing that the guest has decided to do.
pub fn Guest.intention(self) -> Errand? {
  if @glance is some(glance) { glance.errand } else { @errand }
}

pub fn Guest.destination(self) -> Vector { @intention()?.goal else @position }
pub fn Guest.is_startled(self) -> Bool { @intention()?.is_hurried else false }

// Where they'd set off from if a glance began now, since they keep walking until it's over.
pub fn Guest.place_after_glance(self) -> Vector {
  var later = self
  for _ in 0..=glance_ticks { later.walk() }
  later.position
}

// Starts a glance at `goal`, or at the nearest part of the dance floor. An idle guest who's as good
// as there stays put.
pub fn Guest.consider(edit self, goal: Vector, is_hurried: Bool = false) {
  claim identical(self, Guest { ..old self, glance: @glance })
  claim if old @is_idle() and @position.distance_to(goal.at_most(floor_radius)) < 0.25 {
    @glance is none
  } else {
    @glance is some(glance) and glance.ticks == 0
  }

  spot = goal.at_most(floor_radius)
  if @is_idle() and @position.distance_to(spot) < shortest_walk { return }
  @glance = Glance { errand: Errand { goal: spot, is_hurried } }
}

pub fn Guest.tick(edit self) {
  claim if @glance is some(now) {
    old @glance is some(was) and now.ticks == was.ticks + 1 and identical(now.errand, was.errand)
  }

  // A guest only moves on an errand, and only gets one from a glance that has had its full time.
  claim has_taken_own_step(old self, self) and has_followed_through(old self, self)

  @walk()
  glance = @glance else return
  if glance.ticks < glance_ticks {
    @glance = Glance { ..glance, ticks: glance.ticks + 1 }
  } else {
    @errand = glance.errand
    @glance = none
  }
}

fn stride(kind: Kind, errand: Errand) -> F64 {
  tick_seconds * (if errand.is_hurried { kind.run } else { kind.walk })
}

fn Guest.walk(edit self) {
  errand = @errand else return
  @position = @position.step_toward(errand.goal, stride(@kind, errand))
  if @position == errand.goal { @errand = none }
}
