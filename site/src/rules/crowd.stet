// What makes each guest want to move: the dog, the speech, and whims of their own.
import random
import ./guest {
  Guest, Kind, has_followed_through, has_only_glanced, has_taken_own_step, shortest_walk,
}
import ./vector { Vector, bearing }
import ./venue { floor_radius, tick_seconds }

// How near the dog can come before most guests give way.
pub const personal_space: F64 = 1.35

const elbow_room = 0.6
const flock_radius = 0.6
const seconds_between_whims = 7.0

// After a bark, guests stay huddled for long enough to empty the awning, unless they're herded.
pub const shock_ticks = 420

pub type Crowd { pub readonly guests: List<Guest>, shock_left: Size = 0, rng: random.Rng }

// The same guests are aboard, and nobody has moved.
pub spec fn have_only_glanced(was: [Guest], now: [Guest]) -> Bool {
  now.size == was.size and every i in 0..was.size { has_only_glanced(was[i], now[i]) }
}

// The same guests are aboard, and each has had exactly one tick.
pub spec fn have_taken_own_steps(was: [Guest], now: [Guest]) -> Bool {
  now.size == was.size and every i in 0..was.size { has_taken_own_step(was[i], now[i]) }
}

// Whoever was in the middle of a glance has been left alone.
spec fn keeps_glances(was: [Guest], now: [Guest]) -> Bool {
  now.size == was.size
    and every i in 0..was.size { was[i].glance is none or identical(now[i], was[i]) }
}

// The aunts start in a knot at `middle`, with everyone else in a ring round them.
pub fn Crowd.new(cast: [Kind], middle: Vector, seed: Int) -> Crowd {
  claim every kind: Kind {
    result.guests.count(it => it.kind == kind) == cast.count(it => it == kind)
  }

  claim every each in result.guests { each.is_idle() }

  var rng = random.new(seed), guests = List<Guest>()
  others = cast.filter(kind => kind != :aunt)
  turn = 360.0 * rng.float()
  for i, kind in others {
    invariant every sort: Kind {
      guests.count(it => it.kind == sort) == others[..i].count(it => it == sort)
    }

    guests.push(Guest(kind, middle + round_ring(i, others.size, turn) * 1.8))
  }

  aunt_count = cast.size - others.size
  prove aunt_count == cast.count(it => it == :aunt)
  for i in 0..aunt_count {
    invariant every kind: Kind {
      guests.count(it => it.kind == kind)
        == if kind == :aunt { i } else { cast.count(it => it == kind) }
    }

    guests.push(Guest(:aunt, middle + place_in_flock(i, aunt_count)))
  }

  // A huddle fills from its middle, so this order keeps its weight in line with the bark.
  guests.sort_by(it => -it.kind.grams)
  Crowd { guests, rng }
}

fn round_ring(i: Int, count: Int, turn: F64) -> Vector {
  bearing(turn + 360.0 * F64(i) / F64(count))
}

fn place_in_flock(i: Int, count: Int) -> Vector { round_ring(i, count, 25.0) * flock_radius }

pub fn Crowd.tick(edit self, dog: Vector, slope: Vector) {
  claim have_taken_own_steps(old @guests, @guests)
  claim every i, was in old @guests { has_followed_through(was, @guests[i]) }

  @shock_left = max(@shock_left - 1, 0)
  @steer_aunts(dog)
  for i in 0..@guests.size {
    invariant have_only_glanced(old @guests, @guests) and keeps_glances(old @guests, @guests)

    if not @can_decide(@guests[i], dog) { continue }
    whim = @whim()
    if wish(@guests[i], dog, slope, whim) is some(goal) { @send(i, goal) }
  }

  for edit each in @guests { each.tick() }
}

// A glance is never cut short by another, unless the dog barks or the speaker says something.
fn is_listening(guest: Guest) -> Bool { guest.glance is none and not guest.is_startled() }

fn Crowd.is_in_shock(self) -> Bool { @shock_left > 0 }

fn Crowd.can_decide(self, guest: Guest, dog: Vector) -> Bool {
  is_listening(guest) and (not @is_in_shock() or guest.position.distance_to(dog) < personal_space)
}

// Now and then, this is a short stroll in any direction.
fn Crowd.whim(edit self) -> Vector? {
  if @is_in_shock() or not @rng.chance(tick_seconds / seconds_between_whims) { return none }
  bearing(360.0 * @rng.float()) * (0.7 + 0.6 * @rng.float())
}

// Where a guest would like to go next, if anywhere.
fn wish(guest: Guest, dog: Vector, slope: Vector, whim: Vector?) -> Vector? {
  here = guest.position
  away = (here - dog).unit()
  distance = here.distance_to(dog)
  match guest.kind {
    :aunt => none  // Aunts only decide things together.
    :child if distance > 1.4 => dog + away * 0.8
    :granny if distance > 1.8 => here - away * 0.6
    :teenager if distance < 0.7 => here + away * 0.8
    :child | :granny | :teenager => none
    :uncle if distance < personal_space => here + away * 1.9
    :waiter | :vicar if distance < personal_space => here + away * 1.2
    :uncle | :waiter | :vicar if not guest.is_idle() => none
    :uncle => here + try whim
    :waiter => (here + here.quarter_turn() * 0.8).unit() * 2.9
    :vicar => whim.map(stroll => here + slope.unit() * (stroll.length() + 0.5))
  }
}

// If the dog is near any aunt, they all move off together.
fn Crowd.steer_aunts(edit self, dog: Vector) {
  claim have_only_glanced(old @guests, @guests)
  claim keeps_glances(old @guests, @guests)

  aunts = @guests.filter(it => it.kind == :aunt)
  if aunts.is_empty() or not aunts.all(is_listening) { return }

  var middle = Vector {}
  for aunt in aunts { middle += aunt.position / F64(aunts.size) }

  if aunts.any(aunt => aunt.position.distance_to(dog) < personal_space) {
    @send_aunts(middle + (middle - dog).unit() * 0.85)
  } else if aunts.all(aunt => aunt.is_idle()) and @whim() is some(stroll) {
    @send_aunts(middle + stroll)
  }
}

fn Crowd.send_aunts(edit self, goal: Vector) {
  claim have_only_glanced(old @guests, @guests)
  claim every i, was in old @guests { was.kind == :aunt or identical(@guests[i], was) }

  middle = goal.at_most(floor_radius - flock_radius)
  is_cornered = middle != goal
  count = @guests.count(it => it.kind == :aunt)
  var sent = 0
  for edit each in @guests {
    if each.kind != :aunt { continue }
    spot = middle + place_in_flock(sent, count)
    sent += 1
    if not (is_cornered and is_stopping_near(each, spot)) { each.consider(spot) }
  }
}

// A cornered aunt is sent again as soon as each glance ends. Without this she'd never be idle, and
// would go on glancing at her own feet.
fn is_stopping_near(guest: Guest, spot: Vector) -> Bool {
  stop = guest.destination()
  stop.distance_to(spot.at_most(floor_radius)) < shortest_walk
    and guest.place_after_glance() == stop
}

// Nobody is ever pushed, since that would be a move with no glance. Instead they choose a spot
// that's clear of where the others are going.
fn Crowd.send(edit self, index: Int, goal: Vector) {
  claim have_only_glanced(old @guests, @guests)
  claim every i, was in old @guests { i == index or identical(@guests[i], was) }

  var spot = goal.at_most(floor_radius)
  for i, other in @guests {
    taken = other.destination()
    if i != index and spot.distance_to(taken) < elbow_room {
      spot = taken + (spot - taken).unit() * elbow_room
    }
  }

  if spot.at_most(floor_radius).distance_to(@guests[index].destination()) > shortest_walk {
    @guests[index].consider(spot)
  }
}

// Something in the speech moves everyone who's paying attention.
pub fn Crowd.sway(edit self, step: Vector) {
  claim have_only_glanced(old @guests, @guests)

  if @is_in_shock() { return }
  for edit each in @guests {
    if each.kind is :child | :teenager { continue }
    each.consider(each.place_after_glance() + step)
  }
}

// After a bark, everyone runs to one side of the floor.
pub fn Crowd.stampede(edit self, side: Vector) {
  claim have_only_glanced(old @guests, @guests)

  @shock_left = shock_ticks
  for i, edit each in @guests { each.consider(place_in_huddle(i, side), is_hurried: true) }
}

// The huddle has rows of five, and each is filled from its middle outward.
fn place_in_huddle(i: Int, side: Vector) -> Vector {
  across = [0.0, 0.62, -0.62, -1.24, 1.24][i % 5]
  side * (floor_radius - 0.7 * F64(i / 5)) + side.quarter_turn() * across
}
