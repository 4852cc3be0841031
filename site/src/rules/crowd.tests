fn Crowd.wait(edit self, ticks: Int, dog: Vector) {
  for _ in 0..ticks { @tick(dog, Vector {}) }
}

// What a guest a meter to the right of the middle makes of a dog at `dog_x`.
fn wish_of(kind: Kind, dog_x: F64, whim: Vector? = none) -> Vector? {
  wish(Guest(kind, Vector { x: 1.0 }), Vector { x: dog_x }, Vector { y: 0.1 }, whim)
}

test "the aunts move off as a flock when the dog is near just one of them" {
  var crowd = Crowd([:aunt, :aunt, :aunt, :aunt], Vector {}, 1)
  before = copy crowd.guests
  dog = Vector { x: -1.7 }
  expect before.count(it => it.position.distance_to(dog) < personal_space) == 1
  crowd.wait(80, dog)
  for i, aunt in crowd.guests {
    expect aunt.position.distance_to(before[i].position + Vector { x: 0.85 }) < 0.01
  }
}

test "aunts who are held against the floor's edge keep still, until the dog goes round behind" {
  var crowd = Crowd([:aunt, :aunt, :aunt, :aunt], Vector { x: 2.1 }, 1)
  dog = Vector { x: 1.2 }
  crowd.wait(180, dog)
  pinned = copy crowd.guests
  expect pinned.any(it => it.position.distance_to(dog) < personal_space)
  for _ in 0..600 {
    crowd.wait(1, dog)
    expect crowd.guests.all(it => it.is_idle())
  }

  crowd.wait(1, Vector { x: 4.5 })
  expect crowd.guests.all(it => it.glance is not none)
  crowd.wait(79, Vector { x: 4.5 })
  for i, aunt in crowd.guests {
    expect aunt.position.distance_to(pinned[i].position - Vector { x: 0.85 }) < 0.01
  }
}

test "children and Granny come toward the dog" {
  expect wish_of(:child, -2.8) is some(goal) and goal.distance_to(Vector { x: -2.0 }) < 1e-9
  expect wish_of(:granny, -2.8) == Vector { x: 0.4 }
}

test "the uncle backs straight away, and the teenager has to be trodden on" {
  expect wish_of(:uncle, 0.0) == Vector { x: 2.9 }
  expect wish_of(:uncle, -1.0) is none
  expect wish_of(:teenager, 0.0) is none
  expect wish_of(:teenager, 0.5) == Vector { x: 1.8 }
}

test "the waiter does his rounds, and the vicar rolls downhill" {
  expect wish_of(:waiter, -4.0) is some(goal) and goal.y < -1.0
  expect wish_of(:vicar, -4.0, whim: Vector { x: 1.0 }) == Vector { x: 1.0, y: 1.5 }
}

test "a bark sends everyone to one side, whatever the speaker says meanwhile" (
  seed: u8,
  degrees: u16,
) {
  var crowd = Crowd(Kind.all, Vector {}, seed)
  side = bearing(F64(degrees))
  crowd.stampede(side)
  crowd.sway(side * -3.0)
  expect crowd.guests.all(it => it.is_startled() and it.destination().dot(side) > 2.5)
}

// Over half of these are on the floor's edge.
fn on_floor(spot: (i8, i8)) -> Vector {
  (Vector { x: F64(spot.0), y: F64(spot.1) } / 25.0).at_most(floor_radius)
}

// Each stroll is a place to go and the ticks that pass, so this guest may be standing, glancing,
// walking, or walking and glancing at once.
fn after_strolls(kind: Kind, start: (i8, i8), strolls: [((i8, i8), u8)]) -> Guest {
  var guest = Guest(kind, on_floor(start))
  for (spot, ticks) in strolls {
    guest.consider(on_floor(spot))
    for _ in 0..ticks { guest.tick() }
  }

  guest
}

test "whatever a grown-up was doing, a line takes them its whole step, as far as the floor allows" (
  start: (i8, i8),
  strolls: [((i8, i8), u8); 2],
  degrees: u16,
) {
  step = bearing(F64(degrees)) * 0.85
  for kind in [Kind.aunt, :uncle, :waiter, :granny, :vicar] {
    var crowd = Crowd { guests: [after_strolls(kind, start, strolls)], rng: random.new(1) }
    was_idle = crowd.guests[0].is_idle()
    crowd.sway(step)
    edit guest = crowd.guests[0]
    while guest.glance is not none { guest.tick() }
    goal = (guest.position + step).at_most(floor_radius)
    end = if was_idle and guest.position.distance_to(goal) < 0.25 { guest.position } else { goal }
    while not guest.is_idle() {
      before = guest.position
      guest.tick()
      expect (guest.position - before).dot(step) > -1e-9
    }

    expect guest.position.distance_to(end) < 1e-9
  }
}

// The dog keeps to the inner side of one guest, which drives them into the edge and along it.
test "however they're cornered, nobody is seen standing and glancing at a place within 25 cm" (
  seed: u8,
  quarry: u8,
  wobbles: [(i8, i8); 6],
) {
  var crowd = Crowd([Kind.aunt, :aunt, :aunt] + Kind.all, Vector {}, seed)
  for (x, y) in wobbles {
    for _ in 0..90 {
      chased = crowd.guests[Int(quarry) % crowd.guests.size].position
      crowd.wait(1, chased - chased.unit() * 1.1 + Vector { x: F64(x), y: F64(y) } / 256.0)
      for guest in crowd.guests {
        if guest.errand is none and guest.glance is some(glance) {
          expect guest.position.distance_to(glance.errand.goal) >= 0.25
        }
      }
    }
  }
}

test "whatever the dog does, each step is toward a place that was glanced at for half a second" (
  seed: u8,
  moves: [(i8, i8, Bool); 4],
) {
  var crowd = Crowd(Kind.all, Vector {}, seed)

  // This watches as a player would, and keeps its own count of each glance.
  var watched = List.filled(crowd.guests.size, 0)
  var announced = crowd.guests.map(it => it.position)
  for (x, y, barks) in moves {
    dog = Vector { x: F64(x), y: F64(y) } / 32.0
    if barks { crowd.stampede(bearing(F64(x) * 3.0)) }
    for _ in 0..50 {
      before = copy crowd.guests
      crowd.tick(dog, Vector { x: 0.05 })
      for i, now in crowd.guests {
        was = before[i]
        gained = was.position.distance_to(announced[i]) - now.position.distance_to(announced[i])
        expect (gained - was.position.distance_to(now.position)).abs() < 1e-9

        if now.glance is some(glance) {
          watched[i] = if was.glance?.errand == glance.errand { watched[i] + 1 } else { 1 }
        } else if was.glance is some(glance) and watched[i] >= 30 {
          announced[i] = glance.errand.goal
        }
      }
    }
  }
}
