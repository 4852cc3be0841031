// A dog that plays by itself, with only the controls that a person has.
import ./round { Round }
import ./vector { Vector }

pub fn wait(edit round: Round, seconds: Int) {
  for _ in 0..seconds * 60 { round.tick() }
}

// Goes round the aunts, and not through them.
fn sneak_to(edit round: Round, place: Vector) {
  flock = flock_of(round)
  here = round.dog.position
  next = here.step_toward(place, 0.4)
  if next.distance_to(flock) >= 2.1 or here.distance_to(place) < 0.9 {
    round.lead_dog(place)
    return
  }

  outward = (here - flock).unit()
  round_them = outward.quarter_turn() * F64(1).copysign(outward.quarter_turn().dot(place - here))
  round.lead_dog(flock + (outward + round_them * 0.3).unit() * 2.3)
}

fn flock_of(round: Round) -> Vector {
  var middle = Vector {}
  for guest in round.crowd.guests {
    if guest.kind == :aunt { middle += guest.position / 4.0 }
  }

  middle
}

// Stays at the aunts' heels, and drives them against the pull on the pool, so that it settles.
pub fn herd(edit round: Round, seconds: Int) {
  for tick in 0..seconds * 60 {
    if tick % 4 == 0 {
      pull = round.slope() - round.pool.center * 0.027 - round.pool.velocity * 0.005
      sneak_to(edit round, flock_of(round) + pull.unit() * 1.4)
    }

    round.tick()
  }
}

// Runs to the far side from `target`, barks, and waits for the water to come down.
pub fn tip_toward(edit round: Round, target: Vector) {
  round.lead_dog(target * -0.6)
  while round.dog.is_running() and round.phase == :speaking { round.tick() }
  _ = round.bark()
  for _ in 0..600 {
    if round.phase == :speaking { round.tick() }
  }
}
