// The lines of a speech that move the guests.
import random
import ../bot
import ../dog { Dog }
import ../round { Round, skipped_to, with_dog }
import ../speeches { Speech }
import ../vector { Vector, bearing }

test "the rash makes the grown-ups edge away from the speaker" {
  var round = Round(:best_man, 1)
  for _ in 0..24 * 60 - 1 { round.tick() }
  before = copy round.crowd.guests
  round.tick()
  expect round.line().cue == :recoil
  for i, guest in round.crowd.guests {
    if guest.kind == :aunt {
      expect guest.destination().x > before[i].destination().x + 0.3
    }
  }
}

test "when the father's car is clamped, the waiter glances left and then walks left" {
  var round = Round(:father, 114)
  waiter = round.crowd.guests.find_where(it => it.kind == :waiter) else panic("there's no waiter")
  bot.wait(edit round, 52)
  expect round.cue() == :left and round.crowd.guests[waiter].glance?.ticks == 1
  for _ in 0..30 {
    expect round.crowd.guests[waiter].destination().x < round.crowd.guests[waiter].position.x
    round.tick()
  }

  for _ in 0..30 {
    before = round.crowd.guests[waiter].position.x
    round.tick()
    expect round.crowd.guests[waiter].position.x < before
  }
}

test "however the dog runs, nobody steps against a caption between its glance and their next" (
  speech: Speech,
) {
  var steps_watched = 0
  for seed in 0..6 {
    var round = Round(speech, seed), rng = random.new(seed)
    var promised = round.crowd.guests.map(_ => Vector {})
    while round.is_talking() {
      if rng.below(300) < seed {
        round.lead_dog(bearing(360.0 * rng.float()) * (5.0 * rng.float()))
      }

      before = copy round.crowd.guests
      round.tick()
      for i, now in round.crowd.guests {
        expect (now.position - before[i].position).dot(promised[i]) > -1e-9
        if promised[i] != Vector {} { steps_watched += 1 }
        if before[i].glance is none or now.glance is not none { continue }

        // A line's glance ends three and a half seconds into its seven.
        is_from_line = round.ticks % 420 == 210 and now.kind is not :child | :teenager
        cue = if is_from_line { round.cue() } else { none }
        promised[i] = cue.map(it => it.heading(speech.position())) else Vector {}
      }
    }
  }

  expect steps_watched > 1000
}

test "a line is announced for three seconds if it moves the guests, and never if it doesn't" {
  for (bark_tick, moves) in [(900, true), (1019, true), (1020, false), (1200, false)] {
    var round = with_dog(skipped_to(Round(:best_man, 1), bark_tick), Dog(Vector { y: 4.0 }))
    expect round.bark()
    while round.ticks < 28 * 60 - 1 {
      round.tick()
      if round.ticks >= 21 * 60 { expect (round.cue() == :recoil) == moves }
      if round.ticks == 24 * 60 {
        expect round.crowd.guests.all(it => it.kind == :child or (it.glance?.ticks == 1) == moves)
      }
    }
  }
}
