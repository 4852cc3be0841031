import ./bot
import ./fixtures { barked_at_the_toast, finish, hit, just_poured, soaked, tipped_on_speaker }
import ./water { Place }

// Only this file can reach inside a round, so other tests do that through these.
pub fn skipped_to(round: Round, ticks: Size) -> Round { Round { ..round, ticks } }
pub fn with_water(round: Round, take water: Water) -> Round { Round { ..round, water } }

test "at every tick, the tilt is what the people and the water add up to" (speech: Speech) {
  var round = Round(speech, 7)
  for tick in 0..1500 {
    round.lead_dog(bearing(F64(tick)) * 2.5)
    if tick == 1000 { expect round.bark() }
    round.tick()

    var kilogram_meters = (venue.bride + venue.groom) * 70.0 + speech.position() * 80.0
    kilogram_meters += (venue.band[0] + venue.band[1]) * 71.0 + round.dog.position * 8.0
    kilogram_meters += round.pool.center * (F64(round.water.pooled) / 1000.0)
    for guest in round.crowd.guests {
      kilogram_meters += guest.position * (F64(guest.kind.grams) / 1000.0)
    }

    expect round.slope().distance_to(kilogram_meters / 22_000.0) < 1e-4
  }
}

test "every speech can be won by herding and then barking" (speech: Speech) {
  var wins = 0
  for seed in 0..6 {
    if tipped_on_speaker(speech, 34, seed: seed).outcome() == :silenced { wins += 1 }
  }

  expect wins >= 4
}

test "every speech's gold can be won by herding for longer" (speech: Speech) {
  var golds = 0
  for seed in 0..6 {
    var round = tipped_on_speaker(speech, 295_000 / (60 * speech.rain), seed: seed)
    finish(edit round)
    if round.rosette() == :gold { golds += 1 }
  }

  expect golds >= 4
}

test "herding holds the pool for longer than doing nothing" {
  var accidents = 0
  for seed in 0..12 {
    var herded = Round(:boss, seed), ignored = Round(:boss, seed)
    bot.herd(edit herded, 30)
    bot.wait(edit ignored, 30)
    expect herded.water.pooled == 40_000 + 30 * 60 * 110
    if ignored.water.pooled < 100_000 { accidents += 1 }
  }

  expect accidents > 6
}

test "in every speech, herding can hold all the rain for fifty seconds" (speech: Speech) {
  var held = 0
  for seed in 0..6 {
    var round = Round(speech, seed)
    bot.herd(edit round, 50)
    if round.water.pooled == 40_000 + 50 * 60 * speech.rain { held += 1 }
  }

  expect held >= 4
}

test "tipping it on the couple ends the speech, and scores nothing" {
  var round = Round(:best_man, 1)
  bot.herd(edit round, 20)
  bot.tip_toward(edit round, bearing(12.0) * 4.0)
  expect round.outcome() == :couple_wet and round.phase is :posing(_)
  expect round.verdict().score() == 0
}

test "a miss scores nothing, and the speech goes on" {
  var round = Round(:best_man, 1)
  bot.herd(edit round, 20)
  bot.tip_toward(edit round, bearing(-150.0) * 4.0)
  expect round.water.landed.total() > 150_000 and round.verdict().score() == 0
  expect round.phase == :speaking
}

test "the dog has to get its breath back between barks" {
  var round = Round(:best_man, 1)
  expect round.bark()
  expect not round.bark()
  bot.wait(edit round, 1)
  expect round.bark()
}

test "a second bark from the same spot makes nobody glance, but starts its seven seconds again" {
  var round = Round(:best_man, 1)
  expect round.bark()
  bot.wait(edit round, 4)
  huddle = copy round.crowd.guests
  expect huddle.all(it => it.is_idle())
  expect round.bark()
  expect round.ticks_since_bark() == 0
  while round.ticks < 11 * 60 {
    expect round.crowd.guests == huddle
    round.tick()
  }

  expect round.crowd.guests.all(it => it.kind != :child or it.glance is not none)
}

test "the photograph flatters only a dog that's sitting on its mark" {
  for (goes, sits, pose) in [
    (true, true, Pose.innocent),
    (true, false, Pose.shifty),
    (false, true, Pose.absent),
  ] {
    var round = tipped_on_speaker(:best_man, 34)
    expect not round.bark()
    if goes { round.lead_dog(round.mark()) }
    if sits { round.sit_or_snap() }
    bot.wait(edit round, 5)
    expect round.phase == :photographed and round.verdict().pose == pose
  }
}

test "the rash makes the grown-ups edge away from the speaker" {
  var round = Round(:best_man, 1)
  for _ in 0..24 * 60 - 1 { round.tick() }
  before = copy round.crowd.guests
  round.tick()
  expect round.line().cue == :recoil
  for i, guest in round.crowd.guests {
    if guest.kind == :aunt {
      expect guest.destination().x > before[i].destination().x + 0.3
    }
  }
}

test "when the father's car is clamped, the waiter glances left and then walks left" {
  var round = Round(:father, 114)
  waiter = round.crowd.guests.find_where(it => it.kind == :waiter) else panic("there's no waiter")
  bot.wait(edit round, 52)
  expect round.cue() == :left and round.crowd.guests[waiter].glance?.ticks == 1
  for _ in 0..30 {
    expect round.crowd.guests[waiter].destination().x < round.crowd.guests[waiter].position.x
    round.tick()
  }

  for _ in 0..30 {
    before = round.crowd.guests[waiter].position.x
    round.tick()
    expect round.crowd.guests[waiter].position.x < before
  }
}

test "however the dog runs, nobody steps against a caption between its glance and their next" (
  speech: Speech,
) {
  var steps_watched = 0
  for seed in 0..6 {
    var round = Round(speech, seed), rng = random.new(seed)
    var promised = round.crowd.guests.map(_ => Vector {})
    while round.is_talking() {
      if rng.below(300) < seed {
        round.lead_dog(bearing(360.0 * rng.float()) * (5.0 * rng.float()))
      }

      before = copy round.crowd.guests
      round.tick()
      for i, now in round.crowd.guests {
        expect (now.position - before[i].position).dot(promised[i]) > -1e-9
        if promised[i] != Vector {} { steps_watched += 1 }
        if before[i].glance is none or now.glance is not none { continue }

        // A line's glance ends three and a half seconds into its seven.
        is_from_line = round.ticks % 420 == 210 and now.kind is not :child | :teenager
        cue = if is_from_line { round.cue() } else { none }
        promised[i] = cue.map(it => it.heading(speech.position())) else Vector {}
      }
    }
  }

  expect steps_watched > 1000
}

test "a line is announced for three seconds if it moves the guests, and never if it doesn't" {
  for (bark_tick, moves) in [(900, true), (1019, true), (1020, false), (1200, false)] {
    var round = Round { ..Round(:best_man, 1), ticks: bark_tick, dog: Dog(Vector { y: 4.0 }) }
    expect round.bark()
    while round.ticks < 28 * 60 - 1 {
      round.tick()
      if round.ticks >= 21 * 60 { expect (round.cue() == :recoil) == moves }
      if round.ticks == 24 * 60 {
        expect round.crowd.guests.all(it => it.kind == :child or (it.glance?.ticks == 1) == moves)
      }
    }
  }
}

test "however the dog behaves, the speech ends in a photograph with every drop accounted for" (
  speech: Speech,
) {
  for seed in 0..8 {
    var round = Round(speech, seed), rng = random.new(seed), talked = 0, wet = 0
    for tick in 0..100 * 60 {
      if tick % 45 == 0 {
        round.lead_dog(bearing(360.0 * rng.float()) * (6.0 * rng.float()))
      }

      if rng.below(2000) < seed { _ = round.bark() }
      before = round.water.landed
      if wet < speech.liters * 1000 and before.couple == 0 and tick + 1 < 70 * 60 {
        talked += 1
        wet = max(wet - 200, 0)
      }

      round.tick()
      wet += round.water.landed.speaker - before.speaker
      expect round.soaking.now == wet
    }

    expect round.phase == :photographed and round.water.falling.is_empty()
    expect round.water.pooled + round.water.landed.total() == 40_000 + talked * speech.rain
    expect round.crowd.guests.all(guest => guest.position.length() < venue.floor_radius + 1e-9)
  }
}

test "the aim is lined up only from straight across the floor" {
  for (degrees, is_lined_up) in [(110.0, true), (114.0, true), (118.0, false), (-70.0, false)] {
    round = Round { ..Round(:best_man, 1), dog: Dog(bearing(degrees) * 2.0) }
    expect (round.aim() == :at_speaker) == is_lined_up
  }
}

// A new round whose dotted line points this many degrees round from the couple.
fn aiming(speech: Speech, degrees: F64, meters_back: F64 = 3.0) -> Round {
  Round { ..Round(speech, 1), dog: Dog(bearing(degrees) * -meters_back) }
}

test "in the last speech, the speaker's side nearest the couple is red and not green" {
  expect [-17.0, -20.0, -22.0, -25.0, -30.0].map(degrees => aiming(:encore, degrees).aim())
    == [:at_couple, :at_couple, :at_speaker, :at_speaker, :elsewhere]
}

test "in the first speech, the line is red on both sides of the couple, and a bark still works" {
  expect [-22.0, 22.0, -70.0].map(degrees => aiming(:best_man, degrees).aim())
    == [:elsewhere, :elsewhere, :at_speaker]
  for degrees in [0.0, -20.0, 20.0] {
    var round = aiming(:best_man, degrees)
    expect round.aim() == :at_couple
    expect round.bark()
    bot.wait(edit round, 3)
    expect round.crowd.guests.all(it => it.position.dot(bearing(degrees)) > 2.5)
  }
}

// This measures from where the bride and groom stand, and without `Vector.degrees`.
test "all round the deck, a line is red near the couple, and otherwise green just on the speaker" (
  speech: Speech,
) {
  couple = (venue.bride + venue.groom).unit()
  for meters_back in [0.02, 1.0, 4.85] {
    for step in -900..900 {
      degrees = (F64(step) + 0.5) / 5.0
      is_at_couple = bearing(degrees).dot(couple) > F64(21).to_radians().cos()
      is_at_speaker = degrees.is_near(F64(speech.degrees), 5.4)
      aim = aiming(speech, degrees, meters_back: meters_back).aim()
      expect (aim == :at_couple) == is_at_couple
      expect (aim == :at_speaker) == (is_at_speaker and not is_at_couple)
    }
  }
}

test "water over the bride, the groom or the speaker is counted as theirs" (speech: Speech) {
  var water = Water()
  water.rain(111)
  water.spill(1, venue.bride, Vector {})
  water.spill(10, venue.groom, Vector {})
  water.spill(100, speech.position(), Vector {})
  for _ in 0..60 { _ = water.fall(Vector {}, Round(speech, 1).bodies()) }
  expect water.landed.couple == 11 and water.landed.speaker == 100
}

// Where a drop from straight above `spot` would land, if everyone kept still on a level deck.
fn under(round: Round, spot: Vector) -> Place? {
  var water = Water()
  water.rain(1)
  water.spill(1, spot, Vector {})
  for _ in 0..60 { _ = water.fall(Vector {}, round.bodies()) }
  Place.all.first_where(place => water.landed.on(place) == 1)
}

test "a splash on a shoulder wets the couple, and one just past it doesn't" (speech: Speech) {
  round = Round(speech, 1)
  for (feet, outward) in [(venue.bride, -90.0), (venue.groom, 90.0)] {
    for degrees in [0.0, outward, 180.0] {
      expect under(round, feet + bearing(degrees) * 0.35) == :couple
      expect under(round, feet + bearing(degrees) * 0.37) == :deck
    }
  }
}

test "only water inside the speaker's green ring scores" (speech: Speech, degrees: u16) {
  (round, outward) = (Round(speech, 1), bearing(F64(degrees)))
  expect under(round, speech.position() + outward * 0.59) == :speaker
  expect under(round, speech.position() + outward * 0.61) == :deck
}

test "water hits the guests and the dog where they stand, and not where they're heading" {
  var round = Round(:encore, 1)
  expect round.bark()
  for _ in 0..31 { round.tick() }
  round.lead_dog(Vector { x: 4.5 })
  round.tick()
  expect under(round, round.dog.position) == :dog and under(round, round.dog.goal) == :deck
  expect round.crowd.guests.all(guest => under(round, guest.position) == :guests)
  expect venue.band.all(musician => under(round, musician) == :guests)

  // The first row of the huddle is well clear of where anyone starts.
  for guest in round.crowd.guests[..5] { expect under(round, guest.destination()) == :deck }
}

test "water that's spilled during the pose can still win a speech, or wet the couple" {
  for (degrees, ending) in [(-70.0, Outcome.silenced), (12.0, Outcome.couple_wet)] {
    var round = barked_at_the_toast(bearing(degrees) * 4.45)
    expect round.phase is :posing(_) and round.water.pooled == round.water.rained
    bot.wait(edit round, 5)
    expect round.phase is :posing(_) and not round.water.falling.is_empty()
    bot.wait(edit round, 10)
    expect round.phase == :photographed and round.verdict().outcome() == ending
  }
}

test "water leaves from the hem, on the side where the pool is" (degrees: u16, seed: u8) {
  outward = bearing(F64(degrees))
  var round = Round { ..Round(:best_man, seed), pool: Pool { center: outward * 3.0 } }
  round.spill(2000)
  expect round.water.falling.sum(drop => drop.milliliters) == 2000
  for drop in round.water.falling {
    expect drop.position.distance_to(outward * 3.7) <= 0.35
    expect 0.24 < drop.velocity.dot(outward) < 0.56
  }
}

test "a spill that doesn't divide evenly into drops takes no extra water with it" {
  var round = Round { ..Round(:best_man, 1), pool: Pool { center: Vector { x: 3.0 } } }
  round.spill(1001)
  expect round.water.falling.sum(drop => drop.milliliters) == 1001
}

test "a speaker towels off 12 liters a second, which still count as theirs" {
  var round = soaked(:best_man, 60_000)
  expect round.soaking.now == 60_000
  for (seconds, left) in [(2, 36_000), (3, 0), (3, 0)] {
    bot.wait(edit round, seconds)
    expect round.soaking == Soaking { now: left, highest: 60_000, toweled: 60_000 - left }
    expect round.verdict().score() == 60_000
  }
}

test "the towel takes its share before the next water hits, so 299 mL more isn't enough" {
  var round = soaked(:best_man, 199_900)
  hit(edit round, round.speech.position(), 299)
  expect round.soaking.now == 199_999 and liters(round.soaking.now) == 199
  expect round.is_talking()
}

test "at the target, the talking, the rain and the towel all stop for good" {
  var round = soaked(:best_man, 199_900)
  hit(edit round, round.speech.position(), 300)
  rained = round.water.rained
  while round.phase != :photographed {
    expect round.outcome() == :silenced and not round.is_talking()
    round.tick()
    expect round.soaking.now == 200_000 and round.water.rained == rained
  }
}

test "each speech takes ten liters more than the last" {
  for i, target in [200_000, 210_000, 220_000, 230_000, 240_000] {
    expect soaked(Speech.all[i], target - 1).outcome() == :unstopped
    expect soaked(Speech.all[i], target).outcome() == :silenced
  }
}

test "a bark every five seconds lands over 400 liters, but never stops anyone" (speech: Speech) {
  for seed in 0..6 {
    var round = Round(speech, seed)
    while round.phase != :photographed {
      _ = round.bark()
      bot.wait(edit round, 5)
    }

    expect round.water.landed.speaker > 400_000 and round.soaking.highest < 100_000
    expect round.outcome() == :unstopped and round.rosette() is none
  }
}

test "after the toast there's no towel, and what lands in the pose adds to the soaking" {
  for (on_speaker, on_bride, ending) in [
    (50_000, 0, Outcome.silenced),
    (49_999, 0, Outcome.unstopped),
    (200_000, 1, Outcome.couple_wet),
  ] {
    var round = Round { ..soaked(:best_man, 150_000), ticks: 70 * 60 - 1 }
    bot.wait(edit round, 2)
    expect round.phase is :posing(_) and round.soaking.now == 150_000
    hit(edit round, round.speech.position(), on_speaker)
    hit(edit round, venue.bride, on_bride)
    finish(edit round)
    expect round.soaking.now == 150_000 + on_speaker and round.outcome() == ending
    expect round.rosette() == if ending == :silenced { some(Rosette.bronze) } else { none }
  }
}

test "a win's rosette goes by its soaking, and waits for the photograph" (speech: Speech) {
  for (milliliters, earned) in [
    (269_999, Rosette.bronze),
    (270_000, Rosette.silver),
    (319_999, Rosette.silver),
    (320_000, Rosette.gold),
  ] {
    var round = soaked(speech, milliliters)
    while round.phase != :photographed {
      expect round.rosette() is none
      round.tick()
    }

    expect round.rosette() == earned
  }
}

fn prospect_of(soaking: Size, pooled: Size) -> Rosette? {
  var round = soaked(:best_man, soaking)
  round.water.rain(pooled - round.water.pooled)
  round.prospect()
}

test prospect_of {
  30_000, 169_000 => none
  30_999, 169_999 => none
  30_000, 170_000 => :bronze
  30_000, 239_000 => :bronze
  30_000, 240_000 => :silver
  30_000, 290_000 => :gold
}

// Runs to `place`, and only then presses.
fn sit_at(edit round: Round, place: Vector) {
  round.lead_dog(place, lead: :firm)
  while round.dog.is_running() { round.tick() }
  round.sit_or_snap()
}

test "a second press brings the photograph forward, with the same figures as waiting for it" {
  var patient = just_poured()
  since = patient.ticks
  sit_at(edit patient, patient.mark())
  while patient.ticks < since + 120 { patient.tick() }
  expect patient.can_snap() and patient.seconds_left() == 3

  var quick = copy patient
  quick.sit_or_snap()
  expect quick.phase == :photographed and quick.ticks == since + 120
  expect quick.verdict().score() == 340_000 and quick.soaking.toweled == 15_000
  expect quick.pose() == :innocent and quick.rosette() == :gold

  finish(edit patient)
  expect patient.ticks == since + 300
  expect patient.verdict() == quick.verdict() and patient.rosette() == :gold
}

test "a dog that's sitting outside the gold circle has its five seconds, however often it's told" {
  for (meters, ticks, pose) in [
    (0.89, 120, Pose.innocent),
    (0.91, 300, :absent),
    (2.0, 300, :absent),
  ] {
    var round = just_poured()
    since = round.ticks
    sit_at(edit round, round.mark() - Vector { y: meters })
    while round.ticks < since + 120 { round.tick() }
    for _ in 0..3 { round.sit_or_snap() }
    finish(edit round)
    expect round.ticks == since + ticks and round.pose() == pose
  }
}

test "no press on the way snaps, even inside the circle" {
  var round = just_poured()
  since = round.ticks
  round.lead_dog(round.mark())
  while round.dog.is_running() {
    round.sit_or_snap()
    round.tick()
  }

  finish(edit round)
  expect round.ticks == since + 300 and round.pose() == :innocent
}

test "pressing on the mark during the speech neither sits nor snaps" {
  var round = Round(:best_man, 1)
  sit_at(edit round, round.mark())
  round.sit_or_snap()
  expect round.phase == :speaking and round.pose() == :shifty
}

test "a snap leaves a whole speech's rain in the awning" {
  var round = Round(:best_man, 1)
  bot.herd(edit round, 70)
  sit_at(edit round, round.mark())
  round.sit_or_snap()
  expect round.phase == :photographed and round.outcome() == :unstopped
  expect liters(round.water.pooled) == 438 and round.water.landed.total() == 0
}

test "a snap can't cut a pour short, and the dog holds its pose until the last drop lands" {
  for (degrees, ending) in [(-70.0, Outcome.silenced), (12.0, Outcome.couple_wet)] {
    var patient = barked_at_the_toast(bearing(degrees) * 4.45)
    sit_at(edit patient, patient.mark())
    while patient.water.falling.is_empty() { patient.tick() }
    expect patient.seconds_left() > 0 and patient.water.landed.total() == 0

    var quick = copy patient
    quick.sit_or_snap()
    while not quick.water.falling.is_empty() {
      expect quick.phase is :posing(_) and quick.seconds_left() == 0
      quick.lead_dog(Vector {}, lead: :firm)
      quick.tick()
    }

    finish(edit patient)
    expect quick.phase == :photographed and quick.pose() == :innocent
    expect quick.verdict() == patient.verdict() and quick.outcome() == ending
  }
}

test "a snap with a drop in the air is taken as that lands, and not at the end of the countdown" {
  var round = just_poured()
  since = round.ticks
  sit_at(edit round, round.mark())
  round.water.spill(1000, venue.bride, Vector {})
  round.sit_or_snap()
  expect round.phase is :posing(_) and round.outcome() == :silenced
  while not round.water.falling.is_empty() { round.tick() }
  expect round.phase == :photographed and round.ticks < since + 180
  expect round.outcome() == :couple_wet and round.rosette() is none
}

test "a dog keeps its seat in the gold circle, on the way or there, but follows from any other" {
  for ticks in [0, 120] {
    for (seat, pointer, lead, stays) in [
      (0.89, 3.0, Lead.passing, true),
      (0.91, 3.0, Lead.passing, false),
      (0.91, 1.9, Lead.passing, true),
      (-0.6, 0.6, Lead.dragging, true),
      (0.6, 1.5, Lead.dragging, true),
      (0.0, 1.1, Lead.dragging, false),
      (0.0, 0.0, Lead.firm, false),
    ] {
      var round = just_poured()
      round.lead_dog(round.mark() - Vector { x: seat })
      round.sit_or_snap()
      for _ in 0..ticks { round.tick() }
      round.lead_dog(round.mark() - Vector { x: pointer }, lead: lead)
      expect round.dog.is_told_to_sit == stays
      finish(edit round)
      expect round.dog.position == round.mark() - Vector { x: if stays { seat } else { pointer } }
    }
  }
}

// The pose has just begun, and the dog has been told to sit at `place`. The father's gold circle is
// on the left, so a seat on the right is held by stubbornness alone.
fn told_to_sit_at(place: Vector) -> Round {
  var round = soaked(:father, 210_000)
  round.lead_dog(place)
  round.sit_or_snap()
  round
}

test "a dog that's told to sit gets there first, and stays until it's really led away" {
  var round = told_to_sit_at(Vector { x: 2.0 })
  expect not round.dog.is_sitting()
  bot.wait(edit round, 2)
  round.lead_dog(Vector { x: 2.3 })
  expect round.dog.is_sitting()
  round.lead_dog(Vector {})
  bot.wait(edit round, 2)
  expect not round.dog.is_sitting()
}

test "a dog that was sat down by a click beyond the edge stays for a twitch of the mouse" {
  var round = told_to_sit_at(Vector { x: 2.0, y: 5.9 })
  bot.wait(edit round, 2)
  round.lead_dog(Vector { x: 2.02, y: 5.9 })
  expect round.dog.is_sitting() and not round.has_seat()
}

test "wherever the dog was told to sit, a small tug moves it only if it's firm" (
  x: i8,
  y: i8,
  tug: (i8, i8),
  lead: Lead,
) {
  pointer = Vector { x: F64(x), y: F64(y) } / 12.0
  var round = told_to_sit_at(pointer)
  bot.wait(edit round, 2)
  round.lead_dog(pointer + Vector { x: F64(tug.0), y: F64(tug.1) } / 200.0, lead: lead)
  expect round.dog.is_sitting() == (lead != :firm)
}
