import ../rules/vector { bearing }

// A guest in the middle of the floor, who has just thought of going to `goal`.
fn glancing(kind: Kind, goal: Vector, is_hurried: Bool) -> Guest {
  var guest = Guest(kind, Vector {})
  guest.consider(goal, is_hurried: is_hurried)
  guest
}

test "everyone but the uncle turns their head right round to where they'll go" (
  degrees: u16,
  is_hurried: Bool,
) {
  (round, way) = (Round(:best_man, 1), bearing(F64(degrees)))
  for kind in Kind.all.filter(it => it != :uncle) {
    gaze = gaze_of(glancing(kind, way * 2.0, is_hurried), round)
    expect gaze.unit().distance_to(way) < 1e-9 and gaze.length() > 1.0
    expect gaze_of(Guest(kind, Vector {}), round).length() < 1.0
  }
}

test "the uncle raises his hands, and never takes his eyes off the dog" (is_hurried: Bool) {
  (round, uncle) = (Round(:best_man, 1), glancing(:uncle, Vector { x: -2.0 }, is_hurried))
  expect gaze_of(uncle, round).distance_to(bearing(110.0)) < 1e-9
  (before, after) = (with_hands(Guest(:uncle, Vector {}), Stance {}), with_hands(uncle, Stance {}))
  expect before.left_hand.y > 0.0 and before.right_hand.y > 0.0
  expect after.left_hand.y < 0.0 and after.right_hand.y < 0.0
}

test "the uncle's hands give a sign when he turns toward the couple in the middle of a walk" {
  var uncle = glancing(:uncle, Vector { x: 3.0 }, false)
  for _ in 0..40 { uncle.tick() }
  before = with_hands(uncle, Stance {})
  uncle.consider(uncle.position + Vector { y: 2.0 })
  expect with_hands(uncle, Stance {}) != before
}

// What a guest's head and hands are doing.
fn signs(guest: Guest, round: Round) -> Stance {
  with_hands(guest, Stance { gaze: gaze_of(guest, round) })
}

test "every glance shows in a guest's head or hands, whether they're standing, walking or running" (
  degrees: u16,
  was_hurried: Bool,
  is_hurried: Bool,
  ticks_walked: u8,
) {
  round = Round(:best_man, 1)
  for kind in Kind.all {
    var guest = glancing(kind, Vector { x: 2.0 }, was_hurried)
    for _ in 0..31 + Int(ticks_walked) { guest.tick() }
    before = signs(guest, round)
    guest.consider(guest.position + bearing(F64(degrees)), is_hurried: is_hurried)
    after = signs(guest, round)
    expect after.gaze.distance_to(before.gaze) > 0.3 or after.left_hand.y < 0.0 < before.left_hand.y
  }
}

test "an aunt leans right or left with her glance, and otherwise stands straight" {
  expect lean_of(glancing(:aunt, Vector { x: 2.0 }, false), 0.0) > 0.1
  expect lean_of(glancing(:aunt, Vector { x: -2.0 }, false), 0.0) < -0.1
  expect lean_of(Guest(:aunt, Vector {}), 0.0) == 0.0
}

test "wherever a guest is, and wherever they were going, they lean toward the place they glance at" (
  degrees_walked: u16,
  ticks_walked: u8,
  degrees: u16,
  is_hurried: Bool,
  beat: u16,
) {
  way = bearing(F64(degrees))
  for kind in Kind.all {
    var guest = glancing(kind, bearing(F64(degrees_walked)) * 2.0, false)
    for _ in 0..31 + Int(ticks_walked) { guest.tick() }
    expect lean_of(guest, if kind == :vicar { 0.0 } else { F64(beat) }) == 0.0
    guest.consider(guest.position + way, is_hurried: is_hurried)
    lean = lean_of(guest, F64(beat))
    expect if way.x.abs() < 1e-6 { lean.abs() < 1e-6 } else { 0.1 < lean / way.x < 0.2 }
  }
}

test "the vicar leans right for a glance to the front right, even as he sways left" {
  expect lean_of(Guest(:vicar, Vector {}), 118.0) < -0.08
  expect lean_of(glancing(:vicar, Vector { x: 1.0, y: 1.0 }, false), 118.0) > 0.0
}
