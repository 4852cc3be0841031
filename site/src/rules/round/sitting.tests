// Sitting for the photograph, and what gets the dog up again.
import ../bot
import ../fixtures { finish, just_poured, soaked, tipped_on_speaker }
import ../round { Lead, Round }
import ../vector { Vector }
import ../verdict { Pose }

test "the photograph flatters only a dog that's sitting on its mark" {
  for (goes, sits, pose) in [
    (true, true, Pose.innocent),
    (true, false, Pose.shifty),
    (false, true, Pose.absent),
  ] {
    var round = tipped_on_speaker(:best_man, 34)
    expect not round.bark()
    if goes { round.lead_dog(round.mark()) }
    if sits { round.sit_or_snap() }
    bot.wait(edit round, 5)
    expect round.phase == :photographed and round.verdict().pose == pose
  }
}

test "a dog keeps its seat in the gold circle, on the way or there, but follows from any other" {
  for ticks in [0, 120] {
    for (seat, pointer, lead, stays) in [
      (0.89, 3.0, Lead.passing, true),
      (0.91, 3.0, Lead.passing, false),
      (0.91, 1.9, Lead.passing, true),
      (-0.6, 0.6, Lead.dragging, true),
      (0.6, 1.5, Lead.dragging, true),
      (0.0, 1.1, Lead.dragging, false),
      (0.0, 0.0, Lead.firm, false),
    ] {
      var round = just_poured()
      round.lead_dog(round.mark() - Vector { x: seat })
      round.sit_or_snap()
      for _ in 0..ticks { round.tick() }
      round.lead_dog(round.mark() - Vector { x: pointer }, lead: lead)
      expect round.dog.is_told_to_sit == stays
      finish(edit round)
      expect round.dog.position == round.mark() - Vector { x: if stays { seat } else { pointer } }
    }
  }
}

// The pose has just begun, and the dog has been told to sit at `place`. The father's gold circle is
// on the left, so a seat on the right is held by stubbornness alone.
fn told_to_sit_at(place: Vector) -> Round {
  var round = soaked(:father, 210_000)
  round.lead_dog(place)
  round.sit_or_snap()
  round
}

test "a dog that's told to sit gets there first, and stays until it's really led away" {
  var round = told_to_sit_at(Vector { x: 2.0 })
  expect not round.dog.is_sitting()
  bot.wait(edit round, 2)
  round.lead_dog(Vector { x: 2.3 })
  expect round.dog.is_sitting()
  round.lead_dog(Vector {})
  bot.wait(edit round, 2)
  expect not round.dog.is_sitting()
}

test "a dog that was sat down by a click beyond the edge stays for a twitch of the mouse" {
  var round = told_to_sit_at(Vector { x: 2.0, y: 5.9 })
  bot.wait(edit round, 2)
  round.lead_dog(Vector { x: 2.02, y: 5.9 })
  expect round.dog.is_sitting() and not round.has_seat()
}

test "wherever the dog was told to sit, a small tug moves it only if it's firm" (
  x: i8,
  y: i8,
  tug: (i8, i8),
  lead: Lead,
) {
  pointer = Vector { x: F64(x), y: F64(y) } / 12.0
  var round = told_to_sit_at(pointer)
  bot.wait(edit round, 2)
  round.lead_dog(pointer + Vector { x: F64(tug.0), y: F64(tug.1) } / 200.0, lead: lead)
  expect round.dog.is_sitting() == (lead != :firm)
}
