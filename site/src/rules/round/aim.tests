// Where the dotted line says that a bark is aimed.
import ../bot
import ../dog { Dog }
import ../round { Round, with_dog }
import ../speeches { Speech }
import ../vector { bearing }
import ../venue

test "the aim is lined up only from straight across the floor" {
  for (degrees, is_lined_up) in [(110.0, true), (114.0, true), (118.0, false), (-70.0, false)] {
    round = with_dog(Round(:best_man, 1), Dog(bearing(degrees) * 2.0))
    expect (round.aim() == :at_speaker) == is_lined_up
  }
}

// A new round whose dotted line points this many degrees round from the couple.
fn aiming(speech: Speech, degrees: F64, meters_back: F64 = 3.0) -> Round {
  with_dog(Round(speech, 1), Dog(bearing(degrees) * -meters_back))
}

test "in the last speech, the speaker's side nearest the couple is red and not green" {
  expect [-17.0, -20.0, -22.0, -25.0, -30.0].map(degrees => aiming(:encore, degrees).aim())
    == [:at_couple, :at_couple, :at_speaker, :at_speaker, :elsewhere]
}

test "in the first speech, the line is red on both sides of the couple, and a bark still works" {
  expect [-22.0, 22.0, -70.0].map(degrees => aiming(:best_man, degrees).aim())
    == [:elsewhere, :elsewhere, :at_speaker]
  for degrees in [0.0, -20.0, 20.0] {
    var round = aiming(:best_man, degrees)
    expect round.aim() == :at_couple
    expect round.bark()
    bot.wait(edit round, 3)
    expect round.crowd.guests.all(it => it.position.dot(bearing(degrees)) > 2.5)
  }
}

// This measures from where the bride and groom stand, and without `Vector.degrees`.
test "all round the deck, a line is red near the couple, and otherwise green just on the speaker" (
  speech: Speech,
) {
  couple = (venue.bride + venue.groom).unit()
  for meters_back in [0.02, 1.0, 4.85] {
    for step in -900..900 {
      degrees = (F64(step) + 0.5) / 5.0
      is_at_couple = bearing(degrees).dot(couple) > F64(21).to_radians().cos()
      is_at_speaker = degrees.is_near(F64(speech.degrees), 5.4)
      aim = aiming(speech, degrees, meters_back: meters_back).aim()
      expect (aim == :at_couple) == is_at_couple
      expect (aim == :at_speaker) == (is_at_speaker and not is_at_couple)
    }
  }
}
