// What the page has to say about a speech, before and after.
import ../rules/rosette { gold_liters, silver_liters }
import ../rules/speeches { Speech }
import ../rules/verdict { Outcome, Pose, Verdict, liters }
import ../rules/water { Place }

pub table headline(outcome: Outcome) -> Str {
  :silenced   => "Speech over."
  :unstopped  => "They got to the toast."
  :couple_wet => "You got the couple."
}

pub table caption(outcome: Outcome, pose: Pose) -> Str {
  :silenced   | :innocent => "Nobody suspects a thing."
  :couple_wet | :innocent => "Must have been some other dog."
  :unstopped  | :innocent => "A good dog, unfortunately."
  _           | :shifty   => "Why won’t that dog sit? What does it know?"
  _           | :absent   => "The dog declined to pose. Suspicious."
}

pub table place_name(place: Place) -> Str {
  :speaker => "The speaker"
  :couple  => "The couple"
  :guests  => "Bystanders"
  :dog     => "You"
  :deck    => "The deck"
  :harbor  => "The harbor"
}

// A splash on the bride loses the speech, so it mustn't be shown as 0 L.
pub fn amount(milliliters: Size) -> Text {
  if 0 < milliliters < 1000 { "{milliliters} mL" } else { "{liters(milliliters)} L" }
}

expect [0, 66, 1999].map(it => amount(it)) == ["0 L", "66 mL", "1 L"]

pub fn explanation(result: Verdict) -> Text {
  scored = amount(result.scored_milliliters())
  match result.outcome() {
    :silenced => "You delivered {scored}, too much for the towel. The couple are bone dry."
    :unstopped => "You delivered {scored}, and the soaking never reached its target."
    :couple_wet => "They took {amount(result.landed.couple)}, and they must stay dry. Let the pool settle before you bark, and aim a little wide of them."
  }
}

pub const rosette_terms: Text =
  "Silver takes a soaking of {silver_liters} L, and gold {gold_liters} L."

pub table short_name(speech: Speech) -> Str {
  :best_man => "Best man"
  :father   => "Father"
  :maid     => "Maid"
  :boss     => "Boss"
  :encore   => "Encore"
}

// Who has joined the dance floor for this speech, and how to herd them.
pub table newcomer(speech: Speech) -> (Str, Str) {
  :best_man => ("The family", "Aunts move as a flock, children chase you, and the uncle backs away.")
  :father   => ("The waiter", "He circles the edge of the floor, and takes the tilt round with him.")
  :maid     => ("The teenager", "Won’t look up until you’re underfoot. Excellent ballast.")
  :boss     => ("Granny", "She loves dogs, and her scooter is heavy. Lead her uphill.")
  :encore   => ("The vicar", "He has found the champagne, and only goes downhill.")
}
