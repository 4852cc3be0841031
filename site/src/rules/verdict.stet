// How a speech is judged.
import ./speeches { Speech }
import ./water { Tally }

pub type Outcome = silenced | unstopped | couple_wet

// How the dog comes out in the photograph.
pub type Pose = innocent | shifty | absent

pub fn outcome(speech: Speech, landed: Tally) -> Outcome {
  claim (result == :silenced) == (landed.couple == 0 and landed.speaker >= speech.liters * 1000)
  claim (result == :couple_wet) == (landed.couple > 0)

  if landed.couple > 0 { return :couple_wet }
  if liters(landed.speaker) >= speech.liters { :silenced } else { :unstopped }
}

// This rounds down, so that a figure on the page never claims a target that was just missed.
pub fn liters(milliliters: Int) -> Int { milliliters / 1000 }

pub data Verdict { speech: Speech, landed: Tally, pose: Pose }

pub fn Verdict.outcome(self) -> Outcome { outcome(@speech, @landed) }
pub fn Verdict.score(self) -> Size { @landed.speaker }

expect outcome(:best_man, Tally { speaker: 119_999, deck: 400_000 }) == :unstopped
expect outcome(:best_man, Tally { speaker: 120_000 }) == :silenced
expect outcome(:best_man, Tally { speaker: 400_000, couple: 1 }) == :couple_wet
