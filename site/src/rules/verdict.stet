// How a speech is judged.
import ./soaking { Soaking }
import ./speeches { Speech }
import ./water { Tally }

pub type Outcome = silenced | unstopped | couple_wet

// How the dog comes out in the photograph.
pub type Pose = innocent | shifty | absent

pub fn outcome(speech: Speech, landed: Tally, soaking: Soaking) -> Outcome {
  claim (result == :silenced) == (landed.couple == 0 and soaking.now >= speech.liters * 1000)
  claim (result == :couple_wet) == (landed.couple > 0)

  if landed.couple > 0 { return :couple_wet }
  if liters(soaking.now) >= speech.liters { :silenced } else { :unstopped }
}

// This rounds down, so that a figure on the page never claims a target that was just missed.
pub fn liters(milliliters: Int) -> Int { milliliters / 1000 }

pub data Verdict { speech: Speech, landed: Tally, soaking: Soaking, pose: Pose }

pub fn Verdict.outcome(self) -> Outcome { outcome(@speech, @landed, @soaking) }
pub fn Verdict.scored_milliliters(self) -> Size { @landed.speaker }

test outcome {
  :best_man, Tally { speaker: 400_000 }, Soaking { now: 199_999 }            => :unstopped
  :best_man, Tally { speaker: 200_000 }, Soaking { now: 200_000 }            => :silenced
  :best_man, Tally { speaker: 400_000, couple: 1 }, Soaking { now: 400_000 } => :couple_wet
}
