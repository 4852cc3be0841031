// Each speech's best rosette ever.
import json { Json }
import ./rosette { Rosette }
import ./round { Round }
import ./speeches { Speech }

pub type Honors { pub readonly best: Map<Speech, Rosette> = Map() }
  // A rosette is never lost or lowered.
  claim every method {
    every speech: Speech { worth(@best.get(speech)) >= worth((old @best).get(speech)) }
  }

pub Honors is Json

spec fn worth(rosette: Rosette?) -> Int {
  match rosette {
    none => 0
    some(:bronze) => 1
    some(:silver) => 2
    some(:gold) => 3
  }
}

pub fn Honors.new() -> Honors { Honors {} }

pub fn Honors.offer(edit self, attempt: Round) {
  claim every speech: Speech {
    worth(@best.get(speech)) == max(
      worth((old @best).get(speech)),
      if speech == attempt.speech { worth(attempt.rosette()) } else { 0 },
    )
  }

  earned = attempt.rosette() else return
  if @best.get(attempt.speech) is some(held) and Int(held) >= Int(earned) { return }
  @best[attempt.speech] = earned
}
