// The five speeches, in the order that they're given.
import ./guest { Kind }
import ./vector { Vector, bearing }
import ./venue

// `degrees` is how far round the deck from the couple the speaker stands. `liters` is the soaking
// that stops them, and `rain` is the milliliters that the awning catches in a tick.
pub table Speech | speaker: Str              | degrees: Int | liters: Size | rain: Size {
  best_man       | "The Best Man"            | -70          | 200          | 95
  father         | "The Father of the Bride" | 52           | 210          | 100
  maid           | "The Maid of Honor"       | -38          | 220          | 105
  boss           | "The Groom’s Boss"        | 29           | 230          | 110
  encore         | "The Best Man, Again"     | -22          | 240          | 115
}

// Each speaker stands nearer the couple than all those before.
claim every earlier: Speech {
  every later: Speech {
    if Int(earlier) < Int(later) { later.degrees.abs() < earlier.degrees.abs() }
  }
}

pub fn Speech.position(self) -> Vector { bearing(F64(@degrees)) * venue.drip_line }
pub fn Speech.number(self) -> Int { Int(self) + 1 }

pub fn Speech.newcomers(self) -> List<Kind> {
  match self {
    :best_man => [:aunt, :aunt, :aunt, :aunt, :child, :child, :uncle]
    :father => [:waiter]
    :maid => [:teenager, :child]
    :boss => [:granny]
    :encore => [:vicar]
  }
}

// Nobody can leave a pontoon, so each speech has all the guests who've arrived so far.
pub fn Speech.cast(self) -> List<Kind> { Speech.all[..@number()].flat_map(it => it.newcomers()) }

expect Speech.father.cast() == [:aunt, :aunt, :aunt, :aunt, :child, :child, :uncle, :waiter]
