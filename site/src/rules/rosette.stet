// What a win earns.
import ./speeches { Speech }

pub const silver_liters = 270
pub const gold_liters = 320

pub type Rosette = bronze | silver | gold

// What a soaking of this many liters would earn, if the couple stayed dry.
pub fn for_soaking(speech: Speech, liters: Int) -> Rosette? {
  claim (result is none) == (liters < speech.liters)

  if liters < speech.liters { return none }
  if liters >= gold_liters { :gold } else if liters >= silver_liters { :silver } else { :bronze }
}
