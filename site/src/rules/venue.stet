// The measurements of the reception, in meters, and the clock that it runs by.
import ./vector { Vector, bearing }

pub const ticks_per_second = 60
pub const tick_seconds: F64 = 1.0 / F64(ticks_per_second)

pub const deck_radius: F64 = 5.2

// Guests keep to the dance floor, so the dog always has room to get behind them.
pub const floor_radius: F64 = 3.4

pub const awning_radius: F64 = 3.7
pub const awning_height: F64 = 4.5

// The speaker, the couple and the band stand on this circle, which is about where water from the
// awning's edge comes down.
pub const drip_line: F64 = 4.45

pub const speaker_radius: F64 = 0.6

pub const bride: Vector = bearing(-4.5) * drip_line
pub const groom: Vector = bearing(4.5) * drip_line

pub const band: List<Vector> = [bearing(172.0) * drip_line, bearing(188.0) * drip_line]
