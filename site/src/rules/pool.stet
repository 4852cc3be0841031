// How the pool moves in the awning. Water in a shallow bowl keeps its round shape and swings like a
// pendulum, so one point is enough to say where it is.
import ./vector { Vector }
import ./venue { awning_radius, tick_seconds }

// How hard a slope pulls the pool downhill, and how hard the sag pulls it back to the middle.
const downhill_pull = 51.0
const sag_pull = 1.6
const drag = 1.0

// Water on the hem drags it down into a spout, which then draws the rest of the pool after it.
const seconds_to_give_way = 1.3
const seconds_to_recover = 0.8
const leaking_droop = 0.4
const spout_pull = 3.5
const spout_drag = 5.0

// Less water than this, in milliliters, can't hold the hem down.
const dregs = 1500

pub data Pool {
  center: Vector = Vector {},
  velocity: Vector = Vector {},
  droop: F64 = 0.0,  // The hem is taut at 0, and has given way at 1.
}

pub fn radius(milliliters: Size) -> F64 {
  min(0.125 * (F64(milliliters) / 1000.0).sqrt(), awning_radius)
}

// The dry canvas between the pool and the hem. It's negative while water is on the hem.
fn Pool.margin(self, milliliters: Size) -> F64 {
  awning_radius - radius(milliliters) - @center.length()
}

pub fn Pool.is_brimming(self, milliliters: Size) -> Bool {
  milliliters >= dregs and @margin(milliliters) < 0.5
}

// Moves the pool on by one tick, and returns how many milliliters go over the hem.
pub fn Pool.slosh(edit self, slope: Vector, milliliters: Size) -> Size {
  @swing(slope)
  @stop_at(awning_radius - 0.7 * radius(milliliters))

  if @margin(milliliters) >= 0.0 or milliliters < dregs {
    @droop = max(@droop - tick_seconds / seconds_to_recover, 0.0)
    return 0
  }

  @droop = min(@droop + tick_seconds / seconds_to_give_way, 1.0)
  if @droop < leaking_droop { return 0 }
  per_second = 4000.0 + @spout() * (70_000.0 + 0.55 * F64(milliliters))
  (per_second * tick_seconds).to_int_clamped(0, milliliters)
}

// The spout opens slowly at first, so a pool that only brushes the hem can still be saved.
fn Pool.spout(self) -> F64 { @droop.powi(3) }

fn Pool.swing(edit self, slope: Vector) {
  spout = @spout()
  pull = slope * downhill_pull
    - @center * (sag_pull * (1.0 - spout))
    + @center.unit() * (spout_pull * spout)
    - @velocity * (drag + spout_drag * spout)
  @velocity += pull * tick_seconds
  @center += @velocity * tick_seconds
}

fn Pool.stop_at(edit self, reach: F64) {
  if @center.length() <= reach { return }
  outward = @center.unit()
  @center = outward * reach
  @velocity -= outward * max(@velocity.dot(outward), 0.0)
}
