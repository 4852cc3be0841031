// Paints the whole reception, from the back to the front.
import browser
import ../rules/round { Round }
import ./awning
import ./brush { Brush }
import ./camera { Camera }
import ./pontoon
import ./waterfront

// `town` is the picture that `waterfront.town` made for this framing.
pub fn paint(brush: Brush, framing: Camera, town: HTMLCanvasElement, round: Round, seconds: F64) {
  camera = Camera { ..framing, slope: round.slope() }
  waterfront.paint(brush, camera, town, seconds)
  if round.is_talking() { waterfront.rain(brush, camera, seconds) }
  pontoon.paint(brush, camera, seconds)
  awning.rigging(brush, camera, round.pool)
  awning.paint(brush, camera, round.pool, round.water.pooled, seconds)
}
