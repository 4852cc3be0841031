// Paints the whole reception, from the back to the front.
import browser
import ../rules/round { Round }
import ./brush { Brush }
import ./camera { Camera }
import ./waterfront

// `town` is the picture that `waterfront.town` made for this framing.
pub fn paint(brush: Brush, framing: Camera, town: HTMLCanvasElement, round: Round, seconds: F64) {
  camera = Camera { ..framing, slope: round.slope() }
  waterfront.paint(brush, camera, town, seconds)
  if round.is_talking() { waterfront.rain(brush, camera, seconds) }
}
