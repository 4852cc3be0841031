// The wedding photograph, which is the same scene seen from closer up.
import browser
import ../rules/round { Round }
import ../rules/vector { Vector }
import ./brush { Brush, cream, ink }
import ./camera { Camera }
import ./ribbon
import ./scene

pub const width: F64 = 960.0
pub const height: F64 = 800.0

const border = 36.0
const picture_size = Vector { x: width - 2.0 * border, y: 640.0 }

// Takes in the speaker, the dog's mark, and the couple between them.
fn framing(round: Round) -> Camera {
  (speaker, mark) = (round.speech.position(), round.mark())
  scale = picture_size.x / ((speaker.x - mark.x).abs() + 2.3)
  x = picture_size.x / 2.0 - (speaker.x + mark.x) / 2.0 * scale
  origin = Vector { x, y: picture_size.y - 1.2 * scale }
  Camera { size: picture_size, origin, scale, elevation: 0.35 }
}

pub fn paint(brush: Brush, round: Round, caption: Str) {
  brush.box(cream, 0.0, 0.0, width, height)
  brush.write(
    ink,
    "italic 40px Georgia, 'Liberation Serif', serif",
    caption,
    width / 2.0,
    height - 62.0,
  )
  brush.layer(() => {
    brush.pen.translate(border, border)
    brush.box(ink, 0.0, 0.0, picture_size.x, picture_size.y)
    brush.pen.clip()
    camera = framing(round)
    scene.paint(brush, camera, scene.Scenery(camera, 1.0), round, 0.0)
    brush.glow(cream, Vector { x: picture_size.x / 2.0, y: 460.0 }, 560.0, 0.14)
  })

  if round.rosette() is some(earned) {
    brush.layer(() => {
      // It takes the corner that's away from the speaker.
      brush.pen.translate(if round.speech.degrees < 0 { width - 116.0 } else { 116.0 }, 116.0)
      ribbon.paint(brush, earned)
    })
  }
}
