// A try's picture, with its caption.
import browser
import ../paint/brush { Brush, new_picture }
import ../paint/polaroid
import ../rules/round { Round }
import ../rules/vector { Vector }
import ./words

fn caption_of(round: Round) -> Str {
  verdict = round.verdict()
  words.caption(verdict.outcome(), verdict.pose)
}

pub view Polaroid(round: Round) {
  live caption = caption_of(round)

  <canvas
    class="polaroid"
    width={polaroid.width}
    height={polaroid.height}
    role="img"
    aria-label={
      if round.rosette() is some(earned) {
        "{@caption} It wears a {earned.name} rosette."
      } else {
        @caption
      }
    }
    on.mount={await keep_painted(element, round, @caption)}
  ></canvas>
}

// A graphics reset wipes a canvas.
fn keep_painted(canvas: HTMLCanvasElement, round: Round, caption: Str) {
  pen = canvas.get_context("2d") else return
  loop {
    polaroid.paint(Brush { pen }, round, caption)
    _ = await canvas.next_contextrestored()
  }
}

// The same picture, on a new canvas that isn't on the page.
pub fn new_copy(round: Round) -> HTMLCanvasElement {
  size = Vector { x: polaroid.width, y: polaroid.height }
  new_picture(size, 1.0, brush => polaroid.paint(brush, round, caption_of(round)))
}
