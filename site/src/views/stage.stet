// The canvas that fills the window.
import browser
import ../game
import ../paint/brush { Brush }
import ../paint/camera
import ../paint/scene
import ../pointer
import ../rules/vector { Vector }

// A graphics reset wipes the canvas and its scenery, and undoes the pen's scale.
var is_wiped = false

pub view Stage() {
  <canvas
    id="stage"
    role="img"
    aria-label="A wedding on a pontoon, under an awning full of rain"
    on.pointermove={pointer.move_over_deck(event)}
    on.pointerdown={pointer.down_on_deck(event)}
    on.mount={await animate(element)}
  ></canvas>
}

fn size_of(canvas: HTMLCanvasElement) -> Vector {
  Vector { x: F64(max(canvas.client_width, 1)), y: F64(max(canvas.client_height, 1)) }
}

// More than two device pixels to a pixel costs frames, for very little gain.
fn pixel_ratio() -> F64 { min(window.device_pixel_ratio, 2.0) }

fn animate(canvas: HTMLCanvasElement) {
  pen = canvas.get_context("2d", alpha: false) else return
  canvas.on_contextrestored(_ => @is_wiped = true)
  var now = await Window.next_frame()
  loop {
    @is_wiped = false
    (size, ratio) = (size_of(canvas), pixel_ratio())
    canvas.width = (size.x * ratio).round()
    canvas.height = (size.y * ratio).round()
    pen.scale(ratio, ratio)
    framing = camera.fitting(size)
    scenery = scene.Scenery(framing, ratio)
    while size_of(canvas) == size and pixel_ratio() == ratio and not @is_wiped {
      scene.paint(Brush { pen }, framing, scenery, game.round, now / 1000.0)
      now = await Window.next_frame()
    }
  }
}
