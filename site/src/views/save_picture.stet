// Saves a try's picture as a file.
import browser
import ../rules/round { Round }
import ./polaroid

// The graphics can be reset at any moment, so this paints a copy that nothing will paint again. If
// that's still there once its file has been made, then the file isn't blank.
pub fn save_picture(take round: Round) {
  loop {
    canvas = polaroid.new_copy(round)
    if await canvas.blob("image/png") is some(picture) and not is_blank(canvas) {
      Files.download(File([picture], "sheepdog-at-the-wedding.png", type: "image/png"))
      return
    }

    await sleep(250ms)
  }
}

// A photograph is opaque right up to its corners.
fn is_blank(canvas: HTMLCanvasElement) -> Bool {
  pen = canvas.get_context("2d") else return true
  pen.get_image_data(0, 0, 1, 1).data.list()[3] == 0
}
