// The photograph that ends a speech, and the account of where the water went.
import browser
import ../game
import ../keys
import ../paint/brush { Brush, new_picture }
import ../paint/polaroid
import ../rules/round { Round }
import ../rules/vector { Vector }
import ../rules/water { Place }
import ./card { Card }
import ./words

pub view Photograph() {
  var has_been_scrolled = false
  live verdict = game.round.verdict()

  fn focus_main_button() {
    document.element("dialog .primary").focus(prevent_scroll: @has_been_scrolled)
  }

  <Card class="photograph" aria-label="The photograph" on.scroll={@has_been_scrolled = true}>
    <Polaroid round={game.round}/>
    <div class="stack">
      <h2 tabindex="-1" autofocus>{words.headline(@verdict.outcome())}</h2>
      <p id="explanation">{words.explanation(@verdict)}</p>
      <dl id="towel">
        <div><dt>"Highest soaking"</dt><dd>{words.amount(@verdict.soaking.highest)}</dd></div>
        <div><dt>"Target"</dt><dd>"{@verdict.speech.liters} L"</dd></div>
        <div><dt>"Toweled off"</dt><dd>{words.amount(@verdict.soaking.toweled)}</dd></div>
      </dl>
      <dl id="tally">
        for place in Place.all {
          <div class.dry={@verdict.landed.on(place) == 0}>
            <dt>{words.place_name(place)}</dt>
            <dd>{words.amount(@verdict.landed.on(place))}</dd>
          </div>
        }
      </dl>
      if game.album.score_for(@verdict.speech) is some(kept) {
        <small id="kept">
          "Best try: {kept} L · Tonight: {game.album.score().with_commas()} L"
        </small>
        <PatientButton class="primary" on.ready={focus_main_button()} on.click={game.move_on()}>
          if game.album.next_speech() is none { "Open the album" } else { "Next speech" }
        </PatientButton>
        <PatientButton on.click={game.retry()}>"Try for more"</PatientButton>
      } else {
        <PatientButton class="primary" on.ready={focus_main_button()} on.click={game.retry()}>
          "Try again"
        </PatientButton>
      }
      <PatientButton on.click={await save_picture(game.round)}>"Save the photograph"</PatientButton>
    </div>
  </Card>
}

// Waits for a picture to develop, so that a press meant for the last screen can't throw it away.
// `on.ready` is called once the button can take the focus.
pub view PatientButton(children: view(), on.ready, ...button) {
  var is_ready = false

  task develop {
    await sleep(1500ms)
    @is_ready = true
    await next_draw()
    await on.ready()
  }

  <button disabled={not @is_ready} on.keydown={keys.ignore_repeat(event)} ...>children()</button>
}

pub view Polaroid(round: Round) {
  live caption = words.caption(round.outcome(), round.pose())

  <canvas
    class="polaroid"
    width={polaroid.width}
    height={polaroid.height}
    role="img"
    aria-label={
      if round.rosette() is some(earned) {
        "{@caption} It wears a {earned.name} rosette."
      } else {
        @caption
      }
    }
    on.mount={await keep_painted(element, round, @caption)}
  ></canvas>
}

// A graphics reset wipes a canvas.
fn keep_painted(canvas: HTMLCanvasElement, round: Round, caption: Str) {
  pen = canvas.get_context("2d") else return
  loop {
    polaroid.paint(Brush { pen }, round, caption)
    _ = await canvas.next_contextrestored()
  }
}

// The graphics can be reset at any moment, so this paints a copy that nothing will paint again. If
// that's still there once its file has been made, then the file isn't blank.
fn save_picture(take round: Round) {
  caption = words.caption(round.outcome(), round.pose())
  size = Vector { x: polaroid.width, y: polaroid.height }
  loop {
    canvas = new_picture(size, 1.0, brush => polaroid.paint(brush, round, caption))
    if await canvas.blob("image/png") is some(picture) and not is_blank(canvas) {
      Files.download(File([picture], "sheepdog-at-the-wedding.png", type: "image/png"))
      return
    }

    await sleep(250ms)
  }
}

// A photograph is opaque right up to its corners.
fn is_blank(canvas: HTMLCanvasElement) -> Bool {
  pen = canvas.get_context("2d") else return true
  pen.get_image_data(0, 0, 1, 1).data.list()[3] == 0
}
