// The photograph that ends a speech, and the account of where the water went.
import browser
import widgets/dialog
import ../game
import ../paint/brush { Brush }
import ../paint/polaroid
import ../rules/round { Round }
import ../rules/water { Place }
import ./words

pub view Photograph() {
  // The focus waits, so that a late press of Space to sit doesn't skip the picture.
  var is_developed = false
  live verdict = game.round.verdict()

  task develop {
    await sleep(1500ms)
    @is_developed = true
  }

  <dialog.AlertDialog class="photograph" aria-label="The photograph" on.close={}>
    <Polaroid round={game.round}/>
    <div class="stack">
      <h2 tabindex="-1" autofocus>{words.headline(@verdict.outcome())}</h2>
      <p id="explanation">{words.explanation(@verdict)}</p>
      <dl id="tally">
        for place in Place.all {
          <div class.dry={@verdict.landed.on(place) == 0}>
            <dt>{words.place_name(place)}</dt>
            <dd>{words.amount(@verdict.landed.on(place))}</dd>
          </div>
        }
      </dl>
      if game.album.score_for(@verdict.speech) is some(kept) {
        <small id="kept">
          "Best try: {kept} L · Tonight: {game.album.score().with_commas()} L"
        </small>
        <button class="primary" autofocus={@is_developed} on.click={game.move_on()}>
          if game.album.next_speech() is none { "Open the album" } else { "Next speech" }
        </button>
        <button on.click={game.retry()}>"Try for more"</button>
      } else {
        <button class="primary" autofocus={@is_developed} on.click={game.retry()}>
          "Try again"
        </button>
      }
      <button on.click={await save_picture()}>"Save the photograph"</button>
    </div>
  </dialog.AlertDialog>
}

pub view Polaroid(round: Round) {
  live caption = words.caption(round.outcome(), round.pose())

  <canvas
    class="polaroid"
    width={polaroid.width}
    height={polaroid.height}
    role="img"
    aria-label={@caption}
    on.mount={
      if element.get_context("2d") is some(pen) { polaroid.paint(Brush { pen }, round, @caption) }
    }
  ></canvas>
}

fn save_picture() {
  canvas = document.element("canvas.polaroid")
  picture = (await canvas.blob("image/png")) else return
  Files.download(File([picture], "sheepdog-at-the-wedding.png", type: "image/png"))
}
