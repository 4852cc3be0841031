// The photograph that ends a speech, and the account of where the water went.
import browser
import ../game
import ../rules/water { Place }
import ./card { Card }
import ./patient_button { PatientButton }
import ./polaroid { Polaroid }
import ./save_picture { save_picture }
import ./words

pub view PhotographCard() {
  var has_been_scrolled = false
  live verdict = game.round.verdict()

  fn focus_main_button() {
    document.element("dialog .primary").focus(prevent_scroll: @has_been_scrolled)
  }

  <Card class="photograph" aria-label="The photograph" on.scroll={@has_been_scrolled = true}>
    <Polaroid round={game.round}/>
    <div class="stack">
      <h2 tabindex="-1" autofocus>{words.headline(@verdict.outcome())}</h2>
      <p id="explanation">{words.explanation(@verdict)}</p>
      <dl id="towel">
        <div><dt>"Highest soaking"</dt><dd>{words.amount(@verdict.soaking.highest)}</dd></div>
        <div><dt>"Target"</dt><dd>"{@verdict.speech.liters} L"</dd></div>
        <div><dt>"Toweled off"</dt><dd>{words.amount(@verdict.soaking.toweled)}</dd></div>
      </dl>
      <dl id="tally">
        for place in Place.all {
          <div class.dry={@verdict.landed.on(place) == 0}>
            <dt>{words.place_name(place)}</dt>
            <dd>{words.amount(@verdict.landed.on(place))}</dd>
          </div>
        }
      </dl>
      if game.album.liters_for(@verdict.speech) is some(kept) {
        <small id="kept">
          "Best try: {kept} L · Tonight: {game.album.total_liters().with_commas()} L"
        </small>
        <PatientButton class="primary" on.ready={focus_main_button()} on.click={game.move_on()}>
          if game.album.next_speech() is none { "Open the album" } else { "Next speech" }
        </PatientButton>
        <PatientButton on.click={game.retry()}>"Try for more"</PatientButton>
      } else {
        <PatientButton class="primary" on.ready={focus_main_button()} on.click={game.retry()}>
          "Try again"
        </PatientButton>
      }
      <PatientButton on.click={await save_picture(game.round)}>"Save the photograph"</PatientButton>
    </div>
  </Card>
}
