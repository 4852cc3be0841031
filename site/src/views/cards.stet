// The cards that come before a speech, interrupt it, and end the evening.
import icons { Icon }
import widgets/dialog
import ../game
import ../keys
import ../paint/ribbon
import ../rules/speeches { Speech }
import ./card { Card }
import ./patient_button { PatientButton }
import ./polaroid { Polaroid }
import ./words

pub view Welcome() {
  <Card class="banner" aria-label="Welcome">
    <h1>"Sheepdog " <span>"at the Wedding"</span></h1>
    <div class="panel">
      <p>
        <b>"1. Herd"</b>"Keep the deck level while the awning fills. {words.newcomer(:best_man).1}"
      </p>
      <p>
        <b>"2. Bark"</b>
        "Stand opposite the best man and bark. It takes a soaking of {Speech.best_man.liters} L, and he towels off 12 L a second, so tip a big pool. The couple must stay dry."
      </p>
      <p><b>"3. Sit"</b>"Look innocent for the photograph."</p>
      <Rosettes/>
      <button class="primary" autofocus on.click={game.play()}>"Slip the leash"</button>
      <footer><Controls/><Record/></footer>
    </div>
  </Card>
}

pub view Paused() {
  <dialog.Dialog
    class="paused"
    aria-label="Paused"
    on.close={game.play()}
    on.keydown={keys.down_while_paused(event)}
  >
    <h2>"Stay."</h2>
    <Controls/>
    <div class="row">
      <button class="primary" autofocus on.click={game.play()}>"Carry on"</button>
      <button on.click={game.retry()}>"Restart this speech"</button>
      if game.album.best_try(game.round.speech) is not none {
        <button on.click={game.keep_best_try()}>"Keep my best try"</button>
      }
    </div>
  </dialog.Dialog>
}

view Controls() {
  <small class="for-mouse">
    "Run with the pointer, the arrows or WASD. Click or press Space to bark and to sit. P pauses."
  </small>
  <small class="for-touch">"Drag to run. The big button barks and sits."</small>
}

pub view Briefing(speech: Speech) {
  live newcomer = words.newcomer(speech)

  <Card class="banner" aria-label="The next speech">
    <h1>{speech.speaker}</h1>
    <div class="panel">
      <p>
        <b>"Speech {speech.number()} of 5"</b>
        "It will take a soaking of {speech.liters} L to stop this one, who stands nearer the couple. {words.rosette_terms}"
      </p>
      <p><b>"New: {@newcomer.0}"</b>{@newcomer.1}</p>
      <button class="primary" autofocus on.click={game.play()}>"Pray silence"</button>
    </div>
  </Card>
}

pub view Finale() {
  <Card class="album" aria-label="The wedding album">
    <div class="stack">
      <h2 tabindex="-1" autofocus>"The wedding album"</h2>
      <p id="total">"{game.album.score().with_commas()} L"</p>
      <p>"Five speeches stopped, one dry couple, and one very good dog."</p>
      <Record/>
      <PatientButton class="primary" on.click={game.start_over()}>
        "Crash another wedding"
      </PatientButton>
    </div>
    for page in game.album.pages key page.speech {
      <figure>
        <Polaroid round={page}/>
        <figcaption>"{page.speech.speaker}: {words.amount(page.verdict().score())}"</figcaption>
        <PatientButton
          aria-label="Try for more: {page.speech.speaker}"
          on.click={game.replay(page.speech)}
        >
          "Try for more"
        </PatientButton>
      </figure>
    }
  </Card>
}

view Rosettes() {
  <div id="rosettes">
    <ul aria-label="Your best rosettes">
      for speech in Speech.all {
        best = game.honors.best.get(speech)
        <li class.won={best is not none} style.background-color={best.map(it => ribbon.color(it))}>
          <small>{words.short_name(speech)}</small>
          <span><Icon name={icons.award}/>{best?.name else "none"}</span>
        </li>
      }
    </ul>
    <small>"A win earns bronze. {words.rosette_terms}"</small>
  </div>
}

view Record() {
  if game.best_score > 0 {
    <small id="record">"Your wettest wedding: {game.best_score.with_commas()} L"</small>
  }
}
