// The card that opens the evening, and briefs the first speech.
import icons { Icon }
import ../game
import ../paint/ribbon
import ../rules/speeches { Speech }
import ./card { Card }
import ./controls_hint { ControlsHint }
import ./record { Record }
import ./words

pub view WelcomeCard() {
  <Card class="banner" aria-label="Welcome">
    <h1>"Sheepdog " <span>"at the Wedding"</span></h1>
    <div class="panel">
      <p>
        <b>"1. Herd"</b>"Keep the deck level while the awning fills. {words.newcomer(:best_man).1}"
      </p>
      <p>
        <b>"2. Bark"</b>
        "Stand opposite the best man and bark. It takes a soaking of {Speech.best_man.liters} L, and he towels off 12 L a second, so tip a big pool. The couple must stay dry."
      </p>
      <p><b>"3. Sit"</b>"Look innocent for the photograph."</p>
      <Rosettes/>
      <button class="primary" autofocus on.click={game.play()}>"Slip the leash"</button>
      <footer><ControlsHint/><Record/></footer>
    </div>
  </Card>
}

view Rosettes() {
  <div id="rosettes">
    <ul aria-label="Your best rosettes">
      for speech in Speech.all {
        best = game.honors.best.get(speech)
        <li class.won={best is not none} style.background-color={best.map(it => ribbon.color(it))}>
          <small>{words.short_name(speech)}</small>
          <span><Icon name={icons.award}/>{best?.name else "none"}</span>
        </li>
      }
    </ul>
    <small>"A win earns bronze. {words.rosette_terms}"</small>
  </div>
}
