// The card that comes before each later speech.
import ../game
import ../rules/speeches { Speech }
import ./card { Card }
import ./words

pub view BriefingCard(speech: Speech) {
  live newcomer = words.newcomer(speech)

  <Card class="banner" aria-label="The next speech">
    <h1>{speech.speaker}</h1>
    <div class="panel">
      <p>
        <b>"Speech {speech.number()} of 5"</b>
        "It will take a soaking of {speech.liters} L to stop this one, who stands nearer the couple. {words.rosette_terms}"
      </p>
      <p><b>"New: {@newcomer.0}"</b>{@newcomer.1}</p>
      <button class="primary" autofocus on.click={game.play()}>"Pray silence"</button>
    </div>
  </Card>
}
