// The card that ends the evening, with each speech's best try.
import ../game
import ./card { Card }
import ./patient_button { PatientButton }
import ./polaroid { Polaroid }
import ./record { Record }
import ./words

pub view AlbumCard() {
  <Card class="album" aria-label="The wedding album">
    <div class="stack">
      <h2 tabindex="-1" autofocus>"The wedding album"</h2>
      <p id="total">"{game.album.total_liters().with_commas()} L"</p>
      <p>"Five speeches stopped, one dry couple, and one very good dog."</p>
      <Record/>
      <PatientButton class="primary" on.click={game.start_over()}>
        "Crash another wedding"
      </PatientButton>
    </div>
    for page in game.album.pages key page.speech {
      <figure>
        <Polaroid round={page}/>
        <figcaption>
          "{page.speech.speaker}: {words.amount(page.verdict().scored_milliliters())}"
        </figcaption>
        <PatientButton
          aria-label="Try for more: {page.speech.speaker}"
          on.click={game.replay(page.speech)}
        >
          "Try for more"
        </PatientButton>
      </figure>
    }
  </Card>
}
