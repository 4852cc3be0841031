import widgets/dialog
import ../game
import ../keys
import ./controls_hint { ControlsHint }

pub view PauseCard() {
  <dialog.Dialog
    class="paused"
    aria-label="Paused"
    on.close={game.play()}
    on.keydown={keys.down_while_paused(event)}
  >
    <h2>"Stay."</h2>
    <ControlsHint/>
    <div class="row">
      <button class="primary" autofocus on.click={game.play()}>"Carry on"</button>
      <button on.click={game.retry()}>"Restart this speech"</button>
      if game.album.best_try(game.round.speech) is not none {
        <button on.click={game.keep_best_try()}>"Keep my best try"</button>
      }
    </div>
  </dialog.Dialog>
}
