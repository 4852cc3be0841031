// The cards that come before a speech, and interrupt it.
import widgets/dialog
import ../game

pub view Welcome() {
  <dialog.AlertDialog class="banner" aria-label="Welcome" on.close={}>
    <h1>"Sheepdog " <span>"at the Wedding"</span></h1>
    <div class="panel">
      <p>
        <b>"1. Herd"</b>"Nudge the guests to keep the deck level while the awning fills with rain."
      </p>
      <p>
        <b>"2. Bark"</b>
        "Stand opposite the best man, and send it all his way. The couple must stay dry."
      </p>
      <p><b>"3. Sit"</b>"Look innocent for the photograph."</p>
      <button class="primary" autofocus on.click={game.play()}>"Slip the leash"</button>
      <Controls/>
    </div>
  </dialog.AlertDialog>
}

pub view Paused() {
  <dialog.Dialog class="paused" aria-label="Paused" on.close={game.play()}>
    <h2>"Stay."</h2>
    <Controls/>
    <div class="row">
      <button class="primary" autofocus on.click={game.play()}>"Carry on"</button>
      <button on.click={game.retry()}>"Restart this speech"</button>
    </div>
  </dialog.Dialog>
}

view Controls() {
  <small class="for-mouse">
    "Run with the pointer, the arrows or WASD. Click or press Space to bark and to sit. P pauses."
  </small>
  <small class="for-touch">"Drag to run. The big button barks and sits."</small>
}
