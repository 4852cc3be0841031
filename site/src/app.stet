import ./controls
import ./game
import ./views/cards
import ./views/hud { Hud }
import ./views/photograph { Photograph }
import ./views/stage { Stage }

view Page() {
  <main
    class="dark"
    on.keydown={controls.press_key(event)}
    on.keyup={controls.release_key(event.code)}
  >
    <Stage/>
    if game.screen is :playing | :paused { <Hud/> }
    match game.screen {
      :briefing => <cards.Welcome/>
      :paused => <cards.Paused/>
      :photograph => <Photograph/>
      :playing => {}
    }
  </main>
}
