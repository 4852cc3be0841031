import ./game
import ./keys
import ./rules/album { Album }
import ./sound
import ./views/cards
import ./views/hud { Hud }
import ./views/photograph { Photograph }
import ./views/stage { Stage }

// Nothing but a photograph and the sound button can change what's saved.
claim never uses Storage.set except [game.take_photograph, sound.toggle]

// A try that's abandoned never reaches the album.
claim never uses Album.offer except [game.take_photograph]

view Page() {
  <main class="dark" on.keydown={keys.down(event)} on.keyup={keys.up(event.code)}>
    <Stage/>
    if game.screen is :playing | :paused { <Hud/> }
    match game.screen {
      :briefing if game.round.speech == :best_man => <cards.Welcome/>
      :briefing => <cards.Briefing speech={game.round.speech}/>
      :paused => <cards.Paused/>
      :photograph => <Photograph/>
      :finale => <cards.Finale/>
      :playing => {}
    }
  </main>
}
