import ./game
import ./keys
import ./rules/album { Album }
import ./sound
import ./views/album_card { AlbumCard }
import ./views/briefing_card { BriefingCard }
import ./views/hud { Hud }
import ./views/pause_card { PauseCard }
import ./views/photograph_card { PhotographCard }
import ./views/stage { Stage }
import ./views/welcome_card { WelcomeCard }

// Nothing but a photograph and the sound button can change what's saved.
claim never uses Storage.set except [game.take_photograph, sound.toggle]

// A try that's abandoned never reaches the album.
claim never uses Album.offer except [game.take_photograph]

view Page() {
  <main class="dark" on.keydown={keys.down(event)} on.keyup={keys.up(event.code)}>
    <Stage/>
    if game.screen is :playing | :paused { <Hud/> }
    match game.screen {
      :briefing if game.round.speech == :best_man => <WelcomeCard/>
      :briefing => <BriefingCard speech={game.round.speech}/>
      :paused => <PauseCard/>
      :photograph => <PhotographCard/>
      :album => <AlbumCard/>
      :playing => {}
    }
  </main>
}
