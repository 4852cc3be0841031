// The state of the game, and the loop that runs it.
import json { Json }
import storage
import ./rules/album { Album }
import ./rules/honors { Honors }
import ./rules/round { Lead, Round }
import ./rules/speeches { Speech }
import ./rules/vector { Vector }
import ./rules/venue { tick_seconds }
import ./sound

// After a stall, the game slows down and doesn't leap ahead.
const longest_frame_seconds = 0.25

pub type Screen = briefing | playing | paused | photograph | album

data Record { liters: Size = 0 }
Record is Json

pub var screen = Screen.briefing
pub var round = new_round(:best_man)
pub var album = Album()

live record = storage.slot("record", Record {})
pub live record_liters = @record.value.liters

// These have their own slot, since a tab that's been open from before there were rosettes would
// drop them from the record's.
live rosettes = storage.slot("rosettes", Honors())
pub live honors = @rosettes.value

fn new_round(speech: Speech) -> Round { Round(speech, Random.below(1_000_000)) }

pub fn play() { @screen = :playing }

pub fn pause() {
  if @screen == :playing { @screen = :paused }
}

pub fn retry() { replay(@round.speech) }

pub fn replay(speech: Speech) {
  @round = new_round(speech)
  play()
}

// Abandons the try in progress, and goes back to the photograph that's already in the album.
pub fn keep_best_try() {
  @round = @album.best_try(@round.speech) else return
  @screen = :photograph
}

pub fn move_on() {
  if @album.next_speech() is some(speech) {
    @round = new_round(speech)
    @screen = :briefing
  } else {
    @screen = :album
  }
}

pub fn start_over() {
  @album = Album()
  move_on()
}

fn take_photograph() {
  proved require @round.phase == :photographed

  // Taking it ends play, so no later press or frame can take it again.
  if @screen != :playing { panic("this try has already been photographed") }

  @album.offer(@round)
  sound.shutter()
  @screen = :photograph
  total = @album.total_liters()
  if total > @record_liters { @record.change(it => it.liters = max(it.liters, total)) }
  attempt = @round
  if attempt.rosette() is not none { @rosettes.change(it => it.offer(attempt)) }
}

pub fn lead_dog(place: Vector, lead: Lead) { @round.lead_dog(place, lead: lead) }

// The one button barks during the speech, then sits, and then snaps.
pub fn press() {
  if @screen != :playing { return }
  if @round.bark() { sound.bark() }
  @round.sit_or_snap()
  if @round.phase == :photographed { take_photograph() }
}

// The rules take equal ticks, so the game plays the same on every screen.
task run_round {
  run while @screen == :playing

  var last_frame = await Window.next_frame(), owed = 0.0
  while @round.phase != :photographed {
    now = await Window.next_frame()
    owed += min((now - last_frame) / 1000.0, longest_frame_seconds)
    last_frame = now
    while owed >= tick_seconds {
      @round.tick()
      owed -= tick_seconds
    }
  }

  take_photograph()
}

table pitch(speech: Speech) -> F64 {
  :best_man or :encore => 150.0
  :father              => 100.0
  :maid                => 260.0
  :boss                => 125.0
}

task make_noises {
  run while @screen == :playing

  loop {
    await sleep(180ms)
    if @round.is_talking() and Random.below(4) > 0 { sound.mumble(pitch(@round.speech)) }
    sprays = @round.traces.sprays.size
    if sprays > 0 {
      sound.splash(min(F64(sprays) / 100.0, 1.0))
    } else if @round.pool.is_brimming(@round.water.pooled) {
      sound.creak()
    }
  }
}

task pause_when_away {
  loop {
    await Window.wait_for(["blur", "visibilitychange"])
    pause()
  }
}
