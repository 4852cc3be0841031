// Turns keys into orders for the dog.
import widgets/shortcuts { Command, Listener }
import ./game
import ./rules/vector { Vector }

type Order = press | pause

const commands: List<Command<Order>> = [
  Command { id: Order.press, label: "Bark, sit or snap", keys: "space" },
  Command { id: Order.pause, label: "Pause", keys: "p" },
  Command { id: Order.pause, label: "Pause", keys: "escape" },
]

var listener = Listener()
var held_keys = Set<Text>()

// These are the keys' places and not their letters, so they suit any layout.
fn direction_of(code: Str) -> Vector? {
  match code {
    "ArrowLeft" | "KeyA" => Vector { x: -1.0 }
    "ArrowRight" | "KeyD" => Vector { x: 1.0 }
    "ArrowUp" | "KeyW" => Vector { y: -1.0 }
    "ArrowDown" | "KeyS" => Vector { y: 1.0 }
    else => none
  }
}

fn is_for_browser(event: KeyEvent) -> Bool { event.ctrl or event.meta or event.alt }

pub fn down(event: KeyEvent) {
  if game.screen != :playing or is_for_browser(event) { return }
  if direction_of(event.code) is not none {
    event.prevent_default()
    if not event.repeat { @held_keys.add(event.code) }
  } else if @listener.press(event, commands) is some(order) and not event.repeat {
    obey(order)
  }
}

// Keys don't leave a dialog, so the pause card has to pass its own on.
pub fn down_while_paused(event: KeyEvent) {
  ignore_repeat(event)
  if event.key is "p" | "P" and not event.repeat and not is_for_browser(event) { game.play() }
}

// A key that's still held from the last screen isn't an answer to this one.
pub fn ignore_repeat(event: KeyEvent) {
  if event.repeat and event.key is " " | "Escape" { event.prevent_default() }
}

fn obey(order: Order) {
  match order {
    :pause => game.pause()
    :press => {
      // An arrow that's still held would pull the dog straight up again.
      if game.round.phase != :speaking { release_all() }
      game.press()
    }
  }
}

pub fn up(code: Str) {
  if not @held_keys.has(code) { return }
  @held_keys.swap_remove(code)
  follow_keys()
}

fn release_all() {
  for code in copy @held_keys { up(code) }
}

// With no keys held, this stops the dog where it is.
fn follow_keys() {
  var heading = Vector {}
  for code in @held_keys { heading += direction_of(code) else Vector {} }
  place = game.round.dog.position + heading.unit() * 1.2
  game.lead_dog(place, if @held_keys.is_empty() { :passing } else { :firm })
}

task steer {
  run while not @held_keys.is_empty()

  // A key that's let go in a dialog or another window is never reported.
  while game.screen == :playing {
    follow_keys()
    _ = await Window.next_frame()
  }

  release_all()
}
