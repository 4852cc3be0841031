// Turns keys and pointers into orders for the dog.
import browser
import widgets/shortcuts { Command, Listener }
import ./game
import ./paint/camera { Camera }
import ./rules/vector { Vector }

type Order = press | pause

const commands: List<Command<Order>> = [
  Command { id: Order.press, label: "Bark, sit or snap", keys: "space" },
  Command { id: Order.pause, label: "Pause", keys: "p" },
  Command { id: Order.pause, label: "Pause", keys: "escape" },
]

var listener = Listener()
var held_keys = Set<Text>()
var has_just_started = false

// The last pointer to be put down on purpose since a card. Any other finger is only resting.
var leading_pointer: Int? = none

// Whether the latest touch came down beside another. A browser makes no click for either of them.
pub var is_multi_touch = false

// These are the keys' places and not their letters, so they suit any layout.
fn direction_of(code: Str) -> Vector? {
  match code {
    "ArrowLeft" | "KeyA" => Vector { x: -1.0 }
    "ArrowRight" | "KeyD" => Vector { x: 1.0 }
    "ArrowUp" | "KeyW" => Vector { y: -1.0 }
    "ArrowDown" | "KeyS" => Vector { y: 1.0 }
    else => none
  }
}

fn is_for_browser(event: KeyEvent) -> Bool { event.ctrl or event.meta or event.alt }

pub fn press_key(event: KeyEvent) {
  if game.screen != :playing or is_for_browser(event) { return }
  if direction_of(event.code) is not none {
    event.prevent_default()
    if not event.repeat { @held_keys.add(event.code) }
  } else if @listener.press(event, commands) is some(order) and not event.repeat {
    obey(order)
  }
}

// Keys don't leave a dialog, so the pause card has to pass its own on.
pub fn press_key_while_paused(event: KeyEvent) {
  ignore_repeat(event)
  if event.key is "p" | "P" and not event.repeat and not is_for_browser(event) { game.play() }
}

// A key that's still held from the last screen isn't an answer to this one.
pub fn ignore_repeat(event: KeyEvent) {
  if event.repeat and event.key is " " | "Escape" { event.prevent_default() }
}

fn obey(order: Order) {
  match order {
    :pause => game.pause()
    :press => {
      // An arrow that's still held would pull the dog straight up again.
      if game.round.phase != :speaking { release_all() }
      game.press()
    }
  }
}

pub fn release_key(code: Str) {
  if not @held_keys.has(code) { return }
  @held_keys.swap_remove(code)
  follow_keys()
}

fn release_all() {
  for code in copy @held_keys { release_key(code) }
}

// With no keys held, this stops the dog where it is.
fn follow_keys() {
  var heading = Vector {}
  for code in @held_keys { heading += direction_of(code) else Vector {} }
  place = game.round.dog.position + heading.unit() * 1.2
  game.lead_dog(place, if @held_keys.is_empty() { :passing } else { :firm })
}

task steer {
  run while not @held_keys.is_empty()

  // A key that's let go in a dialog or another window is never reported.
  while game.screen == :playing {
    follow_keys()
    _ = await Window.next_frame()
  }

  release_all()
}

fn place_under(event: PointerEvent) -> Vector {
  framing = camera.fitting(Vector { x: event.width, y: event.height })
  tilted = Camera { ..framing, slope: game.round.slope() }
  tilted.place_at(Vector { x: event.x, y: event.y })
}

pub fn move_pointer(event: PointerEvent) {
  // A pen can hover, as a mouse does.
  is_touching = event.touch or (event.pen and event.pressure > 0.0)
  is_dragging = is_touching and @leading_pointer == event.id and game.screen == :playing
  game.lead_dog(place_under(event), if is_dragging { :dragging } else { :passing })
}

// The second half of a double click on a card lands in the game, where it mustn't bark or unseat
// the dog.
task outwait_double_click {
  run while game.screen == :playing

  @has_just_started = true
  @leading_pointer = none
  await sleep(500ms)
  @has_just_started = false
}

// A finger has to come down just to lead the dog, so it barks by the button instead.
pub fn press_pointer(event: PointerEvent) {
  if game.round.has_seat() and not is_deliberate(event) { return }
  @leading_pointer = event.id
  place = place_under(event)

  // Leading stands the dog up, after which a press can only sit it down again.
  is_snap = game.round.can_snap() and game.round.is_on_mark(place)
  if not is_snap { game.lead_dog(place, :firm) }
  is_only_leading = (event.touch or event.pen) and game.round.phase == :speaking
  if not is_only_leading { click_or_tap(event) }
}

pub fn click_or_tap(event: PointerEvent) {
  if is_deliberate(event) { game.press() }
}

fn is_deliberate(press: PointerEvent) -> Bool { press.button == 0 and not @has_just_started }

pub fn note_pointer(event: PointerEvent) {
  original = browser.event_of(event.handle)?.as<browser.PointerEvent>()
  @is_multi_touch = event.touch and original?.is_primary == false
}

// Whether this is one of several fingers, and has lifted without sliding off its button.
pub fn is_multi_touch_tap(lift: PointerEvent) -> Bool {
  lift.touch and @is_multi_touch and 0.0 <= lift.x <= lift.width and 0.0 <= lift.y <= lift.height
}
