// All that a mouse, a finger or a pen does, on the deck and on the buttons round it.
import browser
import ./game
import ./paint/camera { Camera }
import ./rules/vector { Vector }

var is_just_after_card = false

// The last pointer to be put down on purpose since a card. Any other finger is only resting.
var leading_pointer: Int? = none

// Whether the latest touch came down beside another. A browser makes no click for either of them.
var is_multi_touch = false

task outwait_double_click {
  run while game.screen == :playing

  @is_just_after_card = true
  @leading_pointer = none
  await sleep(500ms)
  @is_just_after_card = false
}

task watch_for_second_finger {
  window.on_pointerdown(
    down => @is_multi_touch = down.pointer_type == "touch" and not down.is_primary
  )
}

// A right click isn't a press, and nor is the second half of a double click on a card, which lands
// in the game. Those can lead a dog that has no seat in the gold circle, and do nothing else.
fn counts_as_press(down: PointerEvent) -> Bool { down.button == 0 and not @is_just_after_card }

fn place_under(event: PointerEvent) -> Vector {
  framing = camera.fitting(Vector { x: event.width, y: event.height })
  tilted = Camera { ..framing, slope: game.round.slope() }
  tilted.place_at(Vector { x: event.x, y: event.y })
}

pub fn move_over_deck(event: PointerEvent) {
  // A pen can hover, as a mouse does.
  is_touching = event.touch or (event.pen and event.pressure > 0.0)
  is_dragging = is_touching and @leading_pointer == event.id and game.screen == :playing
  game.lead_dog(place_under(event), if is_dragging { :dragging } else { :passing })
}

pub fn down_on_deck(event: PointerEvent) {
  is_press = counts_as_press(event)
  if game.round.has_seat() and not is_press { return }
  @leading_pointer = event.id
  place = place_under(event)

  // Leading stands the dog up, after which a press can only sit it down again.
  is_snap = game.round.can_snap() and game.round.is_on_mark(place)
  if not is_snap { game.lead_dog(place, :firm) }

  // A finger has to come down just to lead the dog, so it barks by the big button instead.
  is_only_leading = (event.touch or event.pen) and game.round.phase == :speaking
  if is_press and not is_only_leading { game.press() }
}

// A second finger never makes a click, so the big button acts as a pointer comes down.
pub fn down_on_big_button(event: PointerEvent) {
  if counts_as_press(event) { game.press() }
}

pub fn click_big_button(event: PointerEvent) {
  if is_from_keyboard(event) { game.press() }
}

// Sound and Pause wait for a finger to lift, or that would click whatever they had brought up. One
// of several fingers counts as it lifts, unless it has slid off, and anything else by its click.
pub fn does_lift_count(lift: PointerEvent) -> Bool {
  lift.touch and @is_multi_touch and 0.0 <= lift.x <= lift.width and 0.0 <= lift.y <= lift.height
}

pub fn does_click_count(click: PointerEvent) -> Bool {
  is_from_keyboard(click) or not @is_multi_touch
}

fn is_from_keyboard(click: PointerEvent) -> Bool { click.click_count == 0 }
