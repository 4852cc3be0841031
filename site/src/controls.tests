import test_tabs { BrowserTab, css, open_tab, wait }
import ./helpers {
  big_button, circle, click_here, dog_place, expect_countdown_to_run_out,
  expect_pictures_to_survive_stray_presses, figures, is_main_button_focused, is_photographed,
  low_side, picture_name, pixel_of, point_to, point_to_circle, soak, start, text_of, tips_soon,
  wet_the_couple,
}
import ./rules/vector { Vector }

with test_tabs

test "the dog runs to the pointer" {
  tab = start()
  point_to(tab, -3.0, -2.0)
  wait(2s)
  expect dog_place(tab).x.is_near(-3.0, 0.05) and dog_place(tab).y.is_near(-2.0, 0.15)
}

test "the dog runs while a key is held, and stops when it's let go" {
  tab = start()
  from = dog_place(tab).x
  tab.key_down("left")
  wait(1s)
  tab.key_up("left")
  stopped_at = dog_place(tab).x
  wait(1s)
  expect stopped_at < from - 2.0 and dog_place(tab).x == stopped_at
}

test "each arrow and each of WASD runs its own way" {
  tab = start()
  point_to(tab, 0.0, 0.0)
  wait(1500ms)
  for (key, right, front) in [
    ("left", -1.0, 0.0), ("right", 1.0, 0.0), ("up", 0.0, -1.0), ("down", 0.0, 1.0),
    ("a", -1.0, 0.0), ("d", 1.0, 0.0), ("w", 0.0, -1.0), ("s", 0.0, 1.0),
  ] {
    from = dog_place(tab)
    tab.key_down(key)
    wait(500ms)
    tab.key_up(key)
    to = dog_place(tab)
    expect (to - from).unit().distance_to(Vector { x: right, y: front }) < 0.01
  }
}

test "a key that's let go during a pause doesn't stay held" {
  tab = start()
  tab.key_down("a")
  wait(500ms)
  tab.press("p")
  wait(500ms)
  tab.key_up("a")
  stopped_at = dog_place(tab).x
  tab.click("Carry on")
  wait(1s)
  expect dog_place(tab).x == stopped_at
}

test "a finger leads the dog without barking, and the button barks" {
  tab = start()
  tab.finger_down(css("#stage"), 1020.0, 502.0)
  tab.finger_up()
  wait(3s)
  expect dog_place(tab).x > 4.5 and low_side(tab).x > -1.5
  tab.tap("Bark!")
  wait(3s)
  expect low_side(tab).x < -3.5
}

test "one thumb can bark while the other is still leading the dog" {
  tab = start()
  tab.finger_down(css("#stage"), 1020.0, 502.0)
  wait(1s)
  tab.finger_down("Bark!", 45.0, 45.0, finger: 2)
  tab.finger_up(finger: 2)
  wait(3s)
  expect low_side(tab).x < -3.5
}

test "the bark button works from the keyboard" {
  tab = start()
  tab.press_in("Bark!", "enter")
  wait(3s)
  expect low_side(tab).x < -3.0
}

test "the key that pauses also carries on" {
  tab = start()
  for key in ["p", "escape"] {
    tab.press(key)
    expect tab.is_visible("Stay.")
    tab.press(key)
    expect not tab.is_visible("Stay.")
  }
}

test "a double click on Carry on doesn't bark" {
  tab = start()
  tab.press("p")
  tab.double_click("Carry on")
  wait(3s)
  expect low_side(tab).x > -1.5
}

test "however a card is double-clicked away, the dog barks only at the click after that" {
  set_time_limit(120s)
  tab = open_tab("/")
  tab.set_frame_rate(4)
  for label in ["Slip the leash", "Restart this speech", "Carry on"] {
    tab.hover(label)
    click_here(tab)
    wait(300ms)
    click_here(tab)
    expect not tips_soon(tab)
    point_to(tab, 4.0, -1.5)
    click_here(tab)
    expect tips_soon(tab)

    tab.press("p")
    tab.press_in("Restart this speech", "enter")
    wait(1s)
    tab.press("p")
  }
}

test "a double tap on the welcome doesn't bark, though the button appears under the finger" {
  tab = open_tab("/")
  tab.resize(390, 664)
  tab.set_frame_rate(4)
  tab.tap("Slip the leash")
  wait(150ms)
  tab.finger_down("Bark!", 30.0, 45.0)
  tab.finger_up()
  expect not tips_soon(tab)
}

test "holding Escape leaves the game paused" {
  tab = start()
  tab.key_down("escape")
  tab.key_repeat("escape")
  tab.key_up("escape")
  expect tab.is_visible("Stay.")
}

test "only a fresh press of a plain key pauses or carries on" {
  tab = start()
  for key in ["p", "escape", "enter"] {
    tab.focus("Pause")
    for is_paused in [true, false] {
      tab.key_down(key)
      for _ in 0..3 {
        tab.key_repeat(key)
        expect tab.is_visible("Stay.") == is_paused
      }

      tab.key_up(key)
    }
  }

  tab.key_down("space")
  tab.click("Pause")
  tab.key_repeat("space")
  tab.key_up("space")
  expect tab.is_visible("Stay.")
  for shortcut in ["ctrl+p", "meta+p", "alt+p"] {
    tab.press(shortcut)
    expect tab.is_visible("Stay.")
  }
}

// Wets the couple, and stands the dog in the middle of the gold circle.
fn stand_in_circle() -> BrowserTab {
  tab = start()
  wet_the_couple(tab)
  point_to_circle(tab)
  wait(1500ms)
  expect big_button(tab) == "Sit!"
  tab
}

test "a click in the gold circle snaps only once the dog has got there and sat" {
  set_time_limit(4m)
  tab = start()
  soak(tab, :best_man)
  point_to(tab, -3.0, -2.0)
  wait(750ms)
  point_to_circle(tab)
  for _ in 0..2 {
    click_here(tab)
    wait(250ms)
    expect big_button(tab) == "Sit!"
  }

  wait(1s)
  expect big_button(tab) == "Snap!"

  // A click two meters away leads the dog there, and one in the circle brings it back.
  for (y, label) in [(circle.y - 2.0, "Sit!"), (circle.y, "Snap!")] {
    point_to(tab, circle.x, y)
    click_here(tab)
    wait(500ms)
    expect dog_place(tab).y.is_near(y, 0.4) and big_button(tab) == label
  }

  point_to(tab, circle.x + 0.3, circle.y)
  click_here(tab)
  expect picture_name(tab) == "Nobody suspects a thing. It wears a bronze rosette."
  expect_pictures_to_survive_stray_presses(tab)
  expect is_main_button_focused(tab)
}

test "a click beyond the edge of the deck is no snap, though it leaves the dog in the circle" {
  set_time_limit(4m)
  tab = stand_in_circle()
  point_to(tab, 2.0, 5.9)
  for _ in 0..3 {
    click_here(tab)
    wait(500ms)
    expect big_button(tab) == "Snap!"
  }

  expect_countdown_to_run_out(tab)
}

test "a tap just outside the gold circle leads a sitting dog, and one just inside it snaps" {
  set_time_limit(4m)
  tab = stand_in_circle()
  for (right, label) in [(0.0, "Snap!"), (-1.0, "Sit!"), (0.7, "Snap!"), (-0.8, "")] {
    pixel = pixel_of(tab, circle.x + right, circle.y)
    tab.finger_down(css("#stage"), pixel.x, pixel.y)
    tab.finger_up()
    wait(500ms)
    expect big_button(tab) == label and is_photographed(tab) == (label == "")
  }
}

test "a right click in the gold circle is no press" {
  set_time_limit(4m)
  tab = stand_in_circle()
  click_here(tab)
  wait(250ms)
  expect big_button(tab) == "Snap!"
  point_to_circle(tab)
  tab.right_click(css("#stage"))
  expect_countdown_to_run_out(tab)
}

test "a held key only sits the dog, even on the big button, and it takes a fresh press to snap" {
  set_time_limit(4m)
  for (key, focused) in [("space", "Sound"), ("space", "Sit!"), ("enter", "Sit!")] {
    tab = stand_in_circle()
    tab.focus(focused)
    tab.key_down(key)
    for _ in 0..3 {
      wait(250ms)
      tab.key_repeat(key)
    }

    tab.key_up(key)
    expect big_button(tab) == "Snap!"
    tab.press(key)
    expect is_photographed(tab)
    tab.close()
  }
}

test "a click or a tap just after Carry on doesn't snap, even in the circle or on the button" {
  set_time_limit(4m)
  tab = stand_in_circle()
  tab.press("space")
  tab.press("p")
  tab.click("Carry on")
  wait(250ms)
  point_to_circle(tab)
  click_here(tab)
  tab.tap("Snap!")
  expect text_of(tab, "#caption small") == "Good dog. Press again for the photograph."

  // In this window, that button isn't over the circle.
  tab.press("p")
  tab.double_click("Carry on")
  expect_countdown_to_run_out(tab)
}

test "the mouse can cross the deck to Snap!, whether or not the dog has reached its seat" {
  set_time_limit(6m)
  for (head_start, label) in [(1750ms, "Snap!"), (250ms, "Sit!")] {
    tab = start()
    soak(tab, :best_man)
    point_to_circle(tab)
    click_here(tab)
    wait(head_start)
    expect big_button(tab) == label

    (from, button) = (pixel_of(tab, circle.x, circle.y), tab.bounding_box(css(".bark")))
    to = Vector { x: button.x + 45.0, y: button.y + 20.0 }
    for step in 1..=10 {
      pixel = from + (to - from) * (F64(step) / 10.0)
      tab.point_at(css("main"), pixel.x, pixel.y)
      wait(100ms)
      if label == "Snap!" { expect big_button(tab) == label }
    }

    expect big_button(tab) == "Snap!"
    click_here(tab)
    expect picture_name(tab).starts_with("Nobody suspects a thing.")
    tab.close()
  }
}

test "the mouse can cross the gold circle, and a click there snaps" {
  set_time_limit(4m)
  tab = start()
  soak(tab, :best_man)
  point_to(tab, circle.x - 0.6, circle.y)
  click_here(tab)
  wait(1500ms)
  point_to(tab, circle.x + 0.6, circle.y)
  wait(250ms)
  click_here(tab)
  expect picture_name(tab).starts_with("Nobody suspects a thing.")
}

test "a click behind the gold circle sits the dog there, and then it follows the mouse again" {
  set_time_limit(4m)
  tab = stand_in_circle()
  click_here(tab)
  behind = circle - Vector { y: 2.0 }
  point_to(tab, behind.x, behind.y)
  click_here(tab)
  wait(500ms)
  seat = dog_place(tab)
  expect seat.distance_to(behind) < 0.4 and big_button(tab) == "Sit!"
  point_to(tab, behind.x - 0.5, behind.y)
  wait(250ms)
  expect dog_place(tab) == seat
  point_to(tab, -0.5, behind.y)
  wait(500ms)
  expect dog_place(tab).x.is_near(-0.5, 0.05)
}

// Sits the dog in the middle of the gold circle, with about three seconds of the pose to go.
fn sit_in_circle() -> BrowserTab {
  tab = stand_in_circle()
  click_here(tab)
  wait(250ms)
  expect big_button(tab) == "Snap!"
  tab
}

test "wherever the mouse goes, and whatever its other button does, a seated dog stays" {
  set_time_limit(4m)
  tab = sit_in_circle()
  for x in [-6.0, -1.0, circle.x - 0.8, circle.x, circle.x + 0.8, 6.0] {
    for y in [-6.0, 0.0, 3.0, circle.y, 5.5] {
      point_to(tab, x, y)
      expect big_button(tab) == "Snap!"
      tab.right_click(css("#stage"))
      expect big_button(tab) == "Snap!"
    }
  }
}

test "a finger that sat the dog can slide about the gold circle, and then drag it away" {
  set_time_limit(4m)
  tab = stand_in_circle()
  (left, right, away) = (
    pixel_of(tab, circle.x - 0.6, circle.y),
    pixel_of(tab, circle.x + 0.6, circle.y),
    pixel_of(tab, -1.0, 3.0),
  )
  tab.finger_down(css("#stage"), left.x, left.y)
  tab.finger_move(css("#stage"), right.x, right.y)
  wait(500ms)
  expect big_button(tab) == "Snap!"
  tab.finger_move(css("#stage"), away.x, away.y)
  wait(750ms)
  expect big_button(tab) == "Sit!" and dog_place(tab).x.is_near(-1.0, 0.05)
}

test "on a phone, a double tap on Carry on leaves the dog sitting, but a later tap leads it" {
  set_time_limit(6m)
  for (gap, caption) in [(100ms, "Nobody suspects a thing."), (1s, "The dog declined to pose.")] {
    tab = start()
    tab.resize(1280, 800)
    soak(tab, :best_man)
    point_to_circle(tab)
    click_here(tab)
    wait(1750ms)
    tab.resize(375, 553)
    tab.tap("Pause")
    wait(1s)
    button = tab.bounding_box("Carry on")
    (x, y) = (button.x + button.width / 2.0, button.y + button.height / 2.0)
    tab.tap("Carry on")
    wait(gap)
    tab.finger_down(css("#stage"), x, y)
    tab.finger_move(css("#stage"), x + 5.0, y)
    tab.finger_up()
    expect_countdown_to_run_out(tab)
    expect picture_name(tab).starts_with(caption)
    tab.close()
  }
}

test "just after a card, no click or tap unseats the dog, wherever it lands and however it slides" {
  set_time_limit(6m)
  for is_there_yet in [true, false] {
    tab = stand_in_circle()
    if not is_there_yet {
      point_to(tab, -4.0, -1.0)
      wait(1s)
      point_to_circle(tab)
    }

    tab.press("space")
    for (x, y) in [
      (circle.x, circle.y),
      (circle.x + 0.7, circle.y),
      (circle.x, circle.y - 2.0),
      (-4.0, 0.0),
    ] {
      for slide in [0.0, 5.0, 200.0] {
        for _ in 0..2 { tab.press("p") }
        point_to(tab, x, y)
        click_here(tab)
        pixel = pixel_of(tab, x, y)
        tab.finger_down(css("#stage"), pixel.x, pixel.y)
        tab.finger_move(css("#stage"), pixel.x, pixel.y - slide)
        tab.finger_up()
        expect (big_button(tab) == "Snap!") == is_there_yet and not is_photographed(tab)
      }
    }

    expect_countdown_to_run_out(tab)
    expect picture_name(tab) == "Must have been some other dog."
    tab.close()
  }
}

// Each finger here is on the deck by accident, or for some earlier purpose.
test "a finger that's left on the deck doesn't unseat the dog when it slides" {
  set_time_limit(4m)
  tab = stand_in_circle()
  (seat, away) = (pixel_of(tab, circle.x, circle.y), pixel_of(tab, -2.0, 2.0))

  // One is resting while another sits the dog.
  tab.finger_down(css("#stage"), away.x, away.y)
  tab.finger_down(css("#stage"), seat.x, seat.y, finger: 2)
  wait(250ms)
  tab.finger_move(css("#stage"), away.x + 5.0, away.y)
  tab.finger_up()
  expect big_button(tab) == "Snap!"

  // That other one slides away during a pause, and twitches after it.
  tab.press("p")
  card = tab.bounding_box(css("dialog"))
  tab.finger_move(css("dialog"), away.x - card.x, away.y - card.y, finger: 2)
  tab.press("p")
  wait(750ms)
  tab.finger_move(css("#stage"), away.x + 5.0, away.y, finger: 2)
  tab.finger_up(finger: 2)
  expect big_button(tab) == "Snap!"

  // A third lands at the very end of the half second after a card, and slides once that's over.
  for _ in 0..2 { tab.press("p") }
  wait(450ms)
  tab.finger_down(css("#stage"), away.x, away.y)
  wait(100ms)
  tab.finger_move(css("#stage"), away.x + 5.0, away.y)
  tab.finger_up()
  expect big_button(tab) == "Snap!"
}

test "during a speech, a finger leads the dog straight after a card" {
  tab = start()
  tab.press("p")
  tab.tap("Carry on")
  wait(100ms)
  tab.finger_down(css("#stage"), 640.0, 502.0)
  wait(400ms)
  expect dog_place(tab).x < 3.0
  tab.finger_move(css("#stage"), 558.4, 502.0)
  wait(1s)
  expect dog_place(tab).x.is_near(-1.0, 0.05)
}

// How far the dog runs from the middle of the deck, while these keys are held for 0.4 seconds.
fn run_with(keys: [Str]) -> Vector {
  tab = start()
  point_to(tab, 0.0, 0.0)
  wait(1500ms)
  tab.set_frame_rate(20)
  wait(500ms)
  from = dog_place(tab)
  for key in keys { tab.key_down(key) }
  wait(400ms)
  for key in keys { tab.key_up(key) }
  wait(500ms)
  to = dog_place(tab)
  tab.close()
  to - from
}

test "a second key adds no speed, even on a diagonal, and opposite keys cancel out" {
  set_time_limit(120s)
  expect run_with(["left"]).distance_to(Vector { x: -2.6 }) < 0.005
  expect run_with(["left", "a"]).distance_to(Vector { x: -2.6 }) < 0.005
  expect run_with(["left", "up"]).distance_to(Vector { x: -1.84, y: -1.84 }) < 0.005
  expect run_with(["left", "right"]) == Vector {}
}

test "with Ctrl held, no key runs, pauses or barks" {
  tab = start()
  wait(1s)
  from = dog_place(tab)
  tab.key_down("ctrl")
  for key in ["a", "p", "space"] {
    tab.key_down(key)
    wait(500ms)
    tab.key_up(key)
    expect dog_place(tab) == from and not tab.is_visible("Stay.")
  }

  tab.key_up("ctrl")
  expect not tips_soon(tab)
  tab.press("space")
  expect tips_soon(tab)
}

test "a right click leads the dog, and doesn't bark" {
  tab = start()
  wait(1s)
  tab.right_click(css("#stage"))
  expect not tips_soon(tab)
  expect dog_place(tab).distance_to(Vector { y: -3.0 }) < 0.2
}

test "Space sits a dog whose arrow is still held, and only a fresh arrow gets it up" {
  set_time_limit(4m)
  tab = stand_in_circle()
  tab.key_down("down")
  wait(250ms)
  tab.press("space")
  wait(250ms)
  expect big_button(tab) == "Snap!"
  tab.key_repeat("down")
  wait(250ms)
  expect big_button(tab) == "Snap!"
  tab.key_up("down")
  wait(250ms)
  expect big_button(tab) == "Snap!"
  tab.key_down("up")
  wait(250ms)
  expect big_button(tab) == "Sit!"
}

test "resizing the window during a pause changes no figure, and the pointer still lines up" {
  tab = start()
  wait(2s)
  tab.press("p")
  before = figures(tab)
  for (width, height) in [(375, 553), (1280, 800)] {
    tab.resize(width, height)
    wait(1s)
    expect figures(tab) == before
  }

  tab.click("Carry on")
  point_to(tab, -3.0, 0.0)
  wait(2s)
  expect dog_place(tab).x.is_near(-3.0, 0.05)
}
