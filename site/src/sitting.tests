// What sits the dog down in the pose, and what gets it up again.
import test_tabs { BrowserTab, css, wait }
import ./helpers {
  big_button, circle, click_here, dog_place, expect_countdown_to_run_out, is_photographed,
  picture_name, pixel_of, point_to, point_to_circle, snap_hint, soak, stand_in_circle, start,
}
import ./rules/vector { Vector }

with test_tabs

// Sits the dog in the middle of the gold circle, with about three seconds of the pose to go.
fn sit_in_circle() -> BrowserTab {
  tab = stand_in_circle()
  click_here(tab)
  wait(250ms)
  expect big_button(tab) == "Snap!"
  tab
}

test "Space sits a dog whose arrow is still held, and only a fresh arrow gets it up" {
  set_time_limit(4m)
  tab = stand_in_circle()
  tab.key_down("down")
  wait(250ms)
  tab.press("space")
  wait(250ms)
  expect big_button(tab) == "Snap!"
  tab.key_repeat("down")
  wait(250ms)
  expect big_button(tab) == "Snap!"
  tab.key_up("down")
  wait(250ms)
  expect big_button(tab) == "Snap!"
  tab.key_down("up")
  wait(250ms)
  expect big_button(tab) == "Sit!"
}

test "a dog that's sitting at the edge gets up for any arrow, even one that points off the deck" {
  set_time_limit(4m)
  tab = start()
  soak(tab, :best_man)
  point_to(tab, 2.0, 5.9)
  click_here(tab)
  wait(2s)
  expect tab.is_visible(snap_hint)
  tab.key_down("down")
  wait(250ms)
  expect tab.is_visible("Run to the gold circle, and sit!")
}

test "a click behind the gold circle sits the dog there, and then it follows the mouse again" {
  set_time_limit(4m)
  tab = stand_in_circle()
  click_here(tab)
  behind = circle - Vector { y: 2.0 }
  point_to(tab, behind.x, behind.y)
  click_here(tab)
  wait(500ms)
  seat = dog_place(tab)
  expect seat.distance_to(behind) < 0.4 and big_button(tab) == "Sit!"
  point_to(tab, behind.x - 0.5, behind.y)
  wait(250ms)
  expect dog_place(tab) == seat
  point_to(tab, -0.5, behind.y)
  wait(500ms)
  expect dog_place(tab).x.is_near(-0.5, 0.05)
}

test "the mouse can cross the deck to Snap!, whether or not the dog has reached its seat" {
  set_time_limit(6m)
  for (head_start, label) in [(1750ms, "Snap!"), (250ms, "Sit!")] {
    tab = start()
    soak(tab, :best_man)
    point_to_circle(tab)
    click_here(tab)
    wait(head_start)
    expect big_button(tab) == label

    (from, button) = (pixel_of(tab, circle.x, circle.y), tab.bounding_box(css(".bark")))
    to = Vector { x: button.x + 45.0, y: button.y + 20.0 }
    for step in 1..=10 {
      pixel = from + (to - from) * (F64(step) / 10.0)
      tab.point_at(css("main"), pixel.x, pixel.y)
      wait(100ms)
      if label == "Snap!" { expect big_button(tab) == label }
    }

    expect big_button(tab) == "Snap!"
    click_here(tab)
    expect picture_name(tab).starts_with("Nobody suspects a thing.")
    tab.close()
  }
}

test "wherever the mouse goes, and whatever its other button does, a seated dog stays" {
  set_time_limit(4m)
  tab = sit_in_circle()
  for x in [-6.0, -1.0, circle.x - 0.8, circle.x, circle.x + 0.8, 6.0] {
    for y in [-6.0, 0.0, 3.0, circle.y, 5.5] {
      point_to(tab, x, y)
      expect big_button(tab) == "Snap!"
      tab.right_click(css("#stage"))
      expect big_button(tab) == "Snap!"
    }
  }
}

test "a finger that sat the dog can slide about the gold circle, and then drag it away" {
  set_time_limit(4m)
  tab = stand_in_circle()
  (left, right, away) = (
    pixel_of(tab, circle.x - 0.6, circle.y),
    pixel_of(tab, circle.x + 0.6, circle.y),
    pixel_of(tab, -1.0, 3.0),
  )
  tab.finger_down(css("#stage"), left.x, left.y)
  tab.finger_move(css("#stage"), right.x, right.y)
  wait(500ms)
  expect big_button(tab) == "Snap!"
  tab.finger_move(css("#stage"), away.x, away.y)
  wait(750ms)
  expect big_button(tab) == "Sit!" and dog_place(tab).x.is_near(-1.0, 0.05)
}

test "on a phone, a double tap on Carry on leaves the dog sitting, but a later tap leads it" {
  set_time_limit(6m)
  for (gap, caption) in [(100ms, "Nobody suspects a thing."), (1s, "The dog declined to pose.")] {
    tab = start()
    tab.resize(1280, 800)
    soak(tab, :best_man)
    point_to_circle(tab)
    click_here(tab)
    wait(1750ms)
    tab.resize(375, 553)
    tab.tap("Pause")
    wait(1s)
    button = tab.bounding_box("Carry on")
    (x, y) = (button.x + button.width / 2.0, button.y + button.height / 2.0)
    tab.tap("Carry on")
    wait(gap)
    tab.finger_down(css("#stage"), x, y)
    tab.finger_move(css("#stage"), x + 5.0, y)
    tab.finger_up()
    expect_countdown_to_run_out(tab)
    expect picture_name(tab).starts_with(caption)
    tab.close()
  }
}

test "just after a card, no click or tap unseats the dog, wherever it lands and however it slides" {
  set_time_limit(6m)
  for is_there_yet in [true, false] {
    tab = stand_in_circle()
    if not is_there_yet {
      point_to(tab, -4.0, -1.0)
      wait(1s)
      point_to_circle(tab)
    }

    tab.press("space")
    for (x, y) in [
      (circle.x, circle.y),
      (circle.x + 0.7, circle.y),
      (circle.x, circle.y - 2.0),
      (-4.0, 0.0),
    ] {
      for slide in [0.0, 5.0, 200.0] {
        for _ in 0..2 { tab.press("p") }
        point_to(tab, x, y)
        click_here(tab)
        pixel = pixel_of(tab, x, y)
        tab.finger_down(css("#stage"), pixel.x, pixel.y)
        tab.finger_move(css("#stage"), pixel.x, pixel.y - slide)
        tab.finger_up()
        expect (big_button(tab) == "Snap!") == is_there_yet and not is_photographed(tab)
      }
    }

    expect_countdown_to_run_out(tab)
    expect picture_name(tab) == "Must have been some other dog."
    tab.close()
  }
}

// Each finger here is on the deck by accident, or for some earlier purpose.
test "a finger that's left on the deck doesn't unseat the dog when it slides" {
  set_time_limit(4m)
  tab = stand_in_circle()
  (seat, away) = (pixel_of(tab, circle.x, circle.y), pixel_of(tab, -2.0, 2.0))

  // One is resting while another sits the dog.
  tab.finger_down(css("#stage"), away.x, away.y)
  tab.finger_down(css("#stage"), seat.x, seat.y, finger: 2)
  wait(250ms)
  tab.finger_move(css("#stage"), away.x + 5.0, away.y)
  tab.finger_up()
  expect big_button(tab) == "Snap!"

  // That other one slides away during a pause, and twitches after it.
  tab.press("p")
  card = tab.bounding_box(css("dialog"))
  tab.finger_move(css("dialog"), away.x - card.x, away.y - card.y, finger: 2)
  tab.press("p")
  wait(750ms)
  tab.finger_move(css("#stage"), away.x + 5.0, away.y, finger: 2)
  tab.finger_up(finger: 2)
  expect big_button(tab) == "Snap!"

  // A third lands at the very end of the half second after a card, and slides once that's over.
  for _ in 0..2 { tab.press("p") }
  wait(450ms)
  tab.finger_down(css("#stage"), away.x, away.y)
  wait(100ms)
  tab.finger_move(css("#stage"), away.x + 5.0, away.y)
  tab.finger_up()
  expect big_button(tab) == "Snap!"
}
