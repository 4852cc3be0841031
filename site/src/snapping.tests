// Which presses take the photograph early, and what it then shows.
import test_tabs { becomes_true, css, wait }
import ./helpers {
  Speaker, best_rosettes, big_button, circle, click_here, dog_place, expect_countdown_to_run_out,
  expect_pictures_to_survive_stray_presses, hold, is_main_button_focused, is_photographed,
  liters_scored, number_in, picture_name, pixel_of, point_to, point_to_circle, rosette_on,
  snap_hint, soak, stand_in_circle, start, text_of, wait_for_photograph, wet_the_couple,
}

with test_tabs

test "a second press of Space takes the usual photograph at once, and it counts once" {
  set_time_limit(4m)
  tab = start()
  soak(tab, :best_man, liters: 330)
  point_to_circle(tab)
  wait(1250ms)
  expect big_button(tab) == "Sit!"
  tab.press("space")
  wait(750ms)
  expect text_of(tab, "#caption *, .bark") == "Photograph in 3… | {snap_hint} | Snap!"

  tab.press("space")
  expect picture_name(tab) == "Nobody suspects a thing. It wears a gold rosette."
  scored = liters_scored(tab)
  expect_pictures_to_survive_stray_presses(tab)
  expect is_main_button_focused(tab)

  // By now, the countdown would have run out.
  wait(3s)
  expect scored >= 330 and text_of(tab, "#kept") == "Best try: {scored} L · Tonight: {scored} L"
  tab.reload()
  expect text_of(tab, "#record") == "Your wettest wedding: {scored} L"
  expect best_rosettes(tab) == "gold | none | none | none | none"
}

test "two meters from the gold circle, no number of presses hurries the photographer" {
  set_time_limit(4m)
  tab = start()
  soak(tab, :best_man)
  point_to(tab, circle.x, circle.y - 2.9)
  wait(1s)
  for _ in 0..4 {
    tab.press("space")
    expect big_button(tab) == "Sit!"
  }

  expect_countdown_to_run_out(tab)
  expect picture_name(tab).starts_with("The dog declined to pose. Suspicious.")
}

test "a held key only sits the dog, even on the big button, and it takes a fresh press to snap" {
  set_time_limit(4m)
  for (key, focused) in [("space", "Sound"), ("space", "Sit!"), ("enter", "Sit!")] {
    tab = stand_in_circle()
    tab.focus(focused)
    tab.key_down(key)
    for _ in 0..3 {
      wait(250ms)
      tab.key_repeat(key)
    }

    tab.key_up(key)
    expect big_button(tab) == "Snap!"
    tab.press(key)
    expect is_photographed(tab)
    tab.close()
  }
}

test "a click in the gold circle snaps only once the dog has got there and sat" {
  set_time_limit(4m)
  tab = start()
  soak(tab, :best_man)
  point_to(tab, -3.0, -2.0)
  wait(750ms)
  point_to_circle(tab)
  for _ in 0..2 {
    click_here(tab)
    wait(250ms)
    expect big_button(tab) == "Sit!"
  }

  wait(1s)
  expect big_button(tab) == "Snap!"

  // A click two meters away leads the dog there, and one in the circle brings it back.
  for (y, label) in [(circle.y - 2.0, "Sit!"), (circle.y, "Snap!")] {
    point_to(tab, circle.x, y)
    click_here(tab)
    wait(500ms)
    expect dog_place(tab).y.is_near(y, 0.4) and big_button(tab) == label
  }

  point_to(tab, circle.x + 0.3, circle.y)
  click_here(tab)
  expect picture_name(tab) == "Nobody suspects a thing. It wears a bronze rosette."
  expect_pictures_to_survive_stray_presses(tab)
  expect is_main_button_focused(tab)
}

test "the mouse can cross the gold circle, and a click there snaps" {
  set_time_limit(4m)
  tab = start()
  soak(tab, :best_man)
  point_to(tab, circle.x - 0.6, circle.y)
  click_here(tab)
  wait(1500ms)
  point_to(tab, circle.x + 0.6, circle.y)
  wait(250ms)
  click_here(tab)
  expect picture_name(tab).starts_with("Nobody suspects a thing.")
}

test "a click beyond the edge of the deck is no snap, though it leaves the dog in the circle" {
  set_time_limit(4m)
  tab = stand_in_circle()
  point_to(tab, 2.0, 5.9)
  for _ in 0..3 {
    click_here(tab)
    wait(500ms)
    expect big_button(tab) == "Snap!"
  }

  expect_countdown_to_run_out(tab)
}

test "a right click in the gold circle is no press" {
  set_time_limit(4m)
  tab = stand_in_circle()
  click_here(tab)
  wait(250ms)
  expect big_button(tab) == "Snap!"
  point_to_circle(tab)
  tab.right_click(css("#stage"))
  expect_countdown_to_run_out(tab)
}

test "a tap just outside the gold circle leads a sitting dog, and one just inside it snaps" {
  set_time_limit(4m)
  tab = stand_in_circle()
  for (right, label) in [(0.0, "Snap!"), (-1.0, "Sit!"), (0.7, "Snap!"), (-0.8, "")] {
    pixel = pixel_of(tab, circle.x + right, circle.y)
    tab.finger_down(css("#stage"), pixel.x, pixel.y)
    tab.finger_up()
    wait(500ms)
    expect big_button(tab) == label and is_photographed(tab) == (label == "")
  }
}

test "on a small phone, three quick taps on Snap! take one photograph of a lost try" {
  set_time_limit(4m)
  tab = start()
  wet_the_couple(tab)
  point_to_circle(tab)
  wait(1500ms)
  tab.resize(375, 553)
  tab.tap("Sit!")
  expect text_of(tab, "#caption small") == snap_hint
  (caption, hint) = (tab.bounding_box(css("#caption")), tab.bounding_box(css("#caption small")))
  expect caption.x >= 0.0 and caption.x + caption.width <= 375.0 and hint.height < 24.0
  expect not tab.overflows_horizontally(css("#caption"))

  // "Try again" comes up under the finger.
  button = tab.bounding_box("Snap!")
  tab.tap("Snap!")
  for _ in 0..2 {
    expect is_photographed(tab)
    wait(150ms)
    card = tab.bounding_box(css("dialog"))
    tab.finger_down(css("dialog"), button.x - card.x + 45.0, button.y - card.y + 45.0)
    tab.finger_up()
  }

  wait(5s)
  expect picture_name(tab) == "Must have been some other dog."
  expect rosette_on(tab, ".polaroid") == "none"
  expect tab.count(css("#kept")) == 0 and tab.stored_keys(:local).is_empty()
}

test "a click or a tap just after Carry on doesn't snap, even in the circle or on the button" {
  set_time_limit(4m)
  tab = stand_in_circle()
  tab.press("space")
  tab.press("p")
  tab.click("Carry on")
  wait(250ms)
  point_to_circle(tab)
  click_here(tab)
  tab.tap("Snap!")
  expect text_of(tab, "#caption small") == snap_hint

  // In this window, that button isn't over the circle.
  tab.press("p")
  tab.double_click("Carry on")
  expect_countdown_to_run_out(tab)
}

test "a snap after the toast leaves all the rain in the awning" {
  set_time_limit(6m)
  tab = start()
  _ = hold(tab, Speaker.best_man.degrees, 428)
  tab.resize(1280, 800)
  point_to_circle(tab)
  expect becomes_true(3s, () => tab.is_visible("Sit!"))
  tab.press("space")
  expect becomes_true(2s, () => tab.is_visible("Snap!")) and number_in(tab, "#pooled") == 438
  tab.press("space")
  expect tab.is_visible("They got to the toast.")
  wait(5s)
  expect text_of(tab, "#tally dd") == "0 L | 0 L | 0 L | 0 L | 0 L | 0 L"
}

test "a snap during a pour waits for the water, even through a pause, and keeps its halo" {
  set_time_limit(6m)
  tab = start()
  tab.resize(600, 300)
  wait(69s)
  tab.resize(1280, 800)
  tab.press("space")
  point_to_circle(tab)
  expect becomes_true(2s, () => tab.is_visible("Sit!"))
  tab.press("space")
  expect becomes_true(4s, () => text_of(tab, "figcaption, .bark") == "Pouring! | Snap!")
  tab.press("space")
  expect text_of(tab, "#caption *") == "Photograph in 0… | Good dog. Stay."

  tab.press("p")
  tab.click("Carry on")
  point_to(tab, -3.0, 0.0)
  wait_for_photograph(tab)
  expect picture_name(tab) == "A good dog, unfortunately."
  expect liters_scored(tab) > 0
}
