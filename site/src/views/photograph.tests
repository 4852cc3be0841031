import test_tabs { becomes_true, css, wait }
import ../helpers {
  Speaker, best_rosettes, big_button, circle, click_here, expect_countdown_to_run_out,
  expect_pictures_to_survive_stray_presses, figures, hold, is_main_button_focused, is_photographed,
  liters_scored, number_in, picture_name, point_to, point_to_circle, rosette_on, soak, start,
  text_of, tip_toward, wait_for_photograph, wet_the_couple,
}

with test_tabs

const snap_hint = "Good dog. Press again for the photograph."

test "soak the best man, sit on the mark, and keep the picture" {
  set_time_limit(4m)
  tab = start()
  soak(tab, :best_man)
  soaking = number_in(tab, "#soaking")
  point_to(tab, circle.x + 1.2, circle.y - 0.35)
  click_here(tab)
  wait(2s)
  expect tab.is_visible("Run to the gold circle, and sit!")

  // That was just outside the circle, and a second click has to be able to put it right.
  point_to(tab, circle.x + 0.5, circle.y - 0.15)
  click_here(tab)
  wait(1s)
  expect tab.is_visible(snap_hint)
  wait_for_photograph(tab)
  tab.press("space")
  expect picture_name(tab) == "Nobody suspects a thing. It wears a bronze rosette."
  expect rosette_on(tab, ".polaroid") == "bronze"

  // That's the 40 liters that it began with, and 5.7 a second for 35 to 38 seconds. The towel had
  // two to four of those.
  scored = liters_scored(tab)
  toweled = number_in(tab, "#towel div:last-child dd")
  expect 239 <= scored <= 256 and 24 <= toweled <= 48 and scored - soaking - toweled is 0 | 1
  expect text_of(tab, "#towel div")
    == "Highest soaking {soaking} L | Target 200 L | Toweled off {toweled} L"
  expect text_of(tab, "#explanation")
    == "You delivered {scored} L, too much for the towel. The couple are bone dry."
  expect tab.texts(css("#tally div"))[..2] == ["The speaker {scored} L", "The couple 0 L"]

  expect text_of(tab, "#kept") == "Best try: {scored} L · Tonight: {scored} L"

  // On a small phone, the picture and all its buttons show at once.
  tab.resize(375, 553)
  wait(1500ms)
  card = tab.bounding_box(css("dialog"))
  for box in tab.bounding_boxes(css(".polaroid, dialog button")) {
    expect box.y >= card.y and box.y + box.height <= card.y + card.height
  }

  tab.click("Save the photograph")
  expect becomes_true(5s, () => tab.downloads().size == 1)
}

test "soaking the couple scores nothing, and the speech has to be tried again" {
  set_time_limit(4m)
  tab = start()
  wet_the_couple(tab)
  wait_for_photograph(tab)
  expect tab.is_visible("You got the couple.")
  expect picture_name(tab) == "The dog declined to pose. Suspicious."
  expect rosette_on(tab, ".polaroid") == "none"
  expect text_of(tab, "#tally div:first-child") == "The speaker 0 L"
  expect number_in(tab, "#tally div:nth-child(2) dd") > 50
  expect_pictures_to_survive_stray_presses(tab)
  expect is_main_button_focused(tab)
  tab.press("enter")
  expect figures(tab) == "Speech 1 of 5 · 70 s left | 40 L | 0 of 200 L"
}

test "a speech that's never stopped runs out, and can't be skipped" {
  set_time_limit(3m)
  tab = start()
  for _ in 0..4 { expect not tip_toward(tab, 140.0, 3s) }
  expect becomes_true(20s, () => tab.is_visible("Sit!"))
  wait_for_photograph(tab)
  expect tab.is_visible("They got to the toast.") and not tab.is_visible("Next speech")
  expect text_of(tab, "#explanation")
    == "You delivered 0 L, and the soaking never reached its target."
  expect text_of(tab, "#towel dd") == "0 L | 200 L | 0 L"
}

test "dribbling lands 400 liters and loses, and the photograph shows why" {
  set_time_limit(4m)
  tab = start()
  for _ in 0..14 {
    tab.press("space")
    wait(5s)
    expect number_in(tab, "#soaking") < 100
  }

  expect becomes_true(10s, () => tab.is_visible("Sit!"))
  wait_for_photograph(tab)
  expect tab.is_visible("They got to the toast.") and rosette_on(tab, ".polaroid") == "none"
  scored = liters_scored(tab)
  expect scored > 400 and 20 < number_in(tab, "#towel div:first-child dd") < 100
  expect scored - 100 < number_in(tab, "#towel div:last-child dd") <= scored
  expect tab.count(css("#kept")) == 0 and tab.stored_keys(:local).is_empty()
}

test "a press of Sit that comes just too late doesn't throw the photograph away" {
  set_time_limit(4m)
  tab = start()
  soak(tab, :best_man)
  tab.resize(390, 664)
  tab.point_at("Sit!", 45.0, 45.0)
  wait_for_photograph(tab)
  click_here(tab)
  expect tab.is_visible("Speech over.")
}

test "a dog that's sitting at the edge gets up for any arrow, even one that points off the deck" {
  set_time_limit(4m)
  tab = start()
  soak(tab, :best_man)
  point_to(tab, 2.0, 5.9)
  click_here(tab)
  wait(2s)
  expect tab.is_visible(snap_hint)
  tab.key_down("down")
  wait(250ms)
  expect tab.is_visible("Run to the gold circle, and sit!")
}

test "a second press of Space takes the usual photograph at once, and it counts once" {
  set_time_limit(4m)
  tab = start()
  soak(tab, :best_man, liters: 330)
  point_to_circle(tab)
  wait(1250ms)
  expect big_button(tab) == "Sit!"
  tab.press("space")
  wait(750ms)
  expect text_of(tab, "#caption *, .bark") == "Photograph in 3… | {snap_hint} | Snap!"

  tab.press("space")
  expect picture_name(tab) == "Nobody suspects a thing. It wears a gold rosette."
  scored = liters_scored(tab)
  expect_pictures_to_survive_stray_presses(tab)
  expect is_main_button_focused(tab)

  // By now, the countdown would have run out.
  wait(3s)
  expect scored >= 330 and text_of(tab, "#kept") == "Best try: {scored} L · Tonight: {scored} L"
  tab.reload()
  expect text_of(tab, "#record") == "Your wettest wedding: {scored} L"
  expect best_rosettes(tab) == "gold | none | none | none | none"
}

test "two meters from the gold circle, no number of presses hurries the photographer" {
  set_time_limit(4m)
  tab = start()
  soak(tab, :best_man)
  point_to(tab, circle.x, circle.y - 2.9)
  wait(1s)
  for _ in 0..4 {
    tab.press("space")
    expect big_button(tab) == "Sit!"
  }

  expect_countdown_to_run_out(tab)
  expect picture_name(tab).starts_with("The dog declined to pose. Suspicious.")
}

test "on a small phone, three quick taps on Snap! take one photograph of a lost try" {
  set_time_limit(4m)
  tab = start()
  wet_the_couple(tab)
  point_to_circle(tab)
  wait(1500ms)
  tab.resize(375, 553)
  tab.tap("Sit!")
  expect text_of(tab, "#caption small") == snap_hint
  (caption, hint) = (tab.bounding_box(css("#caption")), tab.bounding_box(css("#caption small")))
  expect caption.x >= 0.0 and caption.x + caption.width <= 375.0 and hint.height < 24.0
  expect not tab.overflows_horizontally(css("#caption"))

  // "Try again" comes up under the finger.
  button = tab.bounding_box("Snap!")
  tab.tap("Snap!")
  for _ in 0..2 {
    expect is_photographed(tab)
    wait(150ms)
    card = tab.bounding_box(css("dialog"))
    tab.finger_down(css("dialog"), button.x - card.x + 45.0, button.y - card.y + 45.0)
    tab.finger_up()
  }

  wait(5s)
  expect picture_name(tab) == "Must have been some other dog."
  expect rosette_on(tab, ".polaroid") == "none"
  expect tab.count(css("#kept")) == 0 and tab.stored_keys(:local).is_empty()
}

test "a snap after the toast leaves all the rain in the awning" {
  set_time_limit(6m)
  tab = start()
  _ = hold(tab, Speaker.best_man.degrees, 428)
  tab.resize(1280, 800)
  point_to_circle(tab)
  expect becomes_true(3s, () => tab.is_visible("Sit!"))
  tab.press("space")
  expect becomes_true(2s, () => tab.is_visible("Snap!")) and number_in(tab, "#pooled") == 438
  tab.press("space")
  expect tab.is_visible("They got to the toast.")
  wait(5s)
  expect text_of(tab, "#tally dd") == "0 L | 0 L | 0 L | 0 L | 0 L | 0 L"
}

test "a snap during a pour waits for the water, even through a pause, and keeps its halo" {
  set_time_limit(6m)
  tab = start()
  tab.resize(600, 300)
  wait(69s)
  tab.resize(1280, 800)
  tab.press("space")
  point_to_circle(tab)
  expect becomes_true(2s, () => tab.is_visible("Sit!"))
  tab.press("space")
  expect becomes_true(4s, () => text_of(tab, "figcaption, .bark") == "Pouring! | Snap!")
  tab.press("space")
  expect text_of(tab, "#caption *") == "Photograph in 0… | Good dog. Stay."

  tab.press("p")
  tab.click("Carry on")
  point_to(tab, -3.0, 0.0)
  wait_for_photograph(tab)
  expect picture_name(tab) == "A good dog, unfortunately."
  expect liters_scored(tab) > 0
}

test "a dog that stands in the gold circle and never sits looks shifty, and keeps its rosette" {
  set_time_limit(4m)
  tab = start()
  soak(tab, :best_man)
  point_to_circle(tab)
  wait_for_photograph(tab)
  expect picture_name(tab)
    == "Why won’t that dog sit? What does it know? It wears a bronze rosette."
  expect rosette_on(tab, ".polaroid") == "bronze"
}
