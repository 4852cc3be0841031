import test_tabs { becomes_true, css, wait }
import ../helpers {
  circle, click_here, expect_card_to_stay_scrolled, expect_pictures_to_survive_stray_presses,
  figures, heading_top, is_main_button_focused, liters_scored, number_in, picture_name, point_to,
  point_to_circle, reopen_photograph, rosette_on, snap_hint, soak, start, text_of, tip_toward,
  wait_for_photograph, wet_the_couple,
}

with test_tabs

test "soak the best man, sit on the mark, and keep the picture" {
  set_time_limit(4m)
  tab = start()
  soak(tab, :best_man)
  soaking = number_in(tab, "#soaking")
  point_to(tab, circle.x + 1.2, circle.y - 0.35)
  click_here(tab)
  wait(2s)
  expect tab.is_visible("Run to the gold circle, and sit!")

  // That was just outside the circle, and a second click has to be able to put it right.
  point_to(tab, circle.x + 0.5, circle.y - 0.15)
  click_here(tab)
  wait(1s)
  expect tab.is_visible(snap_hint)
  wait_for_photograph(tab)
  tab.press("space")
  expect picture_name(tab) == "Nobody suspects a thing. It wears a bronze rosette."
  expect rosette_on(tab, ".polaroid") == "bronze"

  // That's the 40 liters that it began with, and 5.7 a second for 35 to 38 seconds. The towel had
  // two to four of those.
  scored = liters_scored(tab)
  toweled = number_in(tab, "#towel div:last-child dd")
  expect 239 <= scored <= 256 and 24 <= toweled <= 48 and scored - soaking - toweled is 0 | 1
  expect text_of(tab, "#towel div")
    == "Highest soaking {soaking} L | Target 200 L | Toweled off {toweled} L"
  expect text_of(tab, "#explanation")
    == "You delivered {scored} L, too much for the towel. The couple are bone dry."
  expect tab.texts(css("#tally div"))[..2] == ["The speaker {scored} L", "The couple 0 L"]

  expect text_of(tab, "#kept") == "Best try: {scored} L · Tonight: {scored} L"

  // On a small phone, the picture and all its buttons show at once.
  tab.resize(375, 553)
  wait(1500ms)
  card = tab.bounding_box(css("dialog"))
  for box in tab.bounding_boxes(css(".polaroid, dialog button")) {
    expect box.y >= card.y and box.y + box.height <= card.y + card.height
  }

  tab.click("Save the photograph")
  expect becomes_true(5s, () => tab.downloads().size == 1)
}

test "soaking the couple scores nothing, and the speech has to be tried again" {
  set_time_limit(4m)
  tab = start()
  wet_the_couple(tab)
  wait_for_photograph(tab)
  expect tab.is_visible("You got the couple.")
  expect picture_name(tab) == "The dog declined to pose. Suspicious."
  expect rosette_on(tab, ".polaroid") == "none"
  expect text_of(tab, "#tally div:first-child") == "The speaker 0 L"
  expect number_in(tab, "#tally div:nth-child(2) dd") > 50
  expect_pictures_to_survive_stray_presses(tab)
  expect is_main_button_focused(tab)
  tab.press("enter")
  expect figures(tab) == "Speech 1 of 5 · 70 s left | 40 L | 0 of 200 L"
}

test "a speech that's never stopped runs out, and can't be skipped" {
  set_time_limit(3m)
  tab = start()
  for _ in 0..4 { expect not tip_toward(tab, 140.0, 3s) }
  expect becomes_true(20s, () => tab.is_visible("Sit!"))
  wait_for_photograph(tab)
  expect tab.is_visible("They got to the toast.") and not tab.is_visible("Next speech")
  expect text_of(tab, "#explanation")
    == "You delivered 0 L, and the soaking never reached its target."
  expect text_of(tab, "#towel dd") == "0 L | 200 L | 0 L"
}

test "dribbling lands 400 liters and loses, and the photograph shows why" {
  set_time_limit(4m)
  tab = start()
  for _ in 0..14 {
    tab.press("space")
    wait(5s)
    expect number_in(tab, "#soaking") < 100
  }

  expect becomes_true(10s, () => tab.is_visible("Sit!"))
  wait_for_photograph(tab)
  expect tab.is_visible("They got to the toast.") and rosette_on(tab, ".polaroid") == "none"
  scored = liters_scored(tab)
  expect scored > 400 and 20 < number_in(tab, "#towel div:first-child dd") < 100
  expect scored - 100 < number_in(tab, "#towel div:last-child dd") <= scored
  expect tab.count(css("#kept")) == 0 and tab.stored_keys(:local).is_empty()
}

test "a press of Sit that comes just too late doesn't throw the photograph away" {
  set_time_limit(4m)
  tab = start()
  soak(tab, :best_man)
  tab.resize(390, 664)
  tab.point_at("Sit!", 45.0, 45.0)
  wait_for_photograph(tab)
  click_here(tab)
  expect tab.is_visible("Speech over.")
}

test "a dog that stands in the gold circle and never sits looks shifty, and keeps its rosette" {
  set_time_limit(4m)
  tab = start()
  soak(tab, :best_man)
  point_to_circle(tab)
  wait_for_photograph(tab)
  expect picture_name(tab)
    == "Why won’t that dog sit? What does it know? It wears a bronze rosette."
  expect rosette_on(tab, ".polaroid") == "bronze"
}

test "a photograph's main button takes the focus without moving a card that's been scrolled" {
  set_time_limit(6m)
  tab = start()
  soak(tab, :best_man)
  tab.resize(320, 480)
  wait_for_photograph(tab)
  top = heading_top(tab)
  tab.scroll_by(css("dialog"), 0.0, 1000.0)
  bottom = heading_top(tab)
  wait(3s)
  expect bottom < top and heading_top(tab) == bottom

  for (width, height) in [(320, 480), (640, 320)] {
    for pixels in [5.0, 1000.0] {
      tab.resize(width, height)
      reopen_photograph(tab, "Try for more")
      expect_card_to_stay_scrolled(tab, pixels)
      expect tab.is_focused("Next speech")
    }
  }

  // A card that's been left alone brings the button into view.
  tab.resize(320, 480)
  reopen_photograph(tab, "Try for more")
  wait(2s)
  (card, button) = (tab.bounding_box(css("dialog")), tab.bounding_box("Next speech"))
  expect heading_top(tab) < top and button.y + button.height <= card.y + card.height

  tab.resize(320, 200)
  tab.press("space")
  expect tab.is_visible("Pray silence")
  expect_card_to_stay_scrolled(tab, -1000.0)
}
