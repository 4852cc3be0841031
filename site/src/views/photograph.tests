import test_tabs { becomes_true, css, wait }
import ../helpers {
  click_here, expect_pictures_to_survive_stray_presses, hold_and_tip, number_in, point_to, start,
  text_of, tip_toward, wait_for_photograph,
}

with test_tabs

test "soak the best man, sit on the mark, and keep the picture" {
  set_time_limit(4m)
  tab = start()
  hold_and_tip(tab, -70.0, 210)
  scored = number_in(tab, "#scored")

  // That's the 40 liters that it began with, and 5.7 a second for 34 to 37 seconds.
  expect 233 <= scored <= 250
  point_to(tab, 2.7, 4.0)
  click_here(tab)
  wait(2s)
  expect tab.is_visible("Run to the gold circle, and sit!")

  // That was just outside the circle, and a second click has to be able to put it right.
  point_to(tab, 2.0, 4.2)
  click_here(tab)
  wait(1s)
  expect tab.is_visible("Good dog. Stay.")
  wait_for_photograph(tab)
  tab.press("space")
  expect tab.name_of(css(".polaroid")) == "Nobody suspects a thing."
  expect text_of(tab, "#explanation")
    == "You needed 120 L and delivered {scored} L. The couple are bone dry."
  expect tab.texts(css("#tally div"))[..2] == ["The speaker {scored} L", "The couple 0 L"]

  expect text_of(tab, "#kept") == "Best try: {scored} L · Tonight: {scored} L"

  wait(1500ms)
  tab.click("Save the photograph")
  expect becomes_true(5s, () => tab.downloads().size == 1)
}

test "soaking the couple scores nothing, and the speech has to be tried again" {
  set_time_limit(4m)
  tab = start()
  expect tip_toward(tab, 12.0, 10s)
  wait_for_photograph(tab)
  expect tab.is_visible("You got the couple.")
  expect tab.name_of(css(".polaroid")) == "The dog declined to pose. Suspicious."
  expect text_of(tab, "#tally div:first-child") == "The speaker 0 L"
  expect number_in(tab, "#tally div:nth-child(2) dd") > 50
  expect_pictures_to_survive_stray_presses(tab)
  tab.press("enter")
  expect text_of(tab, "#progress, dd") == "Speech 1 of 5 · 70 s left | 40 L | 0 of 120 L"
}

test "a speech that's never stopped runs out, and can't be skipped" {
  set_time_limit(3m)
  tab = start()
  for _ in 0..4 { expect not tip_toward(tab, 140.0, 3s) }
  expect becomes_true(20s, () => tab.is_visible("Sit!"))
  wait_for_photograph(tab)
  expect tab.is_visible("They got to the toast.") and not tab.is_visible("Next speech")
  expect text_of(tab, "#explanation") == "It takes 120 L to stop this one, and you delivered 0 L."
}

test "a press of Sit that comes just too late doesn't throw the photograph away" {
  set_time_limit(4m)
  tab = start()
  hold_and_tip(tab, -70.0, 210)
  tab.resize(390, 664)
  tab.point_at("Sit!", 45.0, 45.0)
  wait_for_photograph(tab)
  click_here(tab)
  expect tab.is_visible("Speech over.")
}

test "a dog that's sitting at the edge gets up for any arrow, even one that points off the deck" {
  set_time_limit(4m)
  tab = start()
  hold_and_tip(tab, -70.0, 210)
  point_to(tab, 2.0, 5.9)
  click_here(tab)
  wait(2s)
  expect tab.is_visible("Good dog. Stay.")
  tab.key_down("down")
  wait(250ms)
  expect tab.is_visible("Run to the gold circle, and sit!")
}
