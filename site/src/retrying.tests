// Trying a speech again, abandoning a try, and which try counts.
import test_tabs { BrowserTab, TestColor, css, wait }
import ./helpers {
  Speaker, best_rosettes, expect_pictures_to_survive_stray_presses, figures, is_main_button_focused,
  number_in, rosette_on, soak, start, text_of, tip_toward, wait_for_photograph, wet_the_couple,
  win_and_check_card,
}

with test_tabs

test "trying for more plays the same speech again, and only the best try counts" {
  set_time_limit(6m)
  tab = start()
  timid = win_and_check_card(tab, :best_man)
  tab.click("Try for more")
  expect figures(tab) == "Speech 1 of 5 · 70 s left | 40 L | 0 of 200 L"
  daring = win_and_check_card(tab, :best_man, liters: 240)
  expect daring > timid
  expect text_of(tab, "#kept") == "Best try: {daring} L · Tonight: {daring} L"
}

// Stops the best man with the couple dry, and pauses before the photograph. Returns his soaking.
fn pause_in_winning_pose(tab: BrowserTab, liters: Int? = none) -> Int {
  soak(tab, :best_man, liters: liters)
  tab.click("Pause")
  expect text_of(tab, "#caption q").starts_with("Photograph in")
  number_in(tab, "#soaking")
}

test "a win that's restarted during its pose counts for nothing" {
  set_time_limit(6m)
  tab = start()
  expect pause_in_winning_pose(tab) >= 200
  expect text_of(tab, "dialog .row button") == "Carry on | Restart this speech"
  tab.click("Restart this speech")
  wet_the_couple(tab)
  wait_for_photograph(tab)
  expect text_of(tab, "dialog button") == "Try again | Save the photograph"
  expect tab.count(css("#kept")) == 0 and tab.stored_keys(:local).is_empty()
}

// All that the photograph's card says, and a row of pixels across its picture.
fn read_photograph(tab: BrowserTab) -> (Text, List<TestColor>) {
  pixels = List.filled_by(20, i => tab.color_at(css(".polaroid"), 50.0 + 28.0 * F64(i), 330.0))
  (text_of(tab, "dialog"), pixels)
}

test "keeping the best try drops a better one that's still posing, and brings the first back" {
  set_time_limit(6m)
  tab = start()
  first = win_and_check_card(tab, :best_man)
  photograph = read_photograph(tab)
  tab.click("Try for more")
  expect pause_in_winning_pose(tab, liters: 330) >= max(320, first + 1)
  tab.click("Keep my best try")
  expect_pictures_to_survive_stray_presses(tab)
  expect is_main_button_focused(tab)

  // By now, the other try would have had its photograph.
  wait(5s)
  expect read_photograph(tab) == photograph
  expect text_of(tab, "#kept") == "Best try: {first} L · Tonight: {first} L"
  expect tab.stored(:local, "record") == "\{\"liters\":{first}}"

  // A win at the first speech is no way out of the second.
  tab.click("Next speech")
  tab.click("Pray silence")
  tab.click("Pause")
  expect text_of(tab, "dialog .row button") == "Carry on | Restart this speech"
  tab.reload()
  expect best_rosettes(tab) == "bronze | none | none | none | none"
}

test "a gold is saved, even though the album keeps a bronze that landed more" {
  set_time_limit(8m)
  tab = start()
  expect not tip_toward(tab, Speaker.best_man.degrees, 16s)
  dribbled = win_and_check_card(tab, :best_man, liters: 205)
  expect rosette_on(tab, ".polaroid") == "bronze"
  tab.click("Try for more")
  expect win_and_check_card(tab, :best_man, liters: 330) < dribbled
    and rosette_on(tab, ".polaroid") == "gold"
  expect text_of(tab, "#kept") == "Best try: {dribbled} L · Tonight: {dribbled} L"
  for label in ["Try for more", "Pause", "Keep my best try"] { tab.click(label) }
  wait(2s)
  expect rosette_on(tab, ".polaroid") == "bronze"
  tab.reload()
  expect best_rosettes(tab) == "gold | none | none | none | none"
}

test "the way back outlasts a lost try and a restart, and leads to the same speech's best try" {
  set_time_limit(6m)
  tab = start()
  _ = win_and_check_card(tab, :best_man)
  tab.click("Next speech")
  tab.click("Pray silence")
  _ = win_and_check_card(tab, :father)
  photograph = read_photograph(tab)
  tab.click("Try for more")
  expect tip_toward(tab, 0.0, 8s)
  wait_for_photograph(tab)
  expect tab.is_visible("You got the couple.")
  wait(2s)
  for label in ["Try for more", "Pause", "Restart this speech", "Pause"] { tab.click(label) }

  // Enter is held until after the photograph's own buttons are ready.
  tab.focus("Keep my best try")
  tab.key_down("enter")
  wait(2s)
  tab.key_repeat("enter")
  tab.key_up("enter")
  expect read_photograph(tab) == photograph
}
