import test_tabs { BrowserTab, TestColor, css, open_tab, wait }
import ./helpers {
  Speaker, best_rosettes, expect_card_to_stay_scrolled, expect_pictures_to_survive_stray_presses,
  figures, heading_top, is_main_button_focused, number_in, rosette_on, soak, start, text_of,
  tip_toward, wait_for_photograph, wet_the_couple, win_and_check_card,
}

with test_tabs

fn picture(index: Int) -> Text { "figure:nth-of-type({index + 1}) canvas" }

// Each picture's caption, and a row of pixels across it.
fn read_album(tab: BrowserTab) -> List<(Text, List<TestColor>)> {
  captions = tab.texts(css("figcaption"))
  List.filled_by(5, page => {
    pixels = List.filled_by(10, i => tab.color_at(css(picture(page)), 30.0 + 30.0 * F64(i), 150.0))
    (captions[page], pixels)
  })
}

test "a whole wedding ends in an album, whose speeches can be replayed, and whose total is kept" {
  set_time_limit(20m)
  tab = start()
  var scores: List<Int> = [win_and_check_card(tab, :best_man)]
  for (speaker, title, target) in [
    (Speaker.father, "The Father of the Bride", 210),
    (Speaker.maid, "The Maid of Honor", 220),
    (Speaker.boss, "The Groom’s Boss", 230),
    (Speaker.encore, "The Best Man, Again", 240),
  ] {
    tab.click("Next speech")
    expect text_of(tab, "h1") == title
    expect text_of(tab, ".panel p").contains("a soaking of {target} L to stop")
    expect text_of(tab, ".panel p").contains("Silver takes a soaking of 270 L, and gold 320 L.")
    tab.click("Pray silence")
    scores.push(win_and_check_card(tab, speaker))
  }

  tab.click("Open the album")
  expect_pictures_to_survive_stray_presses(tab)
  expect not is_main_button_focused(tab)
  var total = "{scores.sum().with_commas()} L"
  expect text_of(tab, "#total") == total and tab.count(css(".polaroid")) == 5
  expect tab.texts(css("figcaption"))[3] == "The Groom’s Boss: {scores[3]} L"

  // Going back to the father and losing leaves the album as it was.
  before = read_album(tab)
  tab.click("Try for more: The Father of the Bride")
  expect figures(tab) == "Speech 2 of 5 · 70 s left | 40 L | 0 of 210 L"
  expect tip_toward(tab, 0.0, 8s)
  wait_for_photograph(tab)
  expect tab.is_visible("You got the couple.")
  wait(2s)
  tab.click("Open the album")
  wait(2s)
  expect read_album(tab) == before and text_of(tab, "#total") == total

  // A better win changes just his picture, and raises the total and the record.
  tab.click("Try for more: The Father of the Bride")
  scores[1] = win_and_check_card(tab, :father, liters: 330)
  tab.click("Open the album")
  wait(2s)
  total = "{scores.sum().with_commas()} L"
  expect text_of(tab, "#total, #record") == "{total} | Your wettest wedding: {total}"
  expect tab.texts(css("figcaption"))[1] == "The Father of the Bride: {scores[1]} L"
  expect rosette_on(tab, picture(1)) == "gold"
  for i, page in read_album(tab) { expect (page == before[i]) == (i != 1) }

  pinned = List.filled_by(5, i => rosette_on(tab, picture(i))).join(" | ")
  tab.click("Crash another wedding")
  expect best_rosettes(tab) == pinned and not pinned.contains("none")
  tab.click("Slip the leash")
  expect figures(tab) == "Speech 1 of 5 · 70 s left | 40 L | 0 of 200 L"

  // The new wedding's total starts from nothing, and its first photograph leaves the record alone.
  first = win_and_check_card(tab, :best_man)
  expect text_of(tab, "#kept") == "Best try: {first} L · Tonight: {first} L"
  tab.reload()
  expect text_of(tab, "#record") == "Your wettest wedding: {total}" and best_rosettes(tab) == pinned
}

test "a photograph raises the record if tonight's total beats it, and otherwise leaves it" {
  set_time_limit(6m)
  for before in [100, 900] {
    tab = open_tab("/", browser: "with {before}")
    tab.store(:local, "record", "\{\"liters\":{before}}")
    tab.reload()
    expect text_of(tab, "#record") == "Your wettest wedding: {before} L"
    expect best_rosettes(tab) == "none | none | none | none | none"
    tab.set_frame_rate(4)
    tab.click("Slip the leash")
    tonight = win_and_check_card(tab, :best_man)
    expect 100 < tonight < 900
    tab.reload()
    expect text_of(tab, "#record") == "Your wettest wedding: {max(before, tonight)} L"
    expect best_rosettes(tab) == "bronze | none | none | none | none"
    tab.close()
  }
}

test "a record that another tab sets during the speech survives, even if this one never heard" {
  set_time_limit(6m)
  tab = start()
  tab.store(:local, "record", `{"liters":900}`, is_heard: false)
  tab.store(
    :local,
    "rosettes",
    `{"best":[["best_man","gold"],["father","silver"]]}`,
    is_heard: false,
  )
  expect win_and_check_card(tab, :best_man) < 900
  tab.reload()
  expect text_of(tab, "#record") == "Your wettest wedding: 900 L"
  expect best_rosettes(tab) == "gold | silver | none | none | none"
}

test "trying for more plays the same speech again, and only the best try counts" {
  set_time_limit(6m)
  tab = start()
  timid = win_and_check_card(tab, :best_man)
  tab.click("Try for more")
  expect figures(tab) == "Speech 1 of 5 · 70 s left | 40 L | 0 of 200 L"
  daring = win_and_check_card(tab, :best_man, liters: 240)
  expect daring > timid
  expect text_of(tab, "#kept") == "Best try: {daring} L · Tonight: {daring} L"
}

// Stops the best man with the couple dry, and pauses before the photograph. Returns his soaking.
fn pause_in_winning_pose(tab: BrowserTab, liters: Int? = none) -> Int {
  soak(tab, :best_man, liters: liters)
  tab.click("Pause")
  expect text_of(tab, "#caption q").starts_with("Photograph in")
  number_in(tab, "#soaking")
}

test "a win that's restarted during its pose counts for nothing" {
  set_time_limit(6m)
  tab = start()
  expect pause_in_winning_pose(tab) >= 200
  expect text_of(tab, "dialog .row button") == "Carry on | Restart this speech"
  tab.click("Restart this speech")
  wet_the_couple(tab)
  wait_for_photograph(tab)
  expect text_of(tab, "dialog button") == "Try again | Save the photograph"
  expect tab.count(css("#kept")) == 0 and tab.stored_keys(:local).is_empty()
}

// All that the photograph's card says, and a row of pixels across its picture.
fn read_photograph(tab: BrowserTab) -> (Text, List<TestColor>) {
  pixels = List.filled_by(20, i => tab.color_at(css(".polaroid"), 50.0 + 28.0 * F64(i), 330.0))
  (text_of(tab, "dialog"), pixels)
}

test "keeping the best try drops a better one that's still posing, and brings the first back" {
  set_time_limit(6m)
  tab = start()
  first = win_and_check_card(tab, :best_man)
  photograph = read_photograph(tab)
  tab.click("Try for more")
  expect pause_in_winning_pose(tab, liters: 330) >= max(320, first + 1)
  tab.click("Keep my best try")
  expect_pictures_to_survive_stray_presses(tab)
  expect is_main_button_focused(tab)

  // By now, the other try would have had its photograph.
  wait(5s)
  expect read_photograph(tab) == photograph
  expect text_of(tab, "#kept") == "Best try: {first} L · Tonight: {first} L"
  expect tab.stored(:local, "record") == "\{\"liters\":{first}}"

  // A win at the first speech is no way out of the second.
  tab.click("Next speech")
  tab.click("Pray silence")
  tab.click("Pause")
  expect text_of(tab, "dialog .row button") == "Carry on | Restart this speech"
  tab.reload()
  expect best_rosettes(tab) == "bronze | none | none | none | none"
}

test "a gold is saved, even though the album keeps a bronze that landed more" {
  set_time_limit(8m)
  tab = start()
  expect not tip_toward(tab, Speaker.best_man.degrees, 16s)
  dribbled = win_and_check_card(tab, :best_man, liters: 205)
  expect rosette_on(tab, ".polaroid") == "bronze"
  tab.click("Try for more")
  expect win_and_check_card(tab, :best_man, liters: 330) < dribbled
    and rosette_on(tab, ".polaroid") == "gold"
  expect text_of(tab, "#kept") == "Best try: {dribbled} L · Tonight: {dribbled} L"
  for label in ["Try for more", "Pause", "Keep my best try"] { tab.click(label) }
  wait(2s)
  expect rosette_on(tab, ".polaroid") == "bronze"
  tab.reload()
  expect best_rosettes(tab) == "gold | none | none | none | none"
}

test "the way back outlasts a lost try and a restart, and leads to the same speech's best try" {
  set_time_limit(6m)
  tab = start()
  _ = win_and_check_card(tab, :best_man)
  tab.click("Next speech")
  tab.click("Pray silence")
  _ = win_and_check_card(tab, :father)
  photograph = read_photograph(tab)
  tab.click("Try for more")
  expect tip_toward(tab, 0.0, 8s)
  wait_for_photograph(tab)
  expect tab.is_visible("You got the couple.")
  wait(2s)
  for label in ["Try for more", "Pause", "Restart this speech", "Pause"] { tab.click(label) }

  // Enter is held until after the photograph's own buttons are ready.
  tab.focus("Keep my best try")
  tab.key_down("enter")
  wait(2s)
  tab.key_repeat("enter")
  tab.key_up("enter")
  expect read_photograph(tab) == photograph
}

// Abandons a replay, which brings back its speech's photograph as a new card.
fn reopen_photograph(tab: BrowserTab, replay: Str) {
  for label in [replay, "Pause", "Keep my best try"] { tab.click(label) }
}

test "the album stays where it's scrolled, and only a choice of its button throws it away" {
  set_time_limit(20m)
  tab = start()
  for speaker in Speaker.all[..4] {
    _ = win_and_check_card(tab, speaker)
    for label in ["Next speech", "Pray silence"] { tab.click(label) }
  }

  _ = win_and_check_card(tab, :encore)
  tab.resize(375, 553)
  tab.tap("Open the album")
  wait(250ms)
  top = heading_top(tab)
  tab.scroll_by(css("dialog"), 0.0, 400.0)
  wait(3s)
  expect heading_top(tab) == top - 400.0
  for pixels in [5.0, 5000.0] {
    reopen_photograph(tab, "Try for more: The Father of the Bride")
    wait(2s)
    tab.tap("Open the album")
    expect_card_to_stay_scrolled(tab, pixels)
    expect tab.is_focused(css("dialog h2"))
  }

  reopen_photograph(tab, "Try for more: The Father of the Bride")
  tab.resize(1280, 800)
  wait(2s)
  tab.press("space")
  total = text_of(tab, "#total")
  wait(2s)
  for key in ["space", "enter"] { tab.press(key) }
  expect tab.count(css(".polaroid")) == 5 and text_of(tab, "#total") == total

  pinned = List.filled_by(5, i => rosette_on(tab, picture(i))).join(" | ")
  for key in ["tab", "space"] { tab.press(key) }
  expect text_of(tab, "#record") == "Your wettest wedding: {total}" and best_rosettes(tab) == pinned
}

test "a photograph's main button takes the focus without moving a card that's been scrolled" {
  set_time_limit(6m)
  tab = start()
  soak(tab, :best_man)
  tab.resize(320, 480)
  wait_for_photograph(tab)
  top = heading_top(tab)
  tab.scroll_by(css("dialog"), 0.0, 1000.0)
  bottom = heading_top(tab)
  wait(3s)
  expect bottom < top and heading_top(tab) == bottom

  for (width, height) in [(320, 480), (640, 320)] {
    for pixels in [5.0, 1000.0] {
      tab.resize(width, height)
      reopen_photograph(tab, "Try for more")
      expect_card_to_stay_scrolled(tab, pixels)
      expect tab.is_focused("Next speech")
    }
  }

  // A card that's been left alone brings the button into view.
  tab.resize(320, 480)
  reopen_photograph(tab, "Try for more")
  wait(2s)
  (card, button) = (tab.bounding_box(css("dialog")), tab.bounding_box("Next speech"))
  expect heading_top(tab) < top and button.y + button.height <= card.y + card.height

  tab.resize(320, 200)
  tab.press("space")
  expect tab.is_visible("Pray silence")
  expect_card_to_stay_scrolled(tab, -1000.0)
}

test "at one frame a second, the game slows down and doesn't leap ahead" {
  set_time_limit(120s)
  for (frames, seconds, liters) in [(1, 68, 51), (4, 62, 85), (20, 62, 85)] {
    tab = open_tab("/")
    tab.set_frame_rate(frames)
    tab.click("Slip the leash")
    wait(8s)
    expect text_of(tab, "#progress, #pooled") == "Speech 1 of 5 · {seconds} s left | {liters} L"
    tab.close()
  }
}
