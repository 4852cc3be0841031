import test_tabs { BrowserTab, TestColor, becomes_true, css, open_tab, wait }
import ./helpers {
  Speaker, best_rosettes, big_button, click_here, expect_pictures_to_survive_stray_presses, figures,
  is_main_button_focused, number_in, picture, picture_name, point_to_circle, rosette_on, start,
  text_of, tip_toward, wait_for_photograph, win_and_check_card,
}

with test_tabs

test "the README's first win goes as it says" {
  set_time_limit(4m)
  tab = open_tab("/")
  tab.set_frame_rate(4)
  tab.press("enter")
  wait(30s)
  expect becomes_true(2s, () => number_in(tab, "#pooled") >= 215)
  expect text_of(tab, ".enough #pooled") != ""
  tab.press("space")
  expect becomes_true(10s, () => big_button(tab) == "Sit!")
  point_to_circle(tab)
  click_here(tab)
  expect becomes_true(2s, () => big_button(tab) == "Snap!")
  click_here(tab)
  expect text_of(tab, "dialog h2") == "Speech over."
  expect picture_name(tab) == "Nobody suspects a thing. It wears a bronze rosette."
}

// Each picture's caption, and a row of pixels across it.
fn read_album(tab: BrowserTab) -> List<(Text, List<TestColor>)> {
  captions = tab.texts(css("figcaption"))
  List.filled_by(5, page => {
    pixels = List.filled_by(10, i => tab.color_at(css(picture(page)), 30.0 + 30.0 * F64(i), 150.0))
    (captions[page], pixels)
  })
}

test "a whole wedding ends in an album, whose speeches can be replayed, and whose total is kept" {
  set_time_limit(20m)
  tab = start()
  var scores: List<Int> = [win_and_check_card(tab, :best_man)]
  for (speaker, title, target) in [
    (Speaker.father, "The Father of the Bride", 210),
    (Speaker.maid, "The Maid of Honor", 220),
    (Speaker.boss, "The Groom’s Boss", 230),
    (Speaker.encore, "The Best Man, Again", 240),
  ] {
    tab.click("Next speech")
    expect text_of(tab, "h1") == title
    expect text_of(tab, ".panel p").contains("a soaking of {target} L to stop")
    expect text_of(tab, ".panel p").contains("Silver takes a soaking of 270 L, and gold 320 L.")
    tab.click("Pray silence")
    scores.push(win_and_check_card(tab, speaker))
  }

  tab.click("Open the album")
  expect_pictures_to_survive_stray_presses(tab)
  expect not is_main_button_focused(tab)
  var total = "{scores.sum().with_commas()} L"
  expect text_of(tab, "#total") == total and tab.count(css(".polaroid")) == 5
  expect tab.texts(css("figcaption"))[3] == "The Groom’s Boss: {scores[3]} L"

  // Going back to the father and losing leaves the album as it was.
  before = read_album(tab)
  tab.click("Try for more: The Father of the Bride")
  expect figures(tab) == "Speech 2 of 5 · 70 s left | 40 L | 0 of 210 L"
  expect tip_toward(tab, 0.0, 8s)
  wait_for_photograph(tab)
  expect tab.is_visible("You got the couple.")
  wait(2s)
  tab.click("Open the album")
  wait(2s)
  expect read_album(tab) == before and text_of(tab, "#total") == total

  // A better win changes just his picture, and raises the total and the record.
  tab.click("Try for more: The Father of the Bride")
  scores[1] = win_and_check_card(tab, :father, liters: 330)
  tab.click("Open the album")
  wait(2s)
  total = "{scores.sum().with_commas()} L"
  expect text_of(tab, "#total, #record") == "{total} | Your wettest wedding: {total}"
  expect tab.texts(css("figcaption"))[1] == "The Father of the Bride: {scores[1]} L"
  expect rosette_on(tab, picture(1)) == "gold"
  for i, page in read_album(tab) { expect (page == before[i]) == (i != 1) }

  pinned = List.filled_by(5, i => rosette_on(tab, picture(i))).join(" | ")
  tab.click("Crash another wedding")
  expect best_rosettes(tab) == pinned and not pinned.contains("none")
  tab.click("Slip the leash")
  expect figures(tab) == "Speech 1 of 5 · 70 s left | 40 L | 0 of 200 L"

  // The new wedding's total starts from nothing, and its first photograph leaves the record alone.
  first = win_and_check_card(tab, :best_man)
  expect text_of(tab, "#kept") == "Best try: {first} L · Tonight: {first} L"
  tab.reload()
  expect text_of(tab, "#record") == "Your wettest wedding: {total}" and best_rosettes(tab) == pinned
}
