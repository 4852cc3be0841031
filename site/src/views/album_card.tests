import test_tabs { css, wait }
import ../helpers {
  Speaker, best_rosettes, expect_card_to_stay_scrolled, heading_top, picture, reopen_photograph,
  rosette_on, start, text_of, win_and_check_card,
}

with test_tabs

test "the album stays where it's scrolled, and only a choice of its button throws it away" {
  set_time_limit(20m)
  tab = start()
  for speaker in Speaker.all[..4] {
    _ = win_and_check_card(tab, speaker)
    for label in ["Next speech", "Pray silence"] { tab.click(label) }
  }

  _ = win_and_check_card(tab, :encore)
  tab.resize(375, 553)
  tab.tap("Open the album")
  wait(250ms)
  top = heading_top(tab)
  tab.scroll_by(css("dialog"), 0.0, 400.0)
  wait(3s)
  expect heading_top(tab) == top - 400.0
  for pixels in [5.0, 5000.0] {
    reopen_photograph(tab, "Try for more: The Father of the Bride")
    wait(2s)
    tab.tap("Open the album")
    expect_card_to_stay_scrolled(tab, pixels)
    expect tab.is_focused(css("dialog h2"))
  }

  reopen_photograph(tab, "Try for more: The Father of the Bride")
  tab.resize(1280, 800)
  wait(2s)
  tab.press("space")
  total = text_of(tab, "#total")
  wait(2s)
  for key in ["space", "enter"] { tab.press(key) }
  expect tab.count(css(".polaroid")) == 5 and text_of(tab, "#total") == total

  pinned = List.filled_by(5, i => rosette_on(tab, picture(i))).join(" | ")
  for key in ["tab", "space"] { tab.press(key) }
  expect text_of(tab, "#record") == "Your wettest wedding: {total}" and best_rosettes(tab) == pinned
}
