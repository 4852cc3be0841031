import test_tabs { css, open_tab }
import ../helpers { expect_card_to_stay_scrolled, text_of }

with test_tabs

test "the welcome explains the towel and the rosettes, and all fits on a small phone" {
  tab = open_tab("/")
  tab.store(:local, "record", `{"liters":1540}`)
  tab.store(
    :local,
    "rosettes",
    `{"best":[["boss","bronze"],["best_man","gold"],["maid","silver"]]}`,
  )
  tab.resize(375, 553)
  expect text_of(tab, ".panel p").contains("a soaking of 200 L, and he towels off 12 L a second")
  expect text_of(tab, "#rosettes > small")
    .ends_with("Silver takes a soaking of 270 L, and gold 320 L.")
  expect text_of(tab, "#rosettes li")
    == "Best man gold | Father none | Maid silver | Boss bronze | Encore none"
  for box in tab.bounding_boxes(css("h1, .panel, li")) {
    expect box.x >= 0.0 and box.x + box.width <= 375.0 and box.y + box.height <= 553.0
  }
}

test "Escape can't dismiss the welcome and leave nothing to press" {
  tab = open_tab("/")
  for _ in 0..3 { tab.press("escape") }
  tab.click("Slip the leash")
  expect tab.is_visible("Bark!")
}

test "in a short window, the welcome stays where it's scrolled" {
  tab = open_tab("/")
  tab.resize(320, 300)
  tab.reload()
  tab.set_frame_rate(4)
  expect_card_to_stay_scrolled(tab, -1000.0)
}
