import test_tabs { BrowserTab, becomes_true, css, wait }
import ../helpers {
  Speaker, bark_from, big_button, click_here, figures, gauge, hold, number_in, point_to, soak,
  start, text_of,
}
import ../paint/camera { Camera }
import ../rules/vector { Vector, bearing }
import ../rules/venue

with test_tabs

test "the figures follow the rain and the clock" {
  tab = start()
  expect figures(tab) == "Speech 1 of 5 · 70 s left | 40 L | 0 of 200 L"
  expect text_of(tab, "#caption") == "…which brings us to the second day of the stag weekend."

  // It rains 5.7 liters a second, and the first frame may come a quarter of a second late.
  wait(10500ms)
  pooled = number_in(tab, "#pooled")
  expect 97 <= pooled <= 99 and text_of(tab, "#progress") == "Speech 1 of 5 · 60 s left"
  expect gauge(tab, "pool", "r").is_near(1.24, 0.01)
  expect text_of(tab, "#caption").contains("marinade")
}

test "the figures and the buttons fit a small phone" {
  tab = start()
  tab.resize(340, 620)
  for box in tab.bounding_boxes(css(".plate, #caption, figure, button")) {
    expect box.x >= 0.0 and box.x + box.width <= 340.0 and box.y + box.height <= 620.0
  }
}

test "the caption doesn't hide the bride on a small phone" {
  tab = start()
  tab.resize(375, 553)
  feet = camera.fitting(Vector { x: 375.0, y: 553.0 }).at(venue.bride)
  expect feet.y < tab.bounding_box(css("#caption")).y
}

// The line about the rash is one of the longest, and has a warning under it.
test "in a window of any shape, the awning and the whole tilted deck show above the caption" {
  set_time_limit(120s)
  tab = start()
  wait(22s)
  expect text_of(tab, "#caption small") == "The guests edge away."
  for width in [320, 375, 430, 560, 561, 600, 601, 700, 701, 844, 1000, 1001, 1366] {
    for height in [320, 390, 501, 553, 664, 800, 1024] {
      // A window that's both this narrow and this short has no room for the game.
      if width <= 560 and height < 500 { continue }
      tab.resize(width, height)
      framing = camera.fitting(Vector { x: F64(width), y: F64(height) })
      tipped = Camera { ..framing, slope: Vector { y: 0.13 } }
      expect tipped.at(Vector { y: venue.deck_radius }).y < tab.bounding_box(css("#caption")).y
      expect framing.at(Vector { y: -venue.awning_radius }, height: venue.awning_height).y > 0.0
    }
  }
}

test "the gauge shows the pool sliding toward the speaker after a bark" {
  tab = start()
  expect text_of(tab, "figcaption") == "Level"
  expect gauge(tab, "speaker", "cx").is_near(-4.18, 0.01)
    and gauge(tab, "speaker", "cy").is_near(1.52, 0.01)
  tab.press("space")
  wait(3s)
  expect gauge(tab, "pool", "cx") < -1.8 and 0.4 < gauge(tab, "pool", "cy") < 1.4
  expect text_of(tab, "figcaption") == "On the brink!"
}

// The rash is mentioned at 21 seconds, and has its effect at 24. A bark's shock lasts for 7.
test "the caption warns of a line that will move the guests, even while they're still in shock" {
  set_time_limit(120s)
  tab = start()
  point_to(tab, -2.0, 2.3)
  wait(16500ms)
  click_here(tab)
  wait(5s)
  expect text_of(tab, "#caption q").contains("the rash")
  expect text_of(tab, "#caption small") == "The guests edge away."
}

test "the awning's figure turns green, and names the rosette that it and the soaking add up to" {
  set_time_limit(6m)
  tab = start()
  always(
    () => {
      shown = tab.texts(css("#pooled, #soaking"))
        .map(it => it.cut(' ').0.to_int() else panic("there's no number"))
      expected = match shown.sum() {
        0..=199 => ""
        200..=269 => "bronze"
        270..=319 => "silver"
        else => "gold"
      }

      green = if expected == "" { "" } else { "{shown[0]} L | " }
      text_of(tab, ".enough #pooled, #prospect") == green + expected
    },
    () => soak(tab, :best_man, liters: 330),
  )

  expect text_of(tab, "#prospect") == "gold"
}

// The caption, the big button and the gauge have to say this for as long as water is in the air.
fn expect_until_the_pose(tab: BrowserTab, caption: Str) {
  var frames = 0
  while big_button(tab) == "Bark!" {
    expect text_of(tab, "figcaption, #caption") == "Pouring! | {caption}"
    frames += 1
    wait(250ms)
  }

  expect frames > 0 and text_of(tab, "#caption q") == "Photograph in 5…"
}

test "a speaker who has been stopped splutters until the pose" {
  set_time_limit(4m)
  tab = start()
  degrees = Speaker.best_man.degrees
  bark_from(tab, hold(tab, degrees, 330), -bearing(degrees))
  expect becomes_true(10s, () => number_in(tab, "#soaking") >= 200)
  expect_until_the_pose(tab, "And another thi—blblblblbl")
}

test "a couple who have been hit cry out until the pose" {
  set_time_limit(4m)
  tab = start()
  bark_from(tab, hold(tab, 0.0, 100), -bearing(0.0))
  expect becomes_true(10s, () => text_of(tab, "#caption") == "NOT THE DRESS!")
  expect_until_the_pose(tab, "NOT THE DRESS!")
}
