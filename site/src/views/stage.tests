// What's painted on the canvas, read a few pixels at a time.
import test_tabs { BrowserTab, TestColor, css, open_tab, wait }
import ../helpers { number_in, point_to, start, text_of, tilted }
import ../rules/vector { bearing }

with test_tabs

test "the waterfront glows pink on the left and green on the right" {
  tab = open_tab("/")
  wait(100ms)
  left = tab.color_at(css("#stage"), 130.0, 118.0)
  right = tab.color_at(css("#stage"), 1150.0, 125.0)
  expect left.r > left.g + 30 and right.g > right.r + 30
}

test "the pool catches the same two colors" {
  tab = open_tab("/")
  wait(100ms)
  left = tab.color_at(css("#stage"), 595.0, 138.0)
  right = tab.color_at(css("#stage"), 685.0, 138.0)
  expect left.r > left.g + 50 and right.g > right.r + 50
}

test "the best man stands on the left in blue, and the bride at the front in white" {
  tab = open_tab("/")
  wait(100ms)
  expect tab.color_at(css("#stage"), 298.0, 512.0) == TestColor { r: 61, g: 134, b: 245, a: 255 }
  expect tab.color_at(css("#stage"), 611.0, 640.0) == TestColor { r: 255, g: 250, b: 244, a: 255 }
}

test "after a bark, the deck is drawn lower on the side that everyone ran to" {
  tab = start()
  wait(250ms)
  expect not is_deck(tab, 330.0, 635.0) and is_deck(tab, 950.0, 621.0)
  tab.press("space")
  wait(3s)
  expect is_deck(tab, 330.0, 635.0) and not is_deck(tab, 950.0, 621.0)
}

// At the front, away from the green neon, planks are reddish. The hull and the harbor are bluish.
fn is_deck(tab: BrowserTab, x: F64, y: F64) -> Bool {
  color = tab.color_at(css("#stage"), x, y)
  color.r > color.b
}

test "arrows show where the guests will run, before they set off" {
  tab = start()
  wait(250ms)
  expect not has_arrows(tab, 470.0)
  tab.press("space")
  wait(500ms)
  expect has_arrows(tab, 470.0)
}

test "a second bark that moves nobody still says WOOF!" {
  tab = start()
  tab.press("space")
  wait(4s)
  expect not says_woof(tab)
  tab.press("space")
  wait(250ms)
  expect says_woof(tab)
}

// Looks for gold letters above the place where the dog starts.
fn says_woof(tab: BrowserTab) -> Bool {
  gold = TestColor { r: 255, g: 217, b: 138, a: 255 }
  for x in 920..990 by 2 {
    if tab.color_at(css("#stage"), F64(x), 322.0) == gold { return true }
  }

  false
}

test "with no bark, an arrow shows that a child will chase the dog, for as long as the glance" {
  tab = open_tab("/")
  tab.set_frame_rate(20)
  wait(100ms)
  expect not has_arrows(tab, 750.0)
  tab.click("Slip the leash")
  for _ in 0..3 {
    wait(150ms)
    expect has_arrows(tab, 750.0)
  }

  wait(250ms)
  expect not has_arrows(tab, 750.0)
}

// Looks for gold along a line that crosses the dance floor, `x` pixels from the left.
fn has_arrows(tab: BrowserTab, x: F64) -> Bool {
  for y in 490..570 by 2 {
    color = tab.color_at(css("#stage"), x, F64(y))
    if color.r > 170 and color.g > 130 and color.r > color.b + 40 { return true }
  }

  false
}

test "the pool is seen to grow, to slide to the low side, and to pour on the speaker" {
  set_time_limit(120s)
  tab = start()
  wait(250ms)
  expect is_pool(tab, 695.0, 138.0) and not is_pool(tab, 730.0, 138.0)
  wait(9750ms)
  expect is_pool(tab, 730.0, 138.0) and not is_pool(tab, 470.0, 180.0)
  tab.press("space")
  wait(3500ms)
  expect is_pool(tab, 470.0, 180.0) and not is_pool(tab, 730.0, 138.0)
  expect not is_pouring(tab)
  wait(1500ms)
  expect is_pouring(tab)
}

test "the towel shows while the speaker is wet, and the speech carries on" {
  set_time_limit(120s)
  tab = start()
  wait(5s)
  expect not has_towel(tab)
  tab.press("space")
  wait(7s)
  expect number_in(tab, "#soaking") > 0 and has_towel(tab)
  expect text_of(tab, "#caption").contains("marinade")
  wait(10s)
  expect number_in(tab, "#soaking") == 0 and not has_towel(tab)
}

// Looks for its orange stripes beside the best man's head, wherever the tilt has put that.
fn has_towel(tab: BrowserTab) -> Bool {
  orange = TestColor { r: 255, g: 122, b: 26, a: 255 }
  for y in 430..530 by 3 {
    if tab.color_at(css("#stage"), 272.0, F64(y)) == orange { return true }
  }

  false
}

// This finds the pool's green side. The awning's own green is far paler.
fn is_pool(tab: BrowserTab, x: F64, y: F64) -> Bool {
  color = tab.color_at(css("#stage"), x, y)
  color.g > color.r + 60
}

// Without falling water, there's only the dark harbor above the best man's head.
fn is_pouring(tab: BrowserTab) -> Bool {
  color = tab.color_at(css("#stage"), 312.0, 305.0)
  color.r + color.g + color.b > 450
}

test "the dotted line is green only while a bark would send everyone toward the speaker" {
  tab = start()
  wait(250ms)
  expect has_green_dots(tab)
  point_to(tab, 4.2, -0.7)
  wait(500ms)
  expect not has_green_dots(tab)
}

// Searches a strip of the dance floor that's as wide as the gap from one dot to the next.
fn has_green_dots(tab: BrowserTab) -> Bool {
  for x in 440..465 by 5 {
    for y in 505..540 by 2 {
      if tab.color_at(css("#stage"), F64(x), F64(y)).g > 220 { return true }
    }
  }

  false
}

test "near the couple, the line is red and ends in a cross, and just beyond that it's plain" {
  set_time_limit(120s)
  tab = start()
  for (degrees, is_warned) in [
    (-22.0, false), (-20.0, true), (0.0, true), (20.0, true), (22.0, false),
  ] {
    way = bearing(degrees)
    point_to(tab, way.x * -4.5, way.y * -4.5)
    wait(1s)
    seen = tilted(tab, camera.fitting(Vector { x: 1280.0, y: 800.0 }))
    dots = List.filled_by(12, i => way * (3.85 + 0.05 * F64(i)))
    expect dots.any(place => is_red(tab, seen.at(place))) == is_warned

    // A cross has four arms, with gaps between them.
    for eighth in 0..8 {
      place = way * 4.9 + bearing(45.0 * F64(eighth)) * 0.25
      expect is_red(tab, seen.at(place)) == (is_warned and eighth % 2 == 1)
    }
  }
}

fn is_red(tab: BrowserTab, pixel: Vector) -> Bool {
  color = tab.color_at(css("#stage"), pixel.x, pixel.y)
  color.r > 200 and color.g < 80 and color.b < 80
}

test "an aunt is painted upright, and then leaning to the side that a bark will send her to" {
  set_time_limit(120s)
  tab = start()

  // These are the aunts at the front of the opening flock, and of the first bark's huddle.
  for (bodice, dress, side) in [
    (Vector { x: 705.0, y: 460.0 }, TestColor { r: 200, g: 149, b: 255, a: 255 }, -1.0),
    (Vector { x: 422.0, y: 543.0 }, TestColor { r: 255, g: 134, b: 189, a: 255 }, 1.0),
  ] {
    wait(250ms)
    expect pixels_of_lean(tab, bodice, dress).abs() <= 2.0
    tab.press("space")
    wait(250ms)
    expect pixels_of_lean(tab, bodice, dress) * side >= 4.0
    wait(2s)
    point_to(tab, -0.8, -0.3)
    wait(1s)
  }
}

// Looks for the left edge of her bodice, which is 14 pixels from her middle when she's upright.
fn pixels_of_lean(tab: BrowserTab, bodice: Vector, dress: TestColor) -> F64 {
  for lean in -12..=12 {
    if tab.color_at(css("#stage"), bodice.x - 14.0 + F64(lean), bodice.y) == dress {
      return F64(lean)
    }
  }

  panic("she isn't there")
}
