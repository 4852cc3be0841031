// Steps that the page's tests share. The window is 1280 by 800.
import test_tabs { BrowserTab, becomes_true, css, open_tab, wait }
import ./paint/camera { Camera }
import ./rules/vector { Vector, bearing }

// The middle of the gold circle in the first speech, in meters.
pub const circle = Vector { x: 1.5, y: 4.35 }

pub const snap_hint = "Good dog. Press again for the photograph."

// How far round from the couple each speaker stands, and a pool that's enough to stop them.
pub table Speaker | degrees: F64 | liters: Int {
  best_man        | -70.0        | 210
  father          | 52.0         | 220
  maid            | -38.0        | 230
  boss            | 29.0         | 240
  encore          | -22.0        | 250
}

pub fn start() -> BrowserTab {
  tab = open_tab("/")
  tab.set_frame_rate(4)
  tab.click("Slip the leash")
  tab
}

pub fn text_of(tab: BrowserTab, selector: Str) -> Text { tab.texts(css(selector)).join(" | ") }

// The number that an element's text begins with.
pub fn number_in(tab: BrowserTab, selector: Str) -> Int {
  text = text_of(tab, selector)
  text.cut(' ').0.to_int() else panic("there's no number")
}

pub fn figures(tab: BrowserTab) -> Text { text_of(tab, "#progress, dd") }
pub fn big_button(tab: BrowserTab) -> Text { text_of(tab, ".bark") }
pub fn is_photographed(tab: BrowserTab) -> Bool { tab.count(css(".polaroid")) == 1 }
pub fn picture_name(tab: BrowserTab) -> Text { tab.name_of(css(".polaroid")) }
pub fn liters_scored(tab: BrowserTab) -> Int { number_in(tab, "#tally div:first-child dd") }
pub fn best_rosettes(tab: BrowserTab) -> Text { text_of(tab, "#rosettes li span") }

// Reads a measurement off the gauge, in meters.
pub fn gauge(tab: BrowserTab, part: Str, attribute: Str) -> F64 {
  text = tab.attribute(css("figure .{part}"), attribute) else panic("there's no such attribute")
  text.to_float() else panic("it isn't a number")
}

fn place_on_gauge(tab: BrowserTab, part: Str) -> Vector {
  Vector { x: gauge(tab, part, "cx"), y: gauge(tab, part, "cy") }
}

pub fn dog_place(tab: BrowserTab) -> Vector { place_on_gauge(tab, "dog") }
pub fn low_side(tab: BrowserTab) -> Vector { place_on_gauge(tab, "weight") }

// Gives a camera the tilt that the gauge shows. A bark's tilt is too steep for the gauge.
pub fn tilted(tab: BrowserTab, framing: Camera) -> Camera {
  Camera { ..framing, slope: low_side(tab) / 60.0 }
}

// Only a bark gets the deck this steep, whichever way it was aimed.
pub fn tips_soon(tab: BrowserTab) -> Bool {
  wait(3s)
  low_side(tab).length() > 3.0
}

// Finds a place on the deck, in meters. A meter is 81.6 pixels across, and 35.1 deep, and the
// gauge says how far the tilt has lowered that place.
pub fn pixel_of(tab: BrowserTab, x: F64, y: F64) -> Vector {
  low = low_side(tab)
  dip = (low.x * x + low.y * y / 2.0) / 60.0
  Vector { x: 640.0 + 81.6 * x, y: 502.0 + 35.1 * y + 81.6 * dip }
}

pub fn point_to(tab: BrowserTab, x: F64, y: F64) {
  pixel = pixel_of(tab, x, y)
  tab.point_at(css("#stage"), pixel.x, pixel.y)
}

pub fn point_to_circle(tab: BrowserTab) { point_to(tab, circle.x, circle.y) }

pub fn click_here(tab: BrowserTab) {
  tab.pointer_down()
  tab.pointer_up()
}

// Lets the awning fill, barks from straight across the floor from this many degrees, and returns
// whether that brought on the pose.
pub fn tip_toward(tab: BrowserTab, degrees: F64, after: Duration) -> Bool {
  wait(after)
  point_to(tab, -3.0 * degrees.to_radians().sin(), -3.0 * degrees.to_radians().cos())
  wait(1250ms)
  click_here(tab)
  becomes_true(10s, () => tab.is_visible("Sit!"))
}

// This is the quickest way to the first speech's pose.
pub fn wet_the_couple(tab: BrowserTab) { expect tip_toward(tab, 12.0, 10s) }

// Wets the couple, and stands the dog in the middle of the gold circle.
pub fn stand_in_circle() -> BrowserTab {
  tab = start()
  wet_the_couple(tab)
  point_to_circle(tab)
  wait(1500ms)
  expect big_button(tab) == "Sit!"
  tab
}

// Holds the pool until it has this many liters, and then tips it on the speaker, which has to bring
// on the pose.
pub fn soak(tab: BrowserTab, speaker: Speaker, liters: Int? = none) {
  small = hold(tab, speaker.degrees, liters else speaker.liters)
  bark_from(tab, small, -bearing(speaker.degrees))
  expect becomes_true(10s, () => tab.is_visible("Sit!"))
  tab.resize(1280, 800)
}

// The gauge doesn't show the guests, so this player keeps them near the middle by barking them to
// and fro. It leaves the window small, and returns the camera for that.
pub fn hold(tab: BrowserTab, degrees: F64, liters: Int) -> Camera {
  target = bearing(degrees)
  point_to(tab, target.x * -2.0, target.y * -2.0)
  wait(750ms)

  // A small window is much quicker to paint.
  tab.resize(600, 300)
  small = camera.fitting(Vector { x: 600.0, y: 300.0 })
  while number_in(tab, "#pooled") < liters {
    for side in [-target, target] {
      bark_from(tab, small, side + low_side(tab) * 0.1)
      wait(750ms)
      if low_side(tab).dot(side) > 1.4 { wait(250ms) }
    }
  }

  small
}

pub fn bark_from(tab: BrowserTab, framing: Camera, side: Vector) {
  pixel = tilted(tab, framing).at(side.unit() * 0.5)
  tab.point_at(css("#stage"), pixel.x, pixel.y)
  wait(250ms)
  click_here(tab)
}

pub fn wait_for_photograph(tab: BrowserTab) { expect becomes_true(8s, () => is_photographed(tab)) }

// The pose has to reach its last second, and the photograph has to come at the end of that.
pub fn expect_countdown_to_run_out(tab: BrowserTab) {
  expect becomes_true(5s, () => text_of(tab, "#caption q") == "Photograph in 1…")
  wait(500ms)
  expect tab.count(css(".polaroid")) == 0
  wait(750ms)
  expect is_photographed(tab)
}

// The selector of one of the album's pictures.
pub fn picture(index: Int) -> Text { "figure:nth-of-type({index + 1}) canvas" }

// Names the color of the ribbon in either top corner of a picture, which is also what's saved.
pub fn rosette_on(tab: BrowserTab, picture: Str) -> Text {
  width = tab.bounding_box(css(picture)).width
  for across in [0.12, 0.87] {
    color = tab.color_at(css(picture), width * across, width * 0.075)
    match (color.r, color.g, color.b) {
      (224, 147, 90) => return "bronze"
      (213, 220, 232) => return "silver"
      (255, 203, 46) => return "gold"
      else => {}
    }
  }

  "none"
}

// Presses everything in a card that has just appeared, as someone still playing might, and then
// holds Space until long after its buttons are ready. Its pictures have to outlast all that.
pub fn expect_pictures_to_survive_stray_presses(tab: BrowserTab) {
  pictures = tab.count(css(".polaroid"))
  expect pictures > 0
  for key in ["space", "enter", "escape"] {
    tab.press(key)
    expect tab.count(css(".polaroid")) == pictures
  }

  // By now, a click can't be taken for half of a double click.
  wait(600ms)
  card = tab.bounding_box(css("dialog"))
  for box in tab.bounding_boxes(css("dialog button")) {
    tab.point_at(css("dialog"), box.x - card.x + 50.0, box.y - card.y + 20.0)
    click_here(tab)
    expect tab.count(css(".polaroid")) == pictures
  }

  tab.key_down("space")
  wait(2s)
  tab.key_repeat("space")
  tab.key_up("space")
  expect tab.count(css(".polaroid")) == pictures
}

pub fn is_main_button_focused(tab: BrowserTab) -> Bool { tab.is_focused(css("button.primary")) }

// Wins, tries stray presses on the photograph's card, and waits for its main button to take the
// focus. Returns the liters that were scored.
pub fn win_and_check_card(tab: BrowserTab, speaker: Speaker, liters: Int? = none) -> Int {
  soak(tab, speaker, liters: liters)
  wait_for_photograph(tab)
  expect_pictures_to_survive_stray_presses(tab)
  expect is_main_button_focused(tab) and tab.is_visible("Speech over.")
  liters_scored(tab)
}

// Abandons a replay, which brings back its speech's photograph as a new card.
pub fn reopen_photograph(tab: BrowserTab, replay: Str) {
  for label in [replay, "Pause", "Keep my best try"] { tab.click(label) }
}

// A card's heading goes up by as much as the card is scrolled.
pub fn heading_top(tab: BrowserTab) -> F64 { tab.bounding_box(css("dialog :is(h1, h2)")).y }

// Scrolls a card that has just appeared. Neither time nor Escape may move it from there.
pub fn expect_card_to_stay_scrolled(tab: BrowserTab, pixels: F64) {
  before = heading_top(tab)
  tab.scroll_by(css("dialog"), 0.0, pixels)
  scrolled = heading_top(tab)
  expect scrolled != before
  wait(3s)
  expect heading_top(tab) == scrolled
  for _ in 0..3 {
    tab.press("escape")
    wait(250ms)
    expect heading_top(tab) == scrolled
  }
}
