// Pausing and carrying on, and the sound button, which takes its presses as Pause does.
import test_tabs { BrowserTab, css, wait }
import ./helpers { dog_place, figures, number_in, point_to, start }

with test_tabs

test "the game pauses for P, for Escape and when the tab is hidden" {
  tab = start()
  for key in ["p", "escape"] {
    tab.press(key)
    expect tab.is_visible("Stay.")
    tab.click("Carry on")
    expect not tab.is_visible("Stay.")
  }

  tab.hide()
  tab.show()
  expect tab.is_visible("Stay.")
}

test "the key that pauses also carries on" {
  tab = start()
  for key in ["p", "escape"] {
    tab.press(key)
    expect tab.is_visible("Stay.")
    tab.press(key)
    expect not tab.is_visible("Stay.")
  }
}

test "holding Escape leaves the game paused" {
  tab = start()
  tab.key_down("escape")
  tab.key_repeat("escape")
  tab.key_up("escape")
  expect tab.is_visible("Stay.")
}

test "only a fresh press of a plain key pauses or carries on" {
  tab = start()
  for key in ["p", "escape", "enter"] {
    tab.focus("Pause")
    for is_paused in [true, false] {
      tab.key_down(key)
      for _ in 0..3 {
        tab.key_repeat(key)
        expect tab.is_visible("Stay.") == is_paused
      }

      tab.key_up(key)
    }
  }

  tab.key_down("space")
  tab.click("Pause")
  tab.key_repeat("space")
  tab.key_up("space")
  expect tab.is_visible("Stay.")
  for shortcut in ["ctrl+p", "meta+p", "alt+p"] {
    tab.press(shortcut)
    expect tab.is_visible("Stay.")
  }
}

test "nothing happens during a pause, and a restart empties the awning" {
  tab = start()
  wait(2s)
  tab.click("Pause")
  before = figures(tab)
  wait(3s)
  expect figures(tab) == before and number_in(tab, "#pooled") > 45
  tab.click("Restart this speech")
  expect number_in(tab, "#pooled") == 40
}

test "a key that's let go during a pause doesn't stay held" {
  tab = start()
  tab.key_down("a")
  wait(500ms)
  tab.press("p")
  wait(500ms)
  tab.key_up("a")
  stopped_at = dog_place(tab).x
  tab.click("Carry on")
  wait(1s)
  expect dog_place(tab).x == stopped_at
}

test "resizing the window during a pause changes no figure, and the pointer still lines up" {
  tab = start()
  wait(2s)
  tab.press("p")
  before = figures(tab)
  for (width, height) in [(375, 553), (1280, 800)] {
    tab.resize(width, height)
    wait(1s)
    expect figures(tab) == before
  }

  tab.click("Carry on")
  point_to(tab, -3.0, 0.0)
  wait(2s)
  expect dog_place(tab).x.is_near(-3.0, 0.05)
}

// The ring reaches four pixels from the button.
test "on a small phone, the ring round Carry on is well clear of the text above it" {
  tab = start()
  tab.resize(375, 553)
  tab.press("p")
  text = tab.bounding_box(css("dialog .for-mouse"))
  expect tab.bounding_box("Carry on").y >= text.y + text.height + 12.0
}

fn is_sound_on(tab: BrowserTab) -> Bool { tab.attribute("Sound", "aria-pressed") == "true" }

test "with one finger on the deck, another can switch the sound and pause" {
  tab = start()
  tab.resize(375, 553)
  wait(1s)
  tab.finger_down(css("#stage"), 100.0, 250.0)
  for (label, is_on) in [("Sound", false), ("Sound", true), ("Pause", true)] {
    tab.finger_down(label, 20.0, 20.0, finger: 2)
    tab.finger_up(finger: 2)
    expect is_sound_on(tab) == is_on and tab.is_visible("Stay.") == (label == "Pause")
  }

  before = figures(tab)
  tab.finger_up()
  wait(3s)
  expect tab.is_visible("Stay.") and figures(tab) == before
}

// In these, `deck` and `button` each put that finger down the first time, and lift it the second.
const touches: List<Text> = [
  "button button",
  "deck button button deck",
  "deck button deck button",
  "button deck button deck",
  "button deck deck button",
]

fn touch(tab: BrowserTab, label: Str, order: Str) {
  var down = Set<Text>()
  for part in order.words() {
    (target, finger) = if part == "deck" { (css("#stage"), 1) } else { (label, 2) }
    if down.has(part) {
      tab.finger_up(finger: finger)
    } else {
      tab.finger_down(target, 20.0, if part == "deck" { 250.0 } else { 20.0 }, finger: finger)
      down.add(part)
    }

    wait(50ms)
  }
}

// Each press must switch the sound once, or leave the pause card up and the try as it was.
fn expect_one_press(tab: BrowserTab, label: Str, press: fn()) {
  wait(1s)
  (was_on, pooled) = (is_sound_on(tab), number_in(tab, "#pooled"))
  press()
  wait(1s)
  expect is_sound_on(tab) == (was_on != (label == "Sound"))
  expect tab.is_visible("Stay.") == (label == "Pause") and number_in(tab, "#pooled") >= pooled
  if label == "Pause" { tab.click("Restart this speech") }
}

test "Sound and Pause act once for a press, however it's made and whatever another finger does" {
  set_time_limit(4m)
  tab = start()

  // In the second of these, the pause card comes up under the fingers.
  for (width, height) in [(375, 553), (320, 340)] {
    tab.resize(width, height)
    for label in ["Sound", "Pause"] {
      for order in touches { expect_one_press(tab, label, () => touch(tab, label, order)) }

      expect_one_press(tab, label, () => tab.press_in(label, "enter"))
      expect_one_press(tab, label, () => touch(tab, label, "deck button button deck"))
      expect_one_press(tab, label, () => tab.click(label))
    }
  }
}

test "a second finger that slides off Pause doesn't press it" {
  tab = start()
  tab.finger_down(css("#stage"), 640.0, 502.0)
  tab.finger_down("Pause", 20.0, 20.0, finger: 2)
  tab.finger_move("Pause", 20.0, -60.0, finger: 2)
  tab.finger_up(finger: 2)
  expect not tab.is_visible("Stay.")
}
