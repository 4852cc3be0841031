import test_tabs { BrowserTab, css, open_tab, wait }
import ./helpers { click_here, gauge, point_to, start }

with test_tabs

test "the dog runs to the pointer" {
  tab = start()
  point_to(tab, -3.0, -2.0)
  wait(2s)
  expect gauge(tab, "dog", "cx").is_near(-3.0, 0.05) and gauge(tab, "dog", "cy").is_near(-2.0, 0.15)
}

test "the dog runs while a key is held, and stops when it's let go" {
  tab = start()
  from = gauge(tab, "dog", "cx")
  tab.key_down("left")
  wait(1s)
  tab.key_up("left")
  stopped_at = gauge(tab, "dog", "cx")
  wait(1s)
  expect stopped_at < from - 2.0 and gauge(tab, "dog", "cx") == stopped_at
}

test "each arrow and each of WASD runs its own way" {
  tab = start()
  point_to(tab, 0.0, 0.0)
  wait(1500ms)
  for (key, right, front) in [
    ("left", -1.0, 0.0), ("right", 1.0, 0.0), ("up", 0.0, -1.0), ("down", 0.0, 1.0),
    ("a", -1.0, 0.0), ("d", 1.0, 0.0), ("w", 0.0, -1.0), ("s", 0.0, 1.0),
  ] {
    from = Vector { x: gauge(tab, "dog", "cx"), y: gauge(tab, "dog", "cy") }
    tab.key_down(key)
    wait(500ms)
    tab.key_up(key)
    to = Vector { x: gauge(tab, "dog", "cx"), y: gauge(tab, "dog", "cy") }
    expect (to - from).unit().distance_to(Vector { x: right, y: front }) < 0.01
  }
}

test "a key that's let go during a pause doesn't stay held" {
  tab = start()
  tab.key_down("a")
  wait(500ms)
  tab.press("p")
  wait(500ms)
  tab.key_up("a")
  stopped_at = gauge(tab, "dog", "cx")
  tab.click("Carry on")
  wait(1s)
  expect gauge(tab, "dog", "cx") == stopped_at
}

test "a finger leads the dog without barking, and the button barks" {
  tab = start()
  tab.finger_down(css("#stage"), 1020.0, 502.0)
  tab.finger_up()
  wait(3s)
  expect gauge(tab, "dog", "cx") > 4.5 and gauge(tab, "weight", "cx") > -1.5
  tab.tap("Bark!")
  wait(3s)
  expect gauge(tab, "weight", "cx") < -3.5
}

test "one thumb can bark while the other is still leading the dog" {
  tab = start()
  tab.finger_down(css("#stage"), 1020.0, 502.0)
  wait(1s)
  tab.finger_down("Bark!", 45.0, 45.0, finger: 2)
  tab.finger_up(finger: 2)
  wait(3s)
  expect gauge(tab, "weight", "cx") < -3.5
}

test "the bark button works from the keyboard" {
  tab = start()
  tab.press_in("Bark!", "enter")
  wait(3s)
  expect gauge(tab, "weight", "cx") < -3.0
}

test "the key that pauses also carries on" {
  tab = start()
  for key in ["p", "escape"] {
    tab.press(key)
    expect tab.is_visible("Stay.")
    tab.press(key)
    expect not tab.is_visible("Stay.")
  }
}

test "a double click on Carry on doesn't bark" {
  tab = start()
  tab.press("p")
  tab.double_click("Carry on")
  wait(3s)
  expect gauge(tab, "weight", "cx") > -1.5
}

// Only a bark gets the deck this steep, whichever way it was aimed.
fn tips_soon(tab: BrowserTab) -> Bool {
  wait(3s)
  Vector { x: gauge(tab, "weight", "cx"), y: gauge(tab, "weight", "cy") }.length() > 3.0
}

test "however a card is double-clicked away, the dog barks only at the click after that" {
  set_time_limit(120s)
  tab = open_tab("/")
  tab.set_frame_rate(4)
  for label in ["Slip the leash", "Restart this speech", "Carry on"] {
    tab.hover(label)
    click_here(tab)
    wait(300ms)
    click_here(tab)
    expect not tips_soon(tab)
    point_to(tab, 4.0, -1.5)
    click_here(tab)
    expect tips_soon(tab)

    tab.press("p")
    tab.press_in("Restart this speech", "enter")
    wait(1s)
    tab.press("p")
  }
}

test "a double tap on the welcome doesn't bark, though the button appears under the finger" {
  tab = open_tab("/")
  tab.resize(390, 664)
  tab.set_frame_rate(4)
  tab.tap("Slip the leash")
  wait(150ms)
  tab.finger_down("Bark!", 30.0, 45.0)
  tab.finger_up()
  expect not tips_soon(tab)
}

test "holding Escape leaves the game paused" {
  tab = start()
  tab.key_down("escape")
  tab.key_repeat("escape")
  tab.key_up("escape")
  expect tab.is_visible("Stay.")
}

test "only a fresh press of a plain key pauses or carries on" {
  tab = start()
  for key in ["p", "escape", "enter"] {
    tab.focus("Pause")
    for is_paused in [true, false] {
      tab.key_down(key)
      for _ in 0..3 {
        tab.key_repeat(key)
        expect tab.is_visible("Stay.") == is_paused
      }

      tab.key_up(key)
    }
  }

  tab.key_down("space")
  tab.click("Pause")
  tab.key_repeat("space")
  tab.key_up("space")
  expect tab.is_visible("Stay.")
  for shortcut in ["ctrl+p", "meta+p", "alt+p"] {
    tab.press(shortcut)
    expect tab.is_visible("Stay.")
  }
}
