import test_tabs { wait }
import ./helpers { dog_place, low_side, point_to, start, tips_soon }

with test_tabs

test "the dog runs while a key is held, and stops when it's let go" {
  tab = start()
  from = dog_place(tab).x
  tab.key_down("left")
  wait(1s)
  tab.key_up("left")
  stopped_at = dog_place(tab).x
  wait(1s)
  expect stopped_at < from - 2.0 and dog_place(tab).x == stopped_at
}

test "each arrow and each of WASD runs its own way" {
  tab = start()
  point_to(tab, 0.0, 0.0)
  wait(1500ms)
  for (key, right, front) in [
    ("left", -1.0, 0.0), ("right", 1.0, 0.0), ("up", 0.0, -1.0), ("down", 0.0, 1.0),
    ("a", -1.0, 0.0), ("d", 1.0, 0.0), ("w", 0.0, -1.0), ("s", 0.0, 1.0),
  ] {
    from = dog_place(tab)
    tab.key_down(key)
    wait(500ms)
    tab.key_up(key)
    to = dog_place(tab)
    expect (to - from).unit().distance_to(Vector { x: right, y: front }) < 0.01
  }
}

// How far the dog runs from the middle of the deck, while these keys are held for 0.4 seconds.
fn run_with(keys: [Str]) -> Vector {
  tab = start()
  point_to(tab, 0.0, 0.0)
  wait(1500ms)
  tab.set_frame_rate(20)
  wait(500ms)
  from = dog_place(tab)
  for key in keys { tab.key_down(key) }
  wait(400ms)
  for key in keys { tab.key_up(key) }
  wait(500ms)
  to = dog_place(tab)
  tab.close()
  to - from
}

test "a second key adds no speed, even on a diagonal, and opposite keys cancel out" {
  set_time_limit(120s)
  expect run_with(["left"]).distance_to(Vector { x: -2.6 }) < 0.005
  expect run_with(["left", "a"]).distance_to(Vector { x: -2.6 }) < 0.005
  expect run_with(["left", "up"]).distance_to(Vector { x: -1.84, y: -1.84 }) < 0.005
  expect run_with(["left", "right"]) == Vector {}
}

test "with Ctrl held, no key runs, pauses or barks" {
  tab = start()
  wait(1s)
  from = dog_place(tab)
  tab.key_down("ctrl")
  for key in ["a", "p", "space"] {
    tab.key_down(key)
    wait(500ms)
    tab.key_up(key)
    expect dog_place(tab) == from and not tab.is_visible("Stay.")
  }

  tab.key_up("ctrl")
  expect not tips_soon(tab)
  tab.press("space")
  expect tips_soon(tab)
}

test "the bark button works from the keyboard" {
  tab = start()
  tab.press_in("Bark!", "enter")
  wait(3s)
  expect low_side(tab).x < -3.0
}
