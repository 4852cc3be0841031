import test_tabs { css, open_tab, wait }
import ./helpers { click_here, dog_place, low_side, point_to, start, tips_soon }

with test_tabs

test "the dog runs to the pointer" {
  tab = start()
  point_to(tab, -3.0, -2.0)
  wait(2s)
  expect dog_place(tab).x.is_near(-3.0, 0.05) and dog_place(tab).y.is_near(-2.0, 0.15)
}

test "a right click leads the dog, and doesn't bark" {
  tab = start()
  wait(1s)
  tab.right_click(css("#stage"))
  expect not tips_soon(tab)
  expect dog_place(tab).distance_to(Vector { y: -3.0 }) < 0.2
}

test "a finger leads the dog without barking, and the button barks" {
  tab = start()
  tab.finger_down(css("#stage"), 1020.0, 502.0)
  tab.finger_up()
  wait(3s)
  expect dog_place(tab).x > 4.5 and low_side(tab).x > -1.5
  tab.tap("Bark!")
  wait(3s)
  expect low_side(tab).x < -3.5
}

test "one thumb can bark while the other is still leading the dog" {
  tab = start()
  tab.finger_down(css("#stage"), 1020.0, 502.0)
  wait(1s)
  tab.finger_down("Bark!", 45.0, 45.0, finger: 2)
  tab.finger_up(finger: 2)
  wait(3s)
  expect low_side(tab).x < -3.5
}

test "a double click on Carry on doesn't bark" {
  tab = start()
  tab.press("p")
  tab.double_click("Carry on")
  wait(3s)
  expect low_side(tab).x > -1.5
}

test "however a card is double-clicked away, the dog barks only at the click after that" {
  set_time_limit(120s)
  tab = open_tab("/")
  tab.set_frame_rate(4)
  for label in ["Slip the leash", "Restart this speech", "Carry on"] {
    tab.hover(label)
    click_here(tab)
    wait(300ms)
    click_here(tab)
    expect not tips_soon(tab)
    point_to(tab, 4.0, -1.5)
    click_here(tab)
    expect tips_soon(tab)

    tab.press("p")
    tab.press_in("Restart this speech", "enter")
    wait(1s)
    tab.press("p")
  }
}

test "a double tap on the welcome doesn't bark, though the button appears under the finger" {
  tab = open_tab("/")
  tab.resize(390, 664)
  tab.set_frame_rate(4)
  tab.tap("Slip the leash")
  wait(150ms)
  tab.finger_down("Bark!", 30.0, 45.0)
  tab.finger_up()
  expect not tips_soon(tab)
}

test "during a speech, a finger leads the dog straight after a card" {
  tab = start()
  tab.press("p")
  tab.tap("Carry on")
  wait(100ms)
  tab.finger_down(css("#stage"), 640.0, 502.0)
  wait(400ms)
  expect dog_place(tab).x < 3.0
  tab.finger_move(css("#stage"), 558.4, 502.0)
  wait(1s)
  expect dog_place(tab).x.is_near(-1.0, 0.05)
}
