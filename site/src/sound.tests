import test_tabs { wait }
import ./helpers { low_side, start }

with test_tabs

test "sound stays off after a bark and a reload" {
  tab = start()
  expect tab.attribute("Sound", "aria-pressed") == "true"
  tab.click("Sound")

  // The button still has the focus, but Space belongs to the dog.
  tab.press("space")
  wait(3s)
  expect low_side(tab).x < -3.0
  tab.reload()
  tab.click("Slip the leash")
  expect tab.attribute("Sound", "aria-pressed") == "false"
}
