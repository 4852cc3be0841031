import test_tabs { open_tab, wait }
import ./helpers { best_rosettes, start, text_of, win_and_check_card }

with test_tabs

test "at one frame a second, the game slows down and doesn't leap ahead" {
  set_time_limit(120s)
  for (frames, seconds, liters) in [(1, 68, 51), (4, 62, 85), (20, 62, 85)] {
    tab = open_tab("/")
    tab.set_frame_rate(frames)
    tab.click("Slip the leash")
    wait(8s)
    expect text_of(tab, "#progress, #pooled") == "Speech 1 of 5 · {seconds} s left | {liters} L"
    tab.close()
  }
}

test "a photograph raises the record if tonight's total beats it, and otherwise leaves it" {
  set_time_limit(6m)
  for before in [100, 900] {
    tab = open_tab("/", browser: "with {before}")
    tab.store(:local, "record", "\{\"liters\":{before}}")
    tab.reload()
    expect text_of(tab, "#record") == "Your wettest wedding: {before} L"
    expect best_rosettes(tab) == "none | none | none | none | none"
    tab.set_frame_rate(4)
    tab.click("Slip the leash")
    tonight = win_and_check_card(tab, :best_man)
    expect 100 < tonight < 900
    tab.reload()
    expect text_of(tab, "#record") == "Your wettest wedding: {max(before, tonight)} L"
    expect best_rosettes(tab) == "bronze | none | none | none | none"
    tab.close()
  }
}

test "a record that another tab sets during the speech survives, even if this one never heard" {
  set_time_limit(6m)
  tab = start()
  tab.store(:local, "record", `{"liters":900}`, is_heard: false)
  tab.store(
    :local,
    "rosettes",
    `{"best":[["best_man","gold"],["father","silver"]]}`,
    is_heard: false,
  )
  expect win_and_check_card(tab, :best_man) < 900
  tab.reload()
  expect text_of(tab, "#record") == "Your wettest wedding: 900 L"
  expect best_rosettes(tab) == "gold | silver | none | none | none"
}
