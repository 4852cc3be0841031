test "each cue sends the guests the way that its caption says" {
  speaker = Vector { x: 3.0, y: 4.0 }
  expect Cue.all.map(cue => (cue.direction, cue.heading(speaker))) == [
    ("The guests edge away.", Vector { x: -0.6, y: -0.8 }),
    ("The guests shuffle closer.", Vector { x: 0.6, y: 0.8 }),
    ("The guests drift toward the couple.", Vector { y: 1.0 }),
    ("The guests drift to the left.", Vector { x: -1.0 }),
    ("The guests drift to the right.", Vector { x: 1.0 }),
    ("The guests drift toward the band.", Vector { y: -1.0 }),
  ]
}
