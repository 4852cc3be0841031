// The gap between the speaker's feet and the nearer of the couple's, in meters.
fn gap(speech: Speech) -> F64 {
  min(speech.position().distance_to(venue.bride), speech.position().distance_to(venue.groom))
}

test "each speaker really stands nearer the couple, but never so near that they overlap" {
  for i, speech in Speech.all {
    expect gap(speech) > 0.6 + 0.36
    if Speech.all.get(i + 1) is some(next) { expect gap(next) < gap(speech) }
  }
}
