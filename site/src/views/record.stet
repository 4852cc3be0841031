import ../game

pub view Record() {
  if game.record_liters > 0 {
    <small id="record">"Your wettest wedding: {game.record_liters.with_commas()} L"</small>
  }
}
