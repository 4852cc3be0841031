import ../game

pub view Record() {
  if game.best_score > 0 {
    <small id="record">"Your wettest wedding: {game.best_score.with_commas()} L"</small>
  }
}
