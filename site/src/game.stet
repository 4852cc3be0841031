// The state of the game.
import ./rules/round { Round }

pub var round = Round(:best_man, 1)
