// The fewest moves in which the player has escaped from each level, by the level's name.
import json { Json }
import ./attempt { pearls_for }
import ./levels { Level }

pub data Scores { fewest_moves: Map<Text, Int> = Map() }
pub Scores is Json

pub fn Scores.record(edit self, level: Str, moves: Int) {
  claim @fewest_moves.get(level) == min(moves, old @fewest_moves.get(level) else moves)

  // No score is ever lost, or made worse.
  claim every name, best in old @fewest_moves {
    @fewest_moves.get(name) is some(now) and now <= best
  }

  @fewest_moves[level] = min(moves, @fewest_moves.get(level) else moves)
}

pub fn Scores.pearls(self, level: Level) -> Int {
  moves = @fewest_moves.get(level.name) else return 0
  pearls_for(moves, level.par)
}
