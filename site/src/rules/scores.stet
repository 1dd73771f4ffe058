// The fewest moves in which the player has escaped from each level, by the level's name.
import json { Json }
import ./attempt { pearls_for }
import ./levels { Level }

pub data Scores { fewest_moves: Map<Text, Int> = Map() }
pub Scores is Json

pub fn Scores.record(edit self, level: Str, moves: Int) {
  claim @fewest_moves.get(level) == min(moves, old @fewest_moves.get(level) else moves)

  // No score is ever lost, or made worse.
  claim every name, best in old @fewest_moves {
    @fewest_moves.get(name) is some(now) and now <= best
  }

  // Nor does one level's escape give a score to another.
  claim every name, best in @fewest_moves { name == level or (old @fewest_moves).get(name) == best }

  @fewest_moves[level] = min(moves, @fewest_moves.get(level) else moves)
}

pub fn Scores.pearls(self, level: Level) -> Int {
  claim result
    == if @fewest_moves.get(level.name) is some(best) {
      Int(pearls_for(best, level.par))
    } else {
      0
    }

  moves = @fewest_moves.get(level.name) else return 0
  pearls_for(moves, level.par)
}
