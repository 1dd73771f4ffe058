// The fewest moves in which the player has escaped from each level, by the level's name.
import json { Json }
import ./attempt { pearls_for }

// What a score is kept under, and the fewest moves that it could be.
pub data Target { name: Text, par: Int }

// The figures come from the browser's storage and could be anything, so only `best` gives one out.
pub type Scores { fewest_moves: Map<Text, Int> = Map() }
pub Scores is Json

pub fn Scores.new() -> Scores { Scores {} }

pub fn Scores.best(self, level: Target) -> Int? {
  // No escape takes fewer moves than par. Any other figure counts.
  claim every moves: Int {
    (result == moves) == (@fewest_moves.get(level.name) == moves and moves >= level.par)
  }

  moves = try @fewest_moves.get(level.name)
  if moves >= level.par { moves } else { none }
}

pub fn Scores.record(edit self, level: Target, moves: Int) {
  spec before = old self
  claim @fewest_moves.get(level.name) == min(moves, before.best(level) else moves)

  // No score is ever lost, or made worse.
  claim if moves >= level.par and before.best(level) is some(earlier) {
    @best(level) is some(now) and now <= earlier
  }

  // Whatever was saved, a real escape leaves a best that's possible, and is at least as good.
  claim if moves >= level.par { @best(level) is some(now) and level.par <= now <= moves }

  // Nor does one level's escape give, take or change another's score.
  claim every name: Text {
    name == level.name or @fewest_moves.get(name) == before.fewest_moves.get(name)
  }

  @fewest_moves[level.name] = min(moves, @best(level) else moves)
}

pub fn Scores.pearls(self, level: Target) -> Int {
  claim result == if @best(level) is some(best) { Int(pearls_for(best, level.par)) } else { 0 }

  moves = @best(level) else return 0
  pearls_for(moves, level.par)
}
