// What a quarter turn runs into on its way round.
//
// Whatever is on a tile counts as a disc one tile wide, so two things collide when their centers
// come closer than one tile. That can be decided exactly, in whole numbers.
import ./grid { Cell, Turn }
import ./rulebook { is_on_arc }

pub data Sweep { pivot: Cell, turn: Turn, cells: List<Cell> }

// Whether any of the turning cells passes over `target`, or comes to rest on it.
pub fn Sweep.hits(self, target: Cell) -> Bool {
  claim result == any cell in @cells { is_on_arc(cell, @pivot, @turn, target) }

  @cells.any(cell => arc_hits(cell, @pivot, @turn, target))
}

pub fn arc_hits(start: Cell, pivot: Cell, turn: Turn, target: Cell) -> Bool {
  claim result == is_on_arc(start, pivot, turn, target)
  claim if target == start.turned(pivot, turn) { result }

  end = start.turned(pivot, turn)
  if target == start or target == end { return true }

  // Outside the arc's own quarter, its nearest point is one of its ends, which is a tile away or
  // more.
  (from, to, toward) = (start.minus(pivot), end.minus(pivot), target.minus(pivot))
  is_in_quarter = toward.dot(from) >= 0 and toward.dot(to) >= 0
  is_in_quarter and are_roots_within_one(from.dot(from), toward.dot(toward))
}

// This is |√a − √b| < 1, squared twice to be rid of the roots. It's false if either is zero.
fn are_roots_within_one(a: Int, b: Int) -> Bool { (a + b - 1) * (a + b - 1) < 4 * a * b }
