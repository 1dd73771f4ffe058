import ./grid { Cell, Heading }
import ./rulebook { is_in_lane, steps_right }

pub const sardine_pounds = 2

// The crab's weight ends in a half and all else weighs whole pounds, so one side is always lighter.
pub type OddHalves = Int where it % 2 == 1

// The twenty markets' crab weighs 3½ pounds.
pub const usual_half_pounds = 7

pub data Crab {
  cell: Cell,
  facing: Heading,
  starting_half_pounds: OddHalves = usual_half_pounds,
  sardines_eaten: Int = 0,
}

pub fn Crab.half_pounds(self) -> Int {
  @starting_half_pounds + 2 * sardine_pounds * @sardines_eaten
}

// The cell that its claws reach.
pub fn Crab.ahead(self) -> Cell {
  claim match @facing {
    :up => result.x == @cell.x and result.y == @cell.y - 1
    :right => result.x == @cell.x + 1 and result.y == @cell.y
    :down => result.x == @cell.x and result.y == @cell.y + 1
    :left => result.x == @cell.x - 1 and result.y == @cell.y
  }

  @cell.step(@facing)
}

// A positive distance is toward the crab's own right.
pub fn Crab.sideways(self, distance: Int) -> Cell {
  claim match @facing {
    :up => result.x == @cell.x + distance and result.y == @cell.y
    :right => result.x == @cell.x and result.y == @cell.y + distance
    :down => result.x == @cell.x - distance and result.y == @cell.y
    :left => result.x == @cell.x and result.y == @cell.y - distance
  }

  @cell.step(@facing.turned(:clockwise), distance: distance)
}

// How far to the crab's own right a cell lies, however far ahead or behind it is.
pub fn Crab.distance_along(self, cell: Cell) -> Int {
  claim result == steps_right(self, cell)

  cell.minus(@cell).dot(@sideways(1).minus(@cell))
}

// Every cell of a scuttle, with both of its ends.
pub fn Crab.lane(self, distance: Int) -> List<Cell> {
  claim every passed in min(distance, 0)..=max(distance, 0) { result.has(@sideways(passed)) }
  claim every tile: Cell { result.has(tile) == is_in_lane(self, distance, tile) }

  var cells = List<Cell>()
  for passed in min(distance, 0)..=max(distance, 0) { cells.push(@sideways(passed)) }
  cells
}
