// The market is a grid of square tiles, seen from above, with y pointing down the screen.
import json { Json }

pub data Cell { x: Int, y: Int }

pub fn Cell.minus(self, other: Cell) -> Cell { Cell { x: @x - other.x, y: @y - other.y } }
pub fn Cell.dot(self, other: Cell) -> Int { @x * other.x + @y * other.y }

pub fn Cell.step(self, heading: Heading, distance: Int = 1) -> Cell {
  match heading {
    :up => Cell { x: @x, y: @y - distance }
    :right => Cell { x: @x + distance, y: @y }
    :down => Cell { x: @x, y: @y + distance }
    :left => Cell { x: @x - distance, y: @y }
  }
}

// Two cells touch if they share an edge. A shared corner isn't enough.
pub fn Cell.touches(self, other: Cell) -> Bool {
  claim result == (max(@x - other.x, other.x - @x) + max(@y - other.y, other.y - @y) == 1)

  (@x == other.x and are_consecutive(@y, other.y))
    or (@y == other.y and are_consecutive(@x, other.x))
}

// Written so that it can't overflow, which spares every proof about hooks from showing that.
fn are_consecutive(a: Int, b: Int) -> Bool { (a < b and a + 1 == b) or (b < a and b + 1 == a) }

// Where this cell ends up after a quarter turn around `pivot`.
pub fn Cell.turned(self, pivot: Cell, turn: Turn) -> Cell {
  (across, down) = (@x - pivot.x, @y - pivot.y)
  match turn {
    :clockwise => Cell { x: pivot.x - down, y: pivot.y + across }
    :counterclockwise => Cell { x: pivot.x + down, y: pivot.y - across }
  }
}

pub table Turn     | sign: Int {
  counterclockwise | -1
  clockwise        | 1
}

pub Turn is Json

pub type Heading = up | right | down | left

pub table Heading.turned(self, turn: Turn) -> Heading {
  :up    | :clockwise        => :right
  :right | :clockwise        => :down
  :down  | :clockwise        => :left
  :left  | :clockwise        => :up
  :up    | :counterclockwise => :left
  :left  | :counterclockwise => :down
  :down  | :counterclockwise => :right
  :right | :counterclockwise => :up
}

// A turn keeps a cell's distance from the pivot, and moves it through a right angle. The last claim
// fixes which way it goes.
pub proof fn turns_by_exactly_a_quarter(cell: Cell, pivot: Cell, turn: Turn) {
  spec before = cell.minus(pivot)
  spec after = cell.turned(pivot, turn).minus(pivot)
  claim after.dot(after) == before.dot(before)
  claim after.dot(before) == 0
  claim before.x * after.y - before.y * after.x == turn.sign * before.dot(before)
}

// Whatever is turned keeps its shape, and something that faced the pivot still does.
pub proof fn turns_rigidly(a: Cell, b: Cell, heading: Heading, pivot: Cell, turn: Turn) {
  claim a.turned(pivot, turn).touches(b.turned(pivot, turn)) == a.touches(b)
  claim (a.turned(pivot, turn) == b.turned(pivot, turn)) == (a == b)
  claim if b == a.step(heading) {
    b.turned(pivot, turn) == a.turned(pivot, turn).step(heading.turned(turn))
  }
}
