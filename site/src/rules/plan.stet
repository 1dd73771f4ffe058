// A market as its builder draws it. A Plan may come from anywhere and hold anything, so only one
// that has become a Layout can be trusted.
import ./clutter { Hook, Thing }
import ./crab { usual_half_pounds }
import ./grid { Cell, Heading }

pub type Ground = open | counter | awning | sardine

// Where the crab starts.
pub data Perch { cell: Cell, facing: Heading }

// The steps are set into the wall, so their tile's ground is still a counter. A tray's or a hose's
// cells go from one end to the other. The crab's weight is there even while the crab isn't.
pub data Plan {
  width: Int,
  rows: List<List<Ground>>,
  things: List<Thing> = [],
  hooks: List<Hook> = [],
  crab: Perch? = none,
  steps: Cell? = none,
  crab_half_pounds: Int = usual_half_pounds,
}

// This is none outside the market.
pub fn Plan.ground_at(self, cell: Cell) -> Ground? {
  claim every ground: Ground {
    (result == ground)
      == (0 <= cell.y < @rows.size
        and 0 <= cell.x < @rows[cell.y].size
        and @rows[cell.y][cell.x] == ground)
  }

  (try @rows.get(cell.y)).get(cell.x)
}

pub fn Plan.thing_at(self, cell: Cell) -> Int? {
  @things.find_where(thing => thing.cells.has(cell))
}

pub fn Plan.cells_with(self, ground: Ground) -> List<Cell> {
  claim every cell: Cell { result.has(cell) == (@ground_at(cell) == ground) }

  var cells = List<Cell>()
  for y, row in @rows {
    for x, found in row {
      invariant every cell: Cell {
        cells.has(cell)
          == ((cell.y < y or (cell.y == y and cell.x < x)) and @ground_at(cell) == ground)
      }

      if found == ground { cells.push(Cell { x, y }) }
    }
  }

  cells
}

// There's just one tidy way to write each market, so two that look alike are equal, and number
// their things alike, however they were built.
pub fn Plan.is_tidy(self) -> Bool {
  @things.all(thing => thing == from_first_end(thing))
    and is_rising(@things.map(thing => place_of(thing)))
    and is_rising(@hooks.map(hook => (hook.low, hook.high)))
}

// Puts these things in place of the plan's own, and leaves it tidy. It keeps each hook whose two
// things are both among them.
pub fn Plan.set_things(edit self, take things: List<Thing>) {
  tidied = things.map(thing => from_first_end(thing)).sorted_by(thing => place_of(thing))
  places = @things.map(thing => tidied.find(from_first_end(thing)))
  hooks = @hooks.filter_map(hook => Hook.between(try places[hook.low], try places[hook.high]))
  @things = tidied
  @hooks = hooks.sorted_by(hook => (hook.low, hook.high))
}

fn from_first_end(thing: Thing) -> Thing {
  backward = Thing { ..thing, cells: thing.cells.reversed() }
  if place_of(backward) < place_of(thing) { backward } else { thing }
}

// A thing with no tiles comes first, and is then refused for its shape.
fn place_of(thing: Thing) -> (Int, Int) {
  if thing.cells.first() is some(cell) { (cell.y, cell.x) } else { (0, 0) }
}

fn is_rising(pairs: [(Int, Int)]) -> Bool {
  for at in 1..pairs.size {
    if pairs[at - 1] >= pairs[at] { return false }
  }

  true
}
