// The rules of the game. A Market is one position, and `after` is the only way to the next.
import ./clutter { Build, Thing }
import ./grid { Cell, Heading }

// The parts of a market that never move. Counters run all the way round it, apart from the steps.
pub data Floor { width: Int, height: Int, counters: List<Cell>, awnings: List<Cell>, steps: Cell }

pub data Crab { cell: Cell, facing: Heading }

// A positive distance is toward the crab's own right.
pub type Move = scuttle(distance: Int)

pub type Refusal = already_out | going_nowhere | blocked(List<Cell>) | in_the_open(Cell)

pub type Market {
  pub readonly floor: Frozen<Floor>,
  pub readonly crab: Crab,
  pub readonly things: List<Thing>,
}
  // The crab ends every move under cover, and never inside something.
  claim is_covered(@floor.value, @things, @crab.cell)
  claim not is_solid(@floor.value, @things, @crab.cell)

// This is none if the crab would start in the open, or inside something.
pub fn Market.set_up(take floor: Floor, crab: Crab, take things: List<Thing>) -> Market? {
  if not is_covered(floor, things, crab.cell) or is_solid(floor, things, crab.cell) { return none }
  Market { floor: Frozen.of(floor), crab, things }
}

// The steps go down under an arch, so they're cover too.
pub fn is_covered(floor: Floor, things: [Thing], cell: Cell) -> Bool {
  floor.awnings.has(cell) or cell == floor.steps or has_build(things, :roof, cell)
}

pub fn is_solid(floor: Floor, things: [Thing], cell: Cell) -> Bool {
  floor.counters.has(cell) or has_build(things, :solid, cell)
}

fn has_build(things: [Thing], build: Build, cell: Cell) -> Bool {
  things.any(thing => thing.kind.build == build and thing.cells.has(cell))
}

pub fn Crab.sideways(self, distance: Int) -> Cell {
  @cell.step(@facing.turned(:clockwise), distance: distance)
}

// Every cell of a scuttle, with both of its ends.
fn Crab.lane(self, distance: Int) -> List<Cell> {
  claim every passed in min(distance, 0)..=max(distance, 0) { result.has(@sideways(passed)) }

  var cells = List<Cell>()
  for passed in min(distance, 0)..=max(distance, 0) { cells.push(@sideways(passed)) }
  cells
}

pub fn Market.is_escaped(self) -> Bool { @crab.cell == @floor.steps }

pub fn Market.after(self, move: Move) -> Market fails Refusal {
  if @is_escaped() { fail Refusal.already_out }
  match move {
    :scuttle(distance) => @scuttled(distance)
  }
}

fn Market.scuttled(self, distance: Int) -> Market fails Refusal {
  claim if succeeds { result.crab.cell == @crab.sideways(distance) }
  claim if succeeds {
    result.crab.facing == @crab.facing and result.things == @things
  }

  claim if succeeds {
    every passed in min(distance, 0)..=max(distance, 0) {
      not is_solid(@floor.value, @things, @crab.sideways(passed))
    }
  }

  if distance == 0 { fail Refusal.going_nowhere }
  end = @crab.sideways(distance)
  blockers = @crab.lane(distance).filter(cell => is_solid(@floor.value, @things, cell))
  if not blockers.is_empty() { fail Refusal.blocked(blockers) }
  if not is_covered(@floor.value, @things, end) { fail Refusal.in_the_open(end) }
  Market { ..self, crab: Crab { ..@crab, cell: end } }
}
