// The parts of a market that never move, and what a tile is like once the clutter is on it.
import ./clutter { Build, Thing }
import ./grid { Cell }

// Counters run all the way round a market, apart from the steps.
pub data Floor { width: Int, height: Int, counters: List<Cell>, awnings: List<Cell>, steps: Cell }

// A floor as it's drawn and described. In the workshop, it may have no steps yet.
pub data Site { width: Int, height: Int, counters: List<Cell>, awnings: List<Cell>, steps: Cell? }

pub fn Floor.site(self) -> Site {
  Site { width: @width, height: @height, counters: @counters, awnings: @awnings, steps: @steps }
}

// The last row stops things as counters do, but it's drawn and spoken of as the harbor wall.
pub fn Site.harbor_wall_row(self) -> Int { @height - 1 }
pub fn Site.is_in_harbor_wall(self, cell: Cell) -> Bool { cell.y == @harbor_wall_row() }

// The steps have a canopy of their own, so they're cover too.
pub fn Floor.is_covered(self, things: [Thing], cell: Cell) -> Bool {
  claim result
    == (@awnings.has(cell)
      or cell == @steps
      or any thing in things { thing.kind is :tray | :parasol and thing.cells.has(cell) })

  @awnings.has(cell) or cell == @steps or has_build(things, :roof, cell)
}

pub fn Floor.is_solid(self, things: [Thing], cell: Cell) -> Bool {
  claim result
    == (@counters.has(cell) or any thing in things {
      thing.kind is :bucket | :crate | :barrel and thing.cells.has(cell)
    })

  @counters.has(cell) or has_build(things, :solid, cell)
}

fn has_build(things: [Thing], build: Build, cell: Cell) -> Bool {
  things.any(thing => thing.kind.build == build and thing.cells.has(cell))
}

// Whether the clutter is all off the counters and the steps.
pub fn Floor.has_room_for(self, things: [Thing]) -> Bool {
  things.all(thing => thing.cells.all(cell => not @counters.has(cell) and cell != @steps))
}

// The cells that stop the crab.
pub fn Floor.solid_cells(self, things: [Thing]) -> List<Cell> {
  claim every cell: Cell { result.has(cell) == @is_solid(things, cell) }
  claim every cell in @counters { result.has(cell) }

  var cells = copy @counters
  for thing in things {
    if thing.kind.build == :solid { cells.extend(thing.cells) }
  }

  cells
}

// The cells that stop a bundle. Loose things that aren't in it stay put, so they stop it just as a
// counter does.
pub fn Floor.cells_around(self, things: [Thing], members: [Int]) -> List<Cell> {
  claim result.has(@steps) and every cell in @counters { result.has(cell) }
  claim every at, thing in things {
    members.has(at) or every cell in thing.cells { result.has(cell) }
  }

  claim every cell in result {
    @counters.has(cell)
      or cell == @steps
      or any at, thing in things { not members.has(at) and thing.cells.has(cell) }
  }

  var cells = @counters + [@steps]
  for at, thing in things {
    if not members.has(at) { cells.extend(thing.cells) }
  }

  cells
}
