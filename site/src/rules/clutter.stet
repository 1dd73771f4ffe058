// The loose things in the market, the hooks between them, and what they weigh together.
import ./grid { Cell, Turn }

// The crab is stopped by what's solid, walks under a roof and walks over what's flat.
pub type Build = solid | roof | flat

pub table Kind | build: Build {
  bucket       | :solid
  crate        | :solid
  barrel       | :solid
  parasol      | :roof
  tray         | :roof
  hose         | :flat
}

pub data Thing { kind: Kind, cells: List<Cell> }

pub fn Thing.pounds(self) -> Int {
  match @kind {
    :bucket | :parasol | :hose => 1
    :crate => 2
    :barrel => 5
    :tray => @cells.size
  }
}

pub fn Thing.turned(self, pivot: Cell, turn: Turn) -> Thing {
  claim result.kind == @kind and result.cells.size == @cells.size
  claim every at, cell in @cells { result.cells[at] == cell.turned(pivot, turn) }

  claim result.cells.has(pivot) == @cells.has(pivot)

  Thing { kind: @kind, cells: @cells.map(cell => cell.turned(pivot, turn)) }
}

pub fn Thing.touches(self, other: Thing) -> Bool {
  @cells.any(cell => other.cells.any(near => near.touches(cell)))
}

// A pair of neighboring cells, one from each thing, where a hook could join the two.
pub fn Thing.contact(self, other: Thing) -> (Cell, Cell)? {
  for cell in @cells {
    if other.cells.first_where(near => near.touches(cell)) is some(near) { return (cell, near) }
  }

  none
}

// A hook names two things by their places in the market's list. The lower comes first, so that
// there's just one way to write each hook.
pub data Hook { low: Int, high: Int }

pub fn Hook.between(a: Int, b: Int) -> Hook { Hook { low: min(a, b), high: max(a, b) } }

// Whether the hook names two different things, which lie side by side.
pub fn Hook.fits(self, things: [Thing]) -> Bool {
  0 <= @low < @high < things.size and things[@low].touches(things[@high])
}

pub fn are_fastened(things: [Thing], hooks: [Hook]) -> Bool { hooks.all(hook => hook.fits(things)) }

// The thing at `first`, and everything that's hooked to it, however long the chain.
pub fn bundle(hooks: [Hook], first: Int) -> List<Int> {
  claim result.first() == first

  // Nothing is left out, since no hook leads out of the bundle.
  claim every hook in hooks { result.has(hook.low) == result.has(hook.high) }

  // Nothing else gets in, and nothing is listed twice.
  claim is_chained(hooks, result)

  var members: List<Int> = [first]
  loop {
    hook =
      hooks.first_where(hook => members.has(hook.low) != members.has(hook.high)) else return members
    members.push(if members.has(hook.low) { hook.high } else { hook.low })
  }
}

// Whether each member after the first is new, and is hooked to an earlier one.
spec fn is_chained(hooks: [Hook], members: [Int]) -> Bool {
  every at in 1..members.size {
    not members[..at].has(members[at]) and any hook in hooks {
      (hook.low == members[at] and members[..at].has(hook.high))
        or (hook.high == members[at] and members[..at].has(hook.low))
    }
  }
}

// Whether no two things share a tile.
pub fn are_apart(things: [Thing]) -> Bool {
  every at, thing in things {
    every other_at, other in things {
      at == other_at or thing.cells.all(cell => not other.cells.has(cell))
    }
  }
}

pub fn cells_of(things: [Thing], members: [Int]) -> List<Cell> {
  claim every at, thing in things {
    if members.has(at) {
      every cell in thing.cells { result.has(cell) }
    }
  }

  claim every cell in result {
    any at, thing in things { members.has(at) and thing.cells.has(cell) }
  }

  var cells = List<Cell>()
  for at, thing in things {
    if members.has(at) { cells.extend(thing.cells) }
  }

  cells
}

// The same things, once the members have gone a quarter of the way round `pivot`.
pub fn turn_members(things: [Thing], members: [Int], pivot: Cell, turn: Turn) -> List<Thing> {
  claim result.size == things.size
  claim every at, thing in things {
    result[at] == if members.has(at) { thing.turned(pivot, turn) } else { thing }
  }

  // Things that are turned together don't run into each other.
  claim if are_apart(things) {
    every at, thing in result {
      every other_at, other in result {
        if at != other_at and members.has(at) == members.has(other_at) {
          every cell in thing.cells { not other.cells.has(cell) }
        }
      }
    }
  }

  List.filled_by(things.size, at => if members.has(at) {
    things[at].turned(pivot, turn)
  } else {
    things[at]
  })
}

// Two things that are turned together still touch.
pub proof fn stay_in_touch(
  a: Thing,
  b: Thing,
  a_after: Thing,
  b_after: Thing,
  pivot: Cell,
  turn: Turn,
) {
  require a_after == a.turned(pivot, turn) and b_after == b.turned(pivot, turn)
  claim if a.touches(b) { a_after.touches(b_after) }
}

pub fn total_pounds(things: [Thing], members: [Int]) -> Int {
  members.sum(member => things[member].pounds())
}
