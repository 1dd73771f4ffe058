// The rules of the game. A Market is one position, and `after` is the only way to the next.
import json { Json }
import ./clutter {
  Hook, Thing, are_apart, are_fastened, bundle, cells_of, total_pounds, turn_members,
}
import ./crab { Crab }
import ./floor { Floor }
import ./grid { Cell, Heading, Turn }
import ./rulebook { crab_crosses, is_in_the_way, is_legal, is_on_arc, is_true_reason, load_crosses }
import ./sweep { Sweep }

// A positive distance is toward the crab's own right. `hook` joins the thing in its claws to the
// other, or parts them if they're joined already.
pub type Move = scuttle(distance: Int) | twist(Turn) | hook(other: Int)
pub Move is Json

pub type Refusal =
  | already_out
  | going_nowhere
  | empty_claws
  | out_of_reach
  | blocked(List<Cell>)
  | in_the_open(Cell)

pub type Market {
  pub readonly floor: Frozen<Floor>,
  pub readonly crab: Crab,
  pub readonly things: List<Thing>,
  pub readonly hooks: List<Hook>,
  pub readonly sardines: List<Cell>,
}
  // The crab ends every move under cover.
  claim @floor.is_covered(@things, @crab.cell)
  // Nothing ever ends up inside anything else.
  claim not @floor.is_solid(@things, @crab.cell)
  claim @floor.has_room_for(@things)
  claim are_apart(@things)
  // No twist pulls two hooked things apart.
  claim are_fastened(@things, @hooks)

// This is none if the position breaks one of the claims above.
pub fn Market.set_up(
  take floor: Floor,
  crab: Crab,
  take things: List<Thing>,
  take hooks: List<Hook>,
  take sardines: List<Cell>,
) -> Market? {
  claim if result is some(market) {
    market.floor.value == floor
      and market.crab == crab
      and market.things == things
      and market.hooks == hooks
      and market.sardines == sardines
  }

  if not floor.is_covered(things, crab.cell) or floor.is_solid(things, crab.cell) { return none }
  if not floor.has_room_for(things) or not are_apart(things) { return none }
  if not are_fastened(things, hooks) { return none }
  Market { floor: Frozen.of(floor), crab, things, hooks, sardines }
}

pub fn Market.is_escaped(self) -> Bool { @crab.cell == @floor.steps }

// What the crab has in its claws. `held` is the thing in front of it, and `members` is that thing's
// whole bundle.
pub data Grip { held: Int, members: List<Int>, pounds: Int, is_heavier: Bool }

pub fn Market.grip(self) -> Grip? {
  claim (result is none) == not @things.any(thing => thing.cells.has(@crab.ahead()))
  claim if result is some(grip) {
    @things[grip.held].cells.has(@crab.ahead())
      and grip.members == bundle(@hooks, grip.held)
      and grip.pounds == grip.members.sum(member => @things[member].pounds())
  }

  // The two sides never weigh the same.
  claim if result is some(grip) {
    if grip.is_heavier {
      2 * grip.pounds > @crab.half_pounds()
    } else {
      2 * grip.pounds < @crab.half_pounds()
    }
  }

  ahead = @crab.ahead()
  held = try @things.find_where(thing => thing.cells.has(ahead))
  members = bundle(@hooks, held)
  pounds = total_pounds(@things, members)
  Grip { held, members, pounds, is_heavier: 2 * pounds > @crab.half_pounds() }
}

// The lighter side goes round the heavier.
pub fn Market.sweep(self, grip: Grip, turn: Turn) -> Sweep {
  if grip.is_heavier {
    return Sweep { pivot: @crab.ahead(), turn, cells: [@crab.cell] }
  }

  Sweep { pivot: @crab.cell, turn, cells: cells_of(@things, grip.members) }
}

// The things that the one at `held` could be hooked to, or already is.
pub fn Market.neighbors(self, held: Int) -> List<Int> {
  claim every other: Int { result.has(other) == Hook.between(held, other).fits(@things) }

  var found = List<Int>()
  for other in 0..@things.size {
    invariant every near: Int {
      found.has(near) == (near < other and Hook.between(held, near).fits(@things))
    }

    if Hook.between(held, other).fits(@things) { found.push(other) }
  }

  found
}

// The claims here are all the rules of a move, and rulebook.stet defines their words.
pub fn Market.after(self, move: Move) -> Market fails Refusal {
  claim if succeeds { identical(result.floor.value, @floor.value) }

  // Only a twist turns the crab or moves the clutter.
  claim if succeeds and move is not :twist(_) {
    result.crab.facing == @crab.facing and result.things == @things
  }

  claim if succeeds and move is :twist(turn) {
    @grip() is some(grip)
      and if grip.is_heavier {
        result.things == @things
          and result.crab.cell == @crab.cell.turned(@crab.ahead(), turn)
          and result.crab.facing == @crab.facing.turned(turn)
      } else {
        result.crab == @crab
          and result.things == turn_members(@things, grip.members, @crab.cell, turn)
      }
  }

  claim if succeeds and move is :scuttle(distance) { result.crab.cell == @crab.sideways(distance) }

  // Working a hook changes that one hook, and nothing else does anything to any hook.
  claim if succeeds and move is not :hook(_) { result.hooks == @hooks }
  claim if succeeds and move is :hook(other) {
    result.crab == @crab and @grip() is some(grip) and every hook: Hook {
      result.hooks.has(hook) == (@hooks.has(hook) != (hook == Hook.between(grip.held, other)))
    }
  }

  // The crab eats just the sardines that it crosses, and gains two pounds for each.
  claim if succeeds {
    result.sardines == @sardines.filter(sardine => not crab_crosses(self, move, sardine))
  }

  claim if succeeds {
    result.crab.half_pounds()
      == @crab.half_pounds() + 4 * @sardines.count(sardine => crab_crosses(self, move, sardine))
  }

  // Nothing that moves passes through anything that should stop it, and least of all a counter.
  claim if succeeds {
    every tile: Cell { not is_in_the_way(self, move, tile) }
  }

  claim if succeeds {
    every fixed in @floor.counters {
      not crab_crosses(self, move, fixed) and not load_crosses(self, move, fixed)
    }
  }

  // A move is made whenever the rules allow it, and a refusal has the reason that it gives.
  claim succeeds == is_legal(self, move)
  claim if fails reason { is_true_reason(self, move, reason) }

  if @is_escaped() { fail Refusal.already_out }
  match move {
    :scuttle(distance) => @scuttled(distance)
    :twist(turn) => {
      grip = @grip() else fail Refusal.empty_claws
      if grip.is_heavier { return @with_crab_swung(grip, turn) }
      @refuse_if_load_is_hit(grip, turn)
      @with_bundle_swung(grip, turn)
    }
    :hook(other) => {
      grip = @grip() else fail Refusal.empty_claws
      @with_hook_toggled(Hook.between(grip.held, other))
    }
  }
}

fn Market.scuttled(self, distance: Int) -> Market fails Refusal {
  claim if succeeds { result.crab.cell == @crab.sideways(distance) }
  claim if succeeds {
    result.crab.facing == @crab.facing and result.things == @things
  }

  claim if succeeds {
    every passed in min(distance, 0)..=max(distance, 0) {
      not @floor.is_solid(@things, @crab.sideways(passed))
    }
  }

  if distance == 0 { fail Refusal.going_nowhere }
  end = @crab.sideways(distance)
  lane = @crab.lane(distance)
  blockers = lane.filter(cell => @floor.is_solid(@things, cell))
  if not blockers.is_empty() { fail Refusal.blocked(blockers) }
  if not @floor.is_covered(@things, end) { fail Refusal.in_the_open(end) }
  @with_crab_moved(end, @crab.facing, @sardines.filter(sardine => not lane.has(sardine)))
}

fn Market.with_crab_swung(self, grip: Grip, turn: Turn) -> Market fails Refusal {
  proved require grip.is_heavier
  claim if succeeds { result.crab.cell == @crab.cell.turned(@crab.ahead(), turn) }
  claim if succeeds {
    result.crab.facing == @crab.facing.turned(turn) and result.things == @things
  }

  claim if succeeds {
    result.sardines
      == @sardines.filter(sardine => not is_on_arc(@crab.cell, @crab.ahead(), turn, sardine))
  }

  claim if succeeds {
    every tile: Cell {
      not (@floor.is_solid(@things, tile) and is_on_arc(@crab.cell, @crab.ahead(), turn, tile))
    }
  }

  sweep = @sweep(grip, turn)
  refuse_if_hit(sweep, @floor.solid_cells(@things))
  prove sweep.cells[0] == @crab.cell
  end = @crab.cell.turned(@crab.ahead(), turn)
  if not @floor.is_covered(@things, end) { fail Refusal.in_the_open(end) }
  @with_crab_moved(
    end,
    @crab.facing.turned(turn),
    @sardines.filter(sardine => not sweep.hits(sardine)),
  )
}

// The crab eats every sardine that it passes over.
fn Market.with_crab_moved(self, cell: Cell, facing: Heading, take uneaten: List<Cell>) -> Market {
  proved require @floor.is_covered(@things, cell) and not @floor.is_solid(@things, cell)

  sardines_eaten = @crab.sardines_eaten + @sardines.size - uneaten.size
  Market { ..self, crab: Crab { ..@crab, cell, facing, sardines_eaten }, sardines: uneaten }
}

fn Market.refuse_if_load_is_hit(self, grip: Grip, turn: Turn) fails Refusal {
  proved require @grip() == grip and not grip.is_heavier
  claim if succeeds {
    every tile: Cell { not is_in_the_way(self, :twist(turn), tile) }
  }

  claim if fails reason {
    reason is :blocked(_) and is_true_reason(self, :twist(turn), reason)
  }

  sweep = @sweep(grip, turn)
  obstacles = @floor.cells_around(@things, grip.members)
  prove every tile: Cell {
    load_crosses(self, :twist(turn), tile)
      == any cell in sweep.cells { is_on_arc(cell, sweep.pivot, sweep.turn, tile) }
  }

  prove every tile: Cell {
    is_in_the_way(self, :twist(turn), tile)
      == (obstacles.has(tile) and load_crosses(self, :twist(turn), tile))
  }

  refuse_if_hit(sweep, obstacles)
}

// The crab is at the pivot, so a tray that it's under goes on covering it.
fn Market.with_bundle_swung(self, grip: Grip, turn: Turn) -> Market {
  proved require @grip() == grip and not grip.is_heavier
  proved require every tile: Cell { not is_in_the_way(self, :twist(turn), tile) }
  claim result.crab == @crab and result.hooks == @hooks and result.sardines == @sardines
  claim identical(result.floor.value, @floor.value)
  claim result.things == turn_members(@things, grip.members, @crab.cell, turn)

  things = turn_members(@things, grip.members, @crab.cell, turn)

  // The load lands on tiles that it sweeps, and those are clear.
  prove every at, thing in @things {
    if grip.members.has(at) {
      every i, cell in thing.cells {
        is_on_arc(cell, @crab.cell, turn, things[at].cells[i])
          and load_crosses(self, :twist(turn), things[at].cells[i])
          and not is_in_the_way(self, :twist(turn), things[at].cells[i])
      }
    }
  }

  // So it shares none with a thing that stayed put.
  prove every at, thing in things {
    every other_at, other in things {
      if grip.members.has(at) and not grip.members.has(other_at) {
        every cell in thing.cells { not other.cells.has(cell) }
      }
    }
  }

  prove every hook in @hooks { hook.fits(things) } by {
    if grip.members.has(hook.low) {
      clutter.stay_in_touch(
        @things[hook.low],
        @things[hook.high],
        things[hook.low],
        things[hook.high],
        @crab.cell,
        turn,
      )
    }
  }

  Market { ..self, things }
}

fn Market.with_hook_toggled(self, hook: Hook) -> Market fails Refusal {
  claim if succeeds { result.crab == @crab and result.things == @things }
  claim if succeeds {
    every other: Hook {
      result.hooks.has(other) == (@hooks.has(other) != (other == hook))
    }
  }

  if not hook.fits(@things) { fail Refusal.out_of_reach }
  hooks = if @hooks.has(hook) { @hooks.filter(other => other != hook) } else { @hooks + [hook] }
  Market { ..self, hooks }
}

fn refuse_if_hit(sweep: Sweep, obstacles: [Cell]) fails Refusal {
  claim succeeds == every obstacle in obstacles {
    every cell in sweep.cells { not is_on_arc(cell, sweep.pivot, sweep.turn, obstacle) }
  }

  claim if fails reason {
    reason is :blocked(tiles) and not tiles.is_empty() and every tile: Cell {
      tiles.has(tile)
        == (obstacles.has(tile)
          and any cell in sweep.cells { is_on_arc(cell, sweep.pivot, sweep.turn, tile) })
    }
  }

  hit = obstacles.filter(cell => sweep.hits(cell))
  if not hit.is_empty() { fail Refusal.blocked(hit) }
}
