// The words that the claims about a move are written in. They follow SPEC.md and README.md, and ask
// about one tile at a time. Keep them apart from the code, so that one slip can't change both.
import ./clutter { Hook }
import ./crab { Crab }
import ./grid { Cell, Turn }
import ./market { Market, Move, Refusal }

pub spec fn is_legal(market: Market, move: Move) -> Bool {
  market.crab.cell != market.floor.steps
    and match move {
      :scuttle(distance) => distance != 0
      :twist(_) => is_holding(market)
      :hook(other) => is_in_reach(market, other)
    }
    and (every tile: Cell { not is_in_the_way(market, move, tile) })
    and market.floor.is_covered(market.things, landing(market, move))
}

// A `blocked` lists every tile that's in the way and no other, since the page crosses them out.
pub spec fn is_true_reason(market: Market, move: Move, reason: Refusal) -> Bool {
  match reason {
    :already_out => market.crab.cell == market.floor.steps
    :going_nowhere => move == :scuttle(0)
    :empty_claws => move is not :scuttle(_) and not is_holding(market)
    :out_of_reach => move is :hook(other) and is_holding(market) and not is_in_reach(market, other)
    :blocked(tiles) => not tiles.is_empty()
      and every tile: Cell { tiles.has(tile) == is_in_the_way(market, move, tile) }
    :in_the_open(tile) =>
      tile == landing(market, move) and not market.floor.is_covered(market.things, tile)
  }
}

spec fn is_holding(market: Market) -> Bool {
  any thing in market.things { thing.cells.has(market.crab.ahead()) }
}

// Whether `other` is a second thing, which lies beside the one that's held.
spec fn is_in_reach(market: Market, other: Int) -> Bool {
  market.grip() is some(grip) and Hook.between(grip.held, other).fits(market.things)
}

// Where the crab would be after this move.
spec fn landing(market: Market, move: Move) -> Cell {
  crab = market.crab
  match move {
    :scuttle(distance) => crab.sideways(distance)
    :twist(turn) if market.grip()?.is_heavier == true => crab.cell.turned(crab.ahead(), turn)
    else => crab.cell
  }
}

// Whether the crab passes over a tile in this move, or starts or ends on it.
pub spec fn crab_crosses(market: Market, move: Move, tile: Cell) -> Bool {
  crab = market.crab
  match move {
    :scuttle(distance) => is_in_lane(crab, distance, tile)
    :twist(turn) =>
      market.grip()?.is_heavier == true and is_on_arc(crab.cell, crab.ahead(), turn, tile)
    :hook(_) => false
  }
}

// The same for any part of the load, when that's the side that swings.
pub spec fn load_crosses(market: Market, move: Move, tile: Cell) -> Bool {
  move is :twist(turn)
    and market.grip() is some(grip)
    and not grip.is_heavier
    and any at, thing in market.things {
      grip.members.has(at)
        and any cell in thing.cells { is_on_arc(cell, market.crab.cell, turn, tile) }
    }
}

// The crab is stopped by what's solid. A load is stopped by a counter, the steps, or any thing that
// isn't part of it.
pub spec fn is_in_the_way(market: Market, move: Move, tile: Cell) -> Bool {
  floor = market.floor.value
  (crab_crosses(market, move, tile) and floor.is_solid(market.things, tile))
    or (load_crosses(market, move, tile)
      and (floor.counters.has(tile) or tile == floor.steps or has_bystander(market, tile)))
}

spec fn has_bystander(market: Market, tile: Cell) -> Bool {
  market.grip() is some(grip)
    and any at, thing in market.things { not grip.members.has(at) and thing.cells.has(tile) }
}

// Whether a tile is straight to the crab's side, and no further off than a scuttle of this length.
pub spec fn is_in_lane(crab: Crab, distance: Int, tile: Cell) -> Bool {
  is_level = if crab.facing is :up | :down { tile.y == crab.cell.y } else { tile.x == crab.cell.x }
  is_level and min(distance, 0) <= steps_right(crab, tile) <= max(distance, 0)
}

pub spec fn steps_right(crab: Crab, tile: Cell) -> Int {
  match crab.facing {
    :up => tile.x - crab.cell.x
    :right => tile.y - crab.cell.y
    :down => crab.cell.x - tile.x
    :left => crab.cell.y - tile.y
  }
}

// Whether a disc one tile wide overlaps `tile` as it goes a quarter of the way round `pivot`. The
// tile is where it starts, or else lies in that quarter, at a radius that's within one of the
// disc's.
pub spec fn is_on_arc(start: Cell, pivot: Cell, turn: Turn, tile: Cell) -> Bool {
  opaque

  // The arc includes the tile that it ends on.
  claim if tile.x - pivot.x == turn.sign * (pivot.y - start.y)
      and tile.y - pivot.y == turn.sign * (start.x - pivot.x) {
    result
  }

  (x, y) = (start.x - pivot.x, start.y - pivot.y)
  (end_x, end_y) = if turn == :clockwise { (-y, x) } else { (y, -x) }
  (tile_x, tile_y) = (tile.x - pivot.x, tile.y - pivot.y)
  (arm, reach) = (x * x + y * y, tile_x * tile_x + tile_y * tile_y)
  tile == start
    or (tile_x == end_x and tile_y == end_y)
    or (tile_x * x + tile_y * y >= 0
      and tile_x * end_x + tile_y * end_y >= 0
      and (arm + reach - 1) * (arm + reach - 1) < 4 * arm * reach)
}
