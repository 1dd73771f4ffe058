// Works out which move a key or a press on the market means.
import ./camera { Point, center_of }
import ./rules/clutter { Hook, Thing }
import ./rules/grid { Heading, Turn }
import ./rules/market { Market, Move }
import ./rules/solver

// The two ways that the crab can scuttle, in the order that they're read.
pub fn sideways_headings(market: Market) -> List<Heading> {
  if market.crab.facing is :up | :down { [:left, :right] } else { [:up, :down] }
}

// A scuttle to the nearest cover that way, or none if that way isn't sideways. Where there's no
// cover, it's a move that the rules will refuse, so that they can say why.
pub fn scuttle_toward(market: Market, heading: Heading) -> Move? {
  if not sideways_headings(market).has(heading) { return none }
  sign = if heading == market.crab.facing.turned(:clockwise) { 1 } else { -1 }
  for count in 1..max(market.floor.width, market.floor.height) {
    cell = market.crab.cell.step(heading, distance: count)
    if market.floor.is_solid(market.things, cell) { return Move.scuttle(sign * max(count - 1, 1)) }
    if market.floor.is_covered(market.things, cell) { return Move.scuttle(sign * count) }
  }

  Move.scuttle(sign)
}

// The hooks that the crab can work from here, in the order of their number keys.
pub fn hook_moves(market: Market) -> List<Move> {
  grip = market.grip() else return []
  market.neighbors(grip.held).map(other => Move.hook(other))
}

// A button that's drawn on the market itself.
pub data Handle { move: Move, at: Point, radius: F64, is_allowed: Bool }

// Every stop that the crab can reach has a handle. So do both twists, even if they'd be refused,
// so that the player can find out why.
pub fn handles(market: Market) -> List<Handle> {
  if market.is_escaped() { return [] }
  solver.candidate_moves(market)
    .map(move => handle_for(market, move))
    .filter(handle => handle.is_allowed or handle.move is :twist(_))
}

fn handle_for(market: Market, move: Move) -> Handle {
  (at, radius) = match move {
    :scuttle(distance) => (center_of(market.crab.sideways(distance)), 0.17)
    :twist(turn) => (twist_spot(market, turn), 0.26)
    :hook(other) => (hook_spot(market, other), 0.18)
  }

  is_allowed = {
    _ = market.after(move)
    true
  } catch _ {
    false
  }

  Handle { move, at, radius, is_allowed }
}

// It's the tile that the crab would land on, or else the one that its load would swing through.
// Either is diagonally ahead, and so never in the way of a scuttle's handle.
fn twist_spot(market: Market, turn: Turn) -> Point {
  crab = market.crab
  if market.grip()?.is_heavier == true { return center_of(crab.cell.turned(crab.ahead(), turn)) }
  center_of(crab.ahead().step(crab.facing.turned(turn)))
}

// It's on the hook, unless that's right under the crab's nose. Then it moves on to the tile ahead.
fn hook_spot(market: Market, other: Int) -> Point {
  grip = market.grip() else panic("only what's held can be hooked")
  (from, to) = hook_ends(market.things, Hook.between(grip.held, other))
  (crab, ahead) = (center_of(market.crab.cell), center_of(market.crab.ahead()))
  is_at_face = (from, to) == (crab, ahead) or (from, to) == (ahead, crab)
  if is_at_face { ahead } else { (from + to) / 2.0 }
}

// The centers of the two tiles that a hook runs between.
pub fn hook_ends(things: [Thing], hook: Hook) -> (Point, Point) {
  (from, to) = things[hook.low].contact(things[hook.high]) else panic("hooked things always touch")
  (center_of(from), center_of(to))
}

// A press can miss a handle by this much of a tile, which a finger needs.
const slack = 0.2

// The move of the nearest handle, or else a scuttle to that tile if it's to the crab's side.
pub fn move_at(market: Market, point: Point) -> Move? {
  nearest = handles(market)
    .filter(handle => handle.at.distance_to(point) <= handle.radius + slack)
    .sorted_by(handle => handle.at.distance_to(point) - handle.radius)
  if nearest.first() is some(handle) { return handle.move }

  distance = market.crab.distance_along(point.cell())
  is_sideways = distance != 0 and market.crab.sideways(distance) == point.cell()
  if is_sideways and is_inside(market, point) { Move.scuttle(distance) } else { none }
}

pub fn is_inside(market: Market, point: Point) -> Bool {
  cell = point.cell()
  0 <= cell.x < market.floor.width and 0 <= cell.y < market.floor.height
}
