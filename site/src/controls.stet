// Works out which move a key means.
import ./rules/grid { Heading }
import ./rules/market { Market, Move }

// The two ways that the crab can scuttle, in the order that they're read.
pub fn sideways_headings(market: Market) -> List<Heading> {
  if market.crab.facing is :up | :down { [:left, :right] } else { [:up, :down] }
}

// A scuttle to the nearest cover that way, or none if that way isn't sideways. Where there's no
// cover, it's a move that the rules will refuse, so that they can say why.
pub fn scuttle_toward(market: Market, heading: Heading) -> Move? {
  if not sideways_headings(market).has(heading) { return none }
  sign = if heading == market.crab.facing.turned(:clockwise) { 1 } else { -1 }
  for count in 1..max(market.floor.width, market.floor.height) {
    cell = market.crab.cell.step(heading, distance: count)
    if market.floor.is_solid(market.things, cell) { return Move.scuttle(sign * max(count - 1, 1)) }
    if market.floor.is_covered(market.things, cell) { return Move.scuttle(sign * count) }
  }

  Move.scuttle(sign)
}

// The hooks that the crab can work from here, in the order of their number keys.
pub fn hook_moves(market: Market) -> List<Move> {
  grip = market.grip() else return []
  market.neighbors(grip.held).map(other => Move.hook(other))
}
