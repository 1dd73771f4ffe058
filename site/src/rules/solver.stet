// Finds the escape with the best score, by trying every position in order of the moves that it
// costs. It only ever moves by `Market.after`, so it can't suggest anything that the rules refuse.
import ./attempt { Attempt }
import ./clutter { Hook, Thing }
import ./crab { Crab }
import ./grid { Cell, Turn }
import ./market { Market, Move }
import ./rulebook { is_legal }

// The moves that are worth offering, of which the rules may still refuse some.
pub fn candidate_moves(market: Market) -> List<Move> {
  // A move that's missing here would have no handle, and could make a par too high.
  claim every move: Move {
    if is_legal(market, move) and is_no_longer_than_the_market(market, move) { result.has(move) }
  }

  reach = max(market.floor.width, market.floor.height)
  var moves = List<Move>()
  for distance in -reach..=reach {
    invariant every tried in -reach..distance {
      if is_legal(market, :scuttle(tried)) { moves.has(:scuttle(tried)) }
    }

    if market.floor.is_covered(market.things, market.crab.sideways(distance)) and distance != 0 {
      moves.push(:scuttle(distance))
    }
  }

  grip = market.grip() else return moves
  twists = Turn.all.map(turn => Move.twist(turn))
  hooks = market.neighbors(grip.held).map(other => Move.hook(other))
  prove twists[0] == :twist(:counterclockwise) and twists[1] == :twist(:clockwise)
  prove every other: Int {
    if is_legal(market, :hook(other)) { hooks.has(:hook(other)) }
  }

  moves + twists + hooks
}

spec fn is_no_longer_than_the_market(market: Market, move: Move) -> Bool {
  if move is :scuttle(distance) {
    max(distance, -distance) <= max(market.floor.width, market.floor.height)
  } else {
    true
  }
}

pub type Answer = escape(List<Move>) | trapped | too_tangled

const most_positions = 50_000

// This many positions take a few milliseconds, so the page stays smooth while it thinks.
pub const positions_per_slice = 60

// A search is done in slices, so that the page can go on drawing meanwhile. `waiting` has the cost
// and the place of each visit that's still to be looked at.
pub type Search {
  visits: List<Visit> = [],
  lowest_cost: Map<Position, Int> = Map(),
  waiting: Heap<(Int, Int)> = Heap(),
}

// `came_from` has the place of the visit before this one, and the move that led here.
type Visit { market: Market, came_from: (Int, Move)? }

// All that can differ between two positions in one market.
type Position { crab: Crab, things: List<Thing>, hooks: List<Hook>, sardines: List<Cell> }

fn position_of(market: Market) -> Position {
  hooks = market.hooks.sorted_by(hook => (hook.low, hook.high))
  Position { crab: market.crab, things: market.things, hooks, sardines: market.sardines }
}

// It starts from an attempt and not a position, since a first scuttle may be joined to those that
// were just made, and so be free or win a move back. Every later move costs one.
pub fn Search.new(attempt: Attempt) -> Search {
  var search = Search {}
  search.offer(attempt.market, attempt.moves().size, none)
  for move in candidate_moves(attempt.market) {
    var next = copy attempt
    next.play(move) catch _ { continue }
    search.offer(next.market, next.moves().size, (0, move))
  }

  search
}

// Looks at up to `count` more positions, and returns none if that doesn't settle it.
pub fn Search.advance(edit self, count: Int, limit: Int = most_positions) -> Answer? {
  for _ in 0..count {
    // A position may be waiting twice, so at least this many different ones have been looked at.
    looked_at = @lowest_cost.size - @waiting.size
    (cost, at) = @waiting.pop(is_sooner) else return Answer.trapped
    from = copy @visits[at].market
    if from.is_escaped() { return Answer.escape(@route_to(at)) }
    if looked_at >= limit { return Answer.too_tangled }
    for move in candidate_moves(from) {
      market = from.after(move) catch _ { continue }
      @offer(market, cost + 1, (at, move))
    }
  }

  none
}

// A tie goes to the earlier visit, so hints never send the crab to and fro by free scuttles.
fn is_sooner(a: (Int, Int), b: (Int, Int)) -> Bool { a < b }

fn Search.offer(edit self, take market: Market, cost: Int, came_from: (Int, Move)?) {
  position = position_of(market)
  if @lowest_cost.get(position) is some(lowest) and lowest <= cost { return }
  @lowest_cost[position] = cost
  @waiting.push((cost, @visits.size), is_sooner)
  @visits.push(Visit { market, came_from })
}

fn Search.route_to(self, end: Int) -> List<Move> {
  var moves = List<Move>(), at = end
  while @visits[at].came_from is some((earlier, move)) {
    moves.push(move)
    at = earlier
  }

  moves.reversed()
}
