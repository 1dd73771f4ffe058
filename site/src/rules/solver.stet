// Finds a shortest escape by trying every position in order of its distance from the start. It
// only ever moves by `Market.after`, so it can't suggest anything that the rules refuse.
import ./clutter { Hook, Thing }
import ./crab { Crab }
import ./grid { Cell, Turn }
import ./market { Market, Move }
import ./rulebook { is_legal }

// The moves that are worth offering, of which the rules may still refuse some.
pub fn candidate_moves(market: Market) -> List<Move> {
  // A move that's missing here would have no handle, and could make a par too high.
  claim every move: Move {
    if is_legal(market, move) and is_no_longer_than_the_market(market, move) { result.has(move) }
  }

  reach = max(market.floor.width, market.floor.height)
  var moves = List<Move>()
  for distance in -reach..=reach {
    invariant every tried in -reach..distance {
      if is_legal(market, :scuttle(tried)) { moves.has(:scuttle(tried)) }
    }

    if market.floor.is_covered(market.things, market.crab.sideways(distance)) and distance != 0 {
      moves.push(:scuttle(distance))
    }
  }

  grip = market.grip() else return moves
  twists = Turn.all.map(turn => Move.twist(turn))
  hooks = market.neighbors(grip.held).map(other => Move.hook(other))
  prove twists[0] == :twist(:counterclockwise) and twists[1] == :twist(:clockwise)
  prove every other: Int {
    if is_legal(market, :hook(other)) { hooks.has(:hook(other)) }
  }

  moves + twists + hooks
}

spec fn is_no_longer_than_the_market(market: Market, move: Move) -> Bool {
  if move is :scuttle(distance) {
    max(distance, -distance) <= max(market.floor.width, market.floor.height)
  } else {
    true
  }
}

pub type Answer = escape(List<Move>) | trapped

// A search is done in slices, so that the page can go on drawing meanwhile.
pub type Search { visits: List<Visit>, seen: Set<Position>, next: Int = 0 }

// `came_from` has the place of the visit before this one, and the move that led here.
type Visit { market: Market, came_from: (Int, Move)? }

// All that can differ between two positions in one market.
type Position { crab: Crab, things: List<Thing>, hooks: List<Hook>, sardines: List<Cell> }

fn position_of(market: Market) -> Position {
  hooks = market.hooks.sorted_by(hook => (hook.low, hook.high))
  Position { crab: market.crab, things: market.things, hooks, sardines: market.sardines }
}

pub fn Search.new(start: Market) -> Search {
  Search { visits: [Visit { market: start, came_from: none }], seen: Set.of([position_of(start)]) }
}

// Looks at up to `count` more positions, and returns none if that doesn't settle it.
pub fn Search.advance(edit self, count: Int) -> Answer? {
  for _ in 0..count {
    if @next == @visits.size { return Answer.trapped }
    if @visits[@next].market.is_escaped() { return Answer.escape(@route_to(@next)) }
    @expand(@next)
    @next += 1
  }

  none
}

fn Search.expand(edit self, at: Int) {
  from = copy @visits[at].market
  for move in candidate_moves(from) {
    market = from.after(move) catch _ { continue }
    position = position_of(market)
    if @seen.has(position) { continue }
    @seen.add(position)
    @visits.push(Visit { market, came_from: (at, move) })
  }
}

fn Search.route_to(self, end: Int) -> List<Move> {
  var moves = List<Move>(), at = end
  while @visits[at].came_from is some((earlier, move)) {
    moves.push(move)
    at = earlier
  }

  moves.reversed()
}

pub fn solve(start: Market) -> Answer {
  var search = Search(start)
  loop {
    if search.advance(1000) is some(answer) { return answer }
  }
}
