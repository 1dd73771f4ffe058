// One go at a level: where the crab is now, and the moves that it's charged for.
import ./market { Market, Move, Refusal }

pub type Attempt { pub readonly market: Market, trail: List<Step> = [] }

type Step { from: Market, move: Move }

pub fn Attempt.new(take start: Market) -> Attempt { Attempt { market: start } }

pub fn Attempt.moves(self) -> List<Move> { @trail.map(step => step.move) }

pub fn Attempt.play(edit self, move: Move) fails Refusal {
  claim if fails { identical(self, old self) }

  next = @market.after(move)
  @trail.push(Step { from: @market, move })
  join_scuttles(edit @trail, next)
  @market = next
}

// The arrow keys stop at every patch of shade, and shouldn't cost more than one click on the last.
// So the scuttles that end the trail count as one, from as far back as a single scuttle would have
// led to just the same `end`, and as none if they changed nothing.
fn join_scuttles(edit trail: List<Step>, end: Market) {
  other_move = trail.find_last_where(step => step.move is not :scuttle(_)) else -1
  for at in other_move + 1..trail.size {
    from = copy trail[at].from
    if from == end { return trail.truncate(at) }
    if dash_between(from, end) is some(move) {
      trail.truncate(at)
      return trail.push(Step { from, move })
    }
  }
}

fn dash_between(from: Market, end: Market) -> Move? {
  move = Move.scuttle(from.crab.distance_along(end.crab.cell))
  direct = from.after(move) catch _ { return none }
  if direct == end { move } else { none }
}

pub type Pearls = Int where 1 <= it <= 3

// Par earns three pearls, and half as many moves again earns two.
pub fn pearls_for(moves: Int, par: Int) -> Pearls {
  if moves <= par { 3 } else if moves <= par + par.ceil_div(2) { 2 } else { 1 }
}
