// One go at a level: where the crab is now, and the moves that it's charged for.
import ./market { Market, Move, Refusal }

pub type Attempt { pub readonly market: Market, trail: List<Step> = [] }

type Step { from: Market, move: Move }

pub fn Attempt.new(take start: Market) -> Attempt { Attempt { market: start } }

pub fn Attempt.moves(self) -> List<Move> { @trail.map(step => step.move) }

pub fn Attempt.play(edit self, move: Move) fails Refusal {
  claim if fails { identical(self, old self) }

  next = @market.after(move)
  if @trail.last() is some(last) and as_one_dash(last, move, next) is some(distance) {
    from = copy last.from
    @trail.pop()
    if distance != 0 { @trail.push(Step { from, move: :scuttle(distance) }) }
  } else {
    @trail.push(Step { from: @market, move })
  }

  @market = next
}

// The arrow keys stop at every patch of shade, and shouldn't cost more than one click on the last.
// So two scuttles count as one, if a single scuttle would have had just the same effect.
fn as_one_dash(last: Step, move: Move, end: Market) -> Int? {
  (:scuttle(first), :scuttle(second)) = (last.move, move) else return none
  distance = first + second
  direct = if distance == 0 {
    last.from
  } else {
    last.from.after(:scuttle(distance)) catch _ { return none }
  }

  if direct == end { distance } else { none }
}

pub type Pearls = Int where 1 <= it <= 3

// Par earns three pearls, and half as many moves again earns two.
pub fn pearls_for(moves: Int, par: Int) -> Pearls {
  if moves <= par { 3 } else if moves <= par + par.ceil_div(2) { 2 } else { 1 }
}
