// One go at a level: where the crab is now, and the moves that it's charged for.
import ./market { Market, Move, Refusal }

pub type Attempt { pub readonly market: Market, trail: List<Step> = [] }
  // The charged moves are legal, and lead to where the crab is, so none is left off the score.
  claim is_route(@trail, @market)
  // No scuttles in a row are charged where one, or none, would have done the same.
  claim is_fully_joined(@trail, @market)

type Step { from: Market, move: Move }

pub fn Attempt.new(take start: Market) -> Attempt {
  claim result.market == start and result.trail.is_empty()

  Attempt { market: start }
}

pub spec fn Attempt.start(self) -> Market { position_after(@trail, @market, 0) }

pub fn Attempt.moves(self) -> List<Move> {
  claim result.size == @trail.size and every at, step in @trail { result[at] == step.move }

  @trail.map(step => step.move)
}

pub fn Attempt.play(edit self, move: Move) fails Refusal {
  spec before = old self
  claim if before.market.after(move) fails reason { fails reason }
  claim if before.market.after(move) returns next { succeeds and @market == next }
  claim if fails { identical(self, old self) }

  // The route still begins where the attempt did.
  claim @start() == before.start()

  // A twist or a hook costs one move. A scuttle costs one at most, and only ever takes the place of
  // the scuttles just before it.
  claim if succeeds and move is not :scuttle(_) {
    @trail == before.trail + [Step { from: before.market, move }]
  }

  claim @trail.size <= before.trail.size + 1
  claim every at, step in before.trail {
    are_scuttles(before.trail, at, before.trail.size) or (at < @trail.size and @trail[at] == step)
  }

  // Nothing is joined where there's nothing to join.
  claim if succeeds
      and is_fully_joined(before.trail + [Step { from: before.market, move }], @market) {
    @trail == before.trail + [Step { from: before.market, move }]
  }

  next = @market.after(move)
  @trail.push(Step { from: @market, move })
  join_scuttles(edit @trail, next)
  @market = next
}

// Takes back the last move that's charged for, and returns it.
pub fn Attempt.take_back(edit self) -> Move? {
  spec before = old self
  claim (result is none) == before.trail.is_empty()
  claim if result is some(move) {
    before.trail == @trail + [Step { from: @market, move }]
  } else {
    identical(self, before)
  }

  step = try @trail.pop()
  @market = step.from
  step.move
}

pub fn replay(start: Market, moves: [Move]) -> Attempt fails Refusal {
  claim if succeeds { result.start() == start }

  // An attempt's own moves give that very attempt, so play goes on as if it had never stopped.
  claim every left: Attempt {
    if left.start() == start and left.moves() == moves { succeeds and result == left }
  }

  var attempt = Attempt(start)
  for at, move in moves {
    invariant attempt.start() == start
    invariant every left: Attempt {
      if left.start() == start and left.moves() == moves {
        attempt.trail == left.trail[..at]
          and attempt.market == position_after(left.trail, left.market, at)
      }
    }

    attempt.play(move)
  }

  attempt
}

// The arrow keys stop at every patch of shade, and shouldn't cost more than one click on the last.
// So the scuttles that end the trail count as one, from as far back as a single scuttle would have
// led to just the same `end`, and as none if they changed nothing.
fn join_scuttles(edit trail: List<Step>, end: Market) {
  // The trail only changes if its last scuttles can be replaced by none, or by a different one.
  spec before = old trail
  claim trail == before or any at, step in before {
    are_scuttles(before, at, before.size - 1)
      and (step.from == end
        or (is_one_dash_apart(step.from, end)
          and (at < before.size - 1
            or step.move != :scuttle(step.from.crab.distance_along(end.crab.cell)))))
  }

  other_move = trail.find_last_where(step => step.move is not :scuttle(_)) else -1
  for at in other_move + 1..trail.size {
    invariant every tried in other_move + 1..at {
      trail[tried].from != end and not is_one_dash_apart(trail[tried].from, end)
    }

    prove are_scuttles(trail, at, trail.size - 1)
    from = copy trail[at].from
    if from == end { return trail.truncate(at) }
    if dash_between(from, end) is some(move) {
      trail.truncate(at)
      return trail.push(Step { from, move })
    }
  }
}

fn dash_between(from: Market, end: Market) -> Move? {
  claim (result is not none) == is_one_dash_apart(from, end)
  claim if result is some(move) { move is :scuttle(_) and leads_to(from, move, end) }

  move = Move.scuttle(from.crab.distance_along(end.crab.cell))
  direct = from.after(move) catch _ { return none }
  if direct == end { move } else { none }
}

// The position after `count` steps of a trail that finishes at `end`.
spec fn position_after(trail: [Step], end: Market, count: Int) -> Market {
  if 0 <= count < trail.size { trail[count].from } else { end }
}

spec fn leads_to(from: Market, move: Move, end: Market) -> Bool {
  from.after(move) returns next and next == end
}

spec fn is_route(trail: [Step], end: Market) -> Bool {
  every at, step in trail {
    leads_to(step.from, step.move, position_after(trail, end, at + 1))
  }
}

spec fn are_scuttles(trail: [Step], first: Int, last: Int) -> Bool {
  every at, step in trail {
    if first <= at <= last { step.move is :scuttle(_) }
  }
}

spec fn is_one_dash_apart(from: Market, end: Market) -> Bool {
  leads_to(from, :scuttle(from.crab.distance_along(end.crab.cell)), end)
}

// That's the only distance that needs trying.
pub proof fn only_one_dash_leads_there(from: Market, distance: Int) {
  claim if from.after(:scuttle(distance)) returns end {
    distance == from.crab.distance_along(end.crab.cell)
  }
}

spec fn is_fully_joined(trail: [Step], end: Market) -> Bool {
  every first, step in trail {
    every last in first..trail.size {
      if are_scuttles(trail, first, last) {
        step.from != position_after(trail, end, last + 1)
          and (first == last
            or not is_one_dash_apart(step.from, position_after(trail, end, last + 1)))
      }
    }
  }
}

pub type Pearls = Int where 1 <= it <= 3

// Par earns three pearls, and half as many moves again, rounded up, earns two.
pub fn pearls_for(moves: Int, par: Int) -> Pearls {
  claim (result == 3) == (moves <= par)
  claim if par >= 0 { (result >= 2) == (2 * moves <= 3 * par + 1) }

  if moves <= par { 3 } else if moves <= par + par.ceil_div(2) { 2 } else { 1 }
}
