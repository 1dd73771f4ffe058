import ./chart
import ./levels

// The page searches in slices, but a test can wait for the whole answer.
pub fn solve(start: Market) -> Answer { finish(Attempt(start)) }

pub fn best_route(start: Market) -> List<Move> {
  :escape(route) = solve(start) else panic("the market has no way out")
  route
}

fn finish(attempt: Attempt) -> Answer {
  var search = Search(attempt)
  loop {
    if search.advance(1000) is some(answer) { return answer }
  }
}

const corner = """
  # # # # # # #
  # . . . B : #
  # ^ : . : . #
  # # # # # = #
  """

const way_out: List<Move> = [:scuttle(3), :twist(:counterclockwise), :scuttle(-2)]

test "the shortest way out skips the stops on the way" {
  expect solve(chart.read(corner)) == :escape(way_out)
}

test "a crab with nothing to turn it is trapped" {
  expect solve(chart.read(corner.replace("B", "#"))) == :trapped
}

test "a search that's done a position at a time gives the same answer" {
  var search = Search(Attempt(chart.read(corner)))
  expect search.advance(1) is none
  loop {
    answer = search.advance(1) else continue
    expect answer == :escape(way_out)
    break
  }
}

// The route that a hint comes from, or none if there's no way out.
fn advice(attempt: Attempt) -> List<Move>? {
  if finish(attempt) is :escape(route) { route } else { none }
}

// The score of a player who does as the hints say. Only a scuttle can change what the moves before
// it cost, so the player asks again after each of those, until some other move comes first.
fn score_by_hints(take attempt: Attempt) -> Int? {
  for _ in 0..10 {
    route = try advice(attempt)
    if route.first() is some(:scuttle(_)) {
      attempt.play(route[0])
      continue
    }

    for move in route { attempt.play(move) }
    expect attempt.market.is_escaped()
    return attempt.moves().size
  }

  panic("the hints go back and forth")
}

fn next_attempts(attempt: Attempt) -> List<Attempt> {
  var found = List<Attempt>()
  for move in candidate_moves(attempt.market) {
    var next = copy attempt
    next.play(move) catch _ { continue }
    found.push(next)
  }

  found
}

test "the hints still lead to par after any harmless scuttle off a best route" {
  set_time_limit(120s)
  level = levels.all[each(0..levels.all.size)]
  var attempt = Attempt(level.start())
  for move in advice(attempt) else panic("the level has no way out") {
    for aside in candidate_moves(attempt.market).filter(other => other is :scuttle(_)) {
      var strayed = copy attempt
      strayed.play(aside) catch _ { continue }
      if strayed.market.sardines == attempt.market.sardines {
        expect score_by_hints(strayed) == level.par
      }
    }

    attempt.play(move)
  }
}

// The bucket is a pivot once its tray is hooked to the crate, which can be done from three places.
// The sardines make some scuttles one-way.
const larder = """
  # # # # # # # # # # #
  # . . . . . . . . . #
  # . . c T T p : B . #
  # : % : ^ : : % : : #
  # . . . . . . . . . #
  # # # # # # # = # # #
  """

// Checks the hints here and for `depth` more moves, and returns the score that they give from here.
fn checked_score(attempt: Attempt, depth: Int) -> Int? {
  score = score_by_hints(attempt)
  if depth < 0 { return score }
  for next in next_attempts(attempt) {
    other = checked_score(next, depth - 1) else continue
    expect score is some(hinted) and hinted <= other
  }

  score
}

test "whatever has been played, no other move does better than the hint" {
  set_time_limit(480s)
  expect checked_score(Attempt(chart.read(larder, hooks: "Tp")), 3) == 4
}

fn answer_within(start: Market, limit: Int) -> Answer? {
  var search = Search(Attempt(start))
  search.advance(Int.max_value(), limit: limit)
}

test "a search only gives up once it has looked at as many positions as its limit" {
  // This crab can stop in three places, and do nothing else.
  start = chart.read(corner.replace("B", "#"))
  expect answer_within(start, 3) == :trapped
  expect answer_within(start, 2) == :too_tangled
}

expect most_positions == 50_000
