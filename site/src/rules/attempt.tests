import ./chart
import ./levels
import ./solver

fn played(row: Str, distances: [Int]) -> List<Move> {
  var attempt = Attempt(chart.read(row))
  for distance in distances { attempt.play(:scuttle(distance)) }
  attempt.moves()
}

test "scuttles in a row are charged as one dash, and as none if they come back" {
  expect played("^ : . : # =", [1, 2]) == [:scuttle(3)]
  expect played("^ : . : # =", [3, -2]) == [:scuttle(1)]
  expect played("^ : . : # =", [3, -2, -1]) == []
}

test "a trip to fetch a sardine is charged both ways" {
  expect played("^ : % : # =", [3, -2]) == [:scuttle(3), :scuttle(-2)]
  expect played("^ : % : # =", [3, -3]) == [:scuttle(3), :scuttle(-3)]
}

test "a step back before a longer dash isn't charged, since one dash does it all" {
  expect played("^ : % : : # =", [3, -2, 3]) == [:scuttle(4)]
  expect played("^ : % : % : # =", [3, -3, 5]) == [:scuttle(5)]
}

// README.md's rule, done slowly: the cheapest way to cut the moves that were made into stretches. A
// stretch of scuttles costs one if any one scuttle does the same, and none if it changes nothing.
fn fair_count(start: Market, made: [Move]) -> Int {
  var positions: List<Market> = [start], counts: List<Int> = [0]
  for last, move in made {
    end = positions[last].after(move)
    var fewest = counts[last] + 1
    for first in reverse 0..=last {
      if made[first] is not :scuttle(_) { break }
      if positions[first] == end { fewest = min(fewest, counts[first]) }
      for distance in -9..=9 {
        direct = positions[first].after(:scuttle(distance)) catch _ { continue }
        if direct == end { fewest = min(fewest, counts[first] + 1) }
      }
    }

    positions.push(end)
    counts.push(fewest)
  }

  counts[made.size]
}

// Tries every way of going on from `attempt` by up to `depth` more scuttles.
fn compare_counts(start: Market, attempt: Attempt, made: List<Move>, depth: Int) {
  expect attempt.moves().size == fair_count(start, made)
  if depth == 0 { return }
  for distance in -9..=9 {
    var longer = copy attempt
    longer.play(:scuttle(distance)) catch _ { continue }
    compare_counts(start, longer, made + [Move.scuttle(distance)], depth - 1)
  }
}

test "every run of up to five scuttles among sardines is charged as the rule says" {
  set_time_limit(120s)
  start = chart.read(each("^ : % : % : : # =", ": % : % ^ % : : # ="))
  compare_counts(start, Attempt(start), [], 5)
}

// Plays one of the offered moves for each pick, and also returns those that weren't refused.
fn ramble(start: Market, picks: [u8]) -> (Attempt, List<Move>) {
  var attempt = Attempt(start), made = List<Move>()
  for pick in picks {
    moves = solver.candidate_moves(attempt.market)
    if moves.is_empty() { break }
    move = moves[Int(pick) % moves.size]
    attempt.play(move) catch _ { continue }
    made.push(move)
  }

  (attempt, made)
}

test "the moves that are charged for lead to where the crab is" (number: u8, picks: List<u8>) {
  start = levels.all[Int(number) % levels.all.size].start()
  (attempt, _) = ramble(start, picks)
  var replay = start
  for move in attempt.moves() { replay = replay.after(move) }
  expect replay == attempt.market
}

// fair_count tries every stretch, so it can't be given thousands of moves.
type FewPicks = List<u8> where it.size <= 40

test "a ramble through any level is charged as the rule says" (number: u8, picks: FewPicks) {
  start = levels.all[Int(number) % levels.all.size].start()
  (attempt, made) = ramble(start, picks)
  expect attempt.moves().size == fair_count(start, made)
}

expect [7, 8, 11, 12].map(moves => pearls_for(moves, 7)) == [3, 2, 2, 1]
