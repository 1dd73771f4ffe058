import ./chart
import ./levels
import ./solver

fn played(row: Str, distances: [Int]) -> List<Move> {
  var attempt = Attempt(chart.read(row))
  for distance in distances { attempt.play(:scuttle(distance)) }
  attempt.moves()
}

test "scuttles in a row are charged as one dash, and as none if they come back" {
  expect played("^ : . : # =", [1, 2]) == [:scuttle(3)]
  expect played("^ : . : # =", [3, -2]) == [:scuttle(1)]
  expect played("^ : . : # =", [3, -2, -1]) == []
}

test "a trip to fetch a sardine is charged both ways" {
  expect played("^ : % : # =", [3, -2]) == [:scuttle(3), :scuttle(-2)]
  expect played("^ : % : # =", [3, -3]) == [:scuttle(3), :scuttle(-3)]
}

test "the moves that are charged for lead to where the crab is" (number: u8, picks: List<u8>) {
  start = levels.all[Int(number) % levels.all.size].start()
  var attempt = Attempt(start)
  for pick in picks {
    moves = solver.candidate_moves(attempt.market)
    if moves.is_empty() { break }
    attempt.play(moves[Int(pick) % moves.size]) catch _ { continue }
  }

  var replay = start
  for move in attempt.moves() { replay = replay.after(move) }
  expect replay == attempt.market
}

expect [7, 8, 11, 12].map(moves => pearls_for(moves, 7)) == [3, 2, 2, 1]
