import ./levels

const two_crates = levels.all[5]

test "a game is kept in this form, which later versions have to go on reading" {
  text = `{"moves":[{"scuttle":3},{"hook":0},{"twist":"counterclockwise"}]}`
  game = restore(two_crates.start(), text)
  expect game.moves() == [:scuttle(3), :hook(0), :twist(:counterclockwise)]
  expect text_of(game) == text
}

test "text that isn't a list of moves is unreadable" {
  text = each("", "null", "[]", `{}`, `{"moves":[{"scuttle":3}`, `{"moves":[{"fly":3}]}`)
  expect restore(two_crates.start(), text) fails :unreadable
}

test "one move that the rules refuse spoils the game, however large its number" {
  number = each(1, 9, -9, 5_000_000_000, Int.max_value(), Int.min_value())
  move = each(Move.scuttle(number), Move.hook(number))
  text = json.encode(KeptGame { moves: [:scuttle(3), move] })
  expect restore(two_crates.start(), text) fails :against_the_rules
}

test "moves that were written by hand are counted as the page would count them" {
  game = restore(two_crates.start(), `{"moves":[{"scuttle":1},{"scuttle":2}],"count":0}`)
  expect game.moves() == [:scuttle(3)]
}

test "a game that's written up to the steps opens at its start" {
  text = `{"moves":[{"scuttle":4},{"twist":"counterclockwise"},{"scuttle":-3}]}`
  expect restore(levels.all[0].start(), text) == Attempt(levels.all[0].start())
}

test "any moves at all are refused, or lead where the rules say" (number: u8, moves: List<Move>) {
  start = levels.all[Int(number) % levels.all.size].start()
  game = restore(start, json.encode(KeptGame { moves })) catch _ { Attempt(start) }
  var market = start
  for move in game.moves() { market = market.after(move) }
  expect market == game.market
}
