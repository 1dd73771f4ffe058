// A half-played game as text. It's just the moves that are charged for, which are played again to
// restore it, so no text can give a position or a count that the rules wouldn't.
import json { Json }
import ./attempt { Attempt, replay }
import ./market { Market, Move }

data KeptGame { moves: List<Move> }
KeptGame is Json { is_saved = true }

pub type Damage = unreadable | against_the_rules

pub fn is_under_way(game: Attempt) -> Bool {
  not game.moves().is_empty() and not game.market.is_escaped()
}

// This is none if the market should open at its start.
pub fn text_of(game: Attempt) -> Text? {
  if is_under_way(game) { json.encode(KeptGame { moves: game.moves() }) } else { none }
}

pub fn restore(start: Market, text: Str?) -> Attempt fails Damage {
  // Whatever the text, the game begins at this market's start. Attempt's own claims add that its
  // counted moves are legal, and lead to where the crab is.
  claim if succeeds { result.start() == start }
  claim if succeeds and not start.is_escaped() { not result.market.is_escaped() }

  kept = json.try_decode<KeptGame>(text else return Attempt(start)) else fail Damage.unreadable
  if kept.moves.any(move => is_too_long(start, move)) { fail Damage.against_the_rules }
  game = replay(start, kept.moves) catch _ { fail Damage.against_the_rules }
  if game.market.is_escaped() { Attempt(start) } else { game }
}

// A scuttle that's longer than the market would hit its wall. The rules would list every tile of it
// before saying so, and there could be billions.
fn is_too_long(market: Market, move: Move) -> Bool {
  reach = max(market.floor.width, market.floor.height)
  move is :scuttle(distance) and not (-reach <= distance <= reach)
}

// Leaving and coming back gives the very game that was left, and so the same count.
pub proof fn comes_back_unchanged(game: Attempt) {
  require not game.moves().any(move => is_too_long(game.start(), move))
  claim restore(game.start(), text_of(game)) returns restored
    and if game.market.is_escaped() { restored == Attempt(game.start()) } else { restored == game }
}
