// A half-played game as text. It's just the moves that are charged for, which are played again to
// restore it, so no text can give a position or a count that the rules wouldn't.
import json { Json }
import ./attempt { Attempt, replay }
import ./market { Market, Move }

data KeptGame { moves: List<Move> }
KeptGame is Json { is_saved = true }

pub type Damage = unreadable | against_the_rules

pub fn is_under_way(game: Attempt) -> Bool {
  not game.moves().is_empty() and not game.market.is_escaped()
}

// This is none if the market should open at its start.
pub fn text_of(game: Attempt) -> Text? {
  if is_under_way(game) { json.encode(KeptGame { moves: game.moves() }) } else { none }
}

pub fn restore(start: Market, text: Str?) -> Attempt fails Damage {
  kept = json.try_decode<KeptGame>(text else return Attempt(start)) else fail Damage.unreadable
  if kept.moves.any(move => is_too_long(start, move)) { fail Damage.against_the_rules }
  game = replay(start, kept.moves) catch _ { fail Damage.against_the_rules }
  if game.market.is_escaped() { Attempt(start) } else { game }
}

// A scuttle that's longer than the market would hit its wall. The rules would list every tile of it
// before saying so, and there could be billions.
fn is_too_long(market: Market, move: Move) -> Bool {
  reach = max(market.floor.width, market.floor.height)
  move is :scuttle(distance) and not (-reach <= distance <= reach)
}
