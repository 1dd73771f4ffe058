// What the browser remembers between visits.
import storage
import ./locker
import ./rules/attempt { Attempt }
import ./rules/kept { Damage }
import ./rules/levels { Level }
import ./rules/scores { Scores }

live scores_slot = storage.slot("sideways.scores", Scores())
live level_slot = storage.slot("sideways.level", Text(""))
live muted_slot = storage.slot("sideways.muted", false)

pub live is_muted = @muted_slot.value
pub live scores = @scores_slot.value
pub live are_scores_unreadable = @scores_slot.is_unreadable
pub live total_pearls = levels.all.sum(level => @scores.pearls(level))

pub fn record_escape(level: Level, escape: Attempt) {
  proved require escape.market.crab.cell == escape.market.floor.steps

  moves = escape.moves().size
  @scores_slot.change(it => it.record(level, moves))
}

// Each market's game has a key of its own, so that no save, in any tab, can touch another's.
const game_prefix = "sideways.game."

fn game_key(level: Level) -> Text { game_prefix + level.name }

// Returns false if the browser wouldn't save it.
pub fn keep_game(level: Level, game: Attempt) -> Bool {
  locker.put(game_key(level), kept.text_of(game))
}

pub fn kept_game(level: Level) -> Attempt fails Damage {
  kept.restore(level.start(), locker.get(game_key(level)))
}

// The markets that would open at a half-played game. It's for a view in which none can be played,
// so it only follows other tabs.
pub helper games_under_way() {
  pub var markets = levels.all.filter(level => has_game(level))

  live other_tabs = storage.watch(
    game_prefix,
    on.outside_change: @markets = levels.all.filter(level => has_game(level)),
  )
}

fn has_game(level: Level) -> Bool {
  kept.is_under_way(kept_game(level)) catch _ { false }
}

pub fn last_level_index() -> Int {
  name = @level_slot.value
  levels.all.find_where(level => level.name == name) else 0
}

pub fn remember_level(name: Str) { @level_slot.set(name) }

pub fn toggle_sound() { @muted_slot.set(not @is_muted) }
