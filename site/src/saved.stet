// What the browser remembers between visits.
import page { Storage }
import storage
import ./rules/attempt { Attempt }
import ./rules/kept { Damage }
import ./rules/levels { Level }
import ./rules/scores { Scores }

live scores_slot = storage.slot("sideways.scores", Scores())
live level_slot = storage.slot("sideways.level", Text(""))
live muted_slot = storage.slot("sideways.muted", false)

pub live is_muted = @muted_slot.value
pub live scores = @scores_slot.value
pub live are_scores_unreadable = @scores_slot.is_unreadable
pub live total_pearls = levels.all.sum(level => @scores.pearls(level))

pub fn record_escape(level: Level, escape: Attempt) {
  proved require escape.market.crab.cell == escape.market.floor.steps

  moves = escape.moves().size
  @scores_slot.change(it => it.record(level, moves))
}

// Each market's game has a key of its own, so that no save, in any tab, can touch another's.
const game_prefix = "sideways.game."

fn game_key(level: Level) -> Text { game_prefix + level.name }

// A game that the browser refused lasts until the page is closed, or another tab saves a later one
// in place of `stored`.
type Unsaved { text: Text?, stored: Text? }
var unsaved = Map<Text, Unsaved>()

// Returns false if the browser wouldn't save it.
pub fn keep_game(level: Level, game: Attempt) -> Bool {
  (key, text) = (game_key(level), kept.text_of(game))
  if Storage.set(:local, key, text) {
    _ = @unsaved.swap_remove(key)
    return true
  }

  @unsaved[key] = Unsaved { text, stored: Storage.get(:local, key) }
  false
}

pub fn kept_game(level: Level) -> Attempt fails Damage {
  key = game_key(level)
  stored = Storage.get(:local, key)
  text = if @unsaved.get(key) is some(held) and held.stored == stored { held.text } else { stored }
  kept.restore(level.start(), text)
}

// The markets that would open at a half-played game. It's for a view in which none can be played,
// so it only follows other tabs.
pub helper games_under_way() {
  pub var markets = levels.all.filter(level => has_game(level))

  live other_tabs = storage.watch(
    game_prefix,
    on.outside_change: @markets = levels.all.filter(level => has_game(level)),
  )
}

fn has_game(level: Level) -> Bool {
  kept.is_under_way(kept_game(level)) catch _ { false }
}

pub fn last_level_index() -> Int {
  name = @level_slot.value
  levels.all.find_where(level => level.name == name) else 0
}

pub fn remember_level(name: Str) { @level_slot.set(name) }

pub fn toggle_sound() { @muted_slot.set(not @is_muted) }
