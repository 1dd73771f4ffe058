// Each market's half-played game, which the browser remembers between visits.
import storage
import ./locker
import ./rules/attempt { Attempt }
import ./rules/design { layout_code }
import ./rules/kept { Damage }
import ./rules/levels
import ./shelf
import ./venue { Venue }

// Each market's game has a key of its own, so that no save, in any tab, can touch another's. One of
// your own has a key for each layout.
const game_prefix = "sideways.game."

fn game_key(venue: Venue) -> Text {
  match venue {
    :level(index) => game_prefix + levels.all[index].name
    :own(id, playable) => shelf.key_of(id, "game.{layout_code(playable.layout)}")
  }
}

// Returns false if the browser wouldn't save it.
pub fn keep_game(venue: Venue, game: Attempt) -> Bool {
  claim before locker.put(key, _) {
    match venue {
      :level(index) => key == "sideways.game.{levels.all[index].name}"
      :own(id, _) => key.starts_with(shelf.key_of(id, ""))
    }
  }

  locker.put(game_key(venue), kept.text_of(game))
}

pub fn restore(venue: Venue) -> Attempt fails Damage {
  kept.restore(venue.start(), locker.get(game_key(venue)))
}

// Whether a market would open at a half-played game. It's for a view in which none can be played,
// so it only follows other tabs.
pub helper game_in(venue: Venue) {
  pub var is_under_way = has_game(venue)

  live other_tabs =
    storage.watch(game_key(venue), on.outside_change: @is_under_way = has_game(venue))
}

fn has_game(venue: Venue) -> Bool {
  kept.is_under_way(restore(venue)) catch _ { false }
}
