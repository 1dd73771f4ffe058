// What the browser remembers between visits.
import storage
import uuid { Uuid }
import ./locker
import ./rules/attempt { Attempt }
import ./rules/design { layout_code }
import ./rules/kept { Damage }
import ./rules/levels
import ./rules/scores { Scores }
import ./shelf
import ./venue { Venue }

live scores_slot = storage.slot("sideways.scores", Scores())
live muted_slot = storage.slot("sideways.muted", false)

pub live is_muted = @muted_slot.value
pub live scores = @scores_slot.value
pub live are_scores_unreadable = @scores_slot.is_unreadable
pub live total_pearls = levels.all.sum(level => @scores.pearls(level.target()))

// This is none if they can't be read. The twenty share theirs, and your own each have their own.
pub fn scores_for(venue: Venue) -> Scores? {
  match venue {
    :level(_) => if @are_scores_unreadable { none } else { @scores }
    :own(id, _) => if shelf.markets.get(id) is some(entry) { entry.bests } else { Scores() }
  }
}

// Returns false if it wasn't saved, and the page has yet to say so.
pub fn record_escape(venue: Venue, escape: Attempt) -> Bool {
  proved require escape.market.crab.cell == escape.market.floor.steps

  (target, moves) = (venue.target(), escape.moves().size)
  :own(id, _) = venue else {
    @scores_slot.change(it => it.record(target, moves))
    return true
  }

  shelf.refresh(id)
  var bests = scores_for(venue) else Scores()
  bests.record(target, moves)
  shelf.markets.has(id) and shelf.save_bests(id, bests)
}

// Each market's game has a key of its own, so that no save, in any tab, can touch another's. One of
// your own has a key for each layout.
const game_prefix = "sideways.game."

fn game_key(venue: Venue) -> Text {
  match venue {
    :level(index) => game_prefix + levels.all[index].name
    :own(id, playable) => shelf.key_of(id, "game.{layout_code(playable.layout)}")
  }
}

// Returns false if the browser wouldn't save it.
pub fn keep_game(venue: Venue, game: Attempt) -> Bool {
  claim before locker.put(key, _) {
    match venue {
      :level(index) => key == "sideways.game.{levels.all[index].name}"
      :own(id, _) => key.starts_with(shelf.key_of(id, ""))
    }
  }

  locker.put(game_key(venue), kept.text_of(game))
}

pub fn kept_game(venue: Venue) -> Attempt fails Damage {
  kept.restore(venue.start(), locker.get(game_key(venue)))
}

// Whether a market would open at a half-played game. It's for a view in which none can be played,
// so it only follows other tabs.
pub helper game_in(venue: Venue) {
  pub var is_under_way = has_game(venue)

  live other_tabs =
    storage.watch(game_key(venue), on.outside_change: @is_under_way = has_game(venue))
}

fn has_game(venue: Venue) -> Bool {
  kept.is_under_way(kept_game(venue)) catch _ { false }
}

pub type Place = level(index: Int) | playing(Uuid) | building(Uuid)

// Each tab has its own place, which a reload comes back to. A new tab starts at the one that was
// chosen last, in any tab.
live tab_slot = storage.slot("sideways.place", Text(""), area: :session)
live level_slot = storage.slot("sideways.level", Text(""))

pub fn last_place() -> Place {
  text = @tab_slot.found else @level_slot.value
  match (text.cut(':').0, uuid.parse(text.cut(':').1 else "")) {
    ("playing", some(id)) => :playing(id)
    ("building", some(id)) => :building(id)
    else => :level(levels.all.find_where(level => level.name == text) else 0)
  }
}

pub fn remember(place: Place) {
  text: Text = match place {
    :level(index) => levels.all[index].name
    :playing(id) => "playing:{id}"
    :building(id) => "building:{id}"
  }

  if text != @tab_slot.value { @tab_slot.set(text) }
}

pub fn start_new_tabs_here() {
  if @tab_slot.found is some(text) and text != @level_slot.value { @level_slot.set(text) }
}

pub fn toggle_sound() { @muted_slot.set(not @is_muted) }
