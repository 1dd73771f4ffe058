// Your best scores, which the browser remembers between visits.
import storage
import ./rules/attempt { Attempt }
import ./rules/levels
import ./rules/scores { Scores }
import ./shelf
import ./venue { Venue }

live scores_slot = storage.slot("sideways.scores", Scores())

pub live scores = @scores_slot.value
pub live are_scores_unreadable = @scores_slot.is_unreadable
pub live total_pearls = levels.all.sum(level => @scores.pearls(level.target()))

// This is none if they can't be read. The twenty share theirs, and your own each have their own.
pub fn scores_for(venue: Venue) -> Scores? {
  match venue {
    :level(_) => if @are_scores_unreadable { none } else { @scores }
    :own(id, _) => if shelf.markets.get(id) is some(entry) { entry.bests } else { Scores() }
  }
}

// Returns false if it wasn't saved, and the page has yet to say so.
pub fn record_escape(venue: Venue, escape: Attempt) -> Bool {
  proved require escape.market.crab.cell == escape.market.floor.steps

  (target, moves) = (venue.target(), escape.moves().size)
  :own(id, _) = venue else {
    @scores_slot.change(it => it.record(target, moves))
    return true
  }

  shelf.refresh(id)
  var own = scores_for(venue) else Scores()
  own.record(target, moves)
  shelf.markets.has(id) and shelf.save_bests(id, own)
}
