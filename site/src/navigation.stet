// Which screen is showing, and the ways from one to another.
import uuid { Uuid }
import ./game
import ./rules/design { Design }
import ./saved
import ./shelf
import ./venue { Venue }
import ./verdicts
import ./workshop/drafting

// One of your own markets is checked before it opens, which can take a moment.
pub type Screen = game | checking | workshop

pub var screen = Screen.checking

// Why a market didn't open.
pub var problem: Text? = none

pub fn dismiss_problem() { @problem = none }

// The market that's being played or built.
pub live own_id: Uuid? = match (@screen, game.venue) {
  (:workshop, _) => drafting.id
  (:game, :own(id, _)) => id
  else => none
}

task open_last_place {
  match saved.last_place() {
    :level(index) => show(:level(index))
    :playing(id) => play_own(id)
    :building(id) => build(id)
  }
}

// It may have been deleted in this tab or another.
task leave_a_deleted_market {
  run while @own_id is some(id) and not shelf.markets.has(id)

  show(:level(0))
}

pub fn play_level(index: Int) {
  play_own.stop()
  show(:level(index))
  saved.remember(:level(index))
}

// One that has no par opens in the workshop, which says why.
pub action play_own(id: Uuid) {
  restart if running

  loop {
    layout = (read_own(id) else return).layout
    match verdicts.of(layout) {
      some(:playable(playable)) => {
        show(:own(id, playable))
        return saved.remember(:playing(id))
      }
      some(_) => return show_workshop(id)
      none => {
        @screen = :checking
        _ = await verdicts.work_out(layout)
      }
    }
  }
}

pub fn build(id: Uuid) {
  play_own.stop()
  show_workshop(id)
}

fn show_workshop(id: Uuid) {
  design = read_own(id) else return
  if @screen != :workshop or id != drafting.id { drafting.open(id, design) }
  @screen = :workshop
  saved.remember(:building(id))
}

// If it's gone or can't be read, the first market opens in its place.
fn read_own(id: Uuid) -> Design? {
  shelf.refresh(id)
  if shelf.design_of(id) is some(design) { return design }
  if shelf.markets.has(id) { @problem = "What was saved for your market can’t be read." }
  show(:level(0))
  none
}

// A game that's showing already is left alone, unless it's over.
fn show(venue: Venue) {
  if @screen != :game or venue != game.venue or game.position.is_escaped() { game.open(venue) }
  @screen = :game
}
