// Which screen is showing, and the ways from one to another. `go` remembers where it leads, by the
// `open_and_remember` functions. The `show` functions only change the screen, and remember nothing.
import router
import uuid { Uuid }
import ./game
import ./message { Message }
import ./places { Place }
import ./rules/design { Design }
import ./shelf
import ./venue { Venue }
import ./verdicts
import ./workshop/drafting
import ./workshop/remarks

// One of your own markets is checked before it opens, which can take a moment.
pub type Screen = game | checking | workshop

pub var screen = Screen.checking

// Why a market didn't open.
pub var problem = Message()

pub fn dismiss_problem() { @problem.clear() }

// The market that's being played or built.
pub live own_id: Uuid? = match (@screen, game.venue) {
  (:workshop, _) => drafting.id
  (:game, :own(id, _)) => id
  else => none
}

task open_starting_place {
  if router.fragment() == "" { go(:starting_place) }
}

// It may have been deleted in this tab or another.
task leave_a_deleted_market {
  run while @own_id is some(id) and not shelf.markets.has(id)

  show_game(:level(0))
}

pub fn play_level(index: Int) { go(:chosen(:level(index))) }
pub fn play_own(id: Uuid) { go(:chosen(:playing(id))) }
pub fn build(id: Uuid) { go(:chosen(:building(id))) }
pub fn open_link(fragment: Str) { go(:link(fragment)) }

// Coming back to a place, as by a reload, isn't choosing it.
type Goal = starting_place | chosen(Place) | link(fragment: Text)

// Going anywhere drops a check that's under way, so no market opens late.
action go(goal: Goal) {
  restart if running

  @problem.clear()
  match goal {
    :starting_place => await open_and_remember_for_this_tab(places.starting_place())
    :chosen(place) => await open_and_remember_for_new_tabs_too(place)
    :link(fragment) => if await admit(fragment) is some(id) {
      await open_and_remember_for_new_tabs_too(:playing(id))
    } else if @screen == :checking {
      await open_and_remember_for_this_tab(places.starting_place())
    }
  }

  // If the link stayed in the address, a reload would bring back a market that had been deleted.
  if router.fragment() != "" { router.replace("/") }
}

// Puts a link's market among your own, or else says why not.
fn admit(fragment: Text) -> Uuid? {
  design = Design.from_fragment(fragment) catch flaw {
    @problem.say("This link added nothing. {remarks.flaw(flaw)}")
    return none
  }

  if verdicts.of(design.layout) is none { @screen = :checking }
  verdict = await verdicts.work_out(design.layout)
  if verdict is :playable(_) { return shelf.find_or_add(design) }
  @problem.say("This link added nothing. Its market has no par. {remarks.verdict(verdict)}")
  none
}

fn open_and_remember_for_new_tabs_too(place: Place) {
  await open_and_remember_for_this_tab(place)
  places.pass_on_to_new_tabs()
}

fn open_and_remember_for_this_tab(place: Place) {
  // This comes first, so that the tab has a place of its own even if this one can't be opened.
  places.remember_for_this_tab(place)
  match place {
    :level(index) => show_game(:level(index))
    :building(id) => show_workshop(id, shelf.read_afresh(id) else return show_stand_in_for(id))
    :playing(id) => {
      design = (await wait_for_checked_design(id)) else return show_stand_in_for(id)
      if verdicts.of(design.layout) is some(:playable(playable)) {
        return show_game(:own(id, playable))
      }

      // It has no par, and the workshop says why.
      show_workshop(id, design)
      places.remember_for_this_tab(:building(id))
    }
  }
}

// It reads the market again after a check, since another tab may have changed it meanwhile.
fn wait_for_checked_design(id: Uuid) -> Design? {
  loop {
    design = try shelf.read_afresh(id)
    if verdicts.of(design.layout) is not none { return design }
    @screen = :checking
    _ = await verdicts.work_out(design.layout)
  }
}

// The first market stands in for one that's gone or can't be read.
fn show_stand_in_for(id: Uuid) {
  if shelf.markets.has(id) {
    @problem.say("What was saved for your market can’t be read.")
  }

  show_game(:level(0))
}

fn show_workshop(id: Uuid, design: Design) {
  drafting.open(id, design)
  @screen = :workshop
}

// A game that's showing already is left alone, unless it's over.
fn show_game(venue: Venue) {
  if @screen != :game or venue != game.venue or game.position.is_escaped() { game.open(venue) }
  @screen = :game
}
