// Which screen is showing, and the ways from one to another.
import router
import uuid { Uuid }
import ./game
import ./message { Message }
import ./places { Place }
import ./rules/design { Design }
import ./shelf
import ./venue { Venue }
import ./verdicts
import ./workshop/drafting
import ./workshop/remarks

// One of your own markets is checked before it opens, which can take a moment.
pub type Screen = game | checking | workshop

pub var screen = Screen.checking

// Why a market didn't open.
pub var problem = Message()

pub fn dismiss_problem() { @problem.clear() }

// The market that's being played or built.
pub live own_id: Uuid? = match (@screen, game.venue) {
  (:workshop, _) => drafting.id
  (:game, :own(id, _)) => id
  else => none
}

task open_last_place {
  if router.fragment() == "" { go(:last_place) }
}

// It may have been deleted in this tab or another.
task leave_a_deleted_market {
  run while @own_id is some(id) and not shelf.markets.has(id)

  show(:level(0))
}

pub fn play_level(index: Int) { go(:place(:level(index))) }
pub fn play_own(id: Uuid) { go(:place(:playing(id))) }
pub fn build(id: Uuid) { go(:place(:building(id))) }
pub fn open_link(fragment: Str) { go(:link(fragment)) }

type Goal = last_place | place(Place) | link(fragment: Text)

// Going anywhere drops a check that's under way, so no market opens late.
action go(goal: Goal) {
  restart if running

  @problem.clear()
  match goal {
    :last_place => await open_place(places.starting_place())
    :place(place) => await choose(place)
    :link(fragment) => if await admit(fragment) is some(id) {
      await choose(:playing(id))
    } else if @screen == :checking {
      await open_place(places.starting_place())
    }
  }

  // If the link stayed in the address, a reload would bring back a market that had been deleted.
  if router.fragment() != "" { router.replace("/") }
}

// Puts a link's market among your own, or else says why not.
fn admit(fragment: Text) -> Uuid? {
  design = Design.from_fragment(fragment) catch flaw {
    @problem.say("This link added nothing. {remarks.flaw(flaw)}")
    return none
  }

  if verdicts.of(design.layout) is none { @screen = :checking }
  verdict = await verdicts.work_out(design.layout)
  if verdict is :playable(_) { return shelf.find_or_add(design) }
  @problem.say("This link added nothing. Its market has no par. {remarks.verdict(verdict)}")
  none
}

// Coming back to a place, as by a reload, isn't choosing it.
fn choose(place: Place) {
  await open_place(place)
  places.pass_on_to_new_tabs()
}

// It's remembered first, so that the tab has a place of its own even if this one can't be opened.
fn open_place(place: Place) {
  places.remember_for_this_tab(place)
  match place {
    :level(index) => show(:level(index))
    :playing(id) => await open_own(id)
    :building(id) => show_workshop(id)
  }
}

// One that has no par opens in the workshop, which says why. It's read again after the check, since
// another tab may have changed it meanwhile.
fn open_own(id: Uuid) {
  loop {
    layout = (read_own(id) else return).layout
    match verdicts.of(layout) {
      some(:playable(playable)) => return show(:own(id, playable))
      some(_) => return show_workshop(id)
      none => {
        @screen = :checking
        _ = await verdicts.work_out(layout)
      }
    }
  }
}

fn show_workshop(id: Uuid) {
  drafting.open(id, read_own(id) else return)
  @screen = :workshop
  places.remember_for_this_tab(:building(id))
}

// If it's gone or can't be read, the first market opens in its place.
fn read_own(id: Uuid) -> Design? {
  shelf.refresh(id)
  if shelf.design_of(id) is some(design) { return design }
  if shelf.markets.has(id) {
    @problem.say("What was saved for your market can’t be read.")
  }

  show(:level(0))
  none
}

// A game that's showing already is left alone, unless it's over.
fn show(venue: Venue) {
  if @screen != :game or venue != game.venue or game.position.is_escaped() { game.open(venue) }
  @screen = :game
}
