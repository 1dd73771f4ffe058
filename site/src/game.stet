// The game that's being played, and everything that the player can do to it.
import extra/undo
import ./camera { Point }
import ./controls
import ./motion { Motion }
import ./narration { Change }
import ./rules/attempt { Attempt }
import ./rules/grid { Heading }
import ./rules/levels
import ./rules/market { Market, Move }
import ./rules/solver { Search }
import ./saved
import ./sound
import ./words

pub var level_index = saved.last_level_index()
var current = Attempt(levels.all[@level_index].start())
var history = undo.History<Attempt>.new()

// The history only goes back to when the market was opened. Beyond that, Undo takes back the
// attempt's own moves, and these are the ones for Redo to make again, the next one last.
var rewound: List<Move> = []

// What the page has to say about the last thing that the player did.
pub var notice = ""

// The last change to the game, for a screen reader.
pub var announcement = ""

pub var last_motion: Motion? = none
pub var hint: Move? = none

// The move whose button the pointer is resting on.
pub var considered: Move? = none

pub live level = levels.all[@level_index]
pub live position = @current.market
pub live move_count = @current.moves().size
pub live can_undo = @history.can_undo() or @move_count > 0
pub live can_redo = @history.can_redo() or not @rewound.is_empty()

task open_last_market { resume() }

pub fn play(move: Move) {
  if @position.is_escaped() { return }
  before = copy @current
  @current.play(move) catch reason {
    @notice = words.refusal(before.market, reason)
    @last_motion = Motion { from: before.market, move, refusal: reason }
    sound.refused(reason)
    return
  }

  changed(:move(move), before.market)
  @last_motion = Motion { from: before.market, move }
  sound.moved(before.market, move, @position)
  add_step(before)
  if @current.market.is_escaped() { saved.record_escape(@level, @current) }
}

pub fn scuttle(heading: Heading) {
  if @position.is_escaped() { return }
  if controls.scuttle_toward(@position, heading) is some(move) {
    play(move)
  } else {
    @notice = words.only_sideways
  }
}

pub fn press_at(point: Point) {
  if @position.is_escaped() or not controls.is_inside(@position, point) { return }
  if controls.move_at(@position, point) is some(move) { return play(move) }
  if point.cell() == @position.crab.cell { return }
  is_on_load =
    @position.grip() is some(grip) and @position.things[grip.held].cells.has(point.cell())
  @notice = if is_on_load { words.how_to_twist } else { words.only_sideways }
}

pub fn consider(move: Move?) { @considered = move }

pub fn take_back() {
  before = copy @position
  if not @history.undo(edit @current) { @rewound.push(@current.take_back() else return) }
  changed(:undo, before)
}

pub fn put_back() {
  before = copy @position
  if @rewound.pop() is some(move) {
    @current.play(move) catch _ { panic("this move was made from here before") }
  } else if not @history.redo(edit @current) {
    return
  }

  changed(:redo, before)
}

// Starting over is a step like any other, so Undo brings the attempt back.
pub fn start_over() {
  if @move_count == 0 { return }
  before = replace(edit @current, Attempt(@level.start()))
  changed(:start_over, before.market)
  add_step(before)
}

fn add_step(take before: Attempt) {
  @history.record(before)
  @rewound.clear()
}

pub fn open_level(index: Int) {
  @level_index = index
  resume()
  saved.remember_level(@level.name)
}

// This saves nothing, since another tab may be playing here, and the one that moved last is kept.
fn resume() {
  @history.clear()
  @rewound.clear()
  settle()
  @current = saved.kept_game(@level) catch damage {
    @notice = words.not_restored(damage)
    Attempt(@level.start())
  }
}

// This many positions take a few milliseconds, so the page stays smooth while it thinks.
const positions_per_slice = 60

pub action ask_for_hint() {
  skip if running

  if @position.is_escaped() { return }
  var search = Search(@current)
  loop {
    match search.advance(positions_per_slice) {
      none => await sleep(1ms)
      some(:trapped) => {
        @notice = words.trapped
        return
      }
      some(:escape(route)) => {
        @hint = route[0]
        @notice = "Hint: {words.instruction(@position, route[0])}."
        return
      }
    }
  }
}

// This follows every change that the player makes to the game.
fn changed(change: Change, before: Market) {
  settle()
  @announcement = narration.announce(change, before, @position, @move_count)
  if not saved.keep_game(@level, @current) { @notice = words.not_saved }
}

// Clears whatever was about the position before this one.
fn settle() {
  @notice = ""
  @announcement = ""
  @considered = none
  @last_motion = none
  @hint = none
  ask_for_hint.stop()
}

pub fn pass_time(seconds: F64) {
  if edit @last_motion is some(last) { last.seconds += seconds }
}
