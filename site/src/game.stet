// The game that's being played, and everything that the player can do to it.
import ./bests
import ./camera { Point }
import ./controls
import ./kept_games
import ./message { Message }
import ./motion { Motion }
import ./narration { Change }
import ./rules/attempt { Attempt }
import ./rules/grid { Heading }
import ./rules/market { Market, Move }
import ./rules/solver { Search, positions_per_slice }
import ./sound
import ./timeline { Timeline }
import ./venue { Venue }
import ./words

pub var venue = Venue.level(0)
var current = Timeline(Attempt(@venue.start()))

// What the page has to say about the last thing that the player did.
pub var notice = Message()

// The last change to the game, for a screen reader.
pub var announcement = Message()

pub var last_motion: Motion? = none
pub var hint: Move? = none

// The move whose button the pointer is resting on.
pub var considered: Move? = none

pub live target = @venue.target()
pub live position = @current.now.market
pub live move_count = @current.now.moves().size
pub live can_undo = @current.can_undo()
pub live can_redo = @current.can_redo()

pub fn play(move: Move) {
  if @position.is_escaped() { return }
  before = copy @position
  @current.play(move) catch reason {
    @notice.say(words.refusal(before, reason))
    @last_motion = Motion { from: before, move, refusal: reason }
    sound.refused(reason)
    return
  }

  changed(:move(move), before)
  @last_motion = Motion { from: before, move }
  sound.moved(before, move, @position)
  if @current.now.market.is_escaped() and not bests.record_escape(@venue, @current.now) {
    @notice.say(words.score_not_saved)
  }
}

pub fn scuttle(heading: Heading) {
  if @position.is_escaped() { return }
  if controls.scuttle_toward(@position, heading) is some(move) {
    play(move)
  } else {
    @notice.say(words.only_sideways)
  }
}

pub fn press_at(point: Point) {
  if @position.is_escaped() or not controls.is_inside(@position, point) { return }
  if controls.move_at(@position, point) is some(move) { return play(move) }
  if point.cell() == @position.crab.cell { return }
  is_on_load =
    @position.grip() is some(grip) and @position.things[grip.held].cells.has(point.cell())
  @notice.say(if is_on_load { words.how_to_twist } else { words.only_sideways })
}

pub fn consider(move: Move?) { @considered = move }

pub fn take_back() {
  before = copy @position
  if @current.take_back() { changed(:undo, before) }
}

pub fn put_back() {
  before = copy @position
  if @current.put_back() { changed(:redo, before) }
}

// Starting over is a step like any other, so Undo brings the attempt back.
pub fn start_over() {
  if @move_count == 0 { return }
  before = copy @position
  @current.step_to(Attempt(@venue.start()))
  changed(:start_over, before)
}

// This saves nothing, since another tab may be playing here, and the one that moved last is kept.
pub fn open(take next: Venue) {
  @venue = next
  settle()
  attempt = kept_games.restore(@venue) catch damage {
    @notice.say(words.not_restored(damage))
    Attempt(@venue.start())
  }

  @current = Timeline(attempt)
}

pub action ask_for_hint() {
  skip if running

  if @position.is_escaped() { return }
  var search = Search(@current.now)
  loop {
    match search.advance(positions_per_slice) {
      none => await sleep(1ms)
      some(:trapped) => {
        @notice.say(words.trapped)
        return
      }
      some(:too_tangled) => {
        @notice.say(words.too_tangled_to_hint)
        return
      }
      some(:escape(route)) => {
        @hint = route[0]
        @notice.say("Hint: {words.instruction(@position, route[0])}.")
        return
      }
    }
  }
}

// This follows every change that the player makes to the game.
fn changed(change: Change, before: Market) {
  settle()
  @announcement.say(narration.announce(change, before, @position, @move_count))
  if not kept_games.keep_game(@venue, @current.now) { @notice.say(words.not_saved) }
}

// Clears whatever was about the position before this one.
fn settle() {
  @notice.clear()
  @announcement.clear()
  @considered = none
  @last_motion = none
  @hint = none
  ask_for_hint.stop()
}

pub fn pass_time(seconds: F64) {
  if edit @last_motion is some(last) { last.seconds += seconds }
}
