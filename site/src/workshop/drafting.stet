// The market that's open in the workshop, and everything that the builder can do to it.
import uuid { Uuid }
import ../message { Message }
import ../rules/design { Design, name_from }
import ../rules/grid { Cell, Heading }
import ../rules/layout { Layout }
import ../shelf
import ./bench { Bench, Deed, Outcome, Tool }
import ./remarks

// These two stand for nothing until a market is opened.
pub var id = uuid.nil
pub var bench = Bench(Design { name: "My market", layout: Layout.smallest() })

// What's in the name's field, which may not be a name.
pub var typed_name = ""

// What this tab last saved, or found on the shelf.
var last_seen = copy @bench.design

pub var notice = Message()
pub var announcement = Message()

pub live layout = @bench.design.layout

// Coming back to the same market, as after trying it out, keeps its Undo.
pub fn open(market: Uuid, design: Design) {
  clear_messages()
  @bench.cancel()
  if market == @id and design == @bench.design { return }
  @id = market
  @bench = Bench(design)
  take_up(design)
}

// Goes on from a design that's on the shelf. Undo starts afresh, since it would erase that work.
fn take_up(design: Design) {
  @bench.take_up(design)
  @last_seen = design
  @typed_name = design.name
}

task follow_the_shelf {
  restart on shelf.design_of(@id)

  take_up_if_new(shelf.design_of(@id))
}

// This comes before each save, in case another tab has only just changed the market.
fn catch_up() { take_up_if_new(shelf.read_afresh(@id)) }

fn take_up_if_new(found: Design?) {
  if found is some(design) and design != @last_seen { take_up(design) }
}

fn save(design: Design) {
  @last_seen = design
  shelf.save(@id, design)
}

pub fn act(deed: Deed) {
  // A finger can make an edit before the name's field has lost the focus.
  if @typed_name != @bench.design.name { finish_name() }
  apply(deed)
}

// Every edit comes through here, and is saved and announced, or else refused.
fn apply(deed: Deed) {
  catch_up()
  clear_messages()
  outcome = @bench.carry_out(deed) catch fault { return @notice.say(remarks.refusal(fault)) }
  if outcome is :changed(_, _) {
    save(@bench.design)
    @typed_name = @bench.design.name
  }

  report(outcome)
}

fn report(outcome: Outcome) {
  match outcome {
    :changed(change, before) =>
      announce(remarks.opening(change) + remarks.changes(before, @bench.design))
    :begun => announce(remarks.begun(@bench.tool, @bench.begun))
    :nothing_to_remove => @notice.say(remarks.nothing_to_remove)
    :nothing => {}
  }
}

// An announcement takes the place of any notice.
fn announce(text: Str) {
  @notice.clear()
  @announcement.say(text)
}

fn clear_messages() {
  @notice.clear()
  @announcement.clear()
}

// A name is saved as it's typed, but only becomes an edit when the field is left. Whenever what's
// typed is no name, the market has its old one.
pub fn type_name(text: Str) {
  catch_up()
  @typed_name = text
  name = name_from(text)
  save(Design { ..@bench.design, name: name else @bench.design.name })
  if name is none { @notice.say(remarks.bad_name) } else { @notice.clear() }
}

pub fn finish_name() {
  if name_from(@typed_name) is some(name) {
    apply(:rename(name))
  } else {
    @notice.say(remarks.bad_name)
  }

  @typed_name = @bench.design.name
}

pub fn pick_up(tool: Tool) {
  @bench.pick_up(tool)
  clear_messages()
}

pub fn cancel() {
  if not @bench.begun.is_empty() { announce("Canceled.") }
  @bench.cancel()
}

pub fn step_cursor(heading: Heading) {
  @bench.point_at(@bench.cursor.step(heading))
  announce(remarks.tile(@layout, @bench.cursor))
}

pub fn point_at(cell: Cell) {
  if cell != @bench.cursor { @bench.point_at(cell) }
}

pub fn start_drag() { @bench.start_drag() }
pub fn drop_drag() { @bench.drop_drag() }
