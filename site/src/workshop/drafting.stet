// The market that's open in the workshop, and everything that the builder can do to it.
import unicode
import uuid { Uuid }
import ../message { Message }
import ../rules/design { Design, Name }
import ../rules/grid { Cell, Heading }
import ../rules/layout { Fault, Layout }
import ../shelf
import ./bench { Bench, Tool }
import ./remarks

// These two stand for nothing until a market is opened.
pub var id = uuid.nil
pub var bench = Bench(Design { name: "My market", layout: Layout.smallest() })

// What's in the name's field, which may not be a name.
pub var typed_name = ""

// What this tab last saved, or found on the shelf.
var last_seen = copy @bench.design

pub var notice = Message()
pub var announcement = Message()

pub live layout = @bench.design.layout

// Coming back to the same market, as after trying it out, keeps its Undo.
pub fn open(market: Uuid, design: Design) {
  say("")
  @bench.cancel()
  if market == @id and design == @bench.design { return }
  @id = market
  @bench = Bench(design)
  @last_seen = design
  @typed_name = design.name
}

// If the market has been changed elsewhere, that's taken up. Undo starts afresh, since it would
// erase that work.
task follow_the_shelf {
  restart on shelf.design_of(@id)

  catch_up()
}

fn catch_up() {
  if shelf.design_of(@id) is some(design) and design != @last_seen {
    @bench.take_up(design)
    @last_seen = design
    @typed_name = design.name
  }
}

fn save(design: Design) {
  @last_seen = design
  shelf.save(@id, design)
}

fn say(text: Str) {
  @notice.clear()
  @announcement.say(text)
}

pub type Deed = press | end_drag | remove | add_to_weight(pounds: Int) | rename(Name) | undo | redo

// Every edit comes through here, and is saved and announced, or else refused.
pub fn act(deed: Deed) {
  // A finger can make an edit before the name's field has lost the focus.
  if deed is not :rename(_) and @typed_name != @bench.design.name { finish_name() }
  shelf.refresh(@id)
  catch_up()
  before = copy @bench.design
  say("")
  carry_out(deed) catch fault {
    @notice.say(remarks.refusal(fault))
    return
  }

  if @bench.design != before {
    save(@bench.design)
    @typed_name = @bench.design.name
    opening = if deed == :undo { "Undone. " } else if deed == :redo { "Redone. " } else { "" }
    say(opening + remarks.changes(before, @bench.design))
  } else if not @bench.begun.is_empty() {
    say(remarks.begun(@bench.tool, @bench.begun))
  } else if deed == :remove or (deed is :press | :end_drag and @bench.tool == :remove) {
    @notice.say(remarks.nothing_to_remove)
  }
}

fn carry_out(deed: Deed) fails Fault {
  match deed {
    :press => @bench.press()
    :end_drag => @bench.end_drag()
    :remove => @bench.remove_at_cursor()
    :add_to_weight(pounds) => @bench.add_to_weight(pounds)
    :rename(name) => @bench.rename(name)
    :undo => @bench.take_back()
    :redo => @bench.put_back()
  }
}

// A name is saved as it's typed, but only becomes an edit when the field is left. Whenever what's
// typed is no name, the market has its old one.
pub fn type_name(text: Str) {
  shelf.refresh(@id)
  catch_up()
  @typed_name = text
  name = Name.of(unicode.trim(text))
  save(Design { ..@bench.design, name: name else @bench.design.name })
  if name is none { @notice.say(remarks.bad_name) } else { @notice.clear() }
}

pub fn finish_name() {
  if Name.of(unicode.trim(@typed_name)) is some(name) {
    act(:rename(name))
  } else {
    @notice.say(remarks.bad_name)
  }

  @typed_name = @bench.design.name
}

pub fn pick_up(tool: Tool) {
  @bench.pick_up(tool)
  say("")
}

pub fn cancel() {
  if not @bench.begun.is_empty() { say("Canceled.") }
  @bench.cancel()
}

pub fn step_cursor(heading: Heading) {
  @bench.point_at(@bench.cursor.step(heading))
  say(remarks.tile(@layout, @bench.cursor))
}

pub fn point_at(cell: Cell) {
  if cell != @bench.cursor { @bench.point_at(cell) }
}

pub fn start_drag() { @bench.start_drag() }
pub fn drop_drag() { @bench.drop_drag() }
