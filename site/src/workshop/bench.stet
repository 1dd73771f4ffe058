// A market that's being built, with the tool in hand. It works out which edit a press or a drag
// means, and keeps what Undo and Redo can bring back.
import extra/undo
import ../rules/clutter { Kind, Thing }
import ../rules/design { Design, Name }
import ../rules/edits { Edit, edited }
import ../rules/grid { Cell, Heading }
import ../rules/layout { Fault, Layout }
import ../rules/plan { Ground, Perch, Plan }

pub type Tool = lay(Ground) | add(Kind) | crab | steps | hook | remove

// `begun` has the tiles of a tray, a hose or a hook that needs another press, and `trail` has those
// that the pointer has been dragged over.
pub type Bench {
  pub readonly design: Design,
  pub readonly tool: Tool = :lay(:awning),
  pub readonly cursor: Cell = Cell { x: 1, y: 1 },
  pub readonly begun: List<Cell> = [],
  trail: List<Cell> = [],
  history: undo.History<Design>,
}

pub fn Bench.new(take design: Design) -> Bench {
  Bench { design, history: undo.History<Design>.new() }
}

// Goes on with a design that was changed elsewhere, which Undo can't take back.
pub fn Bench.take_up(edit self, take design: Design) {
  @design = design
  @history.clear()
  if not @has_tile(@cursor) { @cursor = Cell { x: 1, y: 1 } }
}

pub fn Bench.pick_up(edit self, tool: Tool) {
  @tool = tool
  @cancel()
}

pub fn Bench.cancel(edit self) {
  @begun.clear()
  @trail.clear()
}

pub fn Bench.has_tile(self, cell: Cell) -> Bool { @design.layout.plan.ground_at(cell) is not none }

// The cursor never leaves the market.
pub fn Bench.point_at(edit self, cell: Cell) {
  if not @has_tile(cell) { return }
  @cursor = cell
  if not @trail.is_empty() { walk(edit @trail, cell) }
}

// Everything that can change the design.
pub type Deed = press | end_drag | remove | add_to_weight(pounds: Int) | rename(Name) | undo | redo

// What came of a deed that wasn't refused. `begun` means that a piece needs another press.
pub type Outcome = changed(Change, before: Design) | begun | nothing_to_remove | nothing
pub type Change = edited | undone | redone

pub fn Bench.carry_out(edit self, deed: Deed) -> Outcome fails Fault {
  before = copy @design
  match deed {
    :press => @press()
    :end_drag => @end_drag()
    :remove => @remove_at_cursor()
    :add_to_weight(pounds) => @add_to_weight(pounds)
    :rename(name) => @rename(name)
    :undo => @take_back()
    :redo => @put_back()
  }

  if @design != before { return :changed(change_by(deed), before) }
  if not @begun.is_empty() { return :begun }
  if is_removal(deed, @tool) { :nothing_to_remove } else { :nothing }
}

table change_by(deed: Deed) -> Change {
  :undo => :undone
  :redo => :redone
  else  => :edited
}

table is_removal(deed: Deed, tool: Tool) -> Bool {
  :remove             | _       => true
  :press or :end_drag | :remove => true
  _                   | _       => false
}

// Uses the tool on the cursor's tile.
fn Bench.press(edit self) fails Fault {
  // A refusal changes nothing.
  claim if fails { @design == old @design }

  (cell, plan) = (copy @cursor, copy @design.layout.plan)
  var line = replace(edit @begun, [])
  match @tool {
    :lay(ground) => @make(:lay(ground, cell))
    :remove => @make(:remove(cell))
    :steps => @make(:steps(cell))
    :crab => {
      facing = plan.crab?.facing else Heading.up
      is_there = plan.crab?.cell == cell
      @make(:crab(Perch {
        cell,
        facing: if is_there { facing.turned(:clockwise) } else { facing },
      }))
    }
    :hook => if line.first() is some(first) {
      @make(:hook(first, cell))
    } else {
      if plan.thing_at(cell) is none { fail Fault.loose_hook }
      @begun = [cell]
    }
    :add(kind) => {
      is_finished = match kind {
        :tray => not line.is_empty()
        :hose => line.last() == cell
        else => true
      }

      walk(edit line, cell)
      if is_finished { @make(:add(Thing { kind, cells: line })) } else { @begun = line }
    }
  }
}

// Goes on to `goal` a tile at a time, across and then down. A step back takes back the last tile.
fn walk(edit line: List<Cell>, goal: Cell) {
  if line.is_empty() { line.push(goal) }
  while copy line.last() is some(last) and last != goal {
    next = if last.x != goal.x {
      last.step(if last.x < goal.x { :right } else { :left })
    } else {
      last.step(if last.y < goal.y { :down } else { :up })
    }

    if line.get(line.size - 2) == next { _ = line.pop() } else { line.push(next) }
  }
}

pub fn Bench.start_drag(edit self) { @trail = [@cursor] }

// A piece that earlier presses have begun can still be finished.
pub fn Bench.drop_drag(edit self) { @trail.clear() }

// A drag that ends where it began is a press. Any other is one edit, however many tiles it covers.
fn Bench.end_drag(edit self) fails Fault {
  trail = replace(edit @trail, [])
  if trail.is_empty() { return }
  if trail.size == 1 { return @press() }
  match @tool {
    :lay(ground) => return @make_each(trail.map(cell => Edit.lay(ground, cell)))
    :remove => return @make_each(trail.map(cell => Edit.remove(cell)))
    :add(:tray) | :hook => @begun = [trail[0]]
    :add(:hose) => for cell in trail { walk(edit @begun, cell) }
    else => {}
  }

  @press()
}

// The tiles that the edit under way would cover.
pub fn Bench.marked(self) -> List<Cell> {
  if @tool is :lay(_) | :remove | :add(:hose) { return @begun + @trail }
  first = @begun.first() else @trail.first() else return []
  var line: List<Cell> = [first]
  if @tool == :add(:tray) { walk(edit line, @cursor) }
  if @tool is :add(:tray) | :hook { line } else { [] }
}

fn Bench.remove_at_cursor(edit self) fails Fault {
  @cancel()
  @make(:remove(@cursor))
}

fn Bench.add_to_weight(edit self, pounds: Int) fails Fault {
  // A refusal changes nothing, and a new weight changes no piece.
  spec before = old @design
  claim if fails { @design == before }
  claim if succeeds {
    @design.layout.plan.crab_half_pounds == before.layout.plan.crab_half_pounds + 2 * pounds
      and @design.layout.plan
        == Plan { ..before.layout.plan, crab_half_pounds: @design.layout.plan.crab_half_pounds }
  }

  @make(:weigh(@design.layout.plan.crab_half_pounds + 2 * pounds))
}

fn Bench.make(edit self, change: Edit) fails Fault {
  @step_to(Design { ..@design, layout: edited(@design.layout, change) })
}

// It passes over the tiles that it can't change, and is only refused if that's all of them.
fn Bench.make_each(edit self, changes: [Edit]) fails Fault {
  var layout = copy @design.layout, refusal: Fault? = none
  for change in Set.of(changes) {
    layout = edited(layout, change) catch fault {
      refusal = fault
      continue
    }
  }

  if layout == @design.layout and refusal is some(fault) { fail fault }
  @step_to(Design { ..@design, layout })
}

fn Bench.rename(edit self, name: Name) { @step_to(Design { ..@design, name }) }

fn Bench.step_to(edit self, take next: Design) {
  if next != @design { @history.record(replace(edit @design, next)) }
}

pub fn Bench.can_undo(self) -> Bool { @history.can_undo() }
pub fn Bench.can_redo(self) -> Bool { @history.can_redo() }

fn Bench.take_back(edit self) {
  @cancel()
  @history.undo(edit @design)
}

fn Bench.put_back(edit self) {
  @cancel()
  @history.redo(edit @design)
}
