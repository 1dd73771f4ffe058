// Everything that the workshop says about a layout, an edit or a verdict.
import ../narration { describe_pieces, located, place }
import ../rules/check { Verdict }
import ../rules/design { Design, Flaw }
import ../rules/grid { Cell }
import ../rules/layout { Fault, Layout }
import ../rules/plan { Ground }
import ../words
import ./bench { Change, Tool }

pub table refusal(fault: Fault) -> Str {
  :wrong_size          => "A floor has 5 to 10 tiles each way, counting its wall."
  :broken_wall         => "The wall has to be unbroken, apart from the steps."
  :misplaced_steps     => "The steps go in the bottom row, off the corners."
  :crab_in_the_open    => "The crab has to start under an awning."
  :weight_out_of_range => "The crab has to start at 1½ to 9½ lb."
  :whole_pounds        => "The crab can’t weigh whole pounds, or it could tie with its load."
  :too_many_things     => "A market has ten things at most."
  :misshapen(:tray)    => "A tray is straight, and has 2 to 4 tiles."
  :misshapen(:hose)    => "A hose is a line of 2 to 6 tiles, and never branches or touches itself."
  :misshapen(_)        => "Only a tray or a hose has more or less than one tile."
  :tile_taken          => "A piece needs open floor, inside the wall, with nothing else on it."
  :loose_hook          => "A hook joins two things that lie side by side."
  :untidy              => "Its pieces are out of order."
}

pub const bad_name = "A name has 1 to 30 characters."
pub const nothing_to_remove = "There’s nothing there to remove."

pub fn advice(tool: Tool) -> Text {
  match tool {
    :lay(ground) => "Press open floor for {one(ground)}, or drag for several."
    :add(:tray) => "Press a tray’s two ends, or drag from one to the other."
    :add(:hose) => "Drag a hose, or press its start, each bend, and its end twice."
    :add(kind) => "Press open floor for a {kind.name}."
    :crab => "Press an awning for the crab. Press the crab to turn it."
    :steps => "Press the bottom row for the steps."
    :hook => "Press two things that touch, to hook or unhook them."
    :remove => "Press a piece to remove it, or drag over several."
  }
}

pub fn begun(tool: Tool, cells: [Cell]) -> Text {
  match tool {
    :add(:hose) => "Laying a hose at {place(cells)}. Press its end again to finish."
    :add(_) => "Laying a tray from {place(cells)}. Press its other end."
    else => "Hooking from {place(cells)}. Press the other thing."
  }
}

pub fn flaw(found: Flaw) -> Text {
  match found {
    :damaged => "It’s damaged or cut off."
    :bad_name => "It breaks the building rules. {bad_name}"
    :against_the_rules(fault) => "It breaks the building rules. {refusal(fault)}"
  }
}

// This is given none while the check goes on.
pub fn verdict(found: Verdict?) -> Text {
  match found else return "Checking…" {
    :missing(:both) => "The crab and the steps are missing."
    :missing(:crab) => "The crab is missing."
    :missing(:steps) => "The steps are missing."
    :playable(playable) => "The par is {playable.par}."
    :no_way_out => "There’s no way out."
    :too_tangled => "It’s too tangled to check."
  }
}

pub fn weight(layout: Layout) -> Text { words.weight(layout.plan.crab_half_pounds) }

pub fn describe(layout: Layout) -> List<Text> {
  plan = layout.plan
  crab = if plan.crab is some(perch) {
    "The crab is at {place([perch.cell])}, facing {perch.facing.name}. It weighs {weight(layout)}."
  } else {
    "There’s no crab. It will weigh {weight(layout)}."
  }

  describe_pieces(layout.site(), crab, plan.things, plan.hooks, plan.cells_with(:sardine))
}

// What's under the cursor.
pub fn tile(layout: Layout, cell: Cell) -> Text {
  plan = layout.plan
  found: Text = match plan.ground_at(cell) {
    _ if plan.crab is some(crab) and crab.cell == cell => "the crab, facing {crab.facing.name}"
    _ if plan.steps == cell => "the steps"
    _ if plan.thing_at(cell) is some(at) => "a {plan.things[at].kind.name}"
    some(:counter) if layout.site().is_in_harbor_wall(cell) => "the harbor wall"
    some(ground) => one(ground)
    none => panic("the cursor never leaves the market")
  }

  "Column {cell.x}, row {cell.y}: {found}."
}

table one(ground: Ground) -> Str {
  :open    => "open floor"
  :counter => "a counter"
  :awning  => "an awning"
  :sardine => "a sardine"
}

pub table opening(change: Change) -> Str {
  :edited => ""
  :undone => "Undone. "
  :redone => "Redone. "
}

// It goes by what differs between the two designs, which suits an Undo as well as an edit.
pub fn changes(before: Design, after: Design) -> Text {
  removed = only_in(before.layout, after.layout).map(piece => "Removed {piece}.")
  placed = only_in(after.layout, before.layout).map(piece => "Placed {piece}.")
  renamed: List<Text> = if after.name == before.name { [] } else { ["Named it {after.name}."] }
  pounds = weight(after.layout)
  weighed: List<Text> = if pounds == weight(before.layout) {
    []
  } else {
    ["The crab now weighs {pounds}."]
  }

  (removed + placed + weighed + renamed).join(" ")
}

// The pieces that the first layout has and the second hasn't.
fn only_in(layout: Layout, other: Layout) -> List<Text> {
  var found = List<Text>()
  for ground in [Ground.counter, Ground.awning, Ground.sardine] {
    cells = layout.plan.cells_with(ground).filter(cell => other.plan.ground_at(cell) != ground)
    if cells.is_empty() { continue }
    found.push("{if cells.size == 1 { one(ground) } else { "{ground.name}s" }} at {place(cells)}")
  }

  others = loose_pieces(other)
  found + loose_pieces(layout).filter(piece => not others.has(piece))
}

fn loose_pieces(layout: Layout) -> List<Text> {
  plan = layout.plan
  var pieces = plan.things.map(thing => "a {located(thing)}")
  for hook in plan.hooks {
    (low, high) = (located(plan.things[hook.low]), located(plan.things[hook.high]))
    pieces.push("a hook from the {low} to the {high}")
  }

  if plan.crab is some(crab) {
    pieces.push("the crab at {place([crab.cell])}, facing {crab.facing.name}")
  }

  if plan.steps is some(cell) { pieces.push("the steps at {place([cell])}") }
  pieces
}
