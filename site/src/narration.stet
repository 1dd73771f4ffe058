// The market and its changes in words, for someone who can't see the canvas.
import ./rules/clutter { Hook, Thing }
import ./rules/floor { Site }
import ./rules/grid { Cell }
import ./rules/market { Market, Move }
import ./words

pub fn describe(market: Market) -> List<Text> {
  crab = "{words.position(market)} It weighs {words.crab_weight(market)}, and {holding(market)}."
  describe_pieces(market.floor.site(), crab, market.things, market.hooks, market.sardines)
}

// Each line is short, so that a listener can skip to the one that they want.
pub fn describe_pieces(
  site: Site,
  crab: Str,
  things: [Thing],
  hooks: [Hook],
  sardines: [Cell],
) -> List<Text> {
  (right, bottom) = (site.width - 1, site.height - 1)
  var lines: List<Text> = [
    "Columns go from 0 on the left to {right}, and rows from 0 at the top to {bottom}.",
    crab,
    if site.steps is some(steps) {
      "The steps are at {place([steps])}."
    } else {
      "There are no steps."
    },
  ]

  for at, thing in things {
    opening = "A {thing.kind.name} of {thing.pounds()} lb"
    lines.push("{opening} is at {place(thing.cells)}. {hooks_on(things, hooks, at)}")
  }

  for cell in sardines { lines.push("A sardine is at {place([cell])}.") }
  for row in rows_of(site.awnings) { lines.push("Awnings cover {row}.") }
  for row in rows_of(site.counters.filter(cell => not site.is_in_harbor_wall(cell))) {
    lines.push("Counters fill {row}.")
  }

  wall = site.counters.filter(cell => site.is_in_harbor_wall(cell))
  lines.push("The harbor wall fills {place(wall)}.")
  lines
}

fn hooks_on(things: [Thing], hooks: [Hook], at: Int) -> Text {
  var others = List<Text>()
  for other_at, other in things {
    if hooks.has(Hook.between(at, other_at)) { others.push("to the {located(other)}") }
  }

  if others.is_empty() { "It has no hooks." } else { "It’s hooked {others.join(", and ")}." }
}

pub type Change = move(Move) | undo | redo | start_over

// It goes by what differs between the two positions, which suits an Undo as well as a move.
pub fn announce(change: Change, before: Market, after: Market, count: Int) -> Text {
  var said: List<Text> = match change {
    :move(_) => []
    :undo => ["Undone."]
    :redo => ["Redone."]
    :start_over => ["Started over."]
  }

  verb = match change {
    :move(:scuttle(_)) => "scuttled"
    :move(:twist(turn)) => "swung {turn.name}"
    else => "went"
  }

  crab = after.crab
  if crab.cell != before.crab.cell or crab.facing != before.crab.facing {
    said.push("The crab {verb} to {place([crab.cell])}, facing {crab.facing.name}.")
  }

  for at, thing in after.things {
    if thing != before.things[at] {
      said.push("The {thing.kind.name} {verb} to {place(thing.cells)}.")
    }
  }

  said.extend(hook_changes(before, after) + sardine_changes(before, after))
  if after.is_escaped() { said.push(words.position(after)) }
  said.push("The crab {holding(after)}. The count is {count}.")
  said.join(" ")
}

fn hook_changes(before: Market, after: Market) -> List<Text> {
  (before.hooks + after.hooks)
    .filter(hook => before.hooks.has(hook) != after.hooks.has(hook))
    .map(hook => {
      state = if after.hooks.has(hook) { "hooked to" } else { "unhooked from" }
      (one, other) = (located(after.things[hook.low]), located(after.things[hook.high]))
      "The {one} is now {state} the {other}."
    })
}

fn sardine_changes(before: Market, after: Market) -> List<Text> {
  var said = List<Text>()
  for cell in before.sardines {
    if not after.sardines.has(cell) { said.push("The crab ate the sardine at {place([cell])}.") }
  }

  for cell in after.sardines {
    if not before.sardines.has(cell) { said.push("A sardine is back at {place([cell])}.") }
  }

  if not said.is_empty() { said.push("The crab now weighs {words.crab_weight(after)}.") }
  said
}

fn holding(market: Market) -> Text {
  grip = market.grip() else return "holds nothing"
  names = grip.members.map(member => "a {market.things[member].kind.name}")
  rest = if names.size > 1 { ", with {listed(names[1..])} hooked on" } else { "" }
  "holds {grip.pounds} lb: {names[0]}{rest}"
}

pub fn located(thing: Thing) -> Text { "{thing.kind.name} at {place(thing.cells)}" }

// Such as "column 3, rows 2 and 3", or "row 3, columns 6 and 7; row 4, column 6".
pub fn place(cells: [Cell]) -> Text {
  if cells.first() is some(first) and cells.all(cell => cell.x == first.x) {
    return "column {first.x}, {numbered("row", cells.map(cell => cell.y))}"
  }

  rows_of(cells).join("; ")
}

fn rows_of(cells: [Cell]) -> List<Text> {
  var columns = Map<Int, List<Int>>()
  for cell in cells.sorted_by(cell => cell.y) { columns.get_or_insert(cell.y, []).push(cell.x) }
  columns.map((row, numbers) => "row {row}, {numbered("column", numbers)}")
}

// Such as "columns 1, 2 and 4 to 6".
fn numbered(noun: Str, numbers: [Int]) -> Text {
  var runs = List<Text>()
  for first in numbers.sorted().filter(number => not numbers.has(number - 1)) {
    var last = first
    while numbers.has(last + 1) { last += 1 }
    runs.push(if last > first + 1 { "{first} to {last}" } else { "{first}" })
    if last == first + 1 { runs.push("{last}") }
  }

  "{noun}{if numbers.size == 1 { "" } else { "s" }} {listed(runs)}"
}

fn listed(items: [Text]) -> Text {
  if items.size <= 2 { return items.join(" and ") }
  "{items[..items.size - 1].join(", ")} and {items[items.size - 1]}"
}
