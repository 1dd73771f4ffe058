import random
import ../listener { places }
import ../narration
import ../rules/edits { at, edited, random_edit }
import ../rules/layout { charted, quick_dip }
import ../rules/levels

fn said_of(before: Layout, after: Layout) -> Text {
  changes(Design { name: "Test", layout: before }, Design { name: "Test", layout: after })
}

test "an unfinished market in words, in full" {
  expect describe(edited(Layout.empty(5, 5), :lay(:sardine, at(2, 1)))) == [
    "Columns go from 0 on the left to 4, and rows from 0 at the top to 4.",
    "There’s no crab. It will weigh 3½ lb.",
    "There are no steps.",
    "A sardine is at column 2, row 1.",
    "Counters fill row 0, columns 0 to 4.",
    "Counters fill row 1, columns 0 and 4.",
    "Counters fill row 2, columns 0 and 4.",
    "Counters fill row 3, columns 0 and 4.",
    "The harbor wall fills row 4, columns 0 to 4.",
  ]
}

test "a finished market has the same words as in play, apart from what the crab holds" {
  layout = edited(Layout.copy_of(each(levels.all).start()), :weigh(each(7, 19)))
  var in_play = narration.describe(layout.start() else panic("the copy is unfinished"))
  in_play[1] = in_play[1].cut_text(", and holds").0 + "."
  expect describe(layout) == in_play
}

test "removing a thing announces its hooks too" {
  hooked = charted(levels.all[5].chart, hooks: "cd")
  hook = "a hook from the crate at column 3, row 2 to the crate at column 4, row 2"
  expect said_of(hooked, edited(hooked, :remove(at(4, 2))))
    == "Removed a crate at column 4, row 2. Removed {hook}."
}

test "the cursor says what's on its tile" {
  layout = charted(quick_dip)
  expect [at(1, 3), at(2, 3), at(2, 2), at(1, 1), at(0, 1), at(2, 4), at(3, 4)].map(
    cell => tile(layout, cell)
  )
    == [
      "Column 1, row 3: the crab, facing up.",
      "Column 2, row 3: an awning.",
      "Column 2, row 2: a barrel.",
      "Column 1, row 1: open floor.",
      "Column 0, row 1: a counter.",
      "Column 2, row 4: the harbor wall.",
      "Column 3, row 4: the steps.",
    ]
}

test "every edit is announced, with each tile that it changed" {
  set_time_limit(2m)
  var dice = random.new(u64(each(0..5))), layout = Layout.empty(6, 6)
  for _ in 0..350 {
    change = random_edit(edit dice, 6)
    next = edited(layout, change) catch _ { continue }
    said = said_of(layout, next)
    expect said.is_empty() == (next == layout)
    if change is :weigh(half_pounds) and next != layout {
      expect said == "The crab now weighs {(half_pounds - 1) / 2}½ lb."
    } else {
      expect not said.contains("weighs")
    }

    changed = List
      .filled_by(36, index => at(index % 6, index / 6))
      .filter(cell => tile(layout, cell) != tile(next, cell))
    named = places(said).flat_map(cells => cells)
    expect changed.all(cell => named.has(cell))
    if not said.contains("hook") { expect named.all(cell => changed.has(cell)) }
    layout = next
  }
}
