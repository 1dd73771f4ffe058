// Reads the page's words as a listener would, and checks what they say against the rules' position.
import ./rules/clutter { Hook }
import ./rules/grid { Cell }
import ./rules/market { Market }

// The tiles of each place that's named, such as "row 1, columns 2 and 4 to 6; row 2, column 3".
pub fn places(text: Str) -> List<List<Cell>> {
  var found = List<List<Cell>>(), tiles = List<Cell>(), columns = List<Int>(), rows = List<Int>()
  var axis = "", last = ""
  for word in text.replace(",", "").replace(";", " ;").replace(".", " .").words() {
    if word.starts_with("column") or word.starts_with("row") {
      axis = word
    } else if axis != "" and word.to_int() is some(number) {
      edit numbers = if axis.starts_with("row") { rows } else { columns }
      first = if last == "to" { numbers[numbers.size - 1] + 1 } else { number }
      for counted in first..=number { numbers.push(counted) }
    } else if axis != "" and word != "and" and word != "to" {
      tiles.extend(rows.flat_map(y => columns.map(x => Cell { x, y })))
      columns.clear()
      rows.clear()
      axis = ""
      if word != ";" { found.push(in_order(replace(edit tiles, []))) }
    }

    last = word
  }

  found
}

expect places("At row 1, columns 2 and 4 to 6; row 2, column 3, and at column 7, rows 1 and 2.")
    .map(tiles => tiles.map(cell => 10 * cell.x + cell.y))
  == [[21, 41, 51, 61, 32], [71, 72]]

fn in_order(cells: [Cell]) -> List<Cell> { cells.sorted_by(cell => (cell.y, cell.x)) }

// All the tiles of the lines that begin like this.
pub fn tiles_of(lines: [Text], opening: Str) -> List<Cell> {
  in_order(lines.filter(line => line.starts_with(opening)).flat_map(line => places(line)[0]))
}

fn weight_of(market: Market) -> Text {
  "{market.crab.starting_half_pounds / 2 + 2 * market.crab.sardines_eaten}½ lb"
}

fn load_of(market: Market) -> Text {
  grip = market.grip() else return "holds nothing"
  "holds {grip.pounds} lb: a {market.things[grip.held].kind.name}"
}

pub fn expect_description(lines: [Text], market: Market) {
  floor = market.floor.value
  expect tiles_of(lines, "Awnings") == in_order(floor.awnings)
  expect tiles_of(lines, "Counters") + tiles_of(lines, "The harbor wall")
    == in_order(floor.counters)
  expect tiles_of(lines, "The steps") == [floor.steps]
  expect tiles_of(lines, "A sardine") == in_order(market.sardines)

  crab = lines.first_where(line => line.starts_with("The crab")) else panic("there's no crab")
  expect crab.contains(weight_of(market)) and crab.contains(load_of(market))
  expect crab.contains("reached the harbor") == market.is_escaped()
  if not market.is_escaped() {
    expect places(crab) == [[market.crab.cell]] and crab.contains(market.crab.facing.name)
  }

  things = lines.filter(line => line.contains(" lb is at "))
  expect things.size == market.things.size
  for at, thing in market.things {
    expect things[at].starts_with("A {thing.kind.name} of {thing.pounds()} lb")
    var named: List<List<Cell>> = [in_order(thing.cells)]
    for other_at, other in market.things {
      if market.hooks.has(Hook.between(at, other_at)) { named.push(in_order(other.cells)) }
    }

    expect places(things[at]) == named
  }
}

// Everything that changed is named with its place, and nothing else is.
pub fn expect_announcement(text: Str, before: Market, after: Market, count: Int) {
  sentences = text.split_text(". ").list().map(sentence => "{sentence}.")
  expect text.ends_with("The count is {count}.") and text.contains(load_of(after))

  has_crab_moved = (before.crab.cell, before.crab.facing) != (after.crab.cell, after.crab.facing)
  crab = sentences.filter(sentence => sentence.contains("facing {after.crab.facing.name}"))
  expect crab.flat_map(sentence => places(sentence))
    == if has_crab_moved { [[after.crab.cell]] } else { [] }
  expect text.contains("reached the harbor") == after.is_escaped()

  var changes = crab.size
  for at, thing in after.things {
    if thing == before.things[at] { continue }
    changes += 1
    expect sentences.any(
      sentence => sentence.starts_with("The {thing.kind.name} ")
        and places(sentence) == [in_order(thing.cells)]
    )
  }

  for hook in before.hooks + after.hooks {
    if before.hooks.has(hook) == after.hooks.has(hook) { continue }
    changes += 1
    verb = if after.hooks.has(hook) { " hooked to " } else { " unhooked from " }
    ends = [in_order(after.things[hook.low].cells), in_order(after.things[hook.high].cells)]
    expect sentences.any(sentence => sentence.contains(verb) and places(sentence) == ends)
  }

  for cell in before.sardines + after.sardines {
    if before.sardines.has(cell) == after.sardines.has(cell) { continue }
    changes += 1
    verb = if after.sardines.has(cell) { "sardine is back" } else { "ate the sardine" }
    expect sentences.any(sentence => sentence.contains(verb) and places(sentence) == [[cell]])
    expect text.contains(weight_of(after))
  }

  expect sentences.count(sentence => not places(sentence).is_empty()) == changes
}
