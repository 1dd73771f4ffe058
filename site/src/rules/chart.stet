// Reads a market from a chart, which has one letter for each tile and a space between them.
//
//     #  a counter    .  open floor    :  an awning    =  the harbor steps    %  a sardine
//     ^ > v <  the crab, under an awning, and the way that it faces
//
// Any other letter is one thing, which covers every tile that has that letter. A hook is written as
// the letters of its two things, as in "Tc hB".
import ./clutter { Hook, Kind, Thing }
import ./grid { Cell, Heading }
import ./crab { Crab }
import ./floor { Floor }
import ./market { Market }

pub type BadChart = no_crab | no_steps | unknown_letter(Char) | breaks_a_rule

table kind_of(letter: Char) -> Kind? {
  'p' or 'q'        => :bucket
  'c' or 'd' or 'e' => :crate
  'A' or 'B' or 'C' => :barrel
  's' or 'z'        => :parasol
  'T' or 'U'        => :tray
  'h' or 'i'        => :hose
  else              => none
}

table facing_of(letter: Char) -> Heading? {
  '^'  => :up
  '>'  => :right
  'v'  => :down
  '<'  => :left
  else => none
}

pub fn read(chart: Str, hooks: Str = "") -> Market {
  rows = chart.lines().map(line => line.replace(" ", ""))
  var counters = List<Cell>(), awnings = List<Cell>(), things = Map<Char, Thing>()
  var sardines = List<Cell>(), crab: Crab? = none, steps: Cell? = none
  for (cell, letter) in tiles(rows) {
    match letter {
      '.' => continue
      '#' => counters.push(cell)
      ':' => awnings.push(cell)
      '=' => steps = cell
      '%' => sardines.push(cell)
      else => if facing_of(letter) is some(facing) {
        crab = Crab { cell, facing }
        awnings.push(cell)
      } else {
        kind = kind_of(letter) else fail BadChart.unknown_letter(letter)
        things.get_or_insert(letter, Thing { kind, cells: [] }).cells.push(cell)
      }
    }
  }

  exit = steps else fail BadChart.no_steps
  floor = Floor { width: rows[0].size, height: rows.size, counters, awnings, steps: exit }
  Market.set_up(
    floor,
    crab else fail BadChart.no_crab,
    things.values(),
    read_hooks(hooks, things.keys()),
    sardines,
  ) else fail BadChart.breaks_a_rule
}

fn read_hooks(hooks: Str, letters: [Char]) -> List<Hook> {
  hooks.words()
    .list()
    .map(pair => Hook.between(place_of(Char(pair[0]), letters), place_of(Char(pair[1]), letters)))
}

fn place_of(letter: Char, letters: [Char]) -> Int {
  letters.find(letter) else fail BadChart.unknown_letter(letter)
}

fn tiles(rows: [Text]) -> List<(Cell, Char)> {
  var found = List<(Cell, Char)>()
  for y, row in rows {
    for x, byte in row.bytes { found.push((Cell { x, y }, Char(byte))) }
  }

  found
}

expect read("# . =") fails BadChart.no_crab
expect read("# ^ #") fails BadChart.no_steps
expect read("# ^ ? =") fails BadChart.unknown_letter('?')
