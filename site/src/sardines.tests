// A sardine changes the crab's weight for good, so the player always has to be able to see it.
import test_tabs { BrowserTab, css }
import ./builder { address_of }
import ./pauses { wait_for_animation, wait_for_paint }
import ./player { choose_level, follow, open_game }
import ./rules/clutter { Hook, Thing }
import ./rules/crab { Crab }
import ./rules/grid { Cell }
import ./rules/layout { charted }
import ./rules/levels
import ./rules/market { Market, Move }
import ./rules/solver
import ./tiles { paint_at }

with test_tabs

// With less motion, a sardine lies still.
fn open_level(name: Str) -> BrowserTab {
  tab = open_game()
  tab.set_reduced_motion(true)
  choose_level(tab, name)
  wait_for_paint()
  tab
}

fn shows_tail_at(tab: BrowserTab, x: F64, y: F64) -> Bool {
  (red, green, blue, _) = paint_at(tab, x + 0.26, y - 0.14)
  red < 80 and 90 < green < 130 and 150 < blue < 190
}

test "a sardine still shows once a parasol is swung over it" {
  set_time_limit(2m)
  tab = open_level("Second Breakfast")
  expect shows_tail_at(tab, 5.0, 1.0)
  tab.press("q")
  wait_for_animation()
  expect shows_tail_at(tab, 5.0, 1.0)
}

type Burial { sardine: Cell, route: List<Move> }

// Tries every position, and gives a route for each tile of each thing that can land on a sardine.
fn burials(start: Market) -> List<Burial> {
  var reached: List<(Market, List<Move>)> = [(start, [])], at = 0
  var seen = Set<(Crab, List<Thing>, List<Hook>, List<Cell>)>()
  var found = Map<(Int, Int, Cell), Burial>()
  while at < reached.size {
    (market, route) = copy reached[at]
    at += 1
    for number, thing in market.things {
      for tile, cell in thing.cells {
        if market.sardines.has(cell) and not found.has((number, tile, cell)) {
          found[(number, tile, cell)] = Burial { sardine: cell, route }
        }
      }
    }

    for move in solver.candidate_moves(market) {
      next = market.after(move) catch _ { continue }
      hooks = next.hooks.sorted_by(hook => (hook.low, hook.high))
      position = (next.crab, next.things, hooks, next.sardines)
      if seen.has(position) { continue }
      seen.add(position)
      reached.push((next, route + [move]))
    }
  }

  found.values()
}

// Spots all over a tile, apart from its middle, where a move's handle may be.
fn spots_on(cell: Cell) -> List<(F64, F64)> {
  List
    .filled_by(15 * 15, at => (F64(at % 15 - 7) * 0.06, F64(at / 15 - 7) * 0.06))
    .filter(((x, y)) => x.hypot(y) > 0.23)
    .map(((x, y)) => (F64(cell.x) + x, F64(cell.y) + y))
}

test "a sardine and its label look the same under anything that can be swung over them" {
  set_time_limit(3m)
  level = each(levels.all.filter(other => other.chart.has('%')))
  for burial in burials(level.start()) {
    tab = open_level(level.name)
    solid = spots_on(burial.sardine)
      .map(((x, y)) => (x, y, paint_at(tab, x, y)))
      .filter(((_, _, paint)) => paint.3 == 255)
    expect solid.size >= 5

    follow(tab, level.start(), burial.route)
    wait_for_animation()
    for (x, y, before) in solid { expect paint_at(tab, x, y) == before }
    tab.close()
  }
}

const feast = """
  # # # # # # # # # #
  # . > . . . . . . #
  # . % . . . . . . #
  # . % . . . . . . #
  # . % . . . . . . #
  # . % . . . . . . #
  # . % . . . . . . #
  # . % . . . . . . #
  # . : . . . . . . #
  # # = # # # # # # #
  """

test "a crab that has eaten many sardines doesn't hide the tiles beside it" {
  set_time_limit(2m)
  tab = open_game(address: address_of("Feast", charted(feast).plan))
  tab.press("down")
  wait_for_animation()
  expect tab.texts(css(".pan.own b")) == ["15½ lb"]
  expect paint_at(tab, 2.0, 8.0).3 == 255
  for y in [7.25, 7.3, 7.35] {
    for x in [1.7, 1.8, 1.9] { expect paint_at(tab, x, y).3 < 100 }
  }

  tab.press("down")
  expect tab.is_visible("1 move, and it can’t be done in fewer.")
}
