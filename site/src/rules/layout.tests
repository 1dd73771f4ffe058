import ./chart
import ./clutter { Hook }
import ./levels
import ./solver

pub fn tiles(pairs: [(Int, Int)]) -> List<Cell> { pairs.map(((x, y)) => Cell { x, y }) }

pub fn charted(text: Str, hooks: Str = "") -> Layout {
  Layout.copy_of(chart.read(text, hooks: hooks))
}

pub const quick_dip = """
  # # # # #
  # . . : #
  # . B : #
  # ^ : . #
  # # # = #
  """

test "a floor has 5 to 10 tiles each way" {
  side = each(Int.min_value(), -1, 0, 4, 5, 10, 11, Int.max_value())
  for (width, height) in [(side, 7), (7, side)] {
    if side is 5 | 10 {
      layout = Layout.empty(width, height)
      expect layout.site().counters.size == 2 * (side + 7) - 4 and layout.start() is none
    } else {
      expect Layout.empty(width, height) fails :wrong_size
    }
  }
}

test "the crab starts at 1½ to 9½ lb, and never at whole pounds" {
  plan = charted(quick_dip).plan
  for crab_half_pounds in [3, 5, 7, 9, 11, 13, 15, 17, 19] {
    layout = Layout.of(Plan { ..plan, crab_half_pounds })
    start = layout.start() else panic("Quick Dip is finished")
    expect start.crab.half_pounds() == crab_half_pounds and Layout.copy_of(start) == layout
  }

  for crab_half_pounds in [4, 6, 8, 10, 12, 14, 16, 18] {
    expect Layout.of(Plan { ..plan, crab_half_pounds }) fails :whole_pounds
  }

  for crab_half_pounds in [Int.min_value(), -7, 0, 1, 2, 20, 21, Int.max_value()] {
    expect Layout.of(Plan { ..plan, crab_half_pounds }) fails :weight_out_of_range
  }
}

test "an unchanged copy of each of the twenty has its original's par" {
  set_time_limit(2m)
  level = each(levels.all)
  start = Layout.copy_of(level.start()).start() else panic("the copy is unfinished")
  expect start.floor == level.start().floor and start.hooks.size == level.start().hooks.size
  expect solver.solve(start) is :escape(route) and route.size == level.par
}

fn with_thing(kind: Kind, pairs: [(Int, Int)]) -> Layout {
  var plan = copy Layout.empty(10, 10).plan
  plan.set_things([Thing { kind, cells: tiles(pairs) }])
  Layout.of(plan)
}

test "a hose may bend, but not branch, break, loop or double back" {
  _ = with_thing(:hose, [(2, 2), (3, 2), (4, 2), (4, 3), (4, 4), (3, 4)])
  _ = with_thing(:hose, [(2, 2), (2, 3), (3, 3), (4, 3), (4, 2)])
  shapes: List<List<(Int, Int)>> = [
    [],
    [(2, 2)],
    [(2, 2), (3, 3)],
    [(2, 2), (3, 2), (2, 2)],
    [(2, 2), (3, 2), (4, 2), (3, 3)],
    [(2, 2), (3, 2), (3, 3), (2, 3)],
    [(6, 6), (7, 6), (2, 2), (3, 2), (3, 3), (2, 3)],
    [(1, 1), (2, 1), (3, 1), (4, 1), (5, 1), (6, 1), (7, 1)],
  ]

  for shape in shapes { expect with_thing(:hose, shape) fails :misshapen(:hose) }
}

test "a tray is straight and of 2 to 4 tiles, and any other thing has one" {
  _ = with_thing(:tray, [(2, 5), (2, 4), (2, 3), (2, 2)])
  expect with_thing(:tray, [(2, 2)]) fails :misshapen(:tray)
  expect with_thing(:tray, [(2, 2), (3, 2), (3, 3)]) fails :misshapen(:tray)
  expect with_thing(:crate, [(2, 2), (3, 2)]) fails :misshapen(:crate)
  expect with_thing(:crate, [(Int.max_value(), Int.min_value())]) fails :tile_taken
}

test "a plan that lists its things out of order, or a hook twice, is untidy" {
  plan = Layout.copy_of(levels.all[5].start()).plan
  hook = Hook { low: 0, high: 1 }
  expect Layout.of(Plan { ..plan, things: plan.things.reversed() }) fails :untidy
  expect Layout.of(Plan { ..plan, hooks: [hook, hook] }) fails :untidy
  expect Layout.of(Plan { ..plan, hooks: [Hook { low: 0, high: 2 }] }) fails :loose_hook
}

test "whatever a plan's pieces are, checking it never panics" (wild: Plan) {
  sound = charted(quick_dip).plan
  for plan in [
    wild,
    Plan { ..sound, things: wild.things },
    Plan { ..sound, hooks: wild.hooks },
    Plan { ..sound, crab: wild.crab },
    Plan { ..sound, steps: wild.steps },
    Plan { ..sound, crab_half_pounds: wild.crab_half_pounds },
  ] {
    _ = Layout.of(plan).start() catch _ { none }
  }
}
