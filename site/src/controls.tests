import ./rules/chart
import ./rules/crab { Crab }
import ./rules/grid { Cell }
import ./rules/levels

const stall = """
  # # # # # # #
  # . . . . . #
  # . : c d . #
  # : . ^ . : #
  # # # # = # #
  """

fn move_near(market: Market, x: F64, y: F64) -> Move? { move_at(market, Point { x, y }) }

test "a press anywhere on a tile to the crab's side means a scuttle there" {
  market = chart.read(stall)
  expect move_near(market, 5.4, 3.4) == :scuttle(2)
  expect move_near(market, 2.0, 3.0) == :scuttle(-1)
  for (x, y) in [(3.0, 3.0), (1.0, 1.0), (9.0, 3.0)] { expect move_near(market, x, y) is none }
}

test "a twist's handle is on the side that the lighter side goes to" {
  expect move_near(chart.read(stall), 2.0, 2.0) == :twist(:counterclockwise)
  expect move_near(chart.read(stall, hooks: "cd"), 2.0, 2.0) == :twist(:clockwise)
}

test "a hook's handle is told apart from the twist's beside it" {
  expect move_near(chart.read(stall), 3.6, 2.0) == :hook(1)
  expect move_near(chart.read(stall), 3.8, 2.0) == :twist(:clockwise)
}

test "every handle on every level's best route can be pressed" {
  var market = levels.all[each(0..levels.all.size)].start()
  for move in solver.best_route(market) {
    expect handles(market).any(handle => handle.move == move and handle.is_allowed)
    for handle in handles(market) { expect move_at(market, handle.at) == handle.move }
    market = market.after(move)
  }
}

test "no hook's handle is on the crab's face, whichever way it faces" {
  var market = chart.read(". . . . .\n. . B . .\n. T T > .\n. . . . =")
  market = Market.set_up(
    market.floor.value,
    Crab { cell: Cell { x: 2, y: 2 }, facing: each(Heading.all) },
    market.things,
    [],
    [],
  ) else panic("the tray is cover")
  face = (center_of(market.crab.cell) * 3.0 + center_of(market.crab.ahead())) / 4.0
  hooks = handles(market).filter(handle => handle.move is :hook(_))
  expect hooks.size == if market.crab.facing is :up | :left { 1 } else { 0 }
  for handle in hooks {
    expect handle.at.distance_to(face) > handle.radius + 0.3
    expect move_at(market, handle.at) == handle.move
  }
}
