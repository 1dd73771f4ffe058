fn thing(kind: Kind, cells: [(Int, Int)]) -> Thing {
  Thing { kind, cells: cells.map(((x, y)) => Cell { x, y }) }
}

test "a bundle follows hooks in both directions, and round a loop" {
  hooks = [Hook.between(3, 1), Hook.between(0, 4), Hook.between(1, 2), Hook.between(2, 3)]
  expect bundle(hooks, 2).sorted() == [1, 2, 3]
  expect bundle(hooks, 4).sorted() == [0, 4]
  expect bundle(hooks, 5) == [5]
}

test "a tray weighs a pound a tile, and a hose weighs one pound at any length" {
  row = [(0, 0), (1, 0), (2, 0)]
  things = [thing(:tray, row), thing(:hose, row), thing(:barrel, [(0, 1)]), thing(:crate, [(1, 1)])]
  expect total_pounds(things, [0]) == 3
  expect total_pounds(things, [1]) == 1
  expect total_pounds(things, [3, 1, 2]) == 8
}

test "things are in contact along an edge, and not at a corner" {
  tray = thing(:tray, [(0, 0), (1, 0)])
  expect tray.contact(thing(:crate, [(1, 1)])) == (Cell { x: 1, y: 0 }, Cell { x: 1, y: 1 })
  expect tray.contact(thing(:crate, [(2, 1)])) is none
}
