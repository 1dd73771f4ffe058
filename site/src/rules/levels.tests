import ./grid { Cell }
import ./solver

test "every level can be escaped, and its par is the fewest moves that do it" {
  set_time_limit(120s)
  level = all[each(0..all.size)]
  route = solver.best_route(level.start())
  expect route.size == level.par

  var market = level.start()
  for move in route { market = market.after(move) }
  expect market.is_escaped()
}

test "every level is walled in, with its steps on the side of the harbor" {
  floor = all[each(0..all.size)].start().floor
  expect floor.steps.y == floor.height - 1
  for y in 0..floor.height {
    for x in 0..floor.width {
      cell = Cell { x, y }
      is_edge = x == 0 or y == 0 or x == floor.width - 1 or y == floor.height - 1
      if is_edge { expect floor.counters.has(cell) != (cell == floor.steps) }
    }
  }
}

expect Set.of(all.map(level => level.name)).size == all.size

test "wherever there's a sardine, it changes the way out" {
  for level in all.filter(level => level.chart.has('%')) {
    without = Level { ..level, chart: level.chart.replace("%", ".") }
    expect solver.solve(without.start()) != solver.solve(level.start())
  }
}
