// What a screen reader is given.
import test_tabs { css }
import ./controls
import ./listener { expect_announcement, expect_description, tiles_of }
import ./pauses { wait_for_animation }
import ./player { announced, choose_level, follow, in_words, open_game, press_all }
import ./rules/attempt { replay }
import ./rules/levels
import ./rules/solver
import ./tiles { paint_at }

test "a swing is announced, and the market in words follows it" with test_tabs {
  set_time_limit(2m)
  tab = open_game()
  choose_level(tab, "Table Service")
  expect in_words(tab).has("A tray of 2 lb is at row 3, columns 4 and 5. It has no hooks.")
  expect in_words(tab).has("A barrel of 5 lb is at column 2, row 3. It has no hooks.")
  expect in_words(tab).has("The steps are at column 3, row 6.")

  press_all(tab, "right right e")
  expect announced(tab)
    == "The tray swung clockwise to column 3, rows 2 and 3. The crab holds nothing. The count is 2."
  expect in_words(tab).has("A tray of 2 lb is at column 3, rows 2 and 3. It has no hooks.")
}

test "every change along a best route is announced, and the words keep up" with test_tabs {
  set_time_limit(3m)

  // Between them, these have every kind of thing and of move.
  level = levels.all[each(9, 19)]
  route = solver.best_route(level.start())
  tab = open_game()
  choose_level(tab, level.name)
  var market = level.start()
  for at, move in route {
    expect_description(in_words(tab), market)
    follow(tab, market, [move])
    before = replace(edit market, market.after(move))
    expect_announcement(announced(tab), before, market, at + 1)
  }

  expect_description(in_words(tab), market)
  (start, end) = (level.start(), market)
  for (key, from, to, count) in [
    ("r", end, start, 0),
    ("z", start, end, route.size),
    ("y", end, start, 0),
  ] {
    tab.press(key)
    expect_announcement(announced(tab), from, to, count)
    expect_description(in_words(tab), to)
  }
}

test "a market in words, in full" {
  expect describe(levels.all[11].start()) == [
    "Columns go from 0 on the left to 8, and rows from 0 at the top to 6.",
    "The crab is at column 6, row 2, facing down. It weighs 3½ lb, and holds 7 lb: a hose, with a barrel and a parasol hooked on.",
    "The steps are at column 6, row 6.",
    "A barrel of 5 lb is at column 7, row 2. It’s hooked to the hose at row 3, columns 6 and 7; row 4, column 6.",
    "A hose of 1 lb is at row 3, columns 6 and 7; row 4, column 6. It’s hooked to the barrel at column 7, row 2, and to the parasol at column 7, row 4.",
    "A parasol of 1 lb is at column 7, row 4. It’s hooked to the hose at row 3, columns 6 and 7; row 4, column 6.",
    "Awnings cover row 1, columns 1, 5 and 6.",
    "Awnings cover row 2, columns 1, 5 and 6.",
    "Awnings cover row 5, column 1.",
    "Counters fill row 0, columns 0 to 8.",
    "Counters fill row 1, columns 0, 2 and 8.",
    "Counters fill row 2, columns 0, 2 and 8.",
    "Counters fill row 3, columns 0, 2 and 8.",
    "Counters fill row 4, columns 0 and 8.",
    "Counters fill row 5, columns 0 and 8.",
    "The harbor wall fills row 6, columns 0 to 5, 7 and 8.",
  ]
}

test "the words are true of any ramble, and of undoing it" (number: u8, picks: List<u8>) {
  start = levels.all[Int(number) % levels.all.size].start()
  var market = start
  for count, pick in picks[..min(picks.size, 40)] {
    moves = solver.candidate_moves(market)
    if moves.is_empty() { break }
    move = moves[Int(pick) % moves.size]
    next = market.after(move) catch _ { continue }
    expect_announcement(announce(:move(move), market, next, count), market, next, count)
    expect_announcement(announce(:undo, next, market, count), next, market, count)
    market = next
  }

  expect_description(describe(market), market)
  expect_announcement(announce(:start_over, market, start, 0), market, start, 0)
}

test "an announcement says what was done, and is dropped in another market" with test_tabs {
  set_time_limit(2m)
  tab = open_game()
  choose_level(tab, "Temptation")
  tab.press("right")
  ending =
    "the sardine at column 4, row 3. The crab now weighs 5½ lb. The crab holds 5 lb: a barrel."
  expect announced(tab)
    == "The crab scuttled to column 6, row 3, facing up. The crab ate {ending} The count is 1."
  for (key, opening) in [("z", "Undone. "), ("y", "Redone. "), ("r", "Started over. ")] {
    tab.press(key)
    expect announced(tab).starts_with(opening)
  }

  choose_level(tab, "Roundabout")
  expect announced(tab) == ""
}

test "the words take up no room on the page" with test_tabs {
  set_time_limit(2m)
  tab = open_game()
  tab.press("right")
  for box in tab.bounding_boxes(css(".in-words, .announcement")) {
    expect box.width <= 1.0 and box.height <= 1.0
  }
}

test "each tile inside the walls is painted as the words say" with test_tabs {
  set_time_limit(3m)
  start = levels.all[19].start()
  opening = solver.best_route(start)[..each(0, 12)]
  tab = open_game()
  tab.set_reduced_motion(true)
  choose_level(tab, "The Last Tide")
  follow(tab, start, opening)
  wait_for_animation()

  lines = in_words(tab)
  (awnings, counters) = (tiles_of(lines, "Awnings"), tiles_of(lines, "Counters"))
  occupied = tiles_of(lines, "A ") + tiles_of(lines, "The crab")
  handles = controls.handles(replay(start, opening).market).map(handle => handle.at.cell())
  for row in 1..=6 {
    for column in 1..=8 {
      (cell, x, y) = (Cell { x: column, y: row }, F64(column), F64(row))
      is_shaded = paint_at(tab, x + 0.05, y, canvas: "#backdrop") == (127, 169, 189, 255)
      (red, _, blue, _) = paint_at(tab, x + 0.33, y + 0.33, canvas: "#backdrop")
      is_sunny = red > blue + 30
      expect awnings.has(cell) == is_shaded
      expect counters.has(cell) == (not is_shaded and not is_sunny)
      expect occupied.has(cell) == (paint_at(tab, x, y).3 > 200) or handles.has(cell)
    }
  }
}
