// What a screen reader is given.
import test_tabs { BrowserTab, css }
import ./listener { expect_announcement, expect_description }
import ./player { choose_level, follow, open_game, press_all }
import ./rules/levels
import ./rules/solver

fn in_words(tab: BrowserTab) -> List<Text> { tab.texts(css(".in-words li")) }

fn announced(tab: BrowserTab) -> Text { tab.texts(css(".announcement[role=status]")).join("") }

test "a swing is announced, and the market in words follows it" with test_tabs {
  set_time_limit(2m)
  tab = open_game()
  choose_level(tab, "Table Service")
  expect in_words(tab).has("A tray of 2 lb is at row 3, columns 4 and 5. It has no hooks.")
  expect in_words(tab).has("A barrel of 5 lb is at column 2, row 3. It has no hooks.")
  expect in_words(tab).has("The steps are at column 3, row 6.")

  press_all(tab, "right right e")
  expect announced(tab)
    == "The tray swung clockwise to column 3, rows 2 and 3. The crab holds nothing. The count is 2."
  expect in_words(tab).has("A tray of 2 lb is at column 3, rows 2 and 3. It has no hooks.")
}

test "every change along a best route is announced, and the words keep up" with test_tabs {
  set_time_limit(3m)

  // Between them, these have every kind of thing and of move.
  level = levels.all[each(9, 19)]
  :escape(route) = solver.solve(level.start()) else panic("the level has no way out")
  tab = open_game()
  choose_level(tab, level.name)
  var market = level.start()
  for at, move in route {
    expect_description(in_words(tab), market)
    follow(tab, market, [move])
    before = replace(edit market, market.after(move))
    expect_announcement(announced(tab), before, market, at + 1)
  }

  expect_description(in_words(tab), market)
  (start, end) = (level.start(), market)
  for (key, from, to, count) in [
    ("r", end, start, 0),
    ("z", start, end, route.size),
    ("y", end, start, 0),
  ] {
    tab.press(key)
    expect_announcement(announced(tab), from, to, count)
    expect_description(in_words(tab), to)
  }
}
