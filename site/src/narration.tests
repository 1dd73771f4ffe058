// What a screen reader is given.
import test_tabs { BrowserTab, css }
import ./player { choose_level, open_game, press_all }

fn in_words(tab: BrowserTab) -> List<Text> { tab.texts(css(".in-words li")) }

fn announced(tab: BrowserTab) -> Text { tab.texts(css(".announcement[role=status]")).join("") }

test "a swing is announced, and the market in words follows it" with test_tabs {
  set_time_limit(2m)
  tab = open_game()
  choose_level(tab, "Table Service")
  expect in_words(tab).has("A tray of 2 lb is at row 3, columns 4 and 5. It has no hooks.")
  expect in_words(tab).has("A barrel of 5 lb is at column 2, row 3. It has no hooks.")
  expect in_words(tab).has("The steps are at column 3, row 6.")

  press_all(tab, "right right e")
  expect announced(tab)
    == "The tray swung clockwise to column 3, rows 2 and 3. The crab holds nothing. The count is 2."
  expect in_words(tab).has("A tray of 2 lb is at column 3, rows 2 and 3. It has no hooks.")
}
