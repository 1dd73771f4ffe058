// Each market keeps its own game, through a reload or a visit to another.
import test_tabs { BrowserTab, css, wait }
import ./player { choose_level, move_count, open_game, paint_at, press_all, whereabouts }

with test_tabs

fn scales(tab: BrowserTab) -> List<Text> { tab.texts(css(".pan b")) }

// A tray has a lemon on each tile.
fn shows_tray_at(tab: BrowserTab, x: F64, y: F64) -> Bool {
  wait(200ms)
  paint_at(tab, x + 0.1, y - 0.04).0 > 240
}

test "a reload keeps the game, and Undo takes it all the way back" {
  set_time_limit(2m)
  tab = open_game()
  choose_level(tab, "The Last Tide")
  press_all(tab, "right right e e 2 e")
  tab.reload()
  expect move_count(tab) == "5" and scales(tab) == ["7½ lb", "4 lb"]
  expect whereabouts(tab) == "The crab is at column 5, row 2, facing down."
  expect shows_tray_at(tab, 3.0, 2.0) and not shows_tray_at(tab, 5.0, 4.0)
  expect paint_at(tab, 3.0, 4.0).3 < 100 and paint_at(tab, 4.0, 4.0).3 < 100

  tab.press("z")
  expect move_count(tab) == "4"
  expect shows_tray_at(tab, 5.0, 4.0) and not shows_tray_at(tab, 3.0, 2.0)
  tab.reload()
  expect move_count(tab) == "4"
  for count in reverse 0..4 {
    tab.click("Undo")
    expect move_count(tab) == "{count}"
  }

  expect whereabouts(tab) == "The crab is at column 1, row 4, facing up."
  expect scales(tab) == ["3½ lb", "–"] and tab.is_disabled("Undo")
  wait(200ms)
  expect paint_at(tab, 3.0, 4.0).3 == 255 and paint_at(tab, 4.0, 4.0).3 == 255
}

test "scuttles count as one across a reload, and an escaped market opens at its start" {
  set_time_limit(2m)
  tab = open_game()
  tab.press("right")
  tab.reload()
  press_all(tab, "right right")
  expect move_count(tab) == "1"
  press_all(tab, "q down")
  expect move_count(tab) == "3" and tab.count(css(".escape .won")) == 3
  tab.reload()
  expect whereabouts(tab) == "The crab is at column 1, row 3, facing up."
  expect tab.texts(css(".tally dd")) == ["0", "3", "3"]
}
