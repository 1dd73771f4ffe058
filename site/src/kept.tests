// Each market keeps its own game, through a reload or a visit to another.
import test_tabs { BrowserTab, css }
import ./pauses { wait_for_news, wait_for_paint }
import ./player {
  choose_level, move_count, notice, open_game, press_all, scales, tally, title, whereabouts,
}
import ./tiles { paint_at }

with test_tabs

// It looks away from the tile's middle, where a scuttle's handle may be.
fn shows_tray_at(tab: BrowserTab, x: F64, y: F64) -> Bool {
  wait_for_paint()
  paint_at(tab, x - 0.28, y - 0.2).3 > 200
}

test "a reload keeps the game, and Undo takes it all the way back" {
  set_time_limit(2m)
  tab = open_game()
  choose_level(tab, "The Last Tide")
  press_all(tab, "right right e e 2 e")
  tab.reload()
  expect move_count(tab) == "5" and scales(tab) == ["7½ lb", "4 lb"]
  expect whereabouts(tab) == "The crab is at column 5, row 2, facing down."
  expect shows_tray_at(tab, 3.0, 2.0) and not shows_tray_at(tab, 5.0, 4.0)
  expect paint_at(tab, 3.0, 4.0).3 < 100 and paint_at(tab, 4.0, 4.0).3 < 100

  tab.press("z")
  expect move_count(tab) == "4"
  expect shows_tray_at(tab, 5.0, 4.0) and not shows_tray_at(tab, 3.0, 2.0)
  tab.reload()
  expect move_count(tab) == "4"
  for count in reverse 0..4 {
    tab.click("Undo")
    expect move_count(tab) == "{count}"
  }

  expect whereabouts(tab) == "The crab is at column 1, row 4, facing up."
  expect scales(tab) == ["3½ lb", "–"] and tab.is_disabled("Undo")
  wait_for_paint()
  expect paint_at(tab, 3.0, 4.0).3 == 255 and paint_at(tab, 4.0, 4.0).3 == 255
}

test "scuttles count as one across a reload, and an escaped market opens at its start" {
  set_time_limit(2m)
  tab = open_game()
  tab.press("right")
  tab.reload()
  press_all(tab, "right right")
  expect move_count(tab) == "1"
  press_all(tab, "q down")
  expect move_count(tab) == "3" and tab.count(css(".escape .won")) == 3
  tab.reload()
  expect whereabouts(tab) == "The crab is at column 1, row 3, facing up."
  expect tally(tab) == ["0", "3", "3"]
}

fn play_two_games(tab: BrowserTab) {
  choose_level(tab, "Two Crates")
  press_all(tab, "right right 1")
  choose_level(tab, "Table Service")
  press_all(tab, "right right e")
}

fn marked(tab: BrowserTab) -> List<Text> { tab.texts(css(".chapter button:has(.under-way) .name")) }

fn under_way(tab: BrowserTab) -> List<Text> {
  tab.click("Markets")
  names = marked(tab)
  tab.press("escape")
  names
}

test "each market keeps its own game, and the list marks those that are under way" {
  set_time_limit(2m)
  tab = open_game()
  expect under_way(tab) == []
  play_two_games(tab)
  expect under_way(tab) == ["Table Service", "Two Crates"]
  choose_level(tab, "Two Crates")
  expect move_count(tab) == "2" and scales(tab) == ["3½ lb", "4 lb"]

  tab.press("r")
  tab.reload()
  expect move_count(tab) == "0" and under_way(tab) == ["Table Service"]
  choose_level(tab, "Table Service")
  expect move_count(tab) == "2"
}

test "a mark follows another tab's game, and goes when it's escaped or back at the start" {
  set_time_limit(2m)
  (tab, other) = (open_game(), open_game())
  tab.click("Markets")
  for (keys, is_marked) in [
    ("right", true),
    ("left", false),
    ("right right right q", true),
    ("down", false),
    ("z", true),
  ] {
    press_all(other, keys)
    wait_for_news()
    expect marked(tab) == if is_marked { ["Out of the Basket"] } else { [] }
  }
}

const two_crates_key = "sideways.game.Two Crates"

test "a game that's been altered or cut off opens at its start, says why, and spares the rest" {
  set_time_limit(2m)
  tab = open_game()
  play_two_games(tab)
  choose_level(tab, "Two Crates")
  text = tab.stored(:local, two_crates_key) else panic("the game wasn't kept")

  // The crab would stop in the open, at column 3, row 3.
  tab.store(:local, two_crates_key, text.replace(`"scuttle":3`, `"scuttle":2`))
  tab.reload()
  expect whereabouts(tab) == "The crab is at column 1, row 3, facing up." and move_count(tab) == "0"
  expect notice(tab) == "Your game here couldn’t be restored: its moves break the rules."
  expect under_way(tab) == ["Table Service"]
  choose_level(tab, "Table Service")
  expect move_count(tab) == "2" and notice(tab) == ""

  tab.store(:local, two_crates_key, text[..text.size / 2])
  choose_level(tab, "Two Crates")
  expect move_count(tab) == "0"
  expect notice(tab) == "Your game here couldn’t be restored: what was saved can’t be read."
  tab.press("right")
  tab.reload()
  expect move_count(tab) == "1" and notice(tab) == ""
}

test "of two tabs in one market, the one that moved last is kept" {
  set_time_limit(2m)
  (first, second) = (open_game(), open_game())
  press_all(first, "right right right q")
  second.press("right")
  expect move_count(first) == "2"

  // Neither a refusal nor leaving is a move.
  first.press("q")
  expect notice(first) != ""
  choose_level(first, "Roundabout")
  choose_level(first, "Out of the Basket")
  expect whereabouts(first) == "The crab is at column 2, row 3, facing up."

  first.press("right")
  second.reload()
  expect whereabouts(second) == "The crab is at column 4, row 3, facing up."
}

test "two tabs that take turns in different markets keep both games" {
  set_time_limit(2m)
  (first, second) = (open_game(), open_game())
  choose_level(first, "Two Crates")
  choose_level(second, "Table Service")
  for (one, other) in [("right", "right"), ("right", "right"), ("1", "e"), ("q", "z")] {
    first.press(one)
    second.press(other)
  }

  first.reload()
  expect title(first) == "Two Crates" and move_count(first) == "3"
  choose_level(first, "Table Service")
  expect move_count(first) == "1"
  choose_level(second, "Two Crates")
  expect move_count(second) == "3"
}

const not_saved = "This game couldn’t be saved, but you can play on."

test "a game that can't be saved says so, plays on, and is saved once there's room" {
  set_time_limit(2m)
  tab = open_game()
  tab.press("right")
  tab.set_storage_full(true)
  for key in "right right q z y".words() {
    tab.press(key)
    expect notice(tab) == not_saved
  }

  choose_level(tab, "Roundabout")
  expect under_way(tab) == ["Out of the Basket"]
  choose_level(tab, "Out of the Basket")
  expect move_count(tab) == "2"

  tab.set_storage_full(false)
  tab.press("e")
  expect notice(tab) == ""
  tab.reload()
  expect move_count(tab) == "3"
}

test "a game that couldn't be saved gives way to another tab's later move" {
  set_time_limit(2m)
  (first, second) = (open_game(), open_game())
  first.set_storage_full(true)
  press_all(first, "right right right q")
  first.set_storage_full(false)
  second.press("right")
  choose_level(first, "Roundabout")
  choose_level(first, "Out of the Basket")
  expect whereabouts(first) == "The crab is at column 2, row 3, facing up."
}
