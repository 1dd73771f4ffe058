import test_tabs { BrowserTab, wait }
import ./builder { finding, place, quick_dip_pieces, start_copy, start_floor, stroke, verdict }
import ./player { in_words, open_game }

with test_tabs

test "each edit, Undo and Redo gets its verdict" {
  set_time_limit(2m)
  tab = open_game()
  start_floor(tab, "Quick Dip", 5)
  expect verdict(tab) == "The crab and the steps are missing."
  for (tool, tiles) in quick_dip_pieces[..3] { place(tab, tool, tiles) }
  expect verdict(tab) == "The steps are missing."
  place(tab, "Steps", [(3, 4)])
  expect verdict(tab) == "The par is 3."

  place(tab, "Remove", [(2, 2)])
  place(tab, "Crate", [(2, 2)])
  expect verdict(tab) == "There’s no way out."
  for _ in 0..2 { tab.click("Undo") }
  expect verdict(tab) == "The par is 3."
  place(tab, "Remove", [(1, 3)])
  expect verdict(tab) == "The crab is missing."
}

test "a copy of the last market has its par" {
  set_time_limit(2m)
  tab = open_game()
  start_copy(tab, "20. The Last Tide")
  expect verdict(tab) == "The par is 24."
}

// It has over 200,000 positions, and no escape.
pub fn build_tangle(tab: BrowserTab) {
  start_floor(tab, "Tangle", 10)
  place(tab, "Counter", [(8, 8)])
  place(tab, "Tray", [(3, 3), (5, 3), (3, 6), (4, 6)])
  stroke(tab, "Hose", [(7, 4), (7, 6)])
  rows = [1, 3, 5, 7].flat_map(y => [(1, y), (8, y), (8, y + 1), (1, y + 1)])
  stroke(tab, "Awning", rows)
  place(tab, "Crab", [(3, 4)])
  place(tab, "Steps", [(8, 9)])
}

test "a tangled market's check ends, the page answers meanwhile, and no verdict comes late" {
  set_time_limit(3m)
  tab = open_game()
  build_tangle(tab)
  expect in_words(tab).has("Awnings cover row 6, columns 1, 2, 5, 6 and 8.")
  wait(100ms)  // The check is well under way by then.
  expect finding(tab) == "Checking…"
  tab.press("delete")
  for _ in 0..10 {
    expect finding(tab) == "The steps are missing."
    wait(1s)  // The tangle's verdict has ten seconds in all to come late.
  }

  tab.press("z")
  expect finding(tab) == "Checking…" and verdict(tab) == "It’s too tangled to check."
}
