// Your own markets play like the twenty, and each keeps its own best and game.
import test_tabs { BrowserTab, becomes_true, css }
import ./builder {
  address_of, build_quick_dip, choose, listed, place, quick_dip_pieces, rows, start_copy, tab_to,
  verdict,
}
import ./pauses { wait_for_check }
import ./player {
  choose_level, move_count, notice, open_game, open_phone, press_all, tally, title, whereabouts,
}
import ./rules/layout { charted, quick_dip }
import ./tiles { tap_tile }

with test_tabs

fn expect_pearls_after_reload(tab: BrowserTab) {
  expect tab.count(css(".escape .won")) == 3 and tally(tab) == ["3", "3", "3"]
  tab.reload()
  expect title(tab) == "Quick Dip" and tally(tab) == ["0", "3", "3"]
  tab.click("Markets")
  expect rows(tab) == ["Quick Dip | The par is 3.***"] and tab.is_visible("0 of 60 pearls")
}

test "Quick Dip is built and played by keyboard alone" {
  set_time_limit(3m)
  tab = open_game()
  for label in ["Markets", "Workshop: build a market"] {
    tab_to(tab, label)
    tab.press("enter")
  }

  press_all(tab, "tab 5 tab 5 tab")
  expect tab.is_focused("Name it")
  tab.type("Name it", "Quick Dip")
  tab.press("enter")
  expect verdict(tab) == "The crab and the steps are missing."
  press_all(tab, "a right right enter down enter left b enter down a enter left enter c enter")
  press_all(tab, "s down right right enter")
  expect verdict(tab) == "The par is 3."

  tab_to(tab, "Play")
  press_all(tab, "enter right q down")
  expect_pearls_after_reload(tab)
}

test "Quick Dip is built and played by touch on a phone, where everything is in view" {
  set_time_limit(3m)
  tab = open_phone()
  for label in ["Markets", "Workshop: build a market"] { tab.tap(label) }
  for (field, text) in [("Width", "5"), ("Height", "5"), ("Name it", "Quick Dip")] {
    tab.type(field, text)
  }

  tab.tap("Start building")
  picture = tab.bounding_box(css("#draft"))
  for (tool, tiles) in quick_dip_pieces {
    tab.tap(tool)
    for tile in tiles { tap_tile(tab, tile) }
    expect tab.bounding_box(css("#draft")) == picture
  }

  expect verdict(tab) == "The par is 3." and not tab.overflows_horizontally(css("html"))
  for box in tab.bounding_boxes(css("button")) {
    expect box.y >= 0.0 and box.y + box.height <= 640.0
  }

  for label in ["Play", "Scuttle right", "Twist counterclockwise", "Scuttle down"] {
    tab.tap(label)
  }

  expect_pearls_after_reload(tab)
  expect not tab.overflows_horizontally(css("dialog"))
  for label in ["Workshop: build a market", "Close", "Edit Quick Dip"] {
    expect 0.0 <= tab.bounding_box(label).y < 600.0
  }
}

test "a changed market starts afresh, and finds its best and game again if it's changed back" {
  set_time_limit(3m)
  tab = open_game()
  build_quick_dip(tab)
  tab.click("Play")
  press_all(tab, "right q down r right")
  expect tally(tab) == ["1", "3", "3"]
    and listed(tab) == ["Quick Dip | Under way | The par is 3.***"]

  choose(tab, "Edit Quick Dip")
  place(tab, "Crab", [(2, 3)])
  expect verdict(tab) == "The par is 2." and listed(tab) == ["Quick Dip | The par is 2."]
  tab.click("Play")
  expect tally(tab) == ["0", "2", "–"]
  press_all(tab, "q down")
  expect tab.is_visible("2 moves, and it can’t be done in fewer.")

  choose(tab, "Edit Quick Dip")
  place(tab, "Crab", [(1, 3)])
  tab.click("Play")
  expect tally(tab) == ["1", "3", "3"]
}

test "a market with no way out is kept and listed, but can't be played" {
  set_time_limit(3m)
  tab = open_game()
  build_quick_dip(tab)
  place(tab, "Remove", [(2, 2)])
  place(tab, "Crate", [(2, 2)])
  expect tab.is_disabled("Play") and tab.is_disabled("Share")
  press_all(tab, "z z")
  expect verdict(tab) == "The par is 3." and tab.is_enabled("Play")
  press_all(tab, "y y")

  tab.reload()
  expect verdict(tab) == "There’s no way out." and tab.is_disabled("Play")
  expect tab.has_text(css(".in-words"), "A crate of 2 lb is at column 2, row 2.")
  tab.click("Markets")
  expect rows(tab) == ["Quick Dip | There’s no way out."] and tab.is_disabled("Play Quick Dip")
  expect tab.is_disabled("Share Quick Dip")
}

test "a copy with the same name and layout shares nothing with its original" {
  set_time_limit(3m)
  tab = open_game()
  press_all(tab, "right right right q")
  start_copy(tab, "1. Out of the Basket")
  expect verdict(tab) == "The par is 3."
  tab.click("Play")
  expect tally(tab) == ["0", "3", "–"]
  tab.press("h")
  expect becomes_true(5s, () => notice(tab) == "Hint: Scuttle right 4 tiles.")
  press_all(tab, "right right right q down r right")

  start_copy(tab, "Your market: Out of the Basket")
  tab.click("Play")
  expect tally(tab) == ["0", "3", "–"]
  expect listed(tab)
    == ["Out of the Basket | Under way | The par is 3.***", "Out of the Basket | The par is 3."]
  choose_level(tab, "Out of the Basket")
  expect tally(tab) == ["2", "3", "–"]
}

test "a game in a layout that another tab has since changed leaves the new layout alone" {
  set_time_limit(3m)
  player = open_game()
  build_quick_dip(player)
  player.click("Play")
  builder = open_game()
  choose(builder, "Edit Quick Dip")
  place(builder, "Sardine", [(1, 1)])
  press_all(player, "right q down r right")
  expect listed(builder) == ["Quick Dip | The par is 3."]

  // With no way out, it opens in the workshop.
  place(builder, "Remove", [(2, 2)])
  choose(player, "Edit Quick Dip")
  expect verdict(player) == "There’s no way out."
  id = (player.stored(:session, "sideways.place") else "").replace("building", "playing")
  expect id.contains("playing:")
  player.store(:session, "sideways.place", id)
  player.reload()
  expect verdict(player) == "There’s no way out." and player.count(css("#scene")) == 0
}

test "the market that you were playing is checked again before it opens" {
  set_time_limit(3m)
  tab = open_game()
  start_copy(tab, "20. The Last Tide")
  expect verdict(tab) == "The par is 24."
  tab.click("Play")
  press_all(tab, "right right e e 2 e")
  tab.reload()
  expect tab.is_visible("Checking the market…")
  tab.press("z")
  wait_for_check()
  expect move_count(tab) == "5"
    and whereabouts(tab) == "The crab is at column 5, row 2, facing down."

  // Choosing another market meanwhile drops the check.
  tab.reload()
  choose_level(tab, "Roundabout")
  wait_for_check()
  expect title(tab) == "Roundabout"
}

test "a won pearl's rim and shadow are inside the part of its row that's cut to size" {
  set_time_limit(2m)
  tab = open_game(address: address_of("Quick Dip", charted(quick_dip).plan))
  press_all(tab, "right q down")
  tab.click("Markets")
  expect rows(tab) == ["Quick Dip | The par is 3.***"]
  for width in [960, 360] {
    tab.resize(width, 640)
    edge = tab.bounding_box(css(".own-markets .about"))
    for pearl in tab.bounding_boxes(css(".own-markets .won")) {
      expect pearl.x - 2.0 >= edge.x and pearl.y + pearl.height + 4.0 <= edge.y + edge.height
    }
  }
}
