// Your own markets are kept apart from each other, through renaming, deleting, damage and two tabs.
import test_tabs { BrowserTab, css, role }
import ./builder {
  build_quick_dip, choose, listed, place, rename_in_list, rows, start_copy, start_floor, verdict,
}
import ./pauses { wait_for_news }
import ./player { choose_level, in_words, notice, open_game, press_all, tally, title }
import ./rules/design { forged, with_gap }

with test_tabs

fn own_keys(tab: BrowserTab, ending: Str = "") -> List<Text> {
  tab.stored_keys(:local).filter(key => key.starts_with(prefix) and key.ends_with(ending)).sorted()
}

// Quick Dip has a best and a game, and so has a copy of Two Crates, which is left open.
fn play_two_markets(tab: BrowserTab) {
  build_quick_dip(tab)
  tab.click("Play")
  press_all(tab, "right q down r right")
  start_copy(tab, "6. Two Crates")
  expect verdict(tab) == "The par is 4."
  tab.click("Play")
  press_all(tab, "right right 1 q down r right right 1")
}

const two_crates_row = "Two Crates | Under way | The par is 4.***"

test "a renamed market keeps its best and its game, and gives neither to its namesake" {
  set_time_limit(3m)
  tab = open_game()
  build_quick_dip(tab)
  tab.click("Play")
  press_all(tab, "right q down r")
  rename_in_list(tab, "Quick Dip", "Out of the Basket")
  expect title(tab) == "Out of the Basket" and tally(tab) == ["0", "3", "3"]
  tab.press("right")
  choose_level(tab, "Out of the Basket")
  expect tally(tab) == ["0", "3", "–"]

  choose(tab, "Rename Out of the Basket")
  tab.type("New name", "x".repeat(31))
  tab.press("enter")
  expect tab.texts(role(:alert)) == ["A name has 1 to 30 characters."]
  tab.click("Cancel")
  tab.click("Play Out of the Basket")
  expect tally(tab) == ["1", "3", "3"]

  choose(tab, "Edit Out of the Basket")
  place(tab, "Crab", [(2, 3)])
  tab.click("Play")
  expect tally(tab) == ["0", "2", "–"]
}

test "a market is deleted only after a yes, with all that's kept for it and nothing else" {
  set_time_limit(3m)
  tab = open_game()
  play_two_markets(tab)
  before = own_keys(tab)
  choose(tab, "Delete Quick Dip")
  tab.click("Cancel")
  expect own_keys(tab) == before and before.size == 6

  tab.click("Delete Quick Dip")
  tab.click("Delete it")
  expect rows(tab) == [two_crates_row] and own_keys(tab) == before[3..]
  expect tally(tab) == ["2", "4", "4"]

  // This one is being played.
  tab.click("Delete Two Crates")
  tab.click("Delete it")
  expect tab.is_visible("You haven’t built any yet.") and own_keys(tab) == []
  expect title(tab) == "Out of the Basket"
  tab.reload()
  expect title(tab) == "Out of the Basket" and tab.count(css("dialog")) == 0
}

test "a market that can't be read is reported, never opens, and spares the rest" {
  set_time_limit(3m)
  tab = open_game()
  play_two_markets(tab)
  choose(tab, "Play Quick Dip")
  key = own_keys(tab, ending: ".market")[0]
  code = tab.stored(:local, key) else panic("the market wasn't kept")
  for damaged in [Text(code[..code.size / 2]), "", forged("Quick Dip", with_gap())] {
    tab.store(:local, key, damaged)
    tab.reload()
    expect tab.texts(role(:alert)) == ["What was saved for your market can’t be read."]
    tab.click("Close")
    expect title(tab) == "Out of the Basket"
  }

  tab.click("Markets")
  expect tab.texts(role(:alert)) == ["One of your markets can’t be read."]
  tab.click("Delete the unreadable market")
  tab.click("Delete it")
  expect rows(tab) == [two_crates_row] and tab.texts(role(:alert)) == []
}

test "a market's damaged best or game is reported, and a best below par is none" {
  set_time_limit(3m)
  tab = open_game()
  play_two_markets(tab)
  (bests, game) = (own_keys(tab)[0], own_keys(tab)[1])
  tab.store(:local, bests, (tab.stored(:local, bests) else "").replace(":3}", ":2}"))
  tab.store(:local, game, `{"moves":[{"scuttle":2}]}`)
  choose(tab, "Play Quick Dip")
  expect tally(tab) == ["0", "3", "–"]
  expect notice(tab) == "Your game here couldn’t be restored: its moves break the rules."

  tab.store(:local, bests, "[1,")
  expect tab.texts(role(:alert))
    == ["Your saved scores couldn’t be read, so pearls may be missing."]
  tab.click("Markets")
  expect tab.is_visible("Your best here couldn’t be read.") and rows(tab)[1] == two_crates_row
  press_all(tab, "escape right q down")
  expect tally(tab) == ["3", "3", "3"] and tab.texts(role(:alert)) == []
}

test "a market that can't be saved says so, still works, and is saved once there's room" {
  set_time_limit(3m)
  tab = open_game()
  start_copy(tab, "6. Two Crates")
  tab.set_storage_full(true)
  build_quick_dip(tab)
  warning = "This market couldn’t be saved, and only lasts until the page is closed."
  expect tab.is_visible(warning)
  tab.click("Play")
  press_all(tab, "right q down")
  expect notice(tab) == "This score couldn’t be saved." and tally(tab) == ["3", "3", "3"]
  tab.click("Markets")
  expect rows(tab) == ["Two Crates | The par is 4.", "Quick Dip | The par is 3.***"]
  expect tab.texts(css(".own-markets .alert")) == [warning]

  tab.set_storage_full(false)
  tab.click("Edit Quick Dip")
  place(tab, "Sardine", [(1, 1)])
  expect not tab.is_visible(warning)
  tab.reload()
  expect listed(tab) == ["Two Crates | The par is 4.", "Quick Dip | The par is 3."]
}

test "two tabs that take turns on different markets keep both" {
  set_time_limit(3m)
  (first, second) = (open_game(), open_game())
  start_floor(first, "First", 5)
  start_floor(second, "Second", 6)
  for x in 1..=3 {
    place(first, "Awning", [(x, 1)])
    place(second, "Awning", [(x, 2)])
  }

  first.click("Undo")
  first.reload()
  expect first.value("Name") == "First"
  choose(first, "Edit Second")
  expect in_words(first).has("Awnings cover row 2, columns 1 to 3.")
  choose(second, "Edit First")
  expect in_words(second).has("Awnings cover row 1, columns 1 and 2.")
}

test "two tabs on one market build on each other's edits, and Undo can't erase the other's" {
  set_time_limit(3m)
  first = open_game()
  start_floor(first, "Shared", 5)
  second = open_game()
  place(first, "Awning", [(1, 1)])
  place(second, "Awning", [(2, 1)])
  rename_in_list(second, "Shared", "Ours")
  expect first.is_disabled("Undo") and first.value("Name") == "Ours"

  // This tab doesn't hear of a change, as a frozen one wouldn't.
  key = own_keys(first)[0]
  earlier = first.stored(:local, key)
  place(first, "Awning", [(3, 1)])
  expect in_words(second).has("Awnings cover row 1, columns 1 to 3.")
  first.store(:local, key, earlier, is_heard: false)
  place(first, "Awning", [(1, 2)])
  expect in_words(first).has("Awnings cover row 1, columns 1 and 2.")

  choose(second, "Delete Ours")
  second.click("Delete it")
  wait_for_news()
  expect title(first) == "Out of the Basket" and own_keys(first) == []
}
