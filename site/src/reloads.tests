// A reload comes back to this tab's market, and a new tab opens at the last one that any tab chose.
import test_tabs { BrowserTab, css, wait }
import ./builder { address_of, start_copy }
import ./player { choose_level, move_count, open_game, press_all }
import ./rules/layout { charted, quick_dip }

with test_tabs

fn place_of(tab: BrowserTab) -> Text {
  if tab.count(css("#draft")) == 1 { return "building {tab.value("Name")}" }
  "playing {tab.texts(css(".briefing .title")).join("")}"
}

fn link_to(name: Str) -> Text { address_of(name, charted(quick_dip).plan) }

test "a reload comes back to this tab's game or workshop, whatever another tab has opened" {
  set_time_limit(2m)
  first = open_game()
  choose_level(first, "The Last Tide")
  press_all(first, "right right e")
  open_game(address: link_to("A friend’s")).close()
  press_all(first, "e 2 e")
  first.reload()
  wait(200ms)
  expect place_of(first) == "playing The Last Tide" and move_count(first) == "5"

  start_copy(first, "6. Two Crates")
  second = open_game()
  choose_level(second, "Table Service")
  for tab in [first, second] { tab.reload() }
  expect place_of(first) == "building Two Crates" and place_of(second) == "playing Table Service"
}
