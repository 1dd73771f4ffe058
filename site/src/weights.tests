// The crab's weight is chosen in the workshop, and is part of the layout.
import test_tabs { BrowserTab, css }
import ./builder { choose, listed, shared_address, start_copy, tab_to, verdict }
import ./pauses { wait_for_check, wait_out_double_press }
import ./player {
  announced, choose_level, hint, in_words, notice, obey, open_game, open_phone, press_all, scales,
  tally,
}
import ./tiles { Tile, tap_tile }

with test_tabs

fn weight(tab: BrowserTab) -> Text { tab.texts(css(".weight b")).join("") }

fn click_times(tab: BrowserTab, label: Str, times: Int) {
  for _ in 0..times { tab.click(label) }
}

test "by keyboard alone, a crab of 1½ lb is chosen, and swings round a lone crate" {
  set_time_limit(3m)
  tab = open_game()
  for label in ["Markets", "Workshop: build a market"] {
    tab_to(tab, label)
    tab.press("enter")
  }

  press_all(tab, "tab 5 tab 5 tab enter")
  expect weight(tab) == "3½ lb"
  tab_to(tab, "Lighter crab")
  press_all(tab, "enter space")
  expect weight(tab) == "1½ lb" and announced(tab) == "The crab now weighs 1½ lb."
  expect in_words(tab)[1] == "There’s no crab. It will weigh 1½ lb."
  press_all(tab, "a right right enter down enter left r enter down a enter left enter c enter")
  press_all(tab, "s down right right enter")
  expect verdict(tab) == "The par is 3."

  // The crab is moved, turned, removed and put back.
  for keys in ["c up left enter", "enter", "delete", "left enter"] {
    press_all(tab, keys)
    expect weight(tab) == "1½ lb" and announced(tab).contains("the crab at")
  }

  expect in_words(tab)[1] == "The crab is at column 1, row 3, facing up. It weighs 1½ lb."
  tab_to(tab, "Play")
  press_all(tab, "enter right")
  expect scales(tab) == ["1½ lb", "2 lb"]
  press_all(tab, "q down")
  expect tally(tab) == ["3", "3", "3"]

  for label in ["Edit it", "Heavier crab"] {
    tab_to(tab, label)
    tab.press("enter")
  }

  expect weight(tab) == "2½ lb" and verdict(tab) == "There’s no way out."
}

test "the same is done by touch on a phone, where the weight is in view and the picture keeps still" {
  set_time_limit(3m)
  tab = open_phone()
  for label in ["Markets", "Workshop: build a market"] { tab.tap(label) }
  for field in ["Width", "Height"] { tab.type(field, "5") }
  tab.tap("Start building")
  picture = tab.bounding_box(css("#draft"))
  steps: List<(Text, List<Tile>)> = [
    ("Lighter crab", []),
    ("Lighter crab", []),
    ("Awning", [(3, 1), (3, 2), (1, 3), (2, 3)]),
    ("Crate", [(2, 2)]),
    ("Crab", [(1, 3)]),
    ("Steps", [(3, 4)]),
    ("Remove", [(1, 3)]),
    ("Crab", [(1, 3)]),
  ]

  for (label, tiles) in steps {
    tab.tap(label)
    for tile in tiles { tap_tile(tab, tile) }
    expect tab.bounding_box(css("#draft")) == picture
  }

  expect weight(tab) == "1½ lb" and verdict(tab) == "The par is 3."
  box = tab.bounding_box(css(".weight"))
  expect box.y >= 0.0 and box.y + box.height <= picture.y and box.x + box.width <= 360.0
  for label in ["Play", "Scuttle right"] { tab.tap(label) }
  expect scales(tab) == ["1½ lb", "2 lb"]
  for label in ["Twist counterclockwise", "Scuttle down"] { tab.tap(label) }
  expect tally(tab) == ["3", "3", "3"]

  for label in ["Markets", "Edit My market", "Heavier crab"] { tab.tap(label) }
  expect weight(tab) == "2½ lb" and verdict(tab) == "There’s no way out."
}

test "the weight stops at 1½ and 9½ lb, and a press past either says why and changes nothing" {
  set_time_limit(3m)
  tab = open_game()
  start_copy(tab, "18. There and Back")
  for (label, times, end, before) in [
    ("Lighter crab", 2, "1½ lb", "2½ lb"), ("Heavier crab", 8, "9½ lb", "8½ lb"),
  ] {
    click_times(tab, label, times)
    expect weight(tab) == end and notice(tab) == ""
    tab.click(label)
    expect weight(tab) == end and notice(tab) == "The crab has to start at 1½ to 9½ lb."
    tab.click("Undo")
    expect announced(tab) == "Undone. The crab now weighs {before}." and weight(tab) == before
    tab.click("Redo")
    expect announced(tab) == "Redone. The crab now weighs {end}."
  }

  tab.reload()
  expect weight(tab) == "9½ lb" and verdict(tab) == "The par is 4."
  tab.click("Play")
  press_all(tab, "e down e down")
  expect tab.is_visible("4 moves, and it can’t be done in fewer.")
}

test "each weight has its own par, best and kept game, and the original keeps its crab" {
  set_time_limit(3m)
  tab = open_game()
  start_copy(tab, "6. Two Crates")
  expect verdict(tab) == "The par is 4."
  tab.click("Play")
  press_all(tab, "right right 1 q down r right right 1")
  expect tally(tab) == ["2", "4", "4"]

  // The − comes up where "Edit it" was.
  tab.click("Edit it")
  wait_out_double_press()
  click_times(tab, "Lighter crab", 2)
  expect verdict(tab) == "The par is 3." and listed(tab) == ["Two Crates | The par is 3."]
  tab.click("Play")
  expect tally(tab) == ["0", "3", "–"]
  press_all(tab, "right right q down")
  expect tally(tab) == ["3", "3", "3"]

  choose(tab, "Edit Two Crates")
  click_times(tab, "Heavier crab", 3)
  expect weight(tab) == "4½ lb" and verdict(tab) == "There’s no way out."
  tab.click("Undo")
  expect weight(tab) == "3½ lb" and verdict(tab) == "The par is 4."
  tab.click("Play")
  expect tally(tab) == ["2", "4", "4"]

  choose_level(tab, "Two Crates")
  expect scales(tab)[0] == "3½ lb" and tally(tab) == ["0", "4", "–"]
}

test "a sardine adds 2 lb to the chosen weight, through a reload and until Start over" {
  set_time_limit(3m)
  tab = open_game()
  start_copy(tab, "16. Temptation")
  expect verdict(tab) == "The par is 5."
  click_times(tab, "Lighter crab", 2)
  expect verdict(tab) == "The par is 3."
  tab.click("Play")
  tab.press("right")
  expect scales(tab) == ["3½ lb", "5 lb"] and announced(tab).contains("The crab now weighs 3½ lb.")
  tab.reload()
  expect scales(tab) == ["3½ lb", "5 lb"] and tally(tab) == ["1", "3", "–"]
  tab.press("r")
  expect scales(tab)[0] == "1½ lb" and in_words(tab)[1].contains("It weighs 1½ lb")
  press_all(tab, "right q down")
  expect tally(tab) == ["3", "3", "3"]
}

test "a link and a copy carry the weight, the hints go by it, and another weight is another market" {
  set_time_limit(3m)
  builder = open_game()
  start_copy(builder, "9. Sorting the Catch")
  expect verdict(builder) == "The par is 10."
  usual = shared_address(builder, "Share")
  click_times(builder, "Heavier crab", 2)
  expect verdict(builder) == "The par is 7."

  friend = open_game(address: shared_address(builder, "Share"), browser: "friend")
  expect scales(friend)[0] == "5½ lb" and tally(friend) == ["0", "7", "–"]
  for _ in 0..7 {
    obey(friend, (hint(friend).strip_prefix("Hint: ") else "").replace(".", ""))
  }

  expect tally(friend) == ["7", "7", "7"]

  start_copy(friend, "Your market: Sorting the Catch")
  expect weight(friend) == "5½ lb"
  friend.visit(usual)
  wait_for_check()
  expect scales(friend)[0] == "3½ lb"
  expect listed(friend) == [
    "Sorting the Catch | The par is 7.***",
    "Sorting the Catch | The par is 7.",
    "Sorting the Catch | The par is 10.",
  ]
}

test "two tabs each go on from the weight that the other chose" {
  set_time_limit(3m)
  one = open_game()
  start_copy(one, "6. Two Crates")
  other = open_game()
  for tab in [one, other, one] { tab.click("Heavier crab") }
  expect weight(one) == "6½ lb" and weight(other) == "6½ lb"
}

// These two were taken from the page as it was before the weight could be chosen.
const old_market = [
  "goersbgbAeAYGliWgt8w2XBJUXVpY2sgRGlwhmc2r5kBnU7RI-SY-2BlZcCPQsCPQsCPQsCPQsCPQmXAj0LAlxfA",
  "lxfA9kXAj0JlwI9CwJcXwJcXwPZFwI9CZcCPQsD2RcD2RcCXF8CPQmXAj0LAj0LAj0LAj0LAj0KCi634sgMEoQL4",
  "ElA7oQKLrfiyAgLA7YeCH9tp9MBjSIKLrfiyAQMF",
].join("")

const old_layout = [
  "goersbgbWFneBliNgt8w2XBAhmc2r5kBnU7RI-SY-2BlZcCPQsCPQsCPQsCPQsCPQmXAj0LAlxfAlxfA9kXAj0Jl",
  "wI9CwJcXwJcXwPZFwI9CZcCPQsD2RcD2RcCXF8CPQmXAj0LAj0LAj0LAj0LAj0KCi634sgMEoQL4ElA7oQKLrfiy",
  "AgLA7YeCH9tp9MBjSIKLrfiyAQMF",
].join("")

test "a market from before weights opens with its best and its game, and so does its link" {
  set_time_limit(2m)
  tab = open_game()
  id = "01a40051-6b48-7638-b2b4-9a1b03a19b81"
  tab.store(:local, "sideways.own.{id}.market", old_market)
  tab.store(:local, "sideways.own.{id}.bests", `{"fewest_moves":{"` + old_layout + `":3}}`)
  tab.store(:local, "sideways.own.{id}.game.{old_layout}", `{"moves":[{"scuttle":1}]}`)
  tab.store(:local, "sideways.level", "\"playing:{id}\"")

  // That page kept no place for each tab.
  tab.store(:session, "sideways.place", none)
  tab.reload()
  expect scales(tab) == ["3½ lb", "5 lb"] and tally(tab) == ["1", "3", "3"]

  linked = open_game(address: "/#market={old_market}")
  expect scales(linked) == ["3½ lb", "5 lb"] and tally(linked) == ["1", "3", "3"]
  expect listed(linked) == ["Quick Dip | Under way | The par is 3.***"]
}
