// The crab's weight is chosen in the workshop, and is part of the layout.
import test_tabs
import ./builder { listed, tally }
import ./player { open_game, scales }

with test_tabs

// These two were taken from the page as it was before the weight could be chosen.
const old_market = [
  "goersbgbAeAYGliWgt8w2XBJUXVpY2sgRGlwhmc2r5kBnU7RI-SY-2BlZcCPQsCPQsCPQsCPQsCPQmXAj0LAlxfA",
  "lxfA9kXAj0JlwI9CwJcXwJcXwPZFwI9CZcCPQsD2RcD2RcCXF8CPQmXAj0LAj0LAj0LAj0LAj0KCi634sgMEoQL4",
  "ElA7oQKLrfiyAgLA7YeCH9tp9MBjSIKLrfiyAQMF",
].join("")

const old_layout = [
  "goersbgbWFneBliNgt8w2XBAhmc2r5kBnU7RI-SY-2BlZcCPQsCPQsCPQsCPQsCPQmXAj0LAlxfAlxfA9kXAj0Jl",
  "wI9CwJcXwJcXwPZFwI9CZcCPQsD2RcD2RcCXF8CPQmXAj0LAj0LAj0LAj0LAj0KCi634sgMEoQL4ElA7oQKLrfiy",
  "AgLA7YeCH9tp9MBjSIKLrfiyAQMF",
].join("")

test "a market from before weights opens with its best and its game, and so does its link" {
  set_time_limit(2m)
  tab = open_game()
  id = "01a40051-6b48-7638-b2b4-9a1b03a19b81"
  tab.store(:local, "sideways.own.{id}.market", old_market)
  tab.store(:local, "sideways.own.{id}.bests", `{"fewest_moves":{"` + old_layout + `":3}}`)
  tab.store(:local, "sideways.own.{id}.game.{old_layout}", `{"moves":[{"scuttle":1}]}`)
  tab.store(:local, "sideways.level", "\"playing:{id}\"")
  tab.reload()
  expect scales(tab) == ["3½ lb", "5 lb"] and tally(tab) == ["1", "3", "3"]

  linked = open_game(address: "/#market={old_market}")
  expect scales(linked) == ["3½ lb", "5 lb"] and tally(linked) == ["1", "3", "3"]
  expect listed(linked) == ["Quick Dip | Under way | The par is 3.***"]
}
