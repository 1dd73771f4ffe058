import test_tabs
import ../builder { listed, rename_in_list, verdict }
import ../player { open_game }

with test_tabs

test "a new market's name follows its original until one is typed, and loses its outer spaces" {
  set_time_limit(2m)
  tab = open_game()
  tab.click("Markets")
  tab.click("Workshop: build a market")
  expect ["Name it", "Width", "Height"].map(field => tab.value(field)) == ["My market", "8", "7"]
  tab.type("Start from", "6. Two Crates")
  expect tab.value("Name it") == "Two Crates"
  tab.type("Start from", "3. Table Service")
  expect tab.value("Name it") == "Table Service"
  tab.type("Name it", "  Mine  ")
  tab.type("Start from", "6. Two Crates")
  expect tab.value("Name it") == "  Mine  "

  tab.click("Start building")
  expect tab.value("Name") == "Mine" and verdict(tab) == "The par is 4."
  rename_in_list(tab, "Mine", " Ours ")
  expect tab.value("Name") == "Ours" and listed(tab) == ["Ours | The par is 4."]
}
