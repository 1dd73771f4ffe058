import test_tabs { css, open_tab, wait }

with test_tabs

test "the backdrop shows sun on open floor, and shade under an awning" {
  tab = open_tab("/")
  tab.resize(800, 355)
  wait(100ms)
  expect tab.color_at(css("#backdrop"), 325.0, 125.0).r > 220
  expect tab.color_at(css("#backdrop"), 325.0, 175.0).r < 140
}

test "the crab is drawn where it starts" {
  tab = open_tab("/")
  tab.resize(800, 355)
  wait(100ms)
  expect tab.color_at(css("#scene"), 275.0, 175.0).r > 220
  expect tab.color_at(css("#scene"), 325.0, 175.0).a == 0
}
