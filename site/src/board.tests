import test_tabs { BrowserTab, css, wait }
import ./player { click_at, move_count, notice, open_game, paint_at, pixel, point_to, whereabouts }

with test_tabs

// The tint is orange. A gull's shadow may pass over any tile, but it's dark.
fn is_tinted(tab: BrowserTab, x: F64, y: F64) -> Bool { paint_at(tab, x, y).0 > 200 }

test "clicks on the market scuttle and twist, and any other click gets advice" {
  tab = open_game()
  click_at(tab, 3.0, 3.0)
  expect notice(tab) == "There’s no cover there. The gulls would have you!"
  click_at(tab, 5.0, 2.0)
  expect notice(tab).starts_with("A crab only walks sideways.")
  click_at(tab, 5.0, 3.0)
  click_at(tab, 5.0, 2.0)
  expect notice(tab).starts_with("You’ve got hold of it.")
  click_at(tab, 6.0, 2.0)
  expect whereabouts(tab) == "The crab is at column 6, row 2, facing left."
  expect move_count(tab) == "2"
}

test "a drag moves the crab to where it's let go, unless that's outside the market" {
  tab = open_game()
  point_to(tab, 5.0, 3.0)
  tab.pointer_down()
  point_to(tab, 9.0, 3.0)
  tab.pointer_up()
  expect move_count(tab) == "0" and notice(tab) == ""

  point_to(tab, 1.0, 3.0)
  tab.pointer_down()
  point_to(tab, 4.0, 3.0)
  tab.pointer_up()
  expect whereabouts(tab) == "The crab is at column 4, row 3, facing up."
}

test "pointing at a twist tints just the tiles that it would sweep" {
  tab = open_game()
  click_at(tab, 5.0, 3.0)
  wait(1s)
  expect not is_tinted(tab, 6.3, 3.35)
  point_to(tab, 6.0, 2.0)
  wait(200ms)
  expect is_tinted(tab, 6.3, 3.35)
  expect not is_tinted(tab, 4.3, 3.35) and not is_tinted(tab, 6.3, 1.35)
  expect move_count(tab) == "1"
}

test "a finger's move is made when it lifts" {
  tab = open_game()
  (x, y) = pixel(tab, 5.0, 3.0)
  tab.finger_down(css("#scene"), x, y)
  expect move_count(tab) == "0"
  tab.finger_up()
  expect whereabouts(tab) == "The crab is at column 5, row 3, facing up."
}
