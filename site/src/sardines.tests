// A sardine changes the crab's weight for good, so the player always has to be able to see it.
import test_tabs { BrowserTab, wait }
import ./player { choose_level, open_game, paint_at }

with test_tabs

// With less motion, a sardine lies still.
fn open_level(name: Str) -> BrowserTab {
  tab = open_game()
  tab.set_reduced_motion(true)
  choose_level(tab, name)
  wait(200ms)
  tab
}

fn shows_tail_at(tab: BrowserTab, x: F64, y: F64) -> Bool {
  (red, green, blue, _) = paint_at(tab, x + 0.26, y - 0.14)
  red < 80 and 90 < green < 130 and 150 < blue < 190
}

test "a sardine still shows once a parasol is swung over it" {
  set_time_limit(2m)
  tab = open_level("Second Breakfast")
  expect shows_tail_at(tab, 5.0, 1.0)
  tab.press("q")
  wait(1s)
  expect shows_tail_at(tab, 5.0, 1.0)
}
