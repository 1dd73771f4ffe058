// A touch with more than one finger makes no move and no edit, and nor does one that's canceled.
import random
import test_tabs { BrowserTab, css }
import ./builder { start_copy, verdict }
import ./pauses { wait_for_paint, wait_out_double_press }
import ./player { announced, in_words, move_count, open_phone, whereabouts }
import ./tiles { Tile, paint_at, put_finger, slide_finger, tap_tile }
import ./workshop/orders

with test_tabs

fn open_two_crates() -> BrowserTab {
  tab = open_phone()
  start_copy(tab, "6. Two Crates")
  wait_out_double_press()
  tab
}

fn spread(tab: BrowserTab, from: [Tile], to: [Tile]) {
  for finger, tile in from { put_finger(tab, tile, finger: finger + 1) }
  for finger, tile in to { slide_finger(tab, tile, finger: finger + 1) }
  for finger in 1..=from.size { tab.finger_up(finger: finger) }
}

test "a pinch in the workshop changes nothing, with Awning or Remove in hand" {
  set_time_limit(2m)
  tab = open_two_crates()
  before = in_words(tab)
  for tool in ["Awning", "Remove"] {
    tab.tap(tool)
    spread(tab, [(3, 3), (4, 2)], [(2, 4), (5, 1)])
    expect in_words(tab) == before and tab.is_disabled("Undo") and verdict(tab) == "The par is 4."
  }
}

fn is_marked(tab: BrowserTab, tile: Tile) -> Bool { paint_at(tab, F64(tile.0), F64(tile.1)).3 > 0 }

test "a second finger drops a drag, which one finger alone makes as one edit" {
  set_time_limit(2m)
  tab = open_two_crates()
  before = in_words(tab)
  for order in [[1, 2], [2, 1]] {
    put_finger(tab, (1, 1))
    slide_finger(tab, (3, 1))
    wait_for_paint()
    expect is_marked(tab, (2, 1))
    put_finger(tab, (4, 4), finger: 2)
    wait_for_paint()
    expect not is_marked(tab, (2, 1))
    for finger in order { tab.finger_up(finger: finger) }
    expect in_words(tab) == before and tab.is_disabled("Undo")
  }

  spread(tab, [(1, 1)], [(3, 1)])
  expect announced(tab) == "Placed awnings at row 1, columns 1 to 3."
  tab.tap("Undo")
  expect in_words(tab) == before and tab.is_disabled("Undo")
}

test "a pinch in play makes no move, and the next tap does" {
  set_time_limit(2m)
  tab = open_phone()
  spread(tab, [(3, 2), (4, 3)], [(2, 1), (5, 3)])
  expect whereabouts(tab) == "The crab is at column 1, row 3, facing up." and move_count(tab) == "0"
  tap_tile(tab, (5, 3))
  expect whereabouts(tab) == "The crab is at column 5, row 3, facing up." and move_count(tab) == "1"
}

test "a pinch between the taps on a tray's two ends doesn't lose the first" {
  set_time_limit(2m)
  tab = open_two_crates()
  tab.tap("Tray")
  tap_tile(tab, (1, 1))
  spread(tab, [(3, 3), (4, 4)], [(3, 4), (6, 4)])
  tap_tile(tab, (3, 1))
  expect announced(tab) == "Placed a tray at row 1, columns 1 to 3."
}

test "a touch that the browser cancels makes no move, and the next tap does" {
  set_time_limit(2m)
  tab = open_phone()
  put_finger(tab, (5, 3))
  tab.cancel_touch()
  expect move_count(tab) == "0"
  tap_tile(tab, (5, 3))
  expect move_count(tab) == "1"
}

test "unlike a pinch, a touch that the browser cancels loses a tray's first end" {
  set_time_limit(2m)
  tab = open_two_crates()
  before = in_words(tab)
  tab.tap("Tray")
  tap_tile(tab, (1, 1))
  put_finger(tab, (3, 1))
  tab.cancel_touch()
  expect announced(tab) == "Canceled."
  tap_tile(tab, (3, 1))
  expect announced(tab) == "Laying a tray from column 3, row 1. Press its other end."
  expect in_words(tab) == before
}

// A step can't name a disabled button, so this names the row that begins with it.
const disabled_undo = css(".tools")

fn any_tile(edit dice: random.Rng) -> Tile { (1 + dice.below(6), 1 + dice.below(5)) }

// Up to three fingers land, slide and lift in any order, but a second lands before the first lifts.
// Each lands on the picture, or else on one of these.
fn fumble(tab: BrowserTab, edit dice: random.Rng, elsewhere: [Text]) {
  var down = List<Int>(), sliding = List<Int>(), landed = 0
  fingers = 2 + dice.below(2)
  while landed < 2 or not down.is_empty() {
    deed = dice.below(3)
    if deed == 0 and landed < fingers {
      landed += 1
      down.push(landed)
      if dice.below(3) == 0 {
        tab.finger_down(elsewhere[dice.below(elsewhere.size)], 12.0, 12.0, finger: landed)
      } else {
        put_finger(tab, any_tile(edit dice), finger: landed)
        sliding.push(landed)
      }
    } else if deed == 1 and not sliding.is_empty() {
      slide_finger(tab, any_tile(edit dice), finger: sliding[dice.below(sliding.size)])
    } else if deed == 2 and landed >= 2 {
      finger = down.remove(dice.below(down.size))
      sliding.retain(other => other != finger)
      tab.finger_up(finger: finger)
    }
  }
}

test "no touch of several fingers changes a market, with any tool, and the next tap does" {
  set_time_limit(3m)
  var dice = random.new(each(1, 2))
  tab = open_two_crates()
  for tool in orders.tools {
    tab.tap(tool.label)
    before = tab.screen()
    fumble(tab, edit dice, [css("h1"), "Heavier crab", disabled_undo])
    expect tab.screen() == before

    tab.tap("Counter")
    tap_tile(tab, (1, 1))
    expect announced(tab) == "Placed a counter at column 1, row 1."
    tab.tap("Undo")
    expect tab.is_disabled("Undo")
  }
}

test "no touch of several fingers changes a game, and the next tap does" {
  set_time_limit(3m)
  var dice = random.new(each(1, 2))
  tab = open_phone()
  for _ in 0..12 {
    before = tab.screen()
    fumble(tab, edit dice, [css("h1"), "Scuttle right", disabled_undo])
    expect tab.screen() == before

    tap_tile(tab, (5, 3))
    expect move_count(tab) == "1"
    tab.tap("Undo")
  }
}
