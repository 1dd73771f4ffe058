// The second half of a double click or tap does nothing to what the first half uncovered.
import test_tabs { BrowserTab, css, wait }
import ./builder { start_copy, start_floor, verdict }
import ./pauses { wait_for_card, wait_out_double_press }
import ./player {
  choose_level, follow, in_words, move_count, open_game, press_all, tally, title, whereabouts,
}
import ./rules/levels
import ./rules/solver
import ./tiles { pixel }

with test_tabs

type Hand = mouse | finger

// The time between the two halves of a double press.
const gap = 120ms

// A point of the window.
type Spot = (F64, F64)

fn middle_of(tab: BrowserTab, target: Str) -> Spot {
  // This scrolls it into view.
  tab.hover(target)
  box = tab.bounding_box(target)
  (box.x + box.width / 2.0, box.y + box.height / 2.0)
}

fn press_spot(tab: BrowserTab, hand: Hand, spot: Spot) {
  // A step has to name something that isn't behind a dialog.
  top_dialog = css("dialog:focus-within:not(:has(dialog))")
  surface = if tab.count(top_dialog) == 1 { top_dialog } else { css("html") }
  box = tab.bounding_box(surface)
  (x, y) = (spot.0 - box.x, spot.1 - box.y)
  if hand == :finger {
    tab.finger_down(surface, x, y)
    return tab.finger_up()
  }

  tab.point_at(surface, x, y)
  tab.pointer_down()
  tab.pointer_up()
}

fn press_twice(tab: BrowserTab, hand: Hand, spot: Spot) {
  press_spot(tab, hand, spot)
  wait(gap)
  press_spot(tab, hand, spot)
}

// The page has to be at the start of this level, or of a copy of it.
fn escape_in_par(tab: BrowserTab, index: Int) {
  start = levels.all[index].start()
  follow(tab, start, solver.best_route(start))
  wait_for_card()
}

test "a double click on Edit in the list makes no edit, so the market keeps its best" {
  set_time_limit(3m)
  tab = open_game()
  tab.resize(1440, 900)
  start_copy(tab, "14. Washing Down")
  expect verdict(tab) == "The par is 12."
  built = in_words(tab)
  tab.click("Play")
  wait_out_double_press()
  escape_in_par(tab, 13)
  for name in ["Second", "Third"] { start_floor(tab, name, 5) }
  tab.click("Markets")
  tab.scroll_by(css("dialog"), 0.0, 2000.0)
  press_twice(tab, :mouse, middle_of(tab, "Edit Washing Down"))
  expect in_words(tab) == built and tab.is_disabled("Undo")

  tab.reload()
  expect verdict(tab) == "The par is 12."
  tab.click("Play")
  expect tally(tab) == ["0", "12", "12"]
}

test "a double click on Start building opens an empty floor" {
  set_time_limit(2m)
  tab = open_game()
  tab.resize(1920, 1080)
  tab.click("Markets")
  tab.click("Workshop: build a market")
  press_twice(tab, :mouse, middle_of(tab, "Start building"))
  expect tab.is_disabled("Undo") and not tab.has_text(css(".in-words"), "Awnings")
}

test "a double click on Next market makes no move, and a click there a second later does" {
  set_time_limit(2m)
  tab = open_game()
  tab.resize(1440, 900)
  choose_level(tab, "Two Crates")
  press_all(tab, "right right 1 q down")
  wait_for_card()
  spot = middle_of(tab, "Next market")
  press_twice(tab, :mouse, spot)
  expect title(tab) == "Let It Go" and move_count(tab) == "0"
  expect whereabouts(tab) == "The crab is at column 1, row 2, facing up."

  // This makes it a second since the first click.
  wait(880ms)
  press_spot(tab, :mouse, spot)
  expect whereabouts(tab) == "The crab is at column 4, row 2, facing up." and move_count(tab) == "1"
}

test "a double tap on Next market makes no move" {
  set_time_limit(2m)
  tab = open_game()
  tab.resize(390, 844)
  choose_level(tab, "Sorting the Catch")
  wait_out_double_press()
  escape_in_par(tab, 8)
  press_twice(tab, :finger, middle_of(tab, "Next market"))
  expect tab.texts(css(".level-number")) == ["10"] and move_count(tab) == "0"
  expect whereabouts(tab).starts_with("The crab is at column 5, row 1,")
}

test "quick presses on something that stays put each count" {
  set_time_limit(2m)
  (tab, hand) = (open_game(), each(Hand.all))
  start_copy(tab, "6. Two Crates")
  press_twice(tab, hand, middle_of(tab, "Heavier crab"))
  expect tab.texts(css(".weight b")) == ["5½ lb"]
  press_twice(tab, hand, middle_of(tab, "Undo"))
  expect tab.texts(css(".weight b")) == ["3½ lb"]

  tab.click("Crab")
  press_twice(tab, hand, pixel(tab, 1.0, 3.0))
  expect in_words(tab)[1].starts_with("The crab is at column 1, row 3, facing down.")

  // This one changes its icon and its name.
  press_twice(tab, hand, middle_of(tab, "Turn sound off"))
  expect tab.is_visible("Turn sound off")
}

// Everything that a press could change, and that the player could notice.
fn state_of(tab: BrowserTab) -> List<Text> {
  stored = tab.stored_keys(:local).map(key => "{key}: {tab.stored(:local, key) else ""}")
  stored + tab.texts(css("button:focus")) + ["{tab.count(css("input:focus"))}", tab.screen()]
}

// Each way leads from a copy of Two Crates in the workshop to a press on something that goes away.
const ways: List<List<Text>> = [
  ["Play"],
  ["Play", "Edit it"],
  ["Play", "(escape)", "Play again"],
  ["Markets", "(Two Crates)", "(escape)", "Next market"],
  ["How to play", "Close"],
  ["How to play", "(over the picture)"],
  ["Share", "Done"],
  ["Share", "(over +)"],
  ["(bad link)", "Close"],
  ["Markets", "Close"],
  ["Markets", "(Table Service)"],
  ["Markets", "Play Two Crates"],
  ["Markets", "Edit Two Crates"],
  ["Markets", "Rename Two Crates", "Rename"],
  ["Markets", "Delete Two Crates", "Cancel"],
  ["Markets", "Delete Two Crates", "Delete it"],
  ["Markets", "Workshop: build a market"],
  ["Markets", "Workshop: build a market", "Cancel"],
  ["Markets", "Workshop: build a market", "Start building"],
]

// A step that the test doesn't spell out is a button's label, or a level's name in parentheses.
fn target_of(step: Str) -> Text {
  name = step.strip_prefix("(")?.strip_suffix(")") else return step
  css(".chapter .name", text: name)
}

test "wherever a press removes what it pressed, a double one does just what a single one does" {
  set_time_limit(2m)
  way = each(ways)
  (hand, width, height, wander) = each((Hand.mouse, 1440, 900, 2.0), (Hand.finger, 360, 640, 15.0))
  tab = open_game()
  tab.resize(width, height)
  start_copy(tab, "6. Two Crates")
  expect verdict(tab) == "The par is 4."
  plus = middle_of(tab, "Heavier crab")
  for step in way[..way.size - 1] {
    match step {
      "(escape)" => press_all(tab, "right right 1 q down")
      "(bad link)" => tab.visit("/#mark")
      else => tab.click(target_of(step))
    }
  }

  // This also gives an escape's card time to arrive.
  wait_out_double_press()
  (x, y) = match way[way.size - 1] {
    "(over the picture)" => (tab.bounding_box(css("dialog")).x - 4.0, F64(height) / 2.0)
    "(over +)" => plus
    last => middle_of(tab, target_of(last))
  }

  before = state_of(tab)
  press_spot(tab, hand, (x, y))
  wait(gap)
  single = state_of(tab)
  expect single != before
  for pause in [0ms, 550ms] {
    wait(pause)
    press_spot(tab, hand, (x + wander, y))
    expect state_of(tab) == single
  }
}

test "a key, a press somewhere else, and a press after a key has closed a dialog all count at once" {
  set_time_limit(2m)
  (tab, hand) = (open_game(), each(Hand.all))
  choose_level(tab, "Two Crates")
  press_all(tab, "right right 1 q down")
  wait_for_card()
  press_spot(tab, hand, middle_of(tab, "Play again"))
  press_spot(tab, hand, pixel(tab, 2.0, 3.0))
  expect move_count(tab) == "1"

  // The focus goes back to the button that opened the help, so Enter opens it again.
  tab.click("How to play")
  press_twice(tab, hand, middle_of(tab, "Close"))
  tab.press("enter")
  expect tab.count(css("dialog")) == 1
  tab.press("enter")
  press_spot(tab, hand, pixel(tab, 1.0, 3.0))
  expect move_count(tab) == "0"
}
