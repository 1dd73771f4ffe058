import test_tabs { css }
import ./pauses { wait_for_animation }
import ./player {
  choose_level, hold, move_count, notice, open_game, press_all, scales, whereabouts,
}
import ./rules/levels
import ./tiles { paint_at, shows_crab_at }

with test_tabs

test "the backdrop shows sun on open floor, and shade under an awning" {
  set_time_limit(2m)
  tab = open_game()
  expect paint_at(tab, 3.1, 3.0, canvas: "#backdrop").0 > 220
  expect paint_at(tab, 2.1, 3.0, canvas: "#backdrop").0 < 140
}

test "the keys take the crab round the barrel, and a dash with stops in it is one move" {
  set_time_limit(2m)
  tab = open_game()
  expect shows_crab_at(tab, 1.0, 3.0)
  press_all(tab, "right right right")
  expect whereabouts(tab) == "The crab is at column 5, row 3, facing up."
  expect move_count(tab) == "1"
  tab.press("q")
  expect whereabouts(tab) == "The crab is at column 6, row 2, facing left."
  expect move_count(tab) == "2"
  wait_for_animation()
  expect shows_crab_at(tab, 6.0, 2.0) and not shows_crab_at(tab, 1.0, 3.0)
}

test "each refusal is explained, and costs nothing" {
  set_time_limit(2m)
  tab = open_game()
  tab.press("up")
  expect notice(tab).starts_with("A crab only walks sideways.")
  tab.press("left")
  expect notice(tab) == "No room: that would hit the counter."
  tab.press("e")
  expect notice(tab) == "There’s nothing in front of you to pinch."
  expect move_count(tab) == "0" and tab.is_disabled("Undo")

  press_all(tab, "right right right")
  expect notice(tab) == ""
  tab.click("Twist clockwise")
  expect notice(tab) == "There’s no cover there. The gulls would have you!"
  expect whereabouts(tab) == "The crab is at column 5, row 3, facing up."
}

test "the scales weigh the crab against what it faces" {
  set_time_limit(2m)
  tab = open_game()
  expect scales(tab) == ["3½ lb", "–"] and tab.is_disabled("Twist clockwise")
  for _ in 0..3 { tab.click("Scuttle right") }
  expect scales(tab) == ["3½ lb", "5 lb"]
  expect tab.is_visible("It’s heavier, so you swing round it.")
}

test "Undo and Redo step through the moves, and Undo also takes back Start over" {
  set_time_limit(2m)
  tab = open_game()
  press_all(tab, "right right right q z")
  expect move_count(tab) == "1"
  tab.click("Redo")
  tab.click("Start over")
  expect move_count(tab) == "0" and whereabouts(tab) == "The crab is at column 1, row 3, facing up."
  tab.press("r")
  tab.click("Undo")
  expect move_count(tab) == "2"
    and whereabouts(tab) == "The crab is at column 6, row 2, facing left."
}

test "a key that's held scuttles or twists just once, but goes on undoing or redoing" {
  set_time_limit(2m)
  tab = open_game()
  hold(tab, "right")
  expect whereabouts(tab) == "The crab is at column 2, row 3, facing up." and move_count(tab) == "1"
  press_all(tab, "right right")
  hold(tab, "q")
  swung = "The crab is at column 6, row 2, facing left."
  expect whereabouts(tab) == swung and move_count(tab) == "2"
  hold(tab, "z")
  expect whereabouts(tab) == "The crab is at column 1, row 3, facing up." and move_count(tab) == "0"
  hold(tab, "y")
  expect whereabouts(tab) == swung and move_count(tab) == "2"
}

test "sound stays off after a reload" {
  set_time_limit(2m)
  tab = open_game()
  tab.click("Turn sound off")
  tab.reload()
  expect tab.is_visible("Turn sound on")
}

test "the keys do nothing while the help is open, and work again once it's closed" {
  set_time_limit(2m)
  tab = open_game()
  tab.click("How to play")
  expect tab.is_visible("Hook or unhook (2, 3… for the others)")
  press_all(tab, "right escape")
  expect move_count(tab) == "0"
  tab.press("right")
  expect move_count(tab) == "1"
}

test "on a phone everything fits, and the market holds still when a hook's button appears" {
  set_time_limit(2m)
  tab = open_game()
  tab.resize(360, 700)
  choose_level(tab, "Two Crates")
  before = tab.bounding_box(css("#scene"))
  press_all(tab, "right right")
  expect tab.is_visible("Hook the crate") and tab.bounding_box(css("#scene")) == before
  expect not tab.overflows_horizontally(css("html"))
  tools = tab.bounding_box(css(".tools"))
  expect before.height > 300.0 and tools.y + tools.height <= 700.0
}

test "on a phone on its side, the hooks' buttons and Undo are in view in every market" {
  set_time_limit(2m)
  tab = open_game(size: (740, 360), has_touch_screen: each(false, true))
  for level in levels.all {
    choose_level(tab, level.name)
    undo = tab.bounding_box("Undo")
    expect undo.y + undo.height <= 360.0
  }

  press_all(tab, "right right e e 2 e")
  for label in ["Unhook the tray", "Hook the barrel", "Undo", "Markets"] {
    box = tab.bounding_box(label)
    expect box.y >= 0.0 and box.y + box.height <= 360.0 and box.x + box.width <= 740.0
  }
}

test "pressing things at random breaks nothing" {
  set_time_limit(3m)
  tab = open_game()
  choose_level(tab, "Washing Down")
  tab.run_random_steps(40)
}
