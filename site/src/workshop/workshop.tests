import test_tabs { BrowserTab, css, role }
import ../builder { build_quick_dip, place, start_copy, start_floor, stroke, verdict }
import ../pauses { wait_for_paint }
import ../player { announced, choose_level, hold, in_words, notice, open_game, press_all }
import ../rules/layout { charted, quick_dip }
import ../tiles { Tile, paint_at, point_to, tap_tile }

with test_tabs

test "a market is built by mouse, and each edit is announced and shown in words" {
  set_time_limit(2m)
  tab = open_game()
  build_quick_dip(tab)
  expect in_words(tab) == remarks.describe(charted(quick_dip))
  expect announced(tab) == "Placed the steps at column 3, row 4."

  tab.click("Undo")
  expect announced(tab) == "Undone. Removed the steps at column 3, row 4."
  expect in_words(tab).has("There are no steps.")
  tab.click("Redo")
  expect in_words(tab) == remarks.describe(charted(quick_dip)) and tab.is_disabled("Redo")
}

test "each edit that breaks a rule is refused with its reason, and changes nothing" {
  set_time_limit(3m)
  tab = open_game()
  start_floor(tab, "Refusals", 10)
  place(tab, "Crate", [(5, 5), (6, 6)])
  (before, stored) = (in_words(tab), saved_markets(tab))
  refused: List<(Text, List<Tile>, Text)> = [
    ("Steps", [(0, 9)], "The steps go in the bottom row, off the corners."),
    ("Steps", [(4, 0)], "The steps go in the bottom row, off the corners."),
    ("Remove", [(0, 3)], "The wall has to be unbroken, apart from the steps."),
    ("Tray", [(1, 1), (5, 1)], "A tray is straight, and has 2 to 4 tiles."),
    (
      "Hose",
      [(2, 2), (3, 2), (3, 3), (2, 3), (2, 3)],
      "A hose is a line of 2 to 6 tiles, and never branches or touches itself.",
    ),
    ("Hook", [(5, 5), (6, 6)], "A hook joins two things that lie side by side."),
    ("Crab", [(1, 1)], "The crab has to start under an awning."),
    ("Awning", [(5, 5)], "A piece needs open floor, inside the wall, with nothing else on it."),
    ("Remove", [(1, 1)], "There’s nothing there to remove."),
  ]

  for (tool, tiles, reason) in refused {
    place(tab, tool, tiles)
    expect notice(tab) == reason and in_words(tab) == before and saved_markets(tab) == stored
  }

  stroke(tab, "Hose", [(2, 2), (3, 2), (3, 3), (2, 3)])
  expect notice(tab).starts_with("A hose is a line") and in_words(tab) == before

  place(tab, "Bucket", List.filled_by(8, x => (x + 1, 1)))
  ten = in_words(tab)
  expect ten.count(line => line.contains(" lb is at ")) == 10
  place(tab, "Parasol", [(1, 2)])
  expect notice(tab) == "A market has ten things at most." and in_words(tab) == ten
}

fn saved_markets(tab: BrowserTab) -> List<Text?> {
  tab.stored_keys(:local)
    .filter(key => key.ends_with(".market"))
    .map(key => tab.stored(:local, key))
}

test "the keys lay a hose and a tray, hook them and remove them, and Escape cancels" {
  set_time_limit(2m)
  tab = open_game()
  start_floor(tab, "Keys", 6)
  press_all(tab, "h enter down")
  expect announced(tab) == "Column 1, row 2: open floor."
  press_all(tab, "space right enter")
  expect announced(tab).ends_with("Press its end again to finish.")
  press_all(tab, "enter t right enter escape down enter left left enter k enter up enter")
  hose = "hose at row 1, column 1; row 2, columns 1 and 2"
  tray = "tray at row 3, columns 1 to 3"
  expect announced(tab) == "Placed a hook from the {hose} to the {tray}."

  tab.press("delete")
  expect in_words(tab).has("A tray of 3 lb is at row 3, columns 1 to 3. It has no hooks.")
  expect not in_words(tab).any(line => line.contains("hose"))
  tab.press("ctrl+z")
  expect in_words(tab).any(line => line.ends_with("It’s hooked to the {hose}."))
}

test "a held Enter turns the crab just once, and a held Delete leaves its awning" {
  set_time_limit(2m)
  tab = open_game()
  start_copy(tab, "6. Two Crates")
  press_all(tab, "c down down")
  expect announced(tab) == "Column 1, row 3: the crab, facing up."
  hold(tab, "enter")
  expect in_words(tab)[1] == "The crab is at column 1, row 3, facing right. It weighs 3½ lb."
  hold(tab, "delete")
  expect in_words(tab)[1] == "There’s no crab. It will weigh 3½ lb."
  expect in_words(tab).has("Awnings cover row 3, columns 1, 2 and 4.")
}

test "Backspace removes, Ctrl+Z undoes, Ctrl+Shift+Z redoes, and the cursor stops at the wall" {
  set_time_limit(2m)
  tab = open_game()
  start_copy(tab, "6. Two Crates")
  crate = "A crate of 2 lb is at column 4, row 2. It has no hooks."
  press_all(tab, "right right right down backspace")
  expect announced(tab) == "Removed a crate at column 4, row 2."
  expect not in_words(tab).has(crate) and verdict(tab) == "There’s no way out."
  tab.press("ctrl+z")
  expect in_words(tab).has(crate) and verdict(tab) == "The par is 4."
  tab.press("ctrl+shift+z")
  expect not in_words(tab).has(crate) and verdict(tab) == "There’s no way out."
  press_all(tab, "up up up")
  expect announced(tab) == "Column 4, row 0: a counter."
}

test "a drag that's let go outside the market, or after Escape, changes nothing" {
  set_time_limit(2m)
  tab = open_game()
  start_floor(tab, "Drags", 5)
  stroke(tab, "Awning", [(1, 1), (3, 1), (5, 1)])
  point_to(tab, (1, 1))
  tab.pointer_down()
  tab.press("escape")
  tab.pointer_up()
  expect tab.is_disabled("Undo")
  stroke(tab, "Awning", [(1, 1), (3, 1)])
  expect announced(tab) == "Placed awnings at row 1, columns 1 to 3."
}

test "a copy is drawn as its original is in play" {
  set_time_limit(3m)
  tab = open_game()
  tab.set_reduced_motion(true)
  choose_level(tab, "The Last Tide")
  wait_for_paint()

  // A tray, a crate, a barrel, a hose, a sardine, a hook and the crab, and then the floor.
  pieces = [(3.0, 1.25), (7.85, 1.0), (4.8, 5.1), (6.5, 2.0), (3.0, 4.0), (8.06, 1.4), (1.0, 4.05)]
  floor = [(3.1, 2.1), (2.1, 3.1), (7.3, 5.3), (6.0, 7.0)]
  in_play = pieces.map(((x, y)) => paint_at(tab, x, y))
    + floor.map(((x, y)) => paint_at(tab, x, y, canvas: "#backdrop"))
  expect in_play.all(paint => paint.3 == 255)

  start_copy(tab, "20. The Last Tide")
  wait_for_paint()
  for at, (x, y) in pieces[..] + floor {
    color = paint_at(tab, x, y, canvas: if at < pieces.size { "#draft" } else { "#backdrop" })

    // In play a tray is painted a second time, faintly, which can round its red down by one.
    red = if at == 0 and color.0 == in_play[0].0 + 1 { color.0 - 1 } else { color.0 }
    expect (red, color.1, color.2, color.3) == in_play[at]
  }
}

test "a name is saved as it's typed, is one edit, and is refused unless it has 1 to 30 characters" {
  set_time_limit(2m)
  tab = open_game()
  start_floor(tab, "", 5)
  expect tab.texts(role(:alert)) == ["A name has 1 to 30 characters."]
  tab.type("Name it", "First")
  tab.click("Start building")
  for typed in [" ", "я".repeat(31)] {
    tab.type("Name", typed)
    tab.press("enter")
    expect notice(tab) == "A name has 1 to 30 characters." and tab.value("Name") == "First"
  }

  // These letters are tools' keys too.
  tab.type("Name", " the crab ")
  other = open_game()
  other.click("Markets")
  expect other.texts(css(".own-markets .name")) == ["the crab"]
  tab.press("enter")
  expect announced(tab) == "Named it the crab."
    and tab.attribute("Awning", "aria-pressed") == "true"
  tab.click("Undo")
  expect tab.value("Name") == "First" and tab.is_disabled("Undo")
  expect other.texts(css(".own-markets .name")) == ["First"]
}

test "a tap on the picture doesn't lose a name that's being typed" {
  set_time_limit(2m)
  tab = open_game()
  start_floor(tab, "First", 5)
  tab.type("Name", "Second")
  tap_tile(tab, (1, 1))
  expect tab.value("Name") == "Second" and in_words(tab).has("Awnings cover row 1, column 1.")
}

test "Undo still works after the market has been tried out" {
  set_time_limit(2m)
  tab = open_game()
  build_quick_dip(tab)
  tab.click("Play")
  tab.press("right")
  tab.click("Edit it")
  tab.click("Undo")
  expect in_words(tab).has("There are no steps.")
}

test "pressing things at random in the workshop breaks nothing" {
  set_time_limit(3m)
  tab = open_game()
  start_copy(tab, "14. Washing Down")
  tab.run_random_steps(40)
}
