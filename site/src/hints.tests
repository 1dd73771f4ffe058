import test_tabs { css, wait }
import ./builder { address_of }
import ./pauses { wait_for_animation, wait_for_card, wait_for_paint }
import ./player { choose_level, hint, move_count, notice, obey, open_game, press_all, scales }
import ./rules/layout { charted }
import ./tiles { paint_at }

with test_tabs

test "a hint names the next move and rings its handle, until a move is made" {
  set_time_limit(2m)
  tab = open_game()
  expect hint(tab) == "Hint: Scuttle right 4 tiles."
  wait_for_paint()
  expect paint_at(tab, 5.0, 2.77) == (25, 195, 125, 255)
  expect move_count(tab) == "0"

  tab.press("right")
  wait_for_animation()
  expect notice(tab) == "" and paint_at(tab, 5.0, 2.77).3 < 255
  expect hint(tab) == "Hint: Scuttle right 3 tiles."
}

test "a crab that has eaten itself into a corner is told so" {
  set_time_limit(2m)
  tab = open_game()
  choose_level(tab, "Temptation")
  press_all(tab, "right")
  expect scales(tab) == ["5½ lb", "5 lb"]
  expect hint(tab) == "There’s no way out from here. Undo a move, or start over."
}

test "a hint that's still being worked out is dropped when the crab moves" {
  set_time_limit(2m)
  tab = open_game()
  choose_level(tab, "The Last Tide")
  press_all(tab, "h right")
  wait(2s)  // The hint would have come by then.
  expect notice(tab) == ""
}

test "a hint takes back a needless scuttle, since that wins the move back" {
  set_time_limit(2m)
  tab = open_game()
  choose_level(tab, "Odds and Ends")
  for order in [
    "Scuttle down 3 tiles", "Unhook the crate", "Twist clockwise", "Scuttle up 1 tile",
    "Hook the barrel", "Twist clockwise", "Scuttle right 1 tile",
  ] {
    obey(tab, order)
  }

  expect move_count(tab) == "7"
  expect hint(tab) == "Hint: Scuttle left 1 tile."
  tab.press("left")
  expect move_count(tab) == "6"
}

test "following the hints through the last market escapes in par" {
  set_time_limit(3m)
  tab = open_game()
  choose_level(tab, "The Last Tide")
  for _ in 0..24 {
    obey(tab, (hint(tab).strip_prefix("Hint: ") else "").replace(".", ""))
  }

  expect tab.is_visible("24 moves, and it can’t be done in fewer.")
  expect tab.texts(css(".escape h2")) == ["Out to sea at last!"]
  expect tab.texts(css(".escape button")) == ["Play again", "See your pearls"]
  wait_for_card()
  tab.click("See your pearls")
  expect tab.is_visible("3 of 60 pearls")
}

// The steps are one move away, but a twist eats the sardine, and leaves the crab in a maze.
const pocket = """
  # # # # # # # # # #
  # : : : : : : : : #
  # : : : : : : : : #
  # : : C s : : : : #
  # : : : : : h : : #
  # : : U U : h # # #
  # : : : : : : : % #
  # : z A p : # B < #
  # : : : : : # # . #
  # # # # # # # # = #
  """

test "a hint that gives up says so" {
  set_time_limit(3m)
  tab = open_game(address: address_of("Pocket", charted(pocket, hooks: "Ap Cs").plan))
  expect hint(tab) == "Hint: Scuttle down 2 tiles."
  tab.press("q")
  expect hint(tab) == "It’s too tangled from here to find a hint."
}
