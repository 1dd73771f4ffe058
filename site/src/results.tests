// What follows an escape: its card, the best score, and the pearls in the list of markets.
import test_tabs { css, role, wait }
import ./pauses { wait_for_card, wait_for_news }
import ./player {
  choose_level, follow, move_count, open_game, press_all, tally, title, whereabouts,
}
import ./rules/levels
import ./rules/solver
import ./tiles { pixel, tap_tile }

with test_tabs

const perfect_escape = "right right right q down"

// Two needless twists make it five moves.
const slow_escape = "right right right q e q down"

test "an escape in par earns three pearls, and Enter goes on to the next market" {
  set_time_limit(2m)
  tab = open_game()
  press_all(tab, perfect_escape)
  expect tab.is_visible("3 moves, and it can’t be done in fewer.")
  expect tab.count(css(".escape .won")) == 3

  press_all(tab, "up e")
  expect whereabouts(tab) == "The crab has reached the harbor." and move_count(tab) == "3"
  tab.press("enter")
  expect title(tab) == "Roundabout"
  expect tally(tab) == ["0", "7", "–"] and tab.is_disabled("Undo")
}

test "an escape in over twice par is safe in the harbor, with one pearl" {
  set_time_limit(2m)
  tab = open_game()
  press_all(tab, "right right right q e q e q down")
  expect tab.texts(css(".escape :is(h2, p)"))
    == ["Safe in the harbor!", "7 moves. There’s a way to do it in 3."]
  expect tab.count(css(".escape .won")) == 1
  expect tab.texts(css(".escape button")) == ["Play again", "Next market"]
}

test "on a small phone, a tap on the steps shows the card, and doesn't press its button" {
  set_time_limit(2m)
  tab = open_game()
  tab.resize(375, 553)
  choose_level(tab, "Two Crates")
  press_all(tab, "right right 1 q")
  tap_tile(tab, (5, 5))
  wait_for_card()
  expect title(tab) == "Two Crates"
  expect tab.is_visible("4 moves, and it can’t be done in fewer.")
}

// On these, the card that follows an escape lies over the steps.
const small_screens: List<(Int, Int)> = [(320, 568), (375, 553), (667, 300)]

test "tapping the steps once or twice does nothing but escape" {
  set_time_limit(3m)

  // These have their steps on the right, in the middle and on the left.
  level = levels.all[each(0, 1, 6)]
  start = level.start()
  route = solver.best_route(start)
  tab = open_game()
  choose_level(tab, level.name)
  follow(tab, start, route[..route.size - 1])

  for (width, height) in small_screens {
    for is_reduced in [false, true] {
      tab.resize(width, height)
      tab.set_reduced_motion(is_reduced)
      wait_for_news()

      // By the second tap the card is over the picture, so these name the stage that holds both.
      (x, y) = pixel(tab, F64(start.floor.steps.x), F64(start.floor.steps.y))
      for _ in 0..2 {
        tab.finger_down(css(".stage"), x, y)
        tab.finger_up()
        wait(200ms)  // This is the gap between the taps of a double tap.
        expect title(tab) == level.name
        expect whereabouts(tab) == "The crab has reached the harbor."
      }

      tab.press("z")
    }
  }
}

test "wherever the steps are, no button on the card can be pressed as it arrives" {
  set_time_limit(2m)
  tab = open_game()
  tab.set_reduced_motion(each(false, true))
  press_all(tab, perfect_escape)
  stage = tab.bounding_box(css(".stage"))
  for button in tab.bounding_boxes(css(".escape button")) {
    (x, y) = (button.x + button.width / 2.0, button.y + button.height / 2.0)
    tab.finger_down(css(".stage"), x - stage.x, y - stage.y)
    tab.finger_up()
    expect whereabouts(tab) == "The crab has reached the harbor."
  }

  wait_for_card()
  tab.tap("Next market")
  expect title(tab) == "Roundabout"
}

test "the best score is kept through a worse one, and through a reload" {
  set_time_limit(2m)
  tab = open_game()
  press_all(tab, slow_escape)
  expect tab.is_visible("5 moves. There’s a way to do it in 3.")
  expect tab.count(css(".escape .won")) == 2
  expect tally(tab) == ["5", "3", "5"]
  wait_for_card()
  tab.click("Play again")
  press_all(tab, "{perfect_escape} r {slow_escape}")
  tab.reload()
  expect tally(tab) == ["0", "3", "3"]
  tab.click("Markets")
  expect tab.is_visible("3 of 60 pearls") and tab.count(css(".chapter .won")) == 3
}

test "the page comes back to the market that was chosen" {
  set_time_limit(2m)
  tab = open_game()
  choose_level(tab, "Two Crates")
  tab.reload()
  expect tab.texts(css(".level-number")) == ["6"]
}

test "looking at the list doesn't disturb the game" {
  set_time_limit(2m)
  tab = open_game()
  tab.press("right")
  tab.click("Markets")
  press_all(tab, "right escape")
  choose_level(tab, "Out of the Basket")
  expect whereabouts(tab) == "The crab is at column 2, row 3, facing up."
}

test "another tab's score is added to this one's, and doesn't move its crab" {
  set_time_limit(2m)
  tab = open_game()
  other = open_game()
  choose_level(other, "Two Crates")
  press_all(other, "right right 1 q down")
  press_all(tab, slow_escape)
  tab.click("Markets")
  expect tab.is_visible("5 of 60 pearls")
}

test "saved text that can't be read gives a fresh start" {
  set_time_limit(2m)
  tab = open_game()
  tab.store(:local, "sideways.scores", "[1,")
  tab.store(:local, "sideways.level", "\"No Such Market\"")
  tab.store(:session, "sideways.place", each(none, some("[1,"), some("\"No Such Market\"")))
  tab.reload()
  expect tab.texts(css(".level-number")) == ["1"] and tally(tab) == ["0", "3", "–"]
}

test "a best below par is no score, and a real escape takes its place" {
  set_time_limit(2m)
  tab = open_game()
  bests = `{"Out of the Basket":BEST,"Roundabout":7}`.replace("BEST", each("2", "-4"))
  tab.store(:local, "sideways.scores", "\{\"fewest_moves\":{bests}}")
  tab.reload()
  expect tally(tab) == ["0", "3", "–"]
  tab.click("Markets")
  expect tab.is_visible("3 of 60 pearls")

  press_all(tab, "escape {perfect_escape}")
  tab.reload()
  expect tally(tab) == ["0", "3", "3"]
  tab.click("Markets")
  expect tab.is_visible("6 of 60 pearls")
}

const two_scores = `{"fewest_moves":{"Out of the Basket":3,"Roundabout":7}}`
const unread_scores = "Your saved scores couldn’t be read, so pearls may be missing."

test "scores that are cut off halfway are reported, until there's a new one" {
  set_time_limit(2m)
  tab = open_game()
  expect tab.texts(role(:alert)) == []
  tab.store(:local, "sideways.scores", two_scores[..two_scores.size / 2])
  tab.reload()
  expect tab.texts(role(:alert)) == [unread_scores]

  press_all(tab, perfect_escape)
  expect tab.texts(role(:alert)) == [] and tally(tab) == ["3", "3", "3"]
}

test "however the scores are damaged, no pearl goes without a word" {
  set_time_limit(3m)
  tab = open_game()
  tab.click("Markets")
  cut_off = List.filled_by(two_scores.size, size => Text(two_scores[..size]))
  misshapen = ["null", "\"7\"", "7.5", "[7]", "1e99"].map(best => two_scores.replace("7", best))
  for damaged in cut_off + misshapen + ["null", "[]", "7"] {
    tab.store(:local, "sideways.scores", two_scores)
    expect tab.is_visible("6 of 60 pearls") and tab.texts(css("dialog [role=alert]")) == []
    tab.store(:local, "sideways.scores", damaged)
    expect tab.texts(css("dialog [role=alert]")) == [unread_scores]
  }
}
