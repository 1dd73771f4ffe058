// Reads the weight tags off the canvas, as a player would.
import test_tabs { BrowserTab, css }
import ./pauses { wait_for_animation, wait_for_paint }
import ./player { choose_level, open_game, press_all }
import ./tiles { paint_at, pixel }

with test_tabs

// The digits from 0 to 9 in two styles, since the page uses the system's own font. They can be
// rough, because a tag is read as whichever is nearest.
const styles: List<Text> = [
  """
    .###. ####. ####. ####. ..##. ##### .#### ##### .###. .###.
    ##.## ..##. #..## ...## .###. ##... ##... ...## ##.## ##.##
    ##.## ..##. ...## ...## .#.#. ####. ####. ...#. ##.## ##.##
    ##.## ..##. ..##. .###. #..#. ...## ##.## ..##. .###. #####
    ##.## ..##. .##.. ...## ##### ...## ##.## ..#.. ##.## ...##
    ##.## ..##. .#... ...## ...#. ...## ##.## .##.. ##.## ...##
    .###. ##### ##### ####. ...#. ####. .###. .##.. .###. ####.
    """,
  """
    .###. .###. .###. .###. ...#. .#### .###. ##### .###. .###.
    ##.## ..##. ##.## ##.## ..##. .#... ##.## ...## ##.## ##.##
    ##.## ..##. ...## ...#. .#.#. .###. ##... ...#. .#.#. ##.##
    ##.## ..##. ..##. ..##. ##.#. ##.## ##### ..##. .###. ##.##
    ##.## ..##. .##.. ...## ##### ....# ##.## ..#.. ##.## .####
    ##.## ..##. .#... ##..# ...#. ##..# ##.## .##.. ##.## ##.##
    .###. .#### ##### .###. ...#. .###. .###. .##.. .###. .###.
    """,
]

// The number on the tag in a tile's corner, or none if there's no tag there.
fn tag_on(tab: BrowserTab, x: F64, y: F64) -> Int? {
  (middle_x, middle_y) = (x + 0.29, y + 0.3)
  if paint_at(tab, middle_x + 0.12, middle_y) != (27, 43, 51, 255) { return none }

  (left, top) = pixel(tab, middle_x - 0.05, middle_y - 0.072)
  (right, bottom) = pixel(tab, middle_x + 0.05, middle_y + 0.072)
  ink = List.filled_by(5 * 7, at => {
    across = left + (right - left) * F64(at % 5) / 4.0
    down = top + (bottom - top) * F64(at / 5) / 6.0
    tab.color_at(css("#scene"), across, down).r > 140
  })

  misses = List.filled_by(
    10,
    digit => min(differences(ink, styles[0], digit), differences(ink, styles[1], digit)),
  )
  misses.find(try misses.min())
}

fn differences(ink: [Bool], style: Str, digit: Int) -> Int {
  rows = style.lines()
  var count = 0
  for at, is_inked in ink {
    if is_inked != (rows[at / 5][6 * digit + at % 5] == '#') { count += 1 }
  }

  count
}

// The window is large, so that the tags are too.
fn open_level(name: Str) -> BrowserTab {
  tab = open_game()
  tab.resize(1500, 1000)
  choose_level(tab, name)
  wait_for_paint()
  tab
}

test "each thing has one tag, with its own weight and not its bundle's" {
  set_time_limit(2m)
  tab = open_level("The Last Tide")
  expect tag_on(tab, 2.0, 1.0) == 2 and tag_on(tab, 3.0, 1.0) is none  // A tray of two tiles.
  expect tag_on(tab, 5.0, 2.0) == 3 and tag_on(tab, 5.0, 3.0) is none  // A tray of three.
  expect tag_on(tab, 6.0, 2.0) == 1 and tag_on(tab, 7.0, 2.0) is none  // A hose.
  expect tag_on(tab, 8.0, 1.0) == 2                                    // A crate.
  expect tag_on(tab, 8.0, 2.0) == 5 and tag_on(tab, 5.0, 5.0) == 5     // Two barrels.

  choose_level(tab, "Odds and Ends")
  wait_for_paint()
  expect tag_on(tab, 5.0, 3.0) == 1 and tag_on(tab, 6.0, 4.0) == 1  // A parasol and a bucket.
}

test "a bundle's tags add up to what the scales say, and go with it when it swings" {
  set_time_limit(2m)
  tab = open_level("Special Delivery")
  expect [tag_on(tab, 6.0, 3.0), tag_on(tab, 7.0, 2.0), tag_on(tab, 7.0, 4.0)] == [1, 5, 1]
  expect tab.texts(css(".pan.load b")) == ["7 lb"]

  press_all(tab, "1 e")
  wait_for_animation()
  expect [tag_on(tab, 5.0, 2.0), tag_on(tab, 7.0, 2.0), tag_on(tab, 4.0, 3.0)] == [1, 5, 1]
  expect tag_on(tab, 6.0, 3.0) is none and tag_on(tab, 7.0, 4.0) is none
}
