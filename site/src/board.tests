import test_tabs { BrowserTab, css, wait }
import ./pauses { wait_for_animation, wait_for_paint }
import ./player { choose_level, move_count, notice, open_game, press_all, whereabouts }
import ./tiles { click_tile, drag_through, paint_at, pixel, point_to, put_finger, shows_crab_at }

with test_tabs

// The tint is orange. A gull's shadow may pass over any tile, but it's dark.
fn is_tinted(tab: BrowserTab, x: F64, y: F64) -> Bool { paint_at(tab, x, y).0 > 200 }

test "clicks on the market scuttle and twist, and any other click gets advice" {
  set_time_limit(2m)
  tab = open_game()
  click_tile(tab, (3, 3))
  expect notice(tab) == "There’s no cover there. The gulls would have you!"
  click_tile(tab, (5, 2))
  expect notice(tab).starts_with("A crab only walks sideways.")
  click_tile(tab, (5, 3))
  click_tile(tab, (5, 2))
  expect notice(tab).starts_with("You’ve got hold of it.")
  click_tile(tab, (6, 2))
  expect whereabouts(tab) == "The crab is at column 6, row 2, facing left."
  expect move_count(tab) == "2"
}

test "a dash over sardines is one move, even with a step back on the way" {
  set_time_limit(2m)
  tab = open_game()
  choose_level(tab, "The Last Tide")
  click_tile(tab, (5, 4))
  click_tile(tab, (2, 4))
  expect move_count(tab) == "2"
  click_tile(tab, (8, 4))
  expect whereabouts(tab) == "The crab is at column 8, row 4, facing up."
  expect move_count(tab) == "1"
}

test "a drag moves the crab to where it's let go, unless that's outside the market" {
  set_time_limit(2m)
  tab = open_game()
  drag_through(tab, [(5, 3), (9, 3)])
  expect move_count(tab) == "0" and notice(tab) == ""

  drag_through(tab, [(1, 3), (4, 3)])
  expect whereabouts(tab) == "The crab is at column 4, row 3, facing up."
}

test "pointing at a twist tints just the tiles that it would sweep" {
  set_time_limit(2m)
  tab = open_game()
  click_tile(tab, (5, 3))
  wait_for_animation()
  expect not is_tinted(tab, 6.3, 3.35)
  point_to(tab, (6, 2))
  wait_for_paint()
  expect is_tinted(tab, 6.3, 3.35)
  expect not is_tinted(tab, 4.3, 3.35) and not is_tinted(tab, 6.3, 1.35)
  expect move_count(tab) == "1"
}

test "a finger's move is made when it lifts" {
  set_time_limit(2m)
  tab = open_game()
  put_finger(tab, (5, 3))
  expect move_count(tab) == "0"
  tab.finger_up()
  expect whereabouts(tab) == "The crab is at column 5, row 3, facing up."
}

fn shows_hose_at(tab: BrowserTab, x: F64, y: F64) -> Bool {
  (red, green, _, opacity) = paint_at(tab, x, y)
  opacity == 255 and green > red + 40
}

fn shows_parasol_at(tab: BrowserTab, x: F64, y: F64) -> Bool {
  (red, green, blue, opacity) = paint_at(tab, x - 0.25, y)
  opacity == 255 and blue > red > green
}

test "a hose that's unhooked from its barrel swings, and is drawn with its parasol" {
  set_time_limit(2m)
  tab = open_game()
  choose_level(tab, "Special Delivery")
  wait_for_paint()
  expect tab.texts(css(".pan.load")) == ["7 lb hose + barrel + parasol"]
  expect shows_hose_at(tab, 6.0, 3.6) and shows_parasol_at(tab, 7.0, 4.0)

  // The hook's handle is between two tiles.
  (x, y) = pixel(tab, 7.0, 2.5)
  tab.point_at(css("#scene"), x, y)
  tab.pointer_down()
  tab.pointer_up()
  expect tab.texts(css(".pan.load")) == ["2 lb hose + parasol"]
  expect tab.is_visible("It’s lighter, so it swings round you.")
  expect tab.is_visible("Hook the barrel") and tab.is_visible("Unhook the parasol")

  tab.click("Twist counterclockwise")
  expect notice(tab) == "No room: that would hit the barrel."
  tab.click("Twist clockwise")
  wait(200ms)  // This is partway through the swing.
  expect shows_parasol_at(tab, 5.55, 4.15)
  wait_for_animation()
  expect shows_hose_at(tab, 4.4, 2.0) and shows_parasol_at(tab, 4.0, 3.0)
  expect not shows_hose_at(tab, 6.0, 3.6) and not shows_parasol_at(tab, 7.0, 4.0)
  expect shows_crab_at(tab, 6.0, 2.0) and move_count(tab) == "2"

  tab.click("Undo")
  wait_for_paint()
  expect shows_parasol_at(tab, 7.0, 4.0) and not shows_parasol_at(tab, 4.0, 3.0)
}

test "pointing at a refused twist crosses out what's in its way" {
  set_time_limit(2m)
  tab = open_game()
  choose_level(tab, "Kick the Bucket")
  press_all(tab, "e left")
  wait_for_animation()
  tab.hover("Twist clockwise")
  wait_for_paint()
  expect paint_at(tab, 4.0, 4.0) == (214, 32, 43, 255)
}

test "the backdrop is repainted for a new market" {
  set_time_limit(2m)
  tab = open_game()
  choose_level(tab, "Table Service")
  wait_for_paint()
  expect paint_at(tab, 1.1, 3.0, canvas: "#backdrop").0 > 220
  expect paint_at(tab, 2.1, 1.0, canvas: "#backdrop").0 < 140
}

test "changing markets in the middle of a twist leaves nothing behind" {
  set_time_limit(2m)
  tab = open_game()
  choose_level(tab, "Special Delivery")
  press_all(tab, "1")
  tab.hover("Unhook the parasol")
  tab.press("e")
  choose_level(tab, "Out of the Basket")
  wait(100ms)  // This is the next frame, when the twist would still be under way.
  expect shows_crab_at(tab, 1.0, 3.0) and move_count(tab) == "0"
}

test "a sardine is drawn until it's eaten, and a hook while it's done up" {
  set_time_limit(2m)
  tab = open_game()
  choose_level(tab, "Temptation")
  wait_for_paint()
  expect paint_at(tab, 4.0, 3.0).3 == 255
  tab.press("right")
  wait_for_animation()
  expect paint_at(tab, 4.0, 3.0).3 < 100

  // The crab steps away, so that the hook's handle isn't on top of it.
  choose_level(tab, "Two Crates")
  wait_for_paint()
  expect paint_at(tab, 3.5, 2.06).3 < 100
  press_all(tab, "right right 1 left")
  wait_for_animation()
  expect paint_at(tab, 3.5, 2.06).3 == 255
}

fn brightness(paint: (Int, Int, Int, Int)) -> Int { (3 * paint.0 + 6 * paint.1 + paint.2) / 10 }

test "a tray stands out on an awning, and a hook's handle is clear of the crab's face" {
  set_time_limit(2m)
  tab = open_game()
  tab.resize(1280, 800)
  choose_level(tab, "The Last Tide")
  press_all(tab, "right right e e 2 e")
  wait_for_animation()

  // These are between the tray's wires, over both of the awning's stripes.
  for x in [2.84, 3.0, 3.3] {
    tray = paint_at(tab, x, 1.72)
    expect tray.3 == 255
    expect 2 * brightness(tray) < brightness(paint_at(tab, x, 1.72, canvas: "#backdrop"))
  }

  // The handle's dark disc is on the tile ahead, and clear of the crab's eyes.
  ink = (27, 43, 51, 255)
  expect paint_at(tab, 5.0, 2.9) == ink and paint_at(tab, 5.0, 2.4) != ink
  click_tile(tab, (5, 3))
  expect tab.is_visible("Hook the tray")
}

test "the key names each kind of cover by its own color" {
  set_time_limit(2m)
  tab = open_game()
  tab.resize(1280, 800)
  expect tab.texts(css(".legend li"))[..2] == [
    "Blue awnings are cover. Only stop under cover.",
    "Purple trays and parasols are cover too.",
  ]
}
