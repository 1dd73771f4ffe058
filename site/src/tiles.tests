// How a page test finds a tile, and uses it or looks at it. These work in play and in the workshop.
import test_tabs { BrowserTab, css }
import ./camera { Camera }
import ./rules/floor { Site }

// A column and a row, counted from 0 at the top left.
pub type Tile = (Int, Int)

// The canvas that takes presses. It has the pieces on it, and #backdrop has the floor.
const front = "#scene, #draft"

// Where a place in the market is on the picture, in pixels. A tile's middle is at whole numbers.
// The market's size is read from its words.
pub fn pixel(tab: BrowserTab, x: F64, y: F64) -> (F64, F64) {
  numbers = numbers_in(tab.texts(css(".in-words li:first-child"))[0])
  site = Site {
    width: numbers[1] + 1,
    height: numbers[3] + 1,
    counters: [],
    awnings: [],
    steps: none,
  }

  box = tab.bounding_box(css(front))
  camera = Camera.fit(site, box.width, box.height)
  (camera.origin.x + x * camera.tile, camera.origin.y + y * camera.tile)
}

pub fn numbers_in(text: Str) -> List<Int> {
  text.replace(",", "").replace(".", "").words().list().filter_map(word => word.to_int())
}

fn middle_of(tab: BrowserTab, tile: Tile) -> (F64, F64) { pixel(tab, F64(tile.0), F64(tile.1)) }

// With the mouse.

pub fn point_to(tab: BrowserTab, tile: Tile) {
  (x, y) = middle_of(tab, tile)
  tab.point_at(css(front), x, y)
}

pub fn click_tile(tab: BrowserTab, tile: Tile) { drag_through(tab, [tile]) }

// It presses on the first tile, and lets go on the last.
pub fn drag_through(tab: BrowserTab, tiles: [Tile]) {
  for at, tile in tiles {
    point_to(tab, tile)
    if at == 0 { tab.pointer_down() }
  }

  tab.pointer_up()
}

// With a finger.

pub fn tap_tile(tab: BrowserTab, tile: Tile) {
  put_finger(tab, tile)
  tab.finger_up()
}

// It stays down until `tab.finger_up`.
pub fn put_finger(tab: BrowserTab, tile: Tile, finger: Int = 1) {
  (x, y) = middle_of(tab, tile)
  tab.finger_down(css(front), x, y, finger: finger)
}

pub fn slide_finger(tab: BrowserTab, tile: Tile, finger: Int = 1) {
  (x, y) = middle_of(tab, tile)
  tab.finger_move(css(front), x, y, finger: finger)
}

// By eye.

// The strength of the red, green and blue that are painted at a place, and how opaque they are.
pub fn paint_at(tab: BrowserTab, x: F64, y: F64, canvas: Str = front) -> (Int, Int, Int, Int) {
  (across, down) = pixel(tab, x, y)
  color = tab.color_at(css(canvas), across, down)
  (Int(color.r), Int(color.g), Int(color.b), Int(color.a))
}

pub fn shows_crab_at(tab: BrowserTab, x: F64, y: F64) -> Bool {
  (red, green, blue, opacity) = paint_at(tab, x, y)
  opacity == 255 and red > 200 and green < 140 and blue < 125
}
