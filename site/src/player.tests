// What the page tests share: ways to read the page, and to find a tile on its canvas.
import test_tabs { BrowserTab, becomes_true, css, open_blank_tab, wait }
import ./camera { Camera }
import ./rules/floor { Site }
import ./rules/market { Market, Move }
import ./words

pub fn open_game(address: Str = "/", browser: Str = "tab") -> BrowserTab {
  tab = open_blank_tab(browser: browser)
  tab.resize(960, 600)
  tab.set_frame_rate(10)
  tab.visit(address)
  wait(200ms)
  tab
}

pub fn press_all(tab: BrowserTab, keys: Str) {
  for key in keys.words() { tab.press(key) }
}

pub fn whereabouts(tab: BrowserTab) -> Text { tab.attribute(css("#scene"), "aria-label") else "" }

pub fn move_count(tab: BrowserTab) -> Text { tab.texts(css(".tally dd"))[0] }

pub fn scales(tab: BrowserTab) -> List<Text> { tab.texts(css(".pan b")) }

pub fn notice(tab: BrowserTab) -> Text { tab.texts(css(".notice")).join("") }

pub fn hint(tab: BrowserTab) -> Text {
  tab.press("h")
  expect becomes_true(5s, () => notice(tab) != "")
  notice(tab)
}

// Where a place in the market is on a canvas, in pixels. The market's size is read from its words.
pub fn pixel(tab: BrowserTab, x: F64, y: F64, canvas: Str = "#scene") -> (F64, F64) {
  numbers = numbers_in(tab.texts(css(".in-words li:first-child"))[0])
  site = Site {
    width: numbers[1] + 1,
    height: numbers[3] + 1,
    counters: [],
    awnings: [],
    steps: none,
  }

  box = tab.bounding_box(css(canvas))
  camera = Camera.fit(site, box.width, box.height)
  (camera.origin.x + x * camera.tile, camera.origin.y + y * camera.tile)
}

fn numbers_in(text: Str) -> List<Int> {
  text.replace(",", "").replace(".", "").words().list().filter_map(word => word.to_int())
}

// The strength of the red, green and blue that are painted at a place, and how opaque they are.
pub fn paint_at(tab: BrowserTab, x: F64, y: F64, canvas: Str = "#scene") -> (Int, Int, Int, Int) {
  (across, down) = pixel(tab, x, y, canvas: canvas)
  color = tab.color_at(css(canvas), across, down)
  (Int(color.r), Int(color.g), Int(color.b), Int(color.a))
}

pub fn shows_crab_at(tab: BrowserTab, x: F64, y: F64) -> Bool {
  (red, green, blue, opacity) = paint_at(tab, x, y)
  opacity == 255 and red > 200 and green < 140 and blue < 125
}

pub fn point_to(tab: BrowserTab, x: F64, y: F64) {
  (across, down) = pixel(tab, x, y)
  tab.point_at(css("#scene"), across, down)
}

pub fn click_at(tab: BrowserTab, x: F64, y: F64) {
  point_to(tab, x, y)
  tab.pointer_down()
  tab.pointer_up()
}

pub fn choose_level(tab: BrowserTab, name: Str) {
  tab.click("Markets")
  tab.click(css(".chapter .name", text: name))
}

// Makes these moves on the page, which has to be at `start`.
pub fn follow(tab: BrowserTab, start: Market, route: [Move]) {
  var market = copy start
  for move in route {
    obey(tab, words.instruction(market, move))
    market = market.after(move)
  }
}

// Any order but a scuttle is the label of a button.
pub fn obey(tab: BrowserTab, order: Str) {
  ["Scuttle", heading, tiles, _] = order.words().list() else return tab.click(order)
  (x, y) = crab_cell(tab)
  distance = F64(tiles.to_int() else panic("a scuttle has a distance"))
  match heading {
    "left" => click_at(tab, x - distance, y)
    "right" => click_at(tab, x + distance, y)
    "up" => click_at(tab, x, y - distance)
    else => click_at(tab, x, y + distance)
  }
}

fn crab_cell(tab: BrowserTab) -> (F64, F64) {
  numbers = whereabouts(tab).replace(",", "").words().list().filter_map(word => word.to_float())
  (numbers[0], numbers[1])
}
