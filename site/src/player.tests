// What the page tests share: ways to open the page, read it and play. tiles.tests has those that
// use the picture, pauses.tests those that wait, and builder.tests those for your own markets.
import test_tabs { BrowserTab, becomes_true, css, open_blank_tab }
import ./pauses { wait_for_paint }
import ./rules/market { Market, Move }
import ./tiles { click_tile, numbers_in }
import ./words

pub fn open_game(
  address: Str = "/",
  browser: Str = "tab",
  size: (Int, Int) = (960, 600),
  has_touch_screen: Bool = false,
) -> BrowserTab {
  tab = open_blank_tab(browser: browser)
  if has_touch_screen { tab.add_touch_screen() }
  tab.resize(size.0, size.1)
  tab.set_frame_rate(10)
  tab.visit(address)
  wait_for_paint()
  tab
}

pub fn open_phone() -> BrowserTab { open_game(size: (360, 640), has_touch_screen: true) }

pub fn press_all(tab: BrowserTab, keys: Str) {
  for key in keys.words() { tab.press(key) }
}

// That's one press and three repeats.
pub fn hold(tab: BrowserTab, key: Str) {
  tab.key_down(key)
  for _ in 0..3 { tab.key_repeat(key) }
  tab.key_up(key)
}

pub fn whereabouts(tab: BrowserTab) -> Text { tab.attribute(css("#scene"), "aria-label") else "" }

pub fn title(tab: BrowserTab) -> Text { tab.texts(css(".briefing .title")).join("") }

// The count, the par and the best.
pub fn tally(tab: BrowserTab) -> List<Text> { tab.texts(css(".tally dd")) }

pub fn move_count(tab: BrowserTab) -> Text { tally(tab)[0] }

pub fn scales(tab: BrowserTab) -> List<Text> { tab.texts(css(".pan b")) }

pub fn notice(tab: BrowserTab) -> Text { tab.texts(css(".notice")).join("") }

pub fn in_words(tab: BrowserTab) -> List<Text> { tab.texts(css(".in-words li")) }

pub fn announced(tab: BrowserTab) -> Text { tab.texts(css(".announcement[role=status]")).join("") }

pub fn hint(tab: BrowserTab) -> Text {
  tab.press("h")
  expect becomes_true(5s, () => notice(tab) != "")
  notice(tab)
}

pub fn choose_level(tab: BrowserTab, name: Str) {
  tab.click("Markets")
  tab.click(css(".chapter .name", text: name))
}

// Makes these moves on the page, which has to be at `start`.
pub fn follow(tab: BrowserTab, start: Market, route: [Move]) {
  var market = copy start
  for move in route {
    obey(tab, words.instruction(market, move))
    market = market.after(move)
  }
}

// Any order but a scuttle is the label of a button.
pub fn obey(tab: BrowserTab, order: Str) {
  ["Scuttle", heading, tiles, _] = order.words().list() else return tab.click(order)
  [x, y] = numbers_in(whereabouts(tab)) else panic("the crab has left the market")
  distance = tiles.to_int() else panic("a scuttle has a distance")
  match heading {
    "left" => click_tile(tab, (x - distance, y))
    "right" => click_tile(tab, (x + distance, y))
    "up" => click_tile(tab, (x, y - distance))
    else => click_tile(tab, (x, y + distance))
  }
}
