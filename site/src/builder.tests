// What the workshop's page tests share.
import test_tabs { BrowserTab, becomes_true, css, wait }
import ./player { press_all }
import ./rules/design { forged }
import ./rules/plan { Plan }
import ./tiles { Tile, click_tile, drag_through }

pub fn address_of(name: Str, plan: Plan) -> Text { "/#market={forged(name, plan)}" }

pub fn start_floor(tab: BrowserTab, name: Str, side: Int) {
  tab.click("Markets")
  tab.click("Workshop: build a market")
  tab.type("Width", "{side}")
  tab.type("Height", "{side}")
  tab.type("Name it", name)
  tab.click("Start building")
}

// `source` is an option, such as "6. Two Crates".
pub fn start_copy(tab: BrowserTab, source: Str) {
  tab.click("Markets")
  tab.click("Workshop: build a market")
  tab.type("Start from", source)
  tab.click("Start building")
}

pub fn finding(tab: BrowserTab) -> Text { tab.texts(css(".finding")).join("") }

// What the workshop says once it has finished thinking.
pub fn verdict(tab: BrowserTab) -> Text {
  expect becomes_true(1m, () => finding(tab) != "Checking…")
  finding(tab)
}

pub fn tab_to(tab: BrowserTab, target: Str) {
  for _ in 0..40 {
    if tab.is_focused(target) { return }
    tab.press("tab")
  }

  panic("Tab never reaches that control")
}

// Picks up a tool, and clicks each of these tiles.
pub fn place(tab: BrowserTab, tool: Str, tiles: [Tile]) {
  tab.click(tool)
  for tile in tiles { click_tile(tab, tile) }
}

// Picks up a tool, and drags it through these tiles.
pub fn stroke(tab: BrowserTab, tool: Str, tiles: [Tile]) {
  tab.click(tool)
  drag_through(tab, tiles)
}

pub const quick_dip_pieces: List<(Text, List<Tile>)> = [
  ("Awning", [(3, 1), (3, 2), (1, 3), (2, 3)]),
  ("Barrel", [(2, 2)]),
  ("Crab", [(1, 3)]),
  ("Steps", [(3, 4)]),
]

pub fn build_quick_dip(tab: BrowserTab) {
  start_floor(tab, "Quick Dip", 5)
  for (tool, tiles) in quick_dip_pieces { place(tab, tool, tiles) }
}

// Presses a button in the list of markets, such as "Edit Quick Dip".
pub fn choose(tab: BrowserTab, label: Str) {
  tab.click("Markets")
  tab.click(label)
  wait(200ms)  // A small market is checked and opened by then.
}

pub fn rename_in_list(tab: BrowserTab, from: Str, to: Str) {
  choose(tab, "Rename {from}")
  tab.type("New name", to)
  press_all(tab, "enter escape")
}

// Presses a Share button, and gives the link without its site.
pub fn shared_address(tab: BrowserTab, label: Str) -> Text {
  tab.click(label)
  shown = tab.value(css("#link"))
  expect shown.starts_with("http") and tab.copied() == shown
  expect tab.is_visible("The link is copied.")
  tab.click("Done")
  shown.split('/').list()[3..].map(part => "/{part}").join("")
}

// Your markets as the open list gives them, each with its pearls, its mark and its verdict.
pub fn rows(tab: BrowserTab) -> List<Text> {
  expect becomes_true(1m, () => not tab.texts(css(".own-markets .state")).has("Checking…"))
  List.filled_by(tab.count(css(".own-markets li")), at => {
    row = ".own-markets li:nth-child({at + 1})"
    pearls = "*".repeat(tab.count(css("{row} .won")))
    tab.texts(css("{row} :is(.name, .under-way, .state)")).join(" | ") + pearls
  })
}

pub fn listed(tab: BrowserTab) -> List<Text> {
  tab.click("Markets")
  found = rows(tab)
  tab.press("escape")
  found
}
