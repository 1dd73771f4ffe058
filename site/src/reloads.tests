// A reload comes back to this tab's market, and a new tab opens at the last one that any tab chose.
import random
import test_tabs { BrowserTab, css }
import ./builder { address_of, choose, start_copy }
import ./pauses { wait_for_news, wait_for_paint, wait_out_double_press }
import ./player { choose_level, move_count, open_game, press_all, title }
import ./rules/layout { charted, quick_dip }
import ./rules/plan { Plan }

with test_tabs

fn place_of(tab: BrowserTab) -> Text {
  if tab.count(css("#draft")) == 1 { return "building {tab.value("Name")}" }
  "playing {title(tab)}"
}

fn link_to(name: Str) -> Text { address_of(name, charted(quick_dip).plan) }

test "a reload comes back to this tab's game or workshop, whatever another tab has opened" {
  set_time_limit(2m)
  first = open_game()
  choose_level(first, "The Last Tide")
  press_all(first, "right right e")
  open_game(address: link_to("A friend’s")).close()
  press_all(first, "e 2 e")
  first.reload()
  wait_for_paint()
  expect place_of(first) == "playing The Last Tide" and move_count(first) == "5"

  start_copy(first, "6. Two Crates")
  second = open_game()
  choose_level(second, "Table Service")
  for tab in [first, second] { tab.reload() }
  expect place_of(first) == "building Two Crates" and place_of(second) == "playing Table Service"
}

const first_market = "playing Out of the Basket"

// `place` is where the tab should be.
data Visit { tab: BrowserTab, place: Text }

test "whatever three tabs do, each stays in its own market, and a new one opens at the last chosen" {
  set_time_limit(6m)
  var dice = random.new(each(1, 2, 3))
  var visits = List.filled_by(3, _ => Visit { tab: open_game(), place: first_market })
  var last_chosen: Text = first_market, own = List<Text>()
  for step in 0..40 {
    at = dice.below(visits.size)
    tab = copy visits[at].tab
    var chosen: Text? = none
    match dice.below(10) {
      0 => {
        name = ["Roundabout", "Table Service"][dice.below(2)]
        choose_level(tab, name)
        chosen = "playing {name}"
      }
      1 | 2 => {
        own.push("Link {step}")
        tab.visit(link_to("Link {step}"))
        chosen = "playing Link {step}"
      }
      3 if not own.is_empty() => {
        name = own[dice.below(own.size)]
        (button, doing) = [("Play", "playing"), ("Edit", "building")][dice.below(2)]
        choose(tab, "{button} {name}")
        chosen = "{doing} {name}"
      }
      4 if not own.is_empty() => {
        name = own.remove(own.size - 1)
        choose(tab, "Delete {name}")
        tab.click("Delete it")
        tab.press("escape")
        if last_chosen.ends_with(name) { last_chosen = first_market }
        for edit visit in visits {
          if visit.place.ends_with(name) { visit.place = first_market }
        }
      }
      5 => {
        tab.visit(address_of("Unfinished", Plan { ..charted(quick_dip).plan, steps: none }))
        wait_out_double_press()
        tab.click("Close")
      }
      6 => {
        tab.close()
        visits[at] = Visit { tab: open_game(), place: last_chosen }
      }
      else => tab.reload()
    }

    if chosen is some(place) {
      visits[at].place = place
      last_chosen = place
    }

    wait_for_news()
    expect visits.map(visit => place_of(visit.tab)) == visits.map(visit => visit.place)
  }
}

test "a tab that opened in place of a deleted market reloads to market 1, not to another tab's" {
  set_time_limit(2m)
  first = open_game(address: link_to("Doomed"))
  choose(first, "Delete Doomed")
  first.click("Delete it")
  second = open_game()
  first.click(css(".chapter .name", text: "Roundabout"))
  second.reload()
  expect place_of(second) == first_market and place_of(open_game()) == "playing Roundabout"
}
