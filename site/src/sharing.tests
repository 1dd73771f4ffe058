import test_tabs { BrowserTab, becomes_true, css, role }
import ./builder { address_of, choose, listed, place, shared_address, start_copy, verdict }
import ./pauses { wait_for_news, wait_out_double_press }
import ./player { choose_level, in_words, open_game, press_all, tally, title }
import ./rules/design { eleven_wide, quick_dip_at, with_gap }
import ./rules/edits { at, edited }
import ./rules/layout { charted, quick_dip }
import ./rules/levels
import ./rules/plan { Plan }
import ./verdicts

with test_tabs

const odd_name = "Крабы & <b>50%</b> #1"

fn share_hooked_crates(tab: BrowserTab) -> Text {
  start_copy(tab, "6. Two Crates")
  expect verdict(tab) == "The par is 4."
  place(tab, "Hook", [(3, 2), (4, 2)])
  expect verdict(tab) == "The par is 3."
  tab.type("Name", odd_name)
  shared_address(tab, "Share")
}

test "a link opens just that market in a fresh browser, and adds it only once" {
  set_time_limit(3m)
  builder = open_game()
  address = share_hooked_crates(builder)
  friend = open_game(address: address, browser: "friend")
  expect title(friend) == odd_name and tally(friend) == ["0", "3", "–"] and friend.address() == "/"
  expect in_words(friend)[2..] == in_words(builder)[2..]
  expect friend.has_text(css(".in-words"), "It’s hooked to the crate at column 4, row 2.")

  press_all(friend, "right right")
  friend.click("Markets")
  friend.visit(address)
  expect tally(friend)[0] == "1" and listed(friend) == ["{odd_name} | Under way | The par is 3."]
  again = open_game(address: address, browser: "friend")
  expect tally(again)[0] == "1" and listed(again).size == 1
  press_all(friend, "q down")
  expect tally(friend) == ["3", "3", "3"]

  // It can be passed on, from the list.
  friend.click("Markets")
  expect shared_address(friend, "Share {odd_name}") == address
  friend.press("escape")
  choose_level(friend, "Two Crates")
  expect tally(friend) == ["0", "4", "–"]
}

test "a link with the same name or the same layout, but not both, is another market" {
  set_time_limit(3m)
  built = charted(quick_dip)
  tab = open_game(address: address_of("One", built.plan))
  tab.visit(address_of("Two", built.plan))
  tab.visit(address_of("One", edited(built, :lay(:sardine, at(1, 1))).plan))
  expect listed(tab) == ["One | The par is 3.", "Two | The par is 3.", "One | The par is 3."]

  // A reload doesn't bring back one that's deleted.
  tab.visit(address_of("Two", built.plan))
  choose(tab, "Delete Two")
  tab.click("Delete it")
  tab.reload()
  expect listed(tab).size == 2
}

test "a link that's damaged, breaks the rules or has no par adds nothing, and says why" {
  set_time_limit(3m)
  whole = address_of(odd_name, charted(levels.all[5].chart, hooks: "cd").plan)
  basket = edited(charted(levels.all[0].chart), :lay(:sardine, at(3, 3)))
  broken = "It breaks the building rules."
  refused: List<(Text, Text)> = [
    (whole[..whole.size / 2], "It’s damaged or cut off."),
    ("/#mark", "It’s damaged or cut off."),
    ("/#market=%E0%A4%A", "It’s damaged or cut off."),
    (
      address_of("Quick Dip", with_gap()),
      "{broken} The wall has to be unbroken, apart from the steps.",
    ),
    (
      address_of("Wide", eleven_wide()),
      "{broken} A floor has 5 to 10 tiles each way, counting its wall.",
    ),
    (address_of("Tiny", quick_dip_at(1)), "{broken} The crab has to start at 1½ to 9½ lb."),
    (address_of("Huge", quick_dip_at(21)), "{broken} The crab has to start at 1½ to 9½ lb."),
    (
      address_of("Even", quick_dip_at(4)),
      "{broken} The crab can’t weigh whole pounds, or it could tie with its load.",
    ),
    (address_of("x".repeat(31), basket.plan), "{broken} A name has 1 to 30 characters."),
    (address_of("Out of the Basket", basket.plan), "Its market has no par. There’s no way out."),
    (
      address_of("Unfinished", Plan { ..basket.plan, steps: none }),
      "Its market has no par. The steps are missing.",
    ),
  ]

  // The first is opened with the page, and the rest over a game.
  tab = open_game(address: refused[0].0)
  for index, (address, reason) in refused {
    if index > 0 { tab.visit(address) }
    expect tab.texts(role(:alert)) == ["This link added nothing. {reason}"]
    wait_out_double_press()
    tab.click("Close")
    expect tab.count(css("dialog")) == 0
    expect title(tab) == "Out of the Basket" and tally(tab)[0] == "{min(index, 1)}"
    expect not tab.stored_keys(:local).any(key => key.starts_with("sideways.own."))
    if index == 0 { tab.press("right") }
  }
}

test "a link whose market is too tangled adds nothing" {
  set_time_limit(3m)
  builder = open_game()
  verdicts.build_tangle(builder)
  key = builder.stored_keys(:local).first_where(key => key.ends_with(".market")) else ""
  friend = open_game(address: "/#market={builder.stored(:local, key) else ""}", browser: "friend")
  builder.close()
  expect friend.is_visible("Checking the market…")
  expect becomes_true(1m, () => friend.count(role(:alert)) == 1)
  expect friend.texts(role(:alert))
    == ["This link added nothing. Its market has no par. It’s too tangled to check."]
  friend.click("Close")
  expect listed(friend) == []
}

test "a link's market that can't be saved still plays, and says so" {
  set_time_limit(2m)
  tab = open_game()
  tab.set_storage_full(true)
  tab.visit(address_of("Quick Dip", charted(quick_dip).plan))
  wait_for_news()
  expect title(tab) == "Quick Dip"
  expect tab.is_visible("This market couldn’t be saved, and only lasts until the page is closed.")
}
