import ./rules/chart

test "a scuttle is described by its direction on the screen" {
  expect instruction(chart.read("v ="), :scuttle(3)) == "Scuttle left 3 tiles"
  expect instruction(chart.read("< ="), :scuttle(-1)) == "Scuttle down 1 tile"
}

test "a hook's name says whether it's done up, and which of two crates it leads to" {
  market = chart.read(". B .\nc p d\n. ^ =", hooks: "pd")
  expect instruction(market, :hook(0)) == "Hook the barrel"
  expect instruction(market, :hook(1)) == "Hook the left crate"
  expect instruction(market, :hook(3)) == "Unhook the right crate"
}

test "three neighbors of one kind each have a name of their own" {
  market = chart.read(". c .\nd p e\n. ^ =")
  expect [0, 1, 3].map(other => instruction(market, :hook(other)))
    == ["Hook the crate at 1, 0", "Hook the crate at 0, 1", "Hook the crate at 2, 1"]
}

fn excuse(market: Market, move: Move) -> Text {
  _ = market.after(move) catch reason { return refusal(market, reason) }
  "allowed"
}

test "a refusal names what's in the way, and not what the crab would pass under" {
  lane = chart.read("# . . . . . . #\n# : ^ s h p : #\n# # # # = # # #")
  expect excuse(lane, :scuttle(4)) == "No room: that would hit the bucket."
  expect excuse(lane, :scuttle(-2)) == "No room: that would hit the counter."
  expect excuse(chart.read("> .\n. .\n# ="), :scuttle(2))
    == "No room: that would hit the harbor wall."

  // A load can't pass under anything, and is never blamed for being in its own way.
  load = chart.read(". c s\n. ^ .\n= . .")
  expect excuse(load, :twist(:clockwise)) == "No room: that would hit the parasol."
}
