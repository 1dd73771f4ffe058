import ./rules/chart

test "a scuttle is described by its direction on the screen" {
  expect instruction(chart.read("v ="), :scuttle(3)) == "Scuttle left 3 tiles"
  expect instruction(chart.read("< ="), :scuttle(-1)) == "Scuttle down 1 tile"
}

test "a hook's name says whether it's done up, and which of two crates it leads to" {
  market = chart.read(". B .\nc p d\n. ^ =", hooks: "pd")
  expect instruction(market, :hook(0)) == "Hook the barrel"
  expect instruction(market, :hook(1)) == "Hook the left crate"
  expect instruction(market, :hook(3)) == "Unhook the right crate"
}
