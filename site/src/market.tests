import ./chart

fn at(x: Int, y: Int) -> Cell { Cell { x, y } }

test "the crab dashes across open floor, but only stops under cover" {
  market = chart.read("# : ^ . . : . s # =")
  expect market.after(:scuttle(3)).crab == Crab { cell: at(5, 0), facing: :up }
  expect market.after(:scuttle(-1)).crab.cell == at(1, 0)
  expect market.after(:scuttle(5)).crab.cell == at(7, 0)
  expect market.after(:scuttle(4)) fails Refusal.in_the_open(Cell { x: 6, y: 0 })
  expect market.after(:scuttle(0)) fails Refusal.going_nowhere
}

test "it walks over a hose, which is no cover, and is stopped by anything solid" {
  market = chart.read("# : c v h : # : =")
  expect market.after(:scuttle(-2)).crab.cell == at(5, 0)
  expect market.after(:scuttle(-1)) fails Refusal.in_the_open(Cell { x: 4, y: 0 })
  expect market.after(:scuttle(2)) fails Refusal.blocked([Cell { x: 2, y: 0 }])
  expect market.after(:scuttle(-4)) fails Refusal.blocked([Cell { x: 6, y: 0 }])
}

test "there are no more moves once it's on the steps" {
  market = chart.read(">\n.\n=").after(:scuttle(2))
  expect market.is_escaped()
  expect market.after(:scuttle(-2)) fails Refusal.already_out
}
