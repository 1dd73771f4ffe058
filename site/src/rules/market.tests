import ./chart

fn at(x: Int, y: Int) -> Cell { Cell { x, y } }

test "the crab dashes across open floor, but only stops under cover" {
  market = chart.read("# : ^ . . : . s # =")
  expect market.after(:scuttle(3)).crab == Crab { cell: at(5, 0), facing: :up }
  expect market.after(:scuttle(-1)).crab.cell == at(1, 0)
  expect market.after(:scuttle(5)).crab.cell == at(7, 0)
  expect market.after(:scuttle(4)) fails Refusal.in_the_open(Cell { x: 6, y: 0 })
  expect market.after(:scuttle(0)) fails Refusal.going_nowhere
}

test "it walks over a hose, which is no cover, and is stopped by anything solid" {
  market = chart.read("# : c v h : # : =")
  expect market.after(:scuttle(-2)).crab.cell == at(5, 0)
  expect market.after(:scuttle(-1)) fails Refusal.in_the_open(Cell { x: 4, y: 0 })
  expect market.after(:scuttle(2)) fails Refusal.blocked([Cell { x: 2, y: 0 }])
  expect market.after(:scuttle(-4)) fails Refusal.blocked([Cell { x: 6, y: 0 }])
}

test "there are no more moves once it's on the steps" {
  market = chart.read(">\n.\n=").after(:scuttle(2))
  expect market.is_escaped()
  expect market.after(:scuttle(-2)) fails Refusal.already_out
}

const barrel_chart = """
  # # # # # #
  # . . . . #
  # : B . . #
  # . ^ . . #
  # # # # = #
  """

test "the crab swings round something heavier, and still faces it" {
  market = chart.read(barrel_chart)
  swung = market.after(:twist(:clockwise))
  expect swung.crab == Crab { cell: at(1, 2), facing: :right }
  expect swung.things == market.things
  expect swung.after(:twist(:counterclockwise)) == market
}

test "a swing that would leave the crab in the open is refused" {
  expect chart.read(barrel_chart).after(:twist(:counterclockwise)) fails Refusal.in_the_open(Cell {
    x: 3,
    y: 2,
  })
}

test "the crab's swing is stopped by what's in the corner, unless it can pass under or over" {
  for solid in ["#", "p"] {
    expect chart.read(": B =\n{solid} ^ .").after(:twist(:clockwise)) fails Refusal.blocked([
      Cell { x: 0, y: 1 },
    ])
  }

  for passable in ["s", "h"] {
    expect chart.read(": B =\n{passable} ^ .").after(:twist(:clockwise)).crab.cell == at(0, 0)
  }
}

test "there's no twist without something to pinch, and a counter can't be pinched" {
  expect chart.read(". # .\n: ^ =").after(:twist(:clockwise)) fails Refusal.empty_claws
}

const chain_chart = """
  . . . . . . .
  . . . s . . .
  . . . h h . .
  . . . ^ . . .
  . . . . . . .
  . . . . . . =
  """

test "something lighter swings round the crab, and takes along what's hooked to it" {
  market = chart.read(chain_chart, hooks: "hs")
  swung = market.after(:twist(:counterclockwise))
  expect swung.crab == market.crab
  expect swung.things.map(thing => thing.cells) == [[at(1, 3)], [at(2, 3), at(2, 2)]]
}

test "what isn't hooked stays put" {
  swung = chart.read(chain_chart).after(:twist(:clockwise))
  expect swung.things.map(thing => thing.cells) == [[at(3, 1)], [at(4, 3), at(4, 4)]]
}

test "a bundle is stopped by anything in its sweep, though it would land clear" {
  for obstacle in ["#", "c", "z", "i", "="] {
    market = chart.read("= . .\n. s {obstacle}\n. ^ .")
    expect market.after(:twist(:clockwise)) fails Refusal.blocked([Cell { x: 2, y: 1 }])
  }
}

test "the weight at the far end of a chain counts" {
  row = ". . . c .\n. . . h .\n. . : p .\n. . . ^ .\n. . . . =\n"
  light = chart.read(row, hooks: "ph").grip() else panic("the crab faces the bucket")
  expect light.pounds == 2 and not light.is_heavier

  heavy = chart.read(row, hooks: "ph hc")
  expect heavy.grip()?.pounds == 4
  expect heavy.after(:twist(:clockwise)).crab == Crab { cell: at(2, 2), facing: :right }
}

const crates_chart = """
  . . . . p
  . : c d .
  . . ^ . =
  . . . . .
  """

test "two light crates make a pivot once they're hooked, and not once they're parted" {
  apart = chart.read(crates_chart)
  joined = apart.after(:hook(2))
  expect joined.hooks == [Hook { low: 1, high: 2 }]
  expect joined.after(:twist(:clockwise)).crab.cell == at(1, 1)
  expect joined.after(:hook(2)) == apart
  expect apart.after(:twist(:counterclockwise)).things[1].cells == [at(1, 2)]
}

test "the crab can only hook what it holds to something beside that" {
  market = chart.read(crates_chart)
  expect market.neighbors(1) == [2]
  for other in [-1, 0, 1, 3] { expect market.after(:hook(other)) fails Refusal.out_of_reach }
  expect chart.read("c d\n= v").after(:hook(0)) fails Refusal.empty_claws
}

expect chart.read(crates_chart, hooks: "pd") fails chart.BadChart.breaks_a_rule

test "a sardine that the crab runs over makes it heavy enough to swing a barrel" {
  market = chart.read(". . . B . =\n% ^ % : . .")
  fed = market.after(:scuttle(2))
  expect fed.sardines == [at(0, 1)] and fed.crab.half_pounds() == 11
  expect fed.after(:twist(:clockwise)).things[0].cells == [at(4, 1)]
}

test "the crab eats a sardine on its way round a pivot, and a swung thing leaves one alone" {
  expect chart.read(": B =\n% ^ %").after(:twist(:clockwise)).sardines == [at(2, 1)]
  expect chart.read("% c =\n% ^ .").after(:twist(:counterclockwise)).sardines.size == 2
}
