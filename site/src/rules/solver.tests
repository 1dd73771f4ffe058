import ./chart

const corner = """
  # # # # # # #
  # . . . B : #
  # ^ : . : . #
  # # # # # = #
  """

const way_out: List<Move> = [:scuttle(3), :twist(:counterclockwise), :scuttle(-2)]

test "the shortest way out skips the stops on the way" {
  expect solve(chart.read(corner)) == :escape(way_out)
}

test "a crab with nothing to turn it is trapped" {
  expect solve(chart.read(corner.replace("B", "#"))) == :trapped
}

test "a search that's done a position at a time gives the same answer" {
  var search = Search(chart.read(corner))
  expect search.advance(1) is none
  loop {
    answer = search.advance(1) else continue
    expect answer == :escape(way_out)
    break
  }
}
