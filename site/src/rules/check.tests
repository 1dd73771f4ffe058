import random
import ./edits { adding, after_all, at, edited, random_edit }
import ./grid { Turn }
import ./layout { charted, quick_dip }
import ./levels
import ./market { Move }
import ./plan { Perch }

pub fn verdict_on(layout: Layout) -> Verdict {
  var check = Check(layout)
  loop {
    if check.advance(1000) is some(verdict) { return verdict }
  }
}

fn par_of(layout: Layout) -> Int? {
  if verdict_on(layout) is :playable(playable) { playable.par } else { none }
}

test "a verdict says what's missing, or the par, or that there's no way out" {
  built = charted(quick_dip)
  expect verdict_on(Layout.empty(5, 5)) == :missing(:both)
  expect verdict_on(edited(built, :remove(at(1, 3)))) == :missing(:crab)
  expect verdict_on(edited(built, :remove(at(3, 4)))) == :missing(:steps)
  expect par_of(built) == 3
  expect par_of(edited(built, :crab(Perch { cell: at(2, 3), facing: :up }))) == 2
  expect verdict_on(after_all(built, [:remove(at(2, 2)), adding(:crate, [(2, 2)])])) == :no_way_out
}

test "the par goes by the crab's weight" {
  pars: List<(Text, Int, Int?)> = [
    ("Two Crates", 3, 3),
    ("Two Crates", 9, none),
    ("Temptation", 3, 3),
    ("Sorting the Catch", 11, 7),
    ("There and Back", 19, 4),
  ]

  for (name, half_pounds, par) in pars {
    level = levels.all.first_where(other => other.name == name) else panic("there's no such market")
    expect par_of(edited(Layout.copy_of(level.start()), :weigh(half_pounds))) == par
  }
}

// A plain search, which tries every move there is, a whole round at a time.
fn fewest_moves(start: Market) -> Int? {
  var moves: List<Move> = Turn.all.map(turn => Move.twist(turn))
  for number in -9..=9 { moves.extend([Move.scuttle(number), Move.hook(number)]) }
  var round: List<Market> = [start], seen = Set<Text>(), count = 0
  while not round.is_empty() {
    if round.any(market => market.crab.cell == market.floor.steps) { return count }
    count += 1
    for market in replace(edit round, []) {
      for move in moves {
        next = market.after(move) catch _ { continue }
        if not seen.has(picture(next)) { round.push(next) }
        seen.add(picture(next))
      }
    }
  }

  none
}

fn picture(market: Market) -> Text {
  cells = [market.crab.cell] + market.things.flat_map(thing => thing.cells) + market.sardines
  hooks = market.hooks.map(hook => "{hook.low}{hook.high}").sorted()
  "{cells.map(cell => "{cell.x}{cell.y}").join("")} {market.crab.facing.name} {hooks.join("")}"
}

test "in markets that are edited at random, the par is a plain search's fewest moves" {
  set_time_limit(3m)
  var dice = random.new(7), pars = Set<Int?>()
  for number in [0, 1, 2, 3, 4, 5, 6, 7, 8, 10, 11, 12, 15, 16, 17] {
    var layout = Layout.copy_of(levels.all[number].start())
    for _ in 0..47 {
      next = edited(layout, random_edit(edit dice, layout.plan.rows.size)) catch _ { continue }
      fewest = fewest_moves(next.start() else continue)
      expect par_of(next) == fewest
      pars.add(fewest)

      // Once a market has no way out, few edits give it one.
      if fewest is not none { layout = next }
    }
  }

  // The edits gave a fair spread of answers.
  expect pars.has(none) and pars.size >= 8
}
