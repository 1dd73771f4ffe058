import random
import ./clutter { Kind }
import ./grid { Heading }
import ./layout { charted, quick_dip, tiles }

pub fn after_all(start: Layout, changes: [Edit]) -> Layout {
  var layout = copy start
  for change in changes { layout = edited(layout, change) }
  layout
}

pub fn at(x: Int, y: Int) -> Cell { Cell { x, y } }

pub fn adding(kind: Kind, pairs: [(Int, Int)]) -> Edit { :add(Thing { kind, cells: tiles(pairs) }) }

test "Quick Dip can be built a piece at a time" {
  awnings = tiles([(3, 1), (3, 2), (1, 3), (2, 3)]).map(cell => Edit.lay(:awning, cell))
  rest: List<Edit> = [
    adding(:barrel, [(2, 2)]),
    :crab(Perch { cell: at(1, 3), facing: :up }),
    :steps(at(3, 4)),
  ]
  expect after_all(Layout.empty(5, 5), awnings + rest) == charted(quick_dip)
}

test "an edit that breaks a rule is refused for that reason" {
  floor = after_all(Layout.empty(10, 10), [adding(:crate, [(5, 5)]), adding(:crate, [(6, 6)])])
  for cell in tiles([(0, 9), (9, 9), (4, 0), (0, 4), (4, 8), (4, 10)]) {
    expect edited(floor, :steps(cell)) fails :misplaced_steps
  }

  expect edited(floor, :remove(at(0, 3))) fails :broken_wall
  expect edited(floor, adding(:tray, [(1, 1), (2, 1), (3, 1), (4, 1), (5, 1)])) fails :misshapen(
    :tray
  )
  expect edited(floor, adding(:hose, [(2, 2), (3, 2), (3, 3), (2, 3)])) fails :misshapen(:hose)
  for other in tiles([(6, 6), (5, 5), (5, 6)]) {
    expect edited(floor, :hook(at(5, 5), other)) fails :loose_hook
  }

  expect edited(floor, :crab(Perch { cell: at(1, 1), facing: :up })) fails :crab_in_the_open
  expect edited(floor, :weigh(21)) fails :weight_out_of_range
  expect edited(floor, :weigh(4)) fails :whole_pounds
  for cell in tiles([(5, 5), (0, 3)]) {
    expect edited(floor, :lay(:awning, cell)) fails :tile_taken
    expect edited(floor, :add(Thing { kind: :bucket, cells: [cell] })) fails :tile_taken
  }

  ten = after_all(floor, List.filled_by(8, x => adding(:barrel, [(x + 1, 1)])))
  expect edited(ten, adding(:bucket, [(1, 2)])) fails :too_many_things
}

// A plain record of a market, which knows a hook by its things' tiles and keeps nothing in order.
type Sketch {
  ground: Map<Cell, Ground> = Map(),
  things: List<Thing> = [],
  hooks: List<(Cell, Cell)> = [],
  crab: Perch? = none,
  half_pounds: Int = 7,
  steps: Cell? = none,
}

fn Sketch.thing_on(self, cell: Cell) -> Thing? {
  @things.first_where(thing => thing.cells.has(cell))
}

fn Sketch.follow(edit self, change: Edit) {
  match change {
    :lay(ground, cell) => @ground[cell] = ground
    :add(thing) => @things.push(thing)
    :crab(perch) => @crab = perch
    :weigh(half_pounds) => @half_pounds = half_pounds
    :steps(cell) => @steps = cell
    :hook(one, other) => {
      (a, b) = (@thing_on(one)?.cells[0] else one, @thing_on(other)?.cells[0] else other)
      others = @hooks.filter(ends => ends != (a, b) and ends != (b, a))
      @hooks = if others.size < @hooks.size { others } else { others + [(a, b)] }
    }
    :remove(cell) if @crab?.cell == cell => @crab = none
    :remove(cell) if @steps == cell => @steps = none
    :remove(cell) => {
      _ = @ground.swap_remove(cell)
      gone = copy (@thing_on(cell) else return)
      @things.retain(thing => thing != gone)
      @hooks.retain(((a, b)) => not gone.cells.has(a) and not gone.cells.has(b))
    }
  }
}

// It goes in the opposite order, and lays each tray and hose from its other end.
fn Sketch.built_backward(self, side: Int) -> Layout {
  var changes = @ground.map((cell, ground) => Edit.lay(ground, cell))
  for thing in reverse @things {
    changes.push(:add(Thing { ..thing, cells: thing.cells.reversed() }))
  }

  for (a, b) in reverse @hooks { changes.push(:hook(b, a)) }
  if @crab is some(perch) { changes.push(:crab(perch)) }
  if @steps is some(cell) { changes.push(:steps(cell)) }
  changes.push(:weigh(@half_pounds))
  after_all(Layout.empty(side, side), changes)
}

pub fn random_edit(edit dice: random.Rng, side: Int) -> Edit {
  cell = at(dice.below(side), dice.below(side))
  heading = Heading.all[dice.below(4)]
  match dice.below(14) {
    0 | 1 | 2 => :lay(if dice.below(4) > 0 { :awning } else { Ground.all[1 + dice.below(3)] }, cell)
    3 | 4 | 5 => {
      kind = Kind.all[dice.below(6)]
      var cells: List<Cell> = [cell]
      for _ in 0..(if kind is :tray | :hose { 1 + dice.below(3) } else { 0 }) {
        way = if kind == :tray { heading } else { Heading.all[dice.below(4)] }
        cells.push(cells[cells.size - 1].step(way))
      }

      :add(Thing { kind, cells })
    }
    6 => :crab(Perch { cell, facing: heading })
    7 => :steps(at(cell.x, side - 1))
    8 | 9 | 10 => :hook(cell, cell.step(heading))
    11 | 12 => :weigh(dice.below(23))
    else => :remove(cell)
  }
}

test "edits change just what they name, and a layout is the same however it was built" {
  set_time_limit(2m)
  var dice = random.new(u64(each(0..12))), sketch = Sketch {}
  side = 5 + dice.below(4)
  var layout = Layout.empty(side, side)
  for _ in 0..470 {
    change = random_edit(edit dice, side)
    layout = edited(layout, change) catch _ { continue }
    sketch.follow(change)
    expect layout.plan.hooks.size == sketch.hooks.size
    expect layout == sketch.built_backward(side)
  }
}
