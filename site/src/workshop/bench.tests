import ../rules/edits { at }
import ../rules/layout { charted, quick_dip, tiles }

fn bench_with(tool: Tool, layout: Layout = Layout.empty(10, 10)) -> Bench {
  var bench = Bench(Design { name: "Test", layout })
  bench.pick_up(tool)
  bench
}

fn Bench.press_all(edit self, pairs: [(Int, Int)]) {
  for cell in tiles(pairs) {
    @point_at(cell)
    @press()
  }
}

fn Bench.drag(edit self, pairs: [(Int, Int)]) {
  for index, cell in tiles(pairs) {
    @point_at(cell)
    if index == 0 { @start_drag() }
  }

  @end_drag()
}

fn Bench.shapes(self) -> List<List<Cell>> { @design.layout.plan.things.map(thing => thing.cells) }

test "a tray is laid by its two ends, or by a drag that may wander" {
  var bench = bench_with(:add(:tray))
  bench.press_all([(5, 3)])
  bench.point_at(at(4, 3))
  expect bench.shapes() == [] and bench.marked() == tiles([(5, 3), (4, 3)])
  bench.press_all([(3, 3)])
  bench.drag([(3, 6), (3, 7), (4, 6)])
  expect bench.shapes() == [tiles([(3, 3), (4, 3), (5, 3)]), tiles([(3, 6), (4, 6)])]

  expect bench.press_all([(1, 1), (2, 2)]) fails :misshapen(:tray)
  expect bench.shapes().size == 2 and bench.marked() == []
}

test "a hose is laid by its bends and a second press on its end, or by a drag" {
  var pressed = bench_with(:add(:hose)), dragged = bench_with(:add(:hose))
  pressed.press_all([(2, 2), (2, 4), (4, 4)])
  expect pressed.shapes() == []
  pressed.press_all([(4, 4)])

  // This goes a tile too far, and comes back.
  dragged.drag([(2, 2), (2, 5), (2, 4), (4, 4)])
  expect pressed.shapes() == [tiles([(2, 2), (2, 3), (2, 4), (3, 4), (4, 4)])]
  expect dragged.design == pressed.design
}

test "a drag lays or removes all that it can, as one step" {
  built = charted(quick_dip)
  var bench = bench_with(:lay(:sardine), layout: built)
  bench.drag([(0, 1), (4, 1)])
  expect bench.design.layout.plan.cells_with(:sardine) == tiles([(1, 1), (2, 1)])
  expect bench.drag([(0, 0), (4, 0)]) fails :tile_taken

  bench.pick_up(:remove)
  bench.drag([(0, 1), (2, 1)])
  expect bench.design.layout == built
  bench.take_back()
  bench.take_back()
  expect bench.design.layout == built and not bench.can_undo()
}

test "the crab keeps its heading when it's moved, and turns when it's pressed" {
  var bench = bench_with(:crab, layout: charted(quick_dip))
  for facing in [Heading.right, Heading.down, Heading.left, Heading.up, Heading.right] {
    bench.press_all([(1, 3)])
    expect bench.design.layout.plan.crab == Perch { cell: at(1, 3), facing }
  }

  bench.press_all([(2, 3)])
  expect bench.design.layout.plan.crab == Perch { cell: at(2, 3), facing: :right }
}

test "a hook is done up by pressing its two things, and undone in the same way" {
  var bench = bench_with(:add(:crate))
  bench.press_all([(2, 2), (3, 2)])
  bench.pick_up(:hook)
  expect bench.press_all([(1, 1)]) fails :loose_hook
  bench.press_all([(2, 2), (3, 2)])
  expect bench.design.layout.plan.hooks.size == 1
  bench.drag([(3, 2), (2, 2)])
  expect bench.design.layout.plan.hooks == []
}

type Step =
  | pick_up(Tool)
  | point(u8, u8)
  | press
  | start_drag
  | drop_drag
  | end_drag
  | delete
  | lighter
  | heavier
  | undo
  | redo

test "Undo and Redo bring back each edit, and a refusal is no edit" (steps: List<Step>) {
  var bench = bench_with(:lay(:awning), layout: charted(quick_dip))
  var past = List<Design>(), future = List<Design>()
  for step in steps {
    before = copy bench.design
    match step {
      :pick_up(tool) => bench.pick_up(tool)
      :point(x, y) => bench.point_at(at(Int(x) % 7 - 1, Int(y) % 7 - 1))
      :press => bench.press() catch _ { expect bench.design == before }
      :start_drag => bench.start_drag()
      :drop_drag => bench.drop_drag()
      :end_drag => bench.end_drag() catch _ { expect bench.design == before }
      :delete => bench.remove_at_cursor() catch _ { expect bench.design == before }
      :lighter => bench.add_to_weight(-1) catch _ { expect bench.design == before }
      :heavier => bench.add_to_weight(1) catch _ { expect bench.design == before }
      :undo => bench.take_back()
      :redo => bench.put_back()
    }

    if step is :undo | :redo {
      earlier = if step == :undo { past.pop() } else { future.pop() }
      expect bench.design == (earlier else before)
      if earlier is none { continue }
      if step == :undo { future.push(before) } else { past.push(before) }
    } else if bench.design != before {
      past.push(before)
      future.clear()
    }

    expect (bench.can_undo(), bench.can_redo()) == (not past.is_empty(), not future.is_empty())
  }
}

test "each deed says what came of it" {
  var bench = bench_with(:add(:tray))
  empty = copy bench.design
  expect bench.carry_out(:undo) == :nothing and bench.carry_out(:remove) == :nothing_to_remove
  expect bench.carry_out(:press) == :begun
  bench.point_at(at(2, 1))
  expect bench.carry_out(:press) == :changed(:edited, empty)
  with_tray = copy bench.design
  expect bench.carry_out(:undo) == :changed(:undone, with_tray)
  expect bench.carry_out(:redo) == :changed(:redone, empty)

  bench.pick_up(:remove)
  bench.point_at(at(5, 5))
  expect bench.carry_out(:press) == :nothing_to_remove
  expect bench.carry_out(:rename("Test")) == :nothing
}
