// A plan that obeys the building rules, though it may still lack its crab or its steps.
import ./bylaws {
  has_its_shape, has_one_piece_to_a_tile, is_a_line, is_walled_in, obeys_the_bylaws,
}
import ./clutter { Kind, Thing, are_apart, are_fastened }
import ./crab { Crab }
import ./floor { Floor, Site }
import ./grid { Cell }
import ./market { Market }
import ./plan { Ground, Perch, Plan }

pub const smallest_side = 5
pub const largest_side = 10
pub const most_things = 10
const fewest_half_pounds = 3
const most_half_pounds = 19

pub type Fault =
  | wrong_size
  | broken_wall
  | misplaced_steps
  | crab_in_the_open
  | weight_out_of_range
  | whole_pounds
  | too_many_things
  | misshapen(Kind)
  | tile_taken
  | loose_hook
  | untidy

pub type Layout { pub readonly plan: Plan }
  claim obeys_the_bylaws(@plan) and @plan.is_tidy()

pub fn Layout.of(take plan: Plan) -> Layout fails Fault {
  claim succeeds == (obeys_the_bylaws(plan) and plan.is_tidy())
  claim if succeeds { result.plan == plan }

  check_wall(plan)
  if plan.steps is some(steps) and (steps.y != plan.rows.size - 1 or is_at_side(plan, steps.x)) {
    fail Fault.misplaced_steps
  }

  if plan.crab is some(crab) and plan.ground_at(crab.cell) != :awning {
    fail Fault.crab_in_the_open
  }

  check_weight(plan.crab_half_pounds)
  if plan.things.size > most_things { fail Fault.too_many_things }
  if plan.things.first_where(thing => not is_in_shape(thing)) is some(thing) {
    fail Fault.misshapen(thing.kind)
  }

  if not has_room_for_things(plan) { fail Fault.tile_taken }
  if not are_fastened(plan.things, plan.hooks) { fail Fault.loose_hook }
  if not plan.is_tidy() { fail Fault.untidy }
  Layout { plan }
}

fn is_at_side(plan: Plan, x: Int) -> Bool { x <= 0 or x >= plan.width - 1 }

fn is_in_wall(width: Int, height: Int, x: Int, y: Int) -> Bool {
  x == 0 or y == 0 or x == width - 1 or y == height - 1
}

fn check_size(width: Int, height: Int) fails Fault {
  if not [width, height].all(side => smallest_side <= side <= largest_side) {
    fail Fault.wrong_size
  }
}

// A crab of whole pounds could tie with its load, and a twist needs a lighter side.
fn check_weight(half_pounds: Int) fails Fault {
  if not (fewest_half_pounds <= half_pounds <= most_half_pounds) { fail Fault.weight_out_of_range }
  if half_pounds % 2 == 0 { fail Fault.whole_pounds }
}

fn check_wall(plan: Plan) fails Fault {
  claim succeeds == is_walled_in(plan)

  check_size(plan.width, plan.rows.size)
  for y, row in plan.rows {
    if row.size != plan.width { fail Fault.wrong_size }
    for x, ground in row {
      if is_in_wall(plan.width, plan.rows.size, x, y) and ground != :counter {
        fail Fault.broken_wall
      }
    }
  }
}

fn has_room_for_things(plan: Plan) -> Bool {
  claim result == has_one_piece_to_a_tile(plan)

  are_apart(plan.things)
    and plan.things.all(thing => thing.cells.all(cell => plan.ground_at(cell) == :open))
}

fn is_in_shape(thing: Thing) -> Bool {
  claim result == has_its_shape(thing)

  cells = thing.cells
  match thing.kind {
    :tray => 2 <= cells.size <= 4 and is_line(cells) and is_straight(cells)
    :hose => 2 <= cells.size <= 6 and is_line(cells)
    else => cells.size == 1
  }
}

fn is_straight(cells: [Cell]) -> Bool {
  cells.all(cell => cell.x == cells[0].x) or cells.all(cell => cell.y == cells[0].y)
}

fn is_line(cells: [Cell]) -> Bool {
  claim result == is_a_line(cells)

  for at in 1..cells.size {
    if not cells[at - 1].touches(cells[at]) { return false }
    if cells[..at - 1].any(cell => cell == cells[at] or cell.touches(cells[at])) { return false }
  }

  true
}

pub fn Layout.empty(width: Int, height: Int) -> Layout fails Fault {
  check_size(width, height)
  rows = List.filled_by(height, y => List.filled_by(width, x => {
    if is_in_wall(width, height, x, y) { Ground.counter } else { Ground.open }
  }))

  Layout.of(Plan { width, rows })
}

pub fn Layout.smallest() -> Layout {
  Layout.empty(smallest_side, smallest_side) catch _ { panic("that size is allowed") }
}

// The market has to be at its start, before any thing has been swung onto an awning.
pub fn Layout.copy_of(market: Market) -> Layout fails Fault {
  floor = market.floor.value
  var plan = copy Layout.empty(floor.width, floor.height).plan
  for cell in floor.counters { plan.rows[cell.y][cell.x] = :counter }
  for cell in floor.awnings { plan.rows[cell.y][cell.x] = :awning }
  for cell in market.sardines { plan.rows[cell.y][cell.x] = :sardine }
  plan.things = market.things.map(thing => Thing { ..thing, cells: end_to_end(thing.cells) })
  plan.hooks = market.hooks
  plan.crab = Perch { cell: market.crab.cell, facing: market.crab.facing }
  plan.crab_half_pounds = market.crab.half_pounds()
  plan.steps = floor.steps
  plan.set_things(copy plan.things)
  Layout.of(plan)
}

// A chart gives a hose's tiles row by row.
fn end_to_end(cells: [Cell]) -> List<Cell> {
  var line = List<Cell>()
  var next = cells.first_where(cell => cells.count(other => other.touches(cell)) < 2)
  while next is some(cell) {
    line.push(cell)
    next = cells.first_where(other => other.touches(cell) and not line.has(other))
  }

  line
}

pub fn Layout.site(self) -> Site {
  Site {
    width: @plan.width,
    height: @plan.rows.size,
    counters: @plan.cells_with(:counter).filter(cell => @plan.steps != cell),
    awnings: @plan.cells_with(:awning),
    steps: @plan.steps,
  }
}

// The position that play begins from.
pub fn Layout.start(self) -> Market? {
  claim (result is none) == (@plan.crab is none or @plan.steps is none)

  // It's just what was built.
  claim if result is some(market) {
    floor = market.floor.value
    (floor.width, floor.height) == (@plan.width, @plan.rows.size)
      and @plan.steps == floor.steps
      and @plan.crab == Perch { cell: market.crab.cell, facing: market.crab.facing }
      and market.crab.half_pounds() == @plan.crab_half_pounds
      and market.crab.sardines_eaten == 0
      and market.things == @plan.things
      and market.hooks == @plan.hooks
      and every cell: Cell {
        floor.counters.has(cell) == (@plan.ground_at(cell) == :counter and cell != floor.steps)
          and floor.awnings.has(cell) == (@plan.ground_at(cell) == :awning)
          and market.sardines.has(cell) == (@plan.ground_at(cell) == :sardine)
      }
  }

  (perch, steps) = (try @plan.crab, try @plan.steps)
  Site { width, height, counters, awnings, .. } = @site()
  floor = Floor { width, height, counters, awnings, steps }
  crab = Crab {
    cell: perch.cell,
    facing: perch.facing,
    starting_half_pounds: @plan.crab_half_pounds,
  }

  Market.set_up(floor, crab, @plan.things, @plan.hooks, @plan.cells_with(:sardine))
}
