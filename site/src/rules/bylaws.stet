// The building rules, in the words that the claims use. They follow README.md. Keep them apart from
// layout.stet, so that one slip can't change both.
import ./clutter { Thing }
import ./grid { Cell }
import ./plan { Plan }

pub spec fn obeys_the_bylaws(plan: Plan) -> Bool {
  is_walled_in(plan)
    and (if plan.steps is some(steps) {
      steps.y == plan.rows.size - 1 and 1 <= steps.x <= plan.width - 2
    })
    and (if plan.crab is some(crab) { plan.ground_at(crab.cell) == :awning })
    and (any pounds in 1..=9 { plan.crab_half_pounds == 2 * pounds + 1 })
    and plan.things.size <= 10
    and (every thing in plan.things { has_its_shape(thing) })
    and has_one_piece_to_a_tile(plan)
    and every hook in plan.hooks {
      0 <= hook.low < hook.high < plan.things.size and any a in plan.things[hook.low].cells {
        any b in plan.things[hook.high].cells { are_side_by_side(a, b) }
      }
    }
}

pub spec fn is_walled_in(plan: Plan) -> Bool {
  5 <= plan.width <= 10 and 5 <= plan.rows.size <= 10 and every y, row in plan.rows {
    row.size == plan.width and every x, ground in row {
      if x == 0 or y == 0 or x == plan.width - 1 or y == plan.rows.size - 1 { ground == :counter }
    }
  }
}

pub spec fn has_one_piece_to_a_tile(plan: Plan) -> Bool {
  every at, thing in plan.things {
    (every cell in thing.cells { plan.ground_at(cell) == :open })
      and every other_at, other in plan.things {
        at == other_at or every cell in thing.cells { not other.cells.has(cell) }
      }
  }
}

pub spec fn has_its_shape(thing: Thing) -> Bool {
  cells = thing.cells
  match thing.kind {
    :tray => 2 <= cells.size <= 4
      and is_a_line(cells)
      and ((every cell in cells { cell.x == cells[0].x })
        or (every cell in cells { cell.y == cells[0].y }))
    :hose => 2 <= cells.size <= 6 and is_a_line(cells)
    :bucket | :crate | :barrel | :parasol => cells.size == 1
  }
}

// Each tile is a new one, and lies beside the one before it and no earlier one.
pub spec fn is_a_line(cells: [Cell]) -> Bool {
  every later in 0..cells.size {
    every earlier in 0..later {
      cells[earlier] != cells[later]
        and are_side_by_side(cells[earlier], cells[later]) == (later == earlier + 1)
    }
  }
}

spec fn are_side_by_side(a: Cell, b: Cell) -> Bool {
  max(a.x - b.x, b.x - a.x) + max(a.y - b.y, b.y - a.y) == 1
}
