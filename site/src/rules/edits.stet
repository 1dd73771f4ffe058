// What a builder can do to a layout. An edit only proposes a plan, and `Layout.of` decides.
import ./clutter { Hook, Thing }
import ./grid { Cell }
import ./layout { Fault, Layout }
import ./plan { Ground, Perch, Plan }

// `crab` and `steps` move them if they're there already. `hook` joins the things on two tiles, or
// parts them if they're joined.
pub type Edit =
  | lay(Ground, Cell)
  | add(Thing)
  | crab(Perch)
  | weigh(half_pounds: Int)
  | steps(Cell)
  | hook(Cell, Cell)
  | remove(Cell)

pub fn edited(layout: Layout, change: Edit) -> Layout fails Fault {
  // Only choosing a weight changes it, so it outlasts moving, turning or removing the crab.
  claim if succeeds {
    result.plan.crab_half_pounds
      == if change is :weigh(chosen) { chosen } else { layout.plan.crab_half_pounds }
  }

  var plan = copy layout.plan
  match change {
    :lay(ground, cell) => {
      if plan.ground_at(cell) != :open { fail Fault.tile_taken }
      plan.rows[cell.y][cell.x] = ground
    }
    :add(thing) => plan.set_things(plan.things + [thing])
    :crab(perch) => plan.crab = perch
    :weigh(half_pounds) => plan.crab_half_pounds = half_pounds
    :steps(cell) => plan.steps = cell
    :hook(one, other) => toggle_hook(edit plan, one, other)
    :remove(cell) => remove_top_piece(edit plan, cell)
  }

  Layout.of(plan)
}

fn toggle_hook(edit plan: Plan, one: Cell, other: Cell) fails Fault {
  (some(a), some(b)) = (plan.thing_at(one), plan.thing_at(other)) else fail Fault.loose_hook
  hook = Hook.between(a, b)
  if plan.hooks.find(hook) is some(at) { _ = plan.hooks.remove(at) } else { plan.hooks.push(hook) }
  plan.set_things(copy plan.things)
}

// The crab goes before its awning, and the steps leave the wall whole.
fn remove_top_piece(edit plan: Plan, cell: Cell) {
  if plan.crab?.cell == cell {
    plan.crab = none
  } else if plan.steps == cell {
    plan.steps = none
  } else if plan.thing_at(cell) is not none {
    plan.set_things(plan.things.filter(thing => not thing.cells.has(cell)))
  } else if plan.ground_at(cell) is not none {
    plan.rows[cell.y][cell.x] = :open
  }
}
