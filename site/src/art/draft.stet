// Paints a layout in the workshop, and the tools' buttons, with the same pieces as in play.
import browser
import ../camera { Point, center_of }
import ../controls { hook_ends }
import ../motion { angle_of }
import ../rules/clutter { Thing }
import ../rules/grid { Cell }
import ../rules/layout { Layout }
import ../workshop/bench { Tool }
import ./backdrop { draw_awning, draw_counters, draw_steps }
import ./hero { Posture, draw_crab }
import ./scene { shadow_offset }
import ./shapes { Pen, line, placed }
import ./things { draw_hook, draw_sardine, draw_shadow, draw_tag, draw_thing }

pub fn draw_pieces(pen: Pen, layout: Layout) {
  plan = layout.plan
  placed(pen, shadow_offset, 0.0, () => for thing in plan.things { draw_shadow(pen, thing) })
  for thing in plan.things { draw_thing(pen, thing) }
  for hook in plan.hooks {
    (from, to) = hook_ends(plan.things, hook)
    draw_hook(pen, from, to)
  }

  if plan.crab is some(crab) {
    placed(pen, center_of(crab.cell), angle_of(crab.facing), () => draw_crab(pen, Posture {}, 0.0))
  }

  for cell in plan.cells_with(:sardine) { draw_sardine(pen, center_of(cell), 0.0) }
  for thing in plan.things { draw_tag(pen, center_of(thing.cells[0]), thing.pounds()) }
}

// It fills the tile at the pen's origin.
pub fn draw_tool(pen: Pen, tool: Tool) {
  here = Cell { x: 0, y: 0 }
  match tool {
    :lay(:counter) => draw_counters(pen, [here])
    :lay(:sardine) => draw_sardine(pen, center_of(here), 0.0)
    :lay(_) => draw_awning(pen, [], here)
    :add(kind) if kind is :tray | :hose => {
      pen.scale(0.6, 0.6)
      pen.translate(-0.5, 0)
      draw_thing(pen, Thing { kind, cells: [here, here.step(:right)] })
    }
    :add(kind) => draw_thing(pen, Thing { kind, cells: [here] })
    :crab => draw_crab(pen, Posture { size: 1.15 }, 0.0)
    :steps => {
      pen.scale(0.7, 0.7)
      pen.translate(0, -0.2)
      draw_steps(pen)
    }
    :hook => {
      pen.scale(1.6, 1.6)
      draw_hook(pen, Point { x: -0.5, y: 0.5 }, Point { x: 0.5, y: -0.5 })
    }
    :remove => for side in [-0.28, 0.28] {
      line(pen, [(-0.28, -side), (0.28, side)], 0.14, "#d6202b")
    }
  }
}
