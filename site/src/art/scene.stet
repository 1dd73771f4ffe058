// Paints one frame of everything that moves, from the floor upward.
import browser
import ../camera { Point, center_of }
import ../controls { Handle, hook_ends }
import ../rules/market { Market, Move }
import ./backdrop { angle_of }
import ./hero { Posture, draw_crab }
import ./marks { draw_handle, draw_objection, draw_path }
import ./shapes { Pen, faded, placed }
import ./things { draw_hook, draw_sardine, draw_shadow, draw_tag, draw_thing }

// `aim` is the move that the player is pointing at, and hasn't yet made.
pub data Scene { market: Market, handles: List<Handle>, aim: Move?, seconds: F64 }

const shadow_offset = Point { x: 0.04, y: 0.06 }

pub fn draw_scene(pen: Pen, scene: Scene) {
  market = scene.market
  if scene.aim is some(move) { draw_path(pen, market, move) }
  for cell in market.sardines { draw_sardine(pen, center_of(cell), scene.seconds) }
  for thing in market.things {
    placed(pen, shadow_offset, 0.0, () => draw_shadow(pen, thing))
  }

  for thing in market.things { draw_thing(pen, thing) }
  for hook in market.hooks {
    (from, to) = hook_ends(market, hook)
    draw_hook(pen, from, to)
  }

  placed(pen, center_of(market.crab.cell), angle_of(market.crab.facing), () => {
    draw_crab(pen, Posture { reach: if market.grip() is none { 0.0 } else { 1.0 } }, scene.seconds)
  })

  for thing in market.things { draw_tag(pen, center_of(thing.cells[0]), thing.pounds()) }
  if scene.aim is some(move) { draw_outcome(pen, market, move) }
  for handle in scene.handles { draw_handle(pen, market, handle, scene.aim == handle.move) }
}

// Shows a ghost of whatever would move, or else what stands in the way.
fn draw_outcome(pen: Pen, market: Market, move: Move) {
  next = market.after(move) catch reason { return draw_objection(pen, reason) }
  faded(pen, 0.5, () => {
    for at, thing in next.things {
      if thing != market.things[at] { draw_thing(pen, thing) }
    }

    if next.crab != market.crab {
      placed(
        pen,
        center_of(next.crab.cell),
        angle_of(next.crab.facing),
        () => draw_crab(pen, Posture {}, 0.0),
      )
    }
  })
}
