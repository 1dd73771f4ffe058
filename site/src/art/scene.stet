// Paints one frame of everything that moves, from the floor upward.
import browser
import ../camera { Point, center_of }
import ../rules/market { Market }
import ./backdrop { angle_of }
import ./hero { Posture, draw_crab }
import ./shapes { Pen, placed }
import ./things { draw_hook, draw_sardine, draw_shadow, draw_tag, draw_thing }

const shadow_offset = Point { x: 0.04, y: 0.06 }

pub fn draw_scene(pen: Pen, market: Market, seconds: F64) {
  for cell in market.sardines { draw_sardine(pen, center_of(cell), seconds) }
  for thing in market.things {
    placed(pen, shadow_offset, 0.0, () => draw_shadow(pen, thing))
  }

  for thing in market.things { draw_thing(pen, thing) }
  for hook in market.hooks {
    if market.things[hook.low].contact(market.things[hook.high]) is some((from, to)) {
      draw_hook(pen, center_of(from), center_of(to))
    }
  }

  placed(pen, center_of(market.crab.cell), angle_of(market.crab.facing), () => {
    draw_crab(pen, Posture { reach: if market.grip() is none { 0.0 } else { 1.0 } }, seconds)
  })

  for thing in market.things { draw_tag(pen, center_of(thing.cells[0]), thing.pounds()) }
}
