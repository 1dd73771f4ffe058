// Paints one frame of everything that moves, from the floor upward.
import browser
import ../camera { Point, center_of }
import ../controls { Handle, hook_ends }
import ../motion { Motion, Pose, at_rest }
import ../rules/market { Market, Move }
import ./harbor { draw_circling_gulls, draw_diving_gull, draw_ripples, draw_water }
import ./hero { Posture, draw_crab }
import ./marks { draw_beacon, draw_handle, draw_objection, draw_path }
import ./shapes { Pen, faded, placed }
import ./things { draw_hook, draw_sardine, draw_shadow, draw_tag, draw_thing }

// `aim` is the move that the player is pointing at, and hasn't yet made.
pub data Scene {
  market: Market,
  last_motion: Motion?,
  handles: List<Handle>,
  aim: Move?,
  hint: Move?,
  seconds: F64,
}

pub const shadow_offset = Point { x: 0.04, y: 0.06 }
const objection_seconds = 1.3

pub fn draw_scene(pen: Pen, scene: Scene) {
  market = scene.market
  moving = if scene.last_motion is some(last) { last.pose(market) } else { none }
  pose = moving else at_rest(market)
  aim = if moving is none { scene.aim } else { none }

  draw_water(pen, market.floor.value, scene.seconds)
  draw_circling_gulls(pen, market.floor.value, scene.seconds)
  if aim is some(move) { draw_path(pen, market, move) }
  draw_clutter(pen, pose)
  if market.is_escaped() and moving is none { draw_ripples(pen, pose.crab, scene.seconds) }
  draw_posed_crab(pen, pose, scene.seconds)
  draw_roofs_again(pen, pose)
  draw_sardines(pen, pose, market, scene.seconds)
  draw_tags(pen, pose)

  if moving is none {
    for handle in scene.handles {
      if scene.hint == handle.move { draw_beacon(pen, handle, scene.seconds) }

      // A handle gives way to the ghost of the move that it makes.
      is_replaced = aim == handle.move and handle.is_allowed and handle.move is not :hook(_)
      if not is_replaced { draw_handle(pen, market, handle, aim == handle.move) }
    }
  }

  if aim is some(move) { draw_outcome(pen, market, move) }
  if scene.last_motion is some(last) { draw_refusal(pen, last) }
}

// These go over the clutter, which can be swung onto one and mustn't hide it. A sardine that this
// move eats is drawn until the crab gets to it.
fn draw_sardines(pen: Pen, pose: Pose, end: Market, seconds: F64) {
  start = center_of(pose.market.crab.cell)
  for cell in pose.market.sardines {
    at = center_of(cell)
    is_ahead = at.distance_to(start) > pose.crab.distance_to(start) + 0.2
    if is_ahead or end.sardines.has(cell) { draw_sardine(pen, at, seconds) }
  }
}

fn draw_clutter(pen: Pen, pose: Pose) {
  market = pose.market
  placed(pen, shadow_offset, 0.0, () => {
    for at, thing in market.things { swung(pen, pose, at, () => draw_shadow(pen, thing)) }
  })

  for at, thing in market.things {
    // A parasol turns see-through as the crab goes under it.
    clearance = center_of(thing.cells[0]).distance_to(pose.crab)
    opacity = if thing.kind == :parasol { max(clearance, 0.3) } else { 1.0 }
    faded(pen, opacity, () => swung(pen, pose, at, () => draw_thing(pen, thing)))
  }

  for hook in market.hooks {
    (from, to) = hook_ends(market.things, hook)
    draw_hook(pen, pose.place(hook.low, from), pose.place(hook.high, to))
  }
}

// The crab has to be seen, so it's painted over the clutter. This puts it back under the roofs.
fn draw_roofs_again(pen: Pen, pose: Pose) {
  faded(pen, 0.14, () => {
    for at, thing in pose.market.things {
      if thing.kind.build == :roof { swung(pen, pose, at, () => draw_thing(pen, thing)) }
    }
  })
}

fn draw_tags(pen: Pen, pose: Pose) {
  // Each thing gets one tag, with the same weight that the rules give it.
  claim draw_tag.calls.size == pose.market.things.size
  claim before draw_tag(_, _, pounds) { pounds == pose.market.things[draw_tag.calls.size].pounds() }

  for at, thing in pose.market.things {
    draw_tag(pen, pose.place(at, center_of(thing.cells[0])), thing.pounds())
  }
}

// Draws with the pen turned round the crab, if this thing is one that's being swung.
fn swung(pen: Pen, pose: Pose, thing: Int, draw: fn()) {
  placed(pen, pose.crab, if pose.swung.has(thing) { pose.wrench } else { 0.0 }, () => {
    pen.translate(-pose.crab.x, -pose.crab.y)
    draw()
  })
}

fn draw_posed_crab(pen: Pen, pose: Pose, seconds: F64) {
  // A market of your own can have dozens of sardines, so it stops growing before it hides much.
  size = 1.0 + 0.11 * F64(min(pose.market.crab.sardines_eaten, 2))
  stride = if pose.market.is_escaped() { seconds } else { pose.stride }
  placed(pen, pose.crab, pose.angle, () => {
    draw_crab(pen, Posture { size, stride, reach: pose.reach, wrench: pose.wrench }, seconds)
  })
}

// Shows a ghost of whatever would move, or else what stands in the way.
fn draw_outcome(pen: Pen, market: Market, move: Move) {
  next = market.after(move) catch reason { return draw_objection(pen, reason) }
  faded(pen, 0.65, () => {
    for at, thing in next.things {
      if thing != market.things[at] { draw_thing(pen, thing) }
    }

    if next.crab != market.crab { draw_posed_crab(pen, at_rest(next), 0.0) }
  })
}

fn draw_refusal(pen: Pen, last: Motion) {
  reason = last.refusal else return
  share = last.seconds / objection_seconds
  if share >= 1.0 { return }
  faded(pen, 3.0 * (1.0 - share), () => draw_objection(pen, reason))
  if reason is :in_the_open(cell) { draw_diving_gull(pen, center_of(cell), share) }
}
