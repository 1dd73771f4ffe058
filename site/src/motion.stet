// Works out where everything is partway through a move. The game's state changes at once, and this
// only catches the picture up, so a fast player never has to wait for it.
import math { pi }
import ./camera { Point, center_of }
import ./rules/grid { Heading, Turn }
import ./rules/market { Market, Move, Refusal }

// A move that was refused is shown too, as a lunge and a retreat.
pub data Motion { from: Market, move: Move, refusal: Refusal? = none, seconds: F64 = 0.0 }

// `market` is the position to draw, before the things in `swung` are turned by `wrench` round the
// crab. `stride` is how far the crab has walked, and `reach` is 1 if it has hold of something.
pub data Pose {
  market: Market,
  crab: Point,
  angle: F64,
  reach: F64,
  stride: F64 = 0.0,
  swung: List<Int> = [],
  wrench: F64 = 0.0,
}

const twist_seconds = 0.42
const lunge_seconds = 0.34

// A crab that has escaped goes on down the steps, and floats here.
const out_to_sea = Point { x: 0.0, y: 1.05 }

pub fn angle_of(heading: Heading) -> F64 { F64(Int(heading)) * pi / 2.0 }

pub fn at_rest(market: Market) -> Pose {
  on_land = center_of(market.crab.cell)
  Pose {
    market,
    crab: if market.is_escaped() { on_land + out_to_sea } else { on_land },
    angle: angle_of(market.crab.facing),
    reach: if market.grip() is none { 0.0 } else { 1.0 },
  }
}

// `to` is the position after the move. This is none once the move has played out.
pub fn Motion.pose(self, to: Market) -> Pose? {
  (start, end) = (at_rest(@from), at_rest(to))
  match @move {
    :scuttle(distance) => {
      goal = if @refusal is none {
        end.crab
      } else {
        center_of(@from.crab.sideways(distance.clamp(-1, 1)))
      }

      share = try @share(0.16 + 0.075 * goal.distance_to(start.crab))
      crab = start.crab + (goal - start.crab) * share
      reach =
        max(start.reach * (1.0 - 4.0 * share), end.reach * (4.0 * share - 3.0)).clamp(0.0, 1.0)
      Pose { ..start, crab, reach, stride: crab.distance_to(start.crab) }
    }
    :twist(turn) => try @twisting(start, turn)
    :hook(_) => Pose { ..end, wrench: 0.2 * (4.0 * pi * (try @share(0.25))).sin() }
  }
}

fn Motion.twisting(self, start: Pose, turn: Turn) -> Pose? {
  grip = try @from.grip()
  angle = F64(turn.sign) * pi / 2.0 * (try @share(twist_seconds))
  if not grip.is_heavier { return Pose { ..start, swung: grip.members, wrench: angle } }
  crab = start.crab.rotated(center_of(@from.crab.ahead()), angle)
  Pose { ..start, crab, angle: start.angle + angle, stride: angle.abs() }
}

// How much of the move has been made, from 0 to 1.
fn Motion.share(self, duration: F64) -> F64? {
  if @refusal is not none {
    return if @seconds < lunge_seconds {
      0.16 * (pi * @seconds / lunge_seconds).sin()
    } else {
      none
    }
  }

  if @seconds < duration { (1.0 - (pi * @seconds / duration).cos()) / 2.0 } else { none }
}

// Where a point on a thing is, once the swing is allowed for.
pub fn Pose.place(self, thing: Int, point: Point) -> Point {
  if @swung.has(thing) { point.rotated(@crab, @wrench) } else { point }
}
