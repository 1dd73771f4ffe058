// The life round the market: waves, a moored boat and the gulls.
import browser
import math { pi }
import ../camera { Point }
import ../rules/floor { Floor }
import ./shapes { Pen, disc, faded, fill, line, noise, oval, placed, polygon, ring, slab, stroke }

pub fn draw_water(pen: Pen, floor: Floor, seconds: F64) {
  shore = F64(floor.height) - 0.5
  for wave in 0..40 {
    x = F64(wave) * 0.6 - 7.0 + 0.15 * (seconds * 0.7 + F64(wave)).sin()
    y = shore + 0.3 + 2.0 * noise(F64(wave), 0.0, 7)
    faded(pen, 0.2 + 0.2 * (seconds * 1.1 + F64(wave) * 2.3).sin(), () => {
      line(
        pen,
        [(x, y), (x + 0.15, y + 0.03), (x + 0.3, y), (x + 0.45, y + 0.03)],
        0.035,
        "#d5f6f4",
      )
    })
  }

  // The boat is tied up well away from the steps.
  x = if floor.steps.x * 2 < floor.width { F64(floor.width) - 2.0 } else { 1.0 }
  boat = Point { x, y: shore + 0.6 + 0.025 * seconds.sin() }
  line(pen, [(x - 0.9, shore - 0.25), (x - 0.7, boat.y)], 0.025, "#e8d9b0")
  disc(pen, x - 0.9, shore - 0.25, 0.11, "#22333a")
  placed(pen, boat, 0.04 * (seconds * 0.8).sin(), () => draw_boat(pen))
}

fn draw_boat(pen: Pen) {
  pen.begin_path()
  pen.move_to(-0.8, 0)
  pen.quadratic_curve_to(-0.2, -0.46, 0.7, -0.22)
  pen.line_to(0.7, 0.22)
  pen.quadratic_curve_to(-0.2, 0.46, -0.8, 0)
  stroke(pen, 0.2, "#06303f44")
  fill(pen, "#9b6532")
  stroke(pen, 0.08, "#f4ead2")
  for x in [-0.15, 0.35] { slab(pen, x, 0.0, 0.14, 0.5, 0.0, "#d9a05b") }
}

pub fn draw_ripples(pen: Pen, at: Point, seconds: F64) {
  for ripple in 0..3 {
    age = (seconds * 0.5 + F64(ripple) / 3.0).floor_mod(1.0)
    faded(pen, 1.0 - age, () => ring(pen, at.x, at.y, 0.3 + 0.45 * age, 0.035, "#e4fbf8"))
  }
}

// Only their shadows show, wheeling over the floor.
pub fn draw_circling_gulls(pen: Pen, floor: Floor, seconds: F64) {
  middle = Point { x: F64(floor.width - 1), y: F64(floor.height - 1) } / 2.0
  for (radius, speed, phase) in [(2.0, 0.33, 0.0), (3.1, -0.21, 2.0)] {
    angle = phase + seconds * speed
    at = (middle + Point { x: radius, y: 0.0 }).rotated(middle, angle)
    placed(pen, at, angle + pi / 2.0 * speed.sign(), () => {
      trace_gull(pen, (seconds * 2.0 + phase).sin())
      fill(pen, "#2a1c0a1c")
    })
  }
}

// One dives at the tile where the crab would have stopped, as `share` goes from 0 to 1.
pub fn draw_diving_gull(pen: Pen, target: Point, share: F64) {
  along = 2.0 * share - 1.0
  at = target + Point { x: 5.0, y: -2.0 } * (0.8 * along.powi(3) + 0.2 * along)
  faded(pen, 4.0 * (1.0 - along.abs()), () => {
    placed(pen, at, -0.38, () => {
      pen.scale(1.0 + along * along, 1.0 + along * along)
      polygon(pen, [(0.36, -0.05), (0.56, 0.0), (0.36, 0.05)], "#f2a81d")
      trace_gull(pen, (share * 22.0).sin())
      stroke(pen, 0.04, "#46555c")
      fill(pen, "#c9d3d8")
      oval(pen, 0.04, 0.0, 0.36, 0.1, "#ffffff")
      for y in [-0.05, 0.05] { disc(pen, 0.3, y, 0.018, "#1b2b33") }
    })
  })
}

// The gull flies to the right, and `flap` goes from -1 to 1.
fn trace_gull(pen: Pen, flap: F64) {
  span = 0.78 + 0.12 * flap
  pen.begin_path()
  for side in [-1.0, 1.0] {
    pen.move_to(0.42, 0)
    pen.quadratic_curve_to(0.36, side * 0.1, 0.16, side * 0.09)
    pen.quadratic_curve_to(0.34, side * span * 0.5, -0.2, side * span)
    pen.quadratic_curve_to(0.0, side * span * 0.45, -0.12, side * 0.08)
    pen.line_to(-0.44, side * 0.12)
    pen.line_to(-0.44, 0)
  }
}
