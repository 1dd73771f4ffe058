// The crab, drawn facing up the screen around the pen's origin.
import browser
import ../camera { Point }
import ./shapes { Pen, disc, fill, line, oval, placed, stroke }

const outline = "#6e1a10"
const shell = "#f0502e"
const limb = "#f67f4b"

// `stride` is how far it has walked. `reach` goes from 0, with its claws at rest, to 1, with them
// shut on the tile ahead, and `wrench` is how far round it has swung them.
pub data Posture { size: F64 = 1.0, stride: F64 = 0.0, reach: F64 = 0.0, wrench: F64 = 0.0 }

pub fn draw_crab(pen: Pen, posture: Posture, seconds: F64) {
  pen.scale(posture.size, posture.size)
  oval(pen, 0.0, 0.07, 0.36, 0.27, "#10263540")
  for side in [-1.0, 1.0] {
    for leg in 0..4 { draw_leg(pen, side, F64(leg), posture.stride) }
    placed(
      pen,
      Point { x: 0.0, y: 0.0 },
      posture.wrench,
      () => draw_claw(pen, side, posture.reach, seconds),
    )
  }

  draw_shell(pen)
  is_blinking = seconds.floor_mod(3.7) > 3.55
  for side in [-1.0, 1.0] { draw_eye(pen, side, is_blinking) }
}

fn draw_limb(pen: Pen, joints: [(F64, F64)], width: F64) {
  line(pen, joints, width + 0.03, outline)
  stroke(pen, width, limb)
}

fn draw_leg(pen: Pen, side: F64, leg: F64, stride: F64) {
  step = 0.05 * (stride * 9.0 + leg * 2.4 + side).sin()
  hip = (side * 0.2, 0.02 + leg * 0.045)
  knee = (side * (0.35 - leg * leg * 0.012) + step * 0.5, -0.02 + leg * 0.09)
  foot = (side * (0.44 - leg * leg * 0.018) + step, 0.05 + leg * 0.105)
  draw_limb(pen, [hip, knee, foot], 0.035)
}

fn draw_claw(pen: Pen, side: F64, reach: F64, seconds: F64) {
  wave = 0.015 * (seconds * 2.5 + side).sin() * (1.0 - reach)
  wrist = Point { x: side * (0.27 - 0.1 * reach), y: -0.25 - 0.16 * reach + wave }
  draw_limb(
    pen,
    [(side * 0.15, -0.03), (side * 0.3, -0.14 - 0.05 * reach), (wrist.x, wrist.y)],
    0.055,
  )

  gape = 0.35 * (1.0 - reach) + 4.0 * wave
  placed(pen, wrist, -side * 0.35, () => {
    for jaw in [-1.0, 1.0] {
      placed(pen, Point { x: 0.0, y: 0.03 }, jaw * gape, () => {
        pen.begin_path()
        pen.move_to(0, 0)
        pen.bezier_curve_to(jaw * 0.13, 0, jaw * 0.12, -0.17, 0, -0.23)
        pen.close_path()
        stroke(pen, 0.03, outline)
        fill(pen, if jaw == side { shell } else { limb })
      })
    }
  })
}

fn draw_shell(pen: Pen) {
  pen.begin_path()
  pen.move_to(-0.28, 0.0)
  pen.bezier_curve_to(-0.25, -0.19, 0.25, -0.19, 0.28, 0.0)
  pen.bezier_curve_to(0.25, 0.31, -0.25, 0.31, -0.28, 0.0)
  stroke(pen, 0.036, outline)
  fill(pen, shell)
  oval(pen, 0.0, 0.01, 0.19, 0.095, "#f7704a")
  for (x, y) in [(-0.11, 0.1), (0.0, 0.14), (0.11, 0.1)] { disc(pen, x, y, 0.018, "#ffc9a3") }
}

fn draw_eye(pen: Pen, side: F64, is_blinking: Bool) {
  disc(pen, side * 0.08, -0.15, 0.073, outline)
  disc(pen, side * 0.08, -0.15, 0.058, if is_blinking { limb } else { "#ffffff" })
  if not is_blinking { disc(pen, side * 0.075, -0.165, 0.03, "#1b2b33") }
}
