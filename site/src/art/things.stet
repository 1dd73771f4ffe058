// The clutter. A thing of one tile looks the same after a quarter turn, since the rules don't keep
// track of which way it faces.
import browser
import math { tau }
import ../camera { Point, center_of }
import ../rules/clutter { Thing }
import ../rules/crab
import ../rules/grid { Cell }
import ./produce { draw_fish }
import ./shapes { Pen, disc, fill, label, line, oval, placed, ring, slab, stroke }

pub fn draw_thing(pen: Pen, thing: Thing) {
  at = center_of(thing.cells[0])
  match thing.kind {
    :bucket => placed(pen, at, 0.0, () => draw_bucket(pen))
    :crate => placed(pen, at, 0.0, () => draw_crate(pen))
    :barrel => placed(pen, at, 0.0, () => draw_barrel(pen))
    :parasol => placed(pen, at, 0.0, () => draw_parasol(pen))
    :tray => along_tray(pen, thing, length => draw_tray(pen, length))
    :hose => draw_hose(pen, thing.cells)
  }
}

// What gives cover casts the same blue shade as an awning.
pub fn draw_shadow(pen: Pen, thing: Thing) {
  shadow = "#2a1c0a44"
  shade = "#4c80a2dd"

  at = center_of(thing.cells[0])
  match thing.kind {
    :bucket => disc(pen, at.x, at.y, 0.32, shadow)
    :crate => slab(pen, at.x, at.y, 0.76, 0.76, 0.08, shadow)
    :barrel => disc(pen, at.x, at.y, 0.43, shadow)
    :parasol => disc(pen, at.x, at.y, 0.47, shade)
    :tray => along_tray(pen, thing, length => slab(pen, 0.0, 0.0, length - 0.08, 0.9, 0.16, shade))
    :hose => return
  }
}

// A tray is one straight row of tiles. This puts the pen at its middle, pointing along it.
fn along_tray(pen: Pen, tray: Thing, draw: fn(F64)) {
  (first, last) = (center_of(tray.cells[0]), center_of(tray.cells[tray.cells.size - 1]))
  placed(pen, (first + last) / 2.0, last.angle_from(first), () => draw(F64(tray.cells.size)))
}

fn draw_bucket(pen: Pen) {
  disc(pen, 0.0, 0.0, 0.32, "#c79415")
  disc(pen, 0.0, 0.0, 0.29, "#f7c935")
  disc(pen, 0.0, 0.0, 0.23, "#c79415")
  disc(pen, 0.0, 0.0, 0.2, "#3fb0c4")
  for radius in [0.06, 0.13] { ring(pen, 0.0, 0.0, radius, 0.016, "#c3f0f3") }
}

fn draw_crate(pen: Pen) {
  slab(pen, 0.0, 0.0, 0.76, 0.76, 0.06, "#7d4f26")
  slab(pen, 0.0, 0.0, 0.72, 0.72, 0.05, "#d9a05b")
  slab(pen, 0.0, 0.0, 0.52, 0.52, 0.02, "#9b6532")
  for side in [-1.0, 1.0] {
    line(pen, [(-0.26, -0.26 * side), (0.26, 0.26 * side)], 0.11, "#d9a05b")
    for y in [-0.3, 0.3] { disc(pen, 0.3 * side, y, 0.02, "#5a3718") }
  }
}

fn draw_barrel(pen: Pen) {
  disc(pen, 0.0, 0.0, 0.43, "#33241c")
  disc(pen, 0.0, 0.0, 0.405, "#86502b")
  for stave in 0..16 {
    placed(pen, Point { x: 0.0, y: 0.0 }, F64(stave) * tau / 16.0, () => {
      line(pen, [(0.27, 0.0), (0.4, 0.0)], 0.014, "#4d2d18")
    })
  }

  ring(pen, 0.0, 0.0, 0.35, 0.035, "#3d4549")
  disc(pen, 0.0, 0.0, 0.28, "#4d2d18")
  disc(pen, 0.0, 0.0, 0.25, "#b47740")
  ring(pen, 0.0, 0.0, 0.15, 0.012, "#86502b")
  disc(pen, 0.0, 0.0, 0.055, "#4d2d18")
}

fn draw_parasol(pen: Pen) {
  for panel in 0..8 {
    placed(pen, Point { x: 0.0, y: 0.0 }, F64(panel) * tau / 8.0, () => {
      pen.begin_path()
      pen.move_to(0, 0)
      pen.line_to(0.42, -0.174)
      pen.quadratic_curve_to(0.38, 0, 0.42, 0.174)
      pen.close_path()
      fill(pen, if panel % 2 == 0 { "#7a63c4" } else { "#ece6fb" })
      stroke(pen, 0.014, "#4d3b8f")
    })
  }

  disc(pen, 0.0, 0.0, 0.045, "#4d3b8f")
}

// It's a parasol's purple, since both are cover that moves, and dark, to stand out on an awning.
fn draw_tray(pen: Pen, length: F64) {
  half = length / 2.0 - 0.11
  slab(pen, 0.0, 0.0, half * 2.0, 0.76, 0.12, "#3b2a78")
  for wire in 1..(length * 6.0).to_int_clamped() {
    x = -half + F64(wire) * half / (length * 3.0)
    line(pen, [(x, -0.37), (x, 0.37)], 0.016, "#7a63c4")
  }

  pen.begin_path()
  pen.round_rect(-half, -0.38, half * 2.0, 0.76, 0.12)
  stroke(pen, 0.1, "#241850")
  stroke(pen, 0.05, "#ece6fb")
  for tile in 0..length.to_int_clamped() { draw_lemon(pen, F64(tile) - (length - 1.0) / 2.0) }
}

fn draw_lemon(pen: Pen, x: F64) {
  disc(pen, x, 0.0, 0.17, "#e8c22e")
  disc(pen, x, 0.0, 0.14, "#fbe77a")
  for (across, down) in [(0.13, 0.0), (0.0, 0.13), (0.09, 0.09), (0.09, -0.09)] {
    line(pen, [(x - across, -down), (x + across, down)], 0.016, "#fffbe0")
  }
}

fn draw_hose(pen: Pen, cells: [Cell]) {
  pen.begin_path()
  for cell in cells {
    middle = center_of(cell)
    edges =
      cells.filter(other => other.touches(cell)).map(other => (center_of(other) + middle) / 2.0)
    from = edges.get(0) else middle
    to = edges.get(1) else middle
    pen.move_to(from.x, from.y)
    pen.quadratic_curve_to(middle.x, middle.y, to.x, to.y)
  }

  stroke(pen, 0.25, "#1c5a35")
  stroke(pen, 0.19, "#38a05c")
  stroke(pen, 0.05, "#8ddb9f")
  for cell in cells {
    if cells.count(other => other.touches(cell)) < 2 { draw_nozzle(pen, center_of(cell)) }
  }
}

fn draw_nozzle(pen: Pen, at: Point) {
  disc(pen, at.x, at.y, 0.2, "#7d5a12")
  disc(pen, at.x, at.y, 0.17, "#e9b949")
  disc(pen, at.x, at.y, 0.08, "#4a370f")
}

// Two brass links, across the edge between the cells that a hook joins.
pub fn draw_hook(pen: Pen, from: Point, to: Point) {
  placed(pen, (from + to) / 2.0, to.angle_from(from), () => {
    for x in [-0.26, -0.02] {
      pen.begin_path()
      pen.round_rect(x, -0.08, 0.28, 0.16, 0.08)
      stroke(pen, 0.095, "#3a2806")
      stroke(pen, 0.05, "#ffd45e")
    }
  })
}

// A price tag in the corner of the tile, which gives the thing's weight.
pub fn draw_tag(pen: Pen, tile: Point, pounds: Int) {
  at = tile + Point { x: 0.29, y: 0.3 }
  slab(pen, at.x, at.y, 0.3, 0.3, 0.09, "#1b2b33")
  label(pen, "{pounds}", at, 0.24, "#fff8e6")
}

pub fn draw_sardine(pen: Pen, at: Point, seconds: F64) {
  claim before label(_, text, _, _, _) { text == "+2" }

  oval(pen, at.x, at.y, 0.4, 0.32, "#8fd8e866")
  placed(
    pen,
    at,
    -0.5 + 0.15 * (seconds * 9.0).sin() * max((seconds * 1.3 + at.x).sin(), 0.0),
    () => {
      pen.scale(1.15, 1.15)
      draw_fish(pen, 0.0, 0.1, "#2468a8", "#f2f8fb")
    },
  )

  // It's in the opposite corner to a thing's tag, since a thing can be swung onto this tile.
  corner = at + Point { x: -0.25, y: -0.31 }
  slab(pen, corner.x, corner.y, 0.42, 0.28, 0.09, "#f2f8fb")
  label(pen, "+{crab.sardine_pounds}", corner, 0.24, "#174a7c")
}
