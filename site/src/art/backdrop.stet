// Everything that stays still, which is painted only when the level or the canvas's size changes.
import browser
import ../camera { Camera, Point, center_of }
import ../motion { angle_of }
import ../rules/floor { Site }
import ../rules/grid { Cell, Heading }
import ./shapes { Pen, disc, line, noise, placed, slab }
import ./produce { draw_produce }

pub fn draw_backdrop(pen: Pen, site: Site, camera: Camera) {
  draw_street(pen, camera)
  draw_paving(pen, site)
  for cell in site.awnings { draw_awning(pen, site.awnings, cell) }
  draw_counters(pen, site.counters.filter(cell => not site.is_in_harbor_wall(cell)))
  draw_sea(pen, F64(site.height) - 0.5, camera)
  draw_quay(pen, F64(site.harbor_wall_row()), camera)
  if site.steps is some(steps) { placed(pen, center_of(steps), 0.0, () => draw_steps(pen)) }
}

fn draw_street(pen: Pen, camera: Camera) {
  (from, to) = (camera.top_left(), camera.bottom_right())
  pen.fill_style = "#16303a"
  pen.fill_rect(from.x, from.y, to.x - from.x, to.y - from.y)
  for row in from.cell().y * 2 - 1..=to.cell().y * 2 + 1 {
    for column in from.cell().x * 2 - 2..=to.cell().x * 2 + 2 {
      (x, y) = (F64(column) / 2.0 + F64(row.floor_mod(2)) / 4.0, F64(row) / 2.0 + 0.25)
      slab(pen, x, y, 0.45, 0.44, 0.14, "hsl(197 38% {17.5 + 3.5 * noise(x, y, 1)}%)")
    }
  }
}

fn draw_paving(pen: Pen, site: Site) {
  (width, height) = (F64(site.width - 1), F64(site.height - 1))
  slab(pen, width / 2.0, height / 2.0, width, height, 0.0, "#d9bd8b")
  for row in 1..site.height - 1 {
    for column in 1..site.width - 1 {
      (x, y) = (F64(column), F64(row))
      lightness = 82.0 + 2.5 * F64((row + column) % 2) + 2.0 * noise(x, y, 2)
      slab(pen, x, y, 0.96, 0.96, 0.06, "hsl(41 76% {lightness}%)")
      for speck in 0..4 {
        (across, down) = (noise(x, y, speck + 10) - 0.5, noise(x, y, speck + 20) - 0.5)
        disc(pen, x + across * 0.8, y + down * 0.8, 0.014, "#b9955b55")
      }
    }
  }
}

// An awning is drawn as the striped shade that it casts, so that it hides nothing.
pub fn draw_awning(pen: Pen, awnings: [Cell], cell: Cell) {
  placed(pen, center_of(cell), 0.0, () => {
    slab(pen, 0.0, 0.0, 1.0, 1.0, 0.0, "#7fa9bd")
    for x in [-0.25, 0.25] { slab(pen, x, 0.0, 0.25, 1.0, 0.0, "#5f91ad") }
    pen.line_width = 0.02
    pen.stroke_style = "#2f5c7c99"
    pen.stroke_rect(-0.5, -0.5, 1.0, 1.0)
  })

  for heading in Heading.all {
    if awnings.has(cell.step(heading)) { continue }
    placed(pen, center_of(cell), angle_of(heading), () => draw_fringe(pen))
  }
}

fn draw_fringe(pen: Pen) {
  for i in 0..5 { disc(pen, F64(i - 2) * 0.2, -0.46, 0.1, "#3f7194") }
  line(pen, [(-0.45, -0.45), (0.45, -0.45)], 0.022, "#e6f1f4")
}

pub fn draw_counters(pen: Pen, cells: [Cell]) {
  placed(
    pen,
    Point { x: 0.06, y: 0.09 },
    0.0,
    () => draw_joined(pen, cells, 0.98, 0.16, "#2a1c0a38"),
  )
  draw_joined(pen, cells, 0.98, 0.16, "#1f5560")
  draw_joined(pen, cells, 0.86, 0.12, "#39808a")
  draw_joined(pen, cells, 0.76, 0.09, "#b4d3d6")
  for cell in cells {
    at = center_of(cell)
    for chip in 0..9 {
      (across, down) = (noise(at.x, at.y, chip + 30) - 0.5, noise(at.x, at.y, chip + 40) - 0.5)
      slab(pen, at.x + across * 0.64, at.y + down * 0.64, 0.07, 0.07, 0.02, "#d8ecec")
    }

    draw_produce(pen, at)
  }
}

// Fills a square on each cell, and the gaps between those that are neighbors, as one shape.
fn draw_joined(pen: Pen, cells: [Cell], size: F64, radius: F64, color: Str) {
  pen.begin_path()
  for cell in cells {
    (left, top) = (F64(cell.x) - size / 2.0, F64(cell.y) - size / 2.0)
    (has_right, has_below) = (cells.has(cell.step(:right)), cells.has(cell.step(:down)))
    pen.round_rect(left, top, if has_right { size + 1.0 } else { size }, size, radius)
    if has_below { pen.round_rect(left, top, size, size + 1.0, radius) }
    if has_right and has_below and cells.has(cell.step(:right).step(:down)) {
      pen.round_rect(left, top, size + 1.0, size + 1.0, radius)
    }
  }

  pen.fill_style = color
  pen.fill()
}

fn draw_sea(pen: Pen, shore: F64, camera: Camera) {
  (from, to) = (camera.top_left(), camera.bottom_right())
  water = pen.create_linear_gradient(0, shore, 0, shore + 2.5)
  water.add_color_stop(0, "#1f9aa3")
  water.add_color_stop(1, "#0f5f7a")
  pen.fill_style = water
  pen.fill_rect(from.x, shore, to.x - from.x, to.y - shore)
  pen.fill_style = "#06303f55"
  pen.fill_rect(from.x, shore, to.x - from.x, 0.14)
}

fn draw_quay(pen: Pen, y: F64, camera: Camera) {
  for column in camera.top_left().cell().x - 1..=camera.bottom_right().cell().x + 1 {
    x = F64(column)
    slab(pen, x, y, 1.02, 1.0, 0.0, "#4b5558")
    slab(pen, x, y - 0.25, 0.95, 0.44, 0.06, "hsl(40 7% {50.0 + 8.0 * noise(x, y, 5)}%)")
    slab(pen, x - 0.5, y + 0.24, 0.95, 0.44, 0.06, "hsl(60 5% {44.0 + 8.0 * noise(x, y, 6)}%)")
  }
}

pub fn draw_steps(pen: Pen) {
  for i, color in ["#f3e2b8", "#d9d6b0", "#b3c9ae", "#84b8aa", "#56a9a6", "#349fa4"] {
    y = -0.38 + 0.24 * F64(i)
    slab(pen, 0.0, y, 0.9, 0.24, 0.0, color)
    slab(pen, 0.0, y - 0.1, 0.9, 0.04, 0.0, "#12343f44")
  }

  slab(pen, 0.0, -0.05, 0.96, 0.9, 0.0, "#3f719466")
  for x in [-0.25, 0.25] { slab(pen, x, -0.05, 0.25, 0.9, 0.0, "#3f719444") }
  draw_fringe(pen)
  for x in [-0.48, 0.48] {
    line(pen, [(x, -0.44), (x, 0.7)], 0.09, "#22333a")
    for y in [-0.44, 0.7] { disc(pen, x, y, 0.085, "#e9b949") }
  }
}
