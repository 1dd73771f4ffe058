// What's for sale on the counters. Each picture fills one tile, around the pen's origin.
import browser
import ../camera { Point }
import ./shapes { Pen, disc, line, noise, oval, placed, polygon }

pub fn draw_produce(pen: Pen, at: Point) {
  // Neighbors tend to share a choice, as a stall's goods would.
  choice = noise((at.x / 2.0).floor(), (at.y / 2.0).floor(), 3)
  placed(pen, at, (noise(at.x, at.y, 4) - 0.5) * 0.9, () => {
    if choice < 0.3 {
      for row in [-0.2, 0.0, 0.2] { draw_fish(pen, row, 0.075, "#4f7f96", "#b9d3dc") }
    } else if choice < 0.5 {
      for row in [-0.14, 0.14] { draw_fish(pen, row, 0.12, "#c9807c", "#efc9bf") }
    } else if choice < 0.68 {
      draw_mussels(pen, at)
    } else if choice < 0.86 {
      draw_scallops(pen)
    } else {
      draw_plaice(pen)
    }
  })
}

pub fn draw_fish(pen: Pen, y: F64, girth: F64, back: Str, belly: Str) {
  polygon(pen, [(0.16, y), (0.33, y - 0.09), (0.29, y), (0.33, y + 0.09)], back)
  oval(pen, -0.05, y, 0.26, girth, back)
  oval(pen, -0.06, y + girth * 0.35, 0.22, girth * 0.55, belly)
  disc(pen, -0.22, y - girth * 0.15, 0.02, "#17303a")
}

fn draw_mussels(pen: Pen, at: Point) {
  for i in 0..8 {
    spot = Point { x: F64(i % 3 - 1) * 0.19, y: F64(i / 3 - 1) * 0.19 }
    placed(pen, spot, noise(at.x, at.y, i) * 6.0, () => {
      oval(pen, 0.0, 0.0, 0.115, 0.065, "#36465e")
      oval(pen, 0.02, -0.015, 0.055, 0.02, "#7488a8")
    })
  }
}

fn draw_scallops(pen: Pen) {
  for (x, y) in [(-0.15, -0.15), (0.16, -0.1), (-0.02, 0.17)] {
    polygon(pen, [(x, y), (x - 0.07, y + 0.15), (x + 0.07, y + 0.15)], "#cf9f7c")
    oval(pen, x, y, 0.14, 0.12, "#e6bf9c")
    for rib in -2..=2 {
      line(pen, [(x, y + 0.11), (x + F64(rib) * 0.05, y - 0.08)], 0.012, "#bd8a68")
    }
  }
}

fn draw_plaice(pen: Pen) {
  polygon(pen, [(0.15, 0.0), (0.34, -0.11), (0.34, 0.11)], "#8b8468")
  oval(pen, -0.04, 0.0, 0.25, 0.22, "#b3ab8a")
  oval(pen, -0.06, 0.0, 0.26, 0.16, "#8b8468")
  for (x, y) in [(-0.08, -0.07), (0.06, -0.03), (-0.02, 0.07)] { disc(pen, x, y, 0.022, "#dba061") }
  for y in [-0.04, 0.02] { disc(pen, -0.23, y, 0.018, "#17303a") }
  oval(pen, 0.22, 0.25, 0.09, 0.065, "#e9d16b")
}
