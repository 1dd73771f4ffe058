// What's drawn over the market to show what can be done, and what it would do.
import browser
import math { pi }
import ../camera { center_of }
import ../controls { Handle }
import ../rules/clutter { Hook }
import ../rules/grid { Cell, Turn }
import ../rules/market { Market, Move, Refusal }
import ../rules/sweep { Sweep }
import ./shapes { Pen, disc, line, placed, polygon, ring, slab, stroke }

const chalk = "#fffdf5"
const ink = "#1b2b33"
const alarm = "#d6202b"
const highlight = "#ffb84d"

pub fn draw_handle(pen: Pen, market: Market, handle: Handle, is_aimed_at: Bool) {
  placed(pen, handle.at, 0.0, () => {
    if is_aimed_at { pen.scale(1.18, 1.18) }

    // A refused twist is often on top of what's in its way, and mustn't hide it.
    if not handle.is_allowed { pen.scale(0.6, 0.6) }
    disc(pen, 0.0, 0.025, handle.radius + 0.025, "#10222a77")
    match handle.move {
      :scuttle(_) => {
        disc(pen, 0.0, 0.0, handle.radius, chalk)
        pen.rotate(handle.at.angle_from(center_of(market.crab.cell)))
        line(pen, [(-0.03, -0.075), (0.05, 0.0), (-0.03, 0.075)], 0.05, "#2f6488")
      }
      :twist(turn) => {
        disc(pen, 0.0, 0.0, handle.radius, if handle.is_allowed { chalk } else { "#8e9698" })
        draw_round_arrow(pen, turn, if handle.is_allowed { "#d9431f" } else { "#555f63" })
      }
      :hook(other) => {
        is_joined = market.grip() is some(grip) and market.hooks.has(Hook.between(grip.held, other))
        disc(pen, 0.0, 0.0, handle.radius, if is_joined { ink } else { "#ffd45e" })
        ring(pen, 0.0, 0.0, handle.radius, 0.03, if is_joined { "#ffd45e" } else { ink })
        line(pen, [(-0.08, 0.0), (0.08, 0.0)], 0.05, if is_joined { "#ffd45e" } else { ink })
        if not is_joined { line(pen, [(0.0, -0.08), (0.0, 0.08)], 0.05, ink) }
      }
    }
  })
}

// Rings the handle that a hint points to.
pub fn draw_beacon(pen: Pen, handle: Handle, seconds: F64) {
  radius = handle.radius + 0.13 + 0.03 * (seconds * 6.0).sin()
  disc(pen, handle.at.x, handle.at.y, radius, "#19c37d")
  stroke(pen, 0.04, chalk)
}

fn draw_round_arrow(pen: Pen, turn: Turn, color: Str) {
  pen.scale(F64(turn.sign), 1)
  pen.begin_path()
  pen.arc(0, 0, 0.14, pi * 0.25, pi * 1.7)
  stroke(pen, 0.055, color)
  polygon(pen, [(0.14, -0.2), (0.185, -0.02), (0.005, -0.055)], color)
}

fn tint(pen: Pen, cell: Cell, color: Str) {
  slab(pen, F64(cell.x), F64(cell.y), 0.9, 0.9, 0.1, "{color}44")
  stroke(pen, 0.05, color)
}

// Lights up every tile that a move passes over.
pub fn draw_path(pen: Pen, market: Market, move: Move) {
  match move {
    :scuttle(distance) => for cell in market.crab.lane(distance) { tint(pen, cell, highlight) }
    :twist(turn) => if market.grip() is some(grip) {
      for cell in swept_cells(market, market.sweep(grip, turn)) { tint(pen, cell, highlight) }
    }
    :hook(other) => for cell in market.things[other].cells { tint(pen, cell, highlight) }
  }
}

fn swept_cells(market: Market, sweep: Sweep) -> List<Cell> {
  width = market.floor.width
  List
    .filled_by(width * market.floor.height, at => Cell { x: at % width, y: at / width })
    .filter(cell => sweep.hits(cell))
}

// The workshop's cursor, and the tiles of the edit that's under way.
pub fn draw_cursor(pen: Pen, cursor: Cell, marked: [Cell]) {
  for cell in marked { tint(pen, cell, highlight) }
  slab(pen, F64(cursor.x), F64(cursor.y), 0.96, 0.96, 0.1, "transparent")
  stroke(pen, 0.11, ink)
  stroke(pen, 0.06, chalk)
}

// Crosses out the tiles that a move was refused for.
pub fn draw_objection(pen: Pen, reason: Refusal) {
  cells: List<Cell> = match reason {
    :blocked(hit) => hit
    :in_the_open(cell) => [cell]
    else => []
  }

  for cell in cells {
    tint(pen, cell, alarm)
    placed(pen, center_of(cell), 0.0, () => {
      for (width, color) in [(0.14, chalk), (0.08, alarm)] {
        for side in [-0.25, 0.25] { line(pen, [(-0.25, -side), (0.25, side)], width, color) }
      }
    })
  }
}
