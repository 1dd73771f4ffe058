import math { pi }
import ./levels

const origin = Cell { x: 0, y: 0 }

// Draws the tiles that one cell sweeps on its way round the origin, which is marked `+`.
fn picture(start: Cell, turn: Turn) -> List<Text> {
  sweep = Sweep { pivot: origin, turn, cells: [start] }
  List.filled_by(5, row => {
    List
      .filled_by(5, column => {
        cell = Cell { x: column - 2, y: row - 2 }
        Text(if cell == origin { "+" } else if sweep.hits(cell) { "x" } else { "." })
      })
      .join("")
  })
}

test "a neighbor of the pivot sweeps the corner between its start and its end" {
  above = Cell { x: 0, y: -1 }
  expect picture(above, :clockwise) == [".....", "..xx.", "..+x.", ".....", "....."]
  expect picture(above, :counterclockwise) == [".....", ".xx..", ".x+..", ".....", "....."]
}

test "a cell further out sweeps a wider band, and misses the pivot's neighbors" {
  expect picture(Cell { x: 0, y: -2 }, :clockwise) == ["..xxx", "...xx", "..+.x", ".....", "....."]
}

// The plain version moves a disc round in half-degree steps, and measures how near it gets.
fn collides_on_the_way(start: Cell, turn: Turn, target: Cell) -> Bool {
  for step in 0..=180 {
    angle = F64(turn.sign * step) * pi / 360.0
    x = F64(start.x) * angle.cos() - F64(start.y) * angle.sin()
    y = F64(start.x) * angle.sin() + F64(start.y) * angle.cos()
    if (x - F64(target.x)).hypot(y - F64(target.y)) < 0.999999 { return true }
  }

  false
}

fn Cell.plus(self, offset: Cell) -> Cell { Cell { x: @x + offset.x, y: @y + offset.y } }

// No tile of any market is further than this from another, across or down.
const widest = 9

expect levels.all.all(
  level => max(level.start().floor.width, level.start().floor.height) <= widest + 1
)

test "a sweep hits just what a moving disc would, for every arc that fits in a market" {
  turn = each(Turn.clockwise, Turn.counterclockwise)
  x = each(-widest..=widest)
  pivot = Cell { x: 3, y: -2 }
  for y in -widest..=widest {
    start = Cell { x, y }
    for across in -widest..=widest {
      for down in -widest..=widest {
        target = Cell { x: across, y: down }
        is_hit = arc_hits(start.plus(pivot), pivot, turn, target.plus(pivot))
        expect is_hit == collides_on_the_way(start, turn, target)
      }
    }
  }
}
