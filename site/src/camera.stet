// Fits a market on the canvas. All drawing is in tiles, with each cell's center at whole numbers.
import ./rules/floor { Site }
import ./rules/grid { Cell }

pub data Point { x: F64, y: F64 }
pub Point is vector

pub fn center_of(cell: Cell) -> Point { Point { x: F64(cell.x), y: F64(cell.y) } }

pub fn Point.cell(self) -> Cell {
  Cell { x: @x.round().to_int_clamped(-99, 99), y: @y.round().to_int_clamped(-99, 99) }
}

pub fn Point.distance_to(self, other: Point) -> F64 { (@x - other.x).hypot(@y - other.y) }

pub fn Point.angle_from(self, other: Point) -> F64 { (@y - other.y).atan2(@x - other.x) }

// A positive angle is clockwise on the screen.
pub fn Point.rotated(self, pivot: Point, angle: F64) -> Point {
  (arm, cos, sin) = (self - pivot, angle.cos(), angle.sin())
  pivot + Point { x: arm.x * cos - arm.y * sin, y: arm.x * sin + arm.y * cos }
}

const largest_tile = 104.0
const rows_of_water = 1.1

// A narrow screen may lose this much of the outer counters, so that the floor can be larger.
const columns_to_spare = 0.9

// The sizes are in CSS pixels, and `origin` is where the center of the top left cell falls.
pub data Camera { width: F64, height: F64, tile: F64, origin: Point }

pub fn Camera.fit(site: Site, width: F64, height: F64) -> Camera {
  (columns, rows) = (F64(site.width), F64(site.height) + rows_of_water)
  tile = min(width / (columns - columns_to_spare), height / rows).clamp(1.0, largest_tile)
  origin = Point { x: width - (columns - 1.0) * tile, y: height - (rows - 1.0) * tile } / 2.0
  Camera { width, height, tile, origin }
}

pub fn Camera.point_at(self, x: F64, y: F64) -> Point { (Point { x, y } - @origin) / @tile }

pub fn Camera.top_left(self) -> Point { @point_at(0.0, 0.0) }
pub fn Camera.bottom_right(self) -> Point { @point_at(@width, @height) }

test "the market is centered, with room below it for the harbor" {
  site = Site { width: 8, height: 6, counters: [], awnings: [], steps: Cell { x: 1, y: 5 } }
  camera = Camera.fit(site, 1000.0, 355.0)
  expect camera.tile.is_near(50.0, 0.001)
  expect camera.point_at(301.0, 1.0).cell() == Cell { x: 0, y: 0 }
  expect camera.point_at(699.0, 299.0).cell() == Cell { x: 7, y: 5 }
  expect camera.point_at(701.0, 301.0).cell() == Cell { x: 8, y: 6 }
}
