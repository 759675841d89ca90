// Places on the opinion map. They're whole numbers, so "nearer" and "exactly as near" are never
// decided by rounding.
pub const width = 100
pub const height = 80

pub type Across = Int where 0 <= it <= width
pub type Down = Int where 0 <= it <= height

pub data Point { x: Across, y: Down }

pub fn Point.new(x: Across, y: Down) -> Point { Point { x, y } }

// Squares compare as the distances do, and need no root.
pub fn Point.squared_distance(self, other: Point) -> Int {
  claim result == (other.x - @x) * (other.x - @x) + (other.y - @y) * (other.y - @y)

  (across, down) = (@x - other.x, @y - other.y)
  across * across + down * down
}

expect Point(1, 6).squared_distance(Point(4, 2)) == 25

// The place on the map that's nearest to a point which may be off it.
pub fn nearest(x: F64, y: F64) -> Point {
  Point(x.round().to_int_clamped(0, width), y.round().to_int_clamped(0, height))
}

expect nearest(-3.0, 12.6) == Point(0, 13) and nearest(400.0, 90.0) == Point(100, 80)
