// Places on the opinion map. They're whole numbers, so "nearer" and "exactly as near" are never
// decided by rounding.
pub const width = 100
pub const height = 80

pub type Across = Int where 0 <= it <= width
pub type Down = Int where 0 <= it <= height

pub data Point { x: Across, y: Down }

pub fn Point.new(x: Across, y: Down) -> Point { Point { x, y } }

// Squares compare as the distances do, and need no root.
pub fn Point.squared_distance(self, other: Point) -> Int {
  (across, down) = (@x - other.x, @y - other.y)
  across * across + down * down
}

expect Point(1, 6).squared_distance(Point(4, 2)) == 25
