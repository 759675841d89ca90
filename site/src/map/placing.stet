// Where a spot is on the map, for placing an element over the drawing.
import ../rules/point { Point }

pub fn percent_across(place: Point) -> F64 { F64(place.x) * 100.0 / F64(point.width) }

pub fn percent_down(place: Point) -> F64 { F64(place.y) * 100.0 / F64(point.height) }
