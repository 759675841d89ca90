// The part of the map that's nearer to one candidate than to any other. This is only for drawing,
// and no count depends on it.
import ../rules/election { Candidate, Election }
import ../rules/point { Point }

pub type Corner = (F64, F64)

pub fn corners(election: Election, candidate: Candidate) -> List<Corner> {
  (right, bottom) = (F64(point.width), F64(point.height))
  var shape: List<Corner> = [(0.0, 0.0), (right, 0.0), (right, bottom), (0.0, bottom)]
  for rival in election.candidates {
    // Of two candidates on the same spot, the earlier name gets everything.
    if rival.at == candidate.at and rival.name.is_before(candidate.name) { return [] }
    shape = nearer_part(shape, candidate.at, rival.at)
  }

  shape
}

// Cuts a convex shape along the line that's halfway between two places.
fn nearer_part(shape: [Corner], home: Point, away: Point) -> List<Corner> {
  var kept = List<Corner>()
  for i, from in shape {
    to = shape[(i + 1) % shape.size]
    (start, end) = (lean(from, home, away), lean(to, home, away))
    if start >= 0.0 { kept.push(from) }
    if start * end < 0.0 {
      share = start / (start - end)
      kept.push((from.0 + (to.0 - from.0) * share, from.1 + (to.1 - from.1) * share))
    }
  }

  kept
}

// This is positive on home's side of the line, and changes evenly along an edge.
fn lean(corner: Corner, home: Point, away: Point) -> F64 {
  squared_distance(corner, away) - squared_distance(corner, home)
}

fn squared_distance(corner: Corner, place: Point) -> F64 {
  (across, down) = (corner.0 - F64(place.x), corner.1 - F64(place.y))
  across * across + down * down
}
