// Keeps a ring from going flat. Its start is never removed, so it's enough to know two more of its
// points that make a triangle with that one, and to find others before either of them goes.

import ./places { Vertex }
import ./triangle { Point }

// Of the points that a ring has left, `second` is the first that's away from its start, and `third`
// is the first that's off the straight line through those two. Removing points never makes either
// index smaller, so each search begins where the last one ended.
pub data Corners { second: Size, third: Size }

// Returns none if the ring is flat.
pub fn Corners.of(ring: [Point]) -> Corners? {
  search(ring, Corners { second: 0, third: 0 }, _ => true)
}

// Moves the rings' corners off a group that's about to go. If some ring would be flat without the
// group, it changes nothing and returns false. `is_left` says whether a point hasn't gone yet.
//
// A refusal wastes its searches. But the corners that they were to replace then stay for good, so
// that happens to a ring at most twice.
pub fn move_off(
  group: [Vertex],
  lines: [List<Point>],
  edit corners: [Corners?],
  is_left: fn(Vertex) -> Bool,
) -> Bool {
  var moves = List<(Size, Corners)>()
  for Vertex { line, index } in group {
    if corners[line] is some(from) and (index == from.second or index == from.third) {
      found = search(lines[line], from, other => {
        vertex = Vertex { line, index: other }
        is_left(vertex) and not places.is_among(group, vertex)
      })

      moves.push((line, found else return false))
    }
  }

  for (line, found) in moves { corners[line] = found }
  true
}

// Returns the corners among the points that stay, or none if those are flat.
fn search(ring: [Point], from: Corners, stays: fn(Size) -> Bool) -> Corners? {
  for second in from.second..ring.size {
    if ring[second] == ring[0] or not stays(second) { continue }
    for third in max(from.third, second + 1)..ring.size {
      if stays(third) and not triangle.is_flat(ring[0], ring[second], ring[third]) {
        return Corners { second, third }
      }
    }

    return none
  }

  none
}
