// The rules for rings. A ring is a line of four or more points that ends where it starts. It has to
// keep four points, and it can't be made flat.
//
// Its start is never removed. So to keep it from going flat, it's enough to know two more of its
// points that make a triangle with that one, and to find others before either of them goes.

import ./triangle { Point }

// Of the points that a ring has left, `second` is the first that's away from its start, and `third`
// is the first that's off the straight line through those two. Removing points never makes either
// index smaller, so each search begins where the last one ended.
pub data Corners { second: Size, third: Size }

// Returns how many of a line's points the rule of four lets go. Unless it's a ring, that's all.
pub fn spare_points(line: [Point]) -> Int {
  claim 0 <= result == line.size - least_size(line)

  if is_ring(line) { line.size - 4 } else { line.size }
}

// Returns none if the line isn't a ring, or is flat as given.
pub fn Corners.of(line: [Point]) -> Corners? {
  claim if result is some(found) { found.make_triangle(line) } else { not needs_corners(line) }

  if not is_ring(line) { return none }
  find_corners(line, Corners { second: 0, third: 0 }, _ => true)
}

// Returns the corners among the points that stay, or none if those are flat.
pub fn find_corners(ring: [Point], from: Corners, stays: fn(Size) -> Bool) -> Corners? {
  for second in from.second..ring.size {
    if ring[second] == ring[0] or not stays(second) { continue }
    for third in max(from.third, second + 1)..ring.size {
      if stays(third) and not triangle.is_flat(ring[0], ring[second], ring[third]) {
        return Corners { second, third }
      }
    }

    return none
  }

  none
}

fn is_ring(line: [Point]) -> Bool { line.size >= 4 and line[0] == line[line.size - 1] }

// The claims' own word for a ring. If they called `is_ring`, a slip there would change them too.
spec fn counts_as_ring(line: [Point]) -> Bool { line.size >= 4 and line[0] == line[line.size - 1] }

pub spec fn least_size(line: [Point]) -> Int {
  if counts_as_ring(line) { 4 } else { 0 }
}

pub spec fn needs_corners(line: [Point]) -> Bool { counts_as_ring(line) and not is_flat(line) }

pub spec fn Corners.make_triangle(self, ring: [Point]) -> Bool {
  @second < ring.size
    and @third < ring.size
    and not triangle.is_flat(ring[0], ring[@second], ring[@third])
}

// Whether these points are all at one place, or all on the straight line from the first to another.
//
// The `identical` clause says that `other` is on its own line, which the prover can't work out from
// `triangle.is_flat`. `==` wouldn't do, since the claims don't rule out a NaN coordinate.
spec fn is_flat(ring: [Point]) -> Bool {
  (every point in ring { point == ring[0] }) or any other in ring {
    other != ring[0] and every point in ring {
      point == ring[0] or identical(point, other) or triangle.is_flat(ring[0], other, point)
    }
  }
}
