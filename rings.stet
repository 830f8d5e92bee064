// The rules for rings. A ring is a line of four or more points that ends where it starts. It has to
// keep four points, and it can't be made flat.
//
// Its start is never removed. So to keep it from going flat, it's enough to know two more of its
// points that make a triangle with that one, and to find others before either of them goes.

import ./places { Vertex }
import ./schedule { has_shape, no_step }
import ./triangle { Point }

// Of the points that a ring has left, `second` is the first that's away from its start, and `third`
// is the first that's off the straight line through those two. Removing points never makes either
// index smaller, so each search begins where the last one ended.
pub data Corners { second: Size, third: Size }

// Returns how many of a line's points the rule of four lets go. Unless it's a ring, that's all.
pub fn spare_points(line: [Point]) -> Int {
  claim 0 <= result == line.size - least_size(line)

  if is_ring(line) { line.size - 4 } else { line.size }
}

// Returns none if the line isn't a ring, or is flat as given.
pub fn Corners.of(line: [Point]) -> Corners? {
  claim if result is some(found) { found.make_triangle(line) } else { not needs_corners(line) }

  if not is_ring(line) { return none }
  search(line, Corners { second: 0, third: 0 }, _ => true)
}

// Moves the rings' corners off a group that's about to go. If some ring would be flat without the
// group, it changes nothing and returns false. `steps` is the schedule so far.
//
// A refusal wastes its searches. But the corners that they were to replace then stay for good, so
// that happens to a ring at most twice.
pub fn move_off(
  group: [Vertex],
  lines: [List<Point>],
  steps: [List<Size>],
  edit corners: [Corners?],
) -> Bool {
  proved require places.is_group(lines, group) and are_left(lines, steps, corners)
  claim are_left(lines, steps, corners)
  claim if result {
    every vertex in group { not is_corner(corners, vertex) }
  }

  var moves = List<(Size, Corners)>()
  for at, Vertex { line, index } in group {
    invariant every (ring, found) in moves { can_move(group, lines, steps, ring, found) }
    invariant every vertex in group[..at] {
      if is_corner(corners, vertex) {
        any (ring, _) in moves { ring == vertex.line }
      }
    }

    if corners[line] is some(from) and (index == from.second or index == from.third) {
      found = search(lines[line], from, other => {
        steps[line][other] == no_step and not places.is_among(group, Vertex { line, index: other })
      })

      moves.push((line, found else return false))
    }
  }

  for at, (line, found) in moves {
    invariant every vertex in group {
      if is_corner(corners, vertex) {
        any later in at..moves.size { moves[later].0 == vertex.line }
      }
    }

    corners[line] = found
  }

  true
}

// Returns the corners among the points that stay, or none if those are flat.
fn search(ring: [Point], from: Corners, stays: fn(Size) -> Bool) -> Corners? {
  for second in from.second..ring.size {
    if ring[second] == ring[0] or not stays(second) { continue }
    for third in max(from.third, second + 1)..ring.size {
      if stays(third) and not triangle.is_flat(ring[0], ring[second], ring[third]) {
        return Corners { second, third }
      }
    }

    return none
  }

  none
}

fn is_ring(line: [Point]) -> Bool { line.size >= 4 and line[0] == line[line.size - 1] }

// Whether each ring that isn't flat has corners, and no step has removed any.
pub spec fn are_left(lines: [List<Point>], steps: [List<Size>], corners: [Corners?]) -> Bool {
  has_shape(lines, steps) and corners.size == lines.size and every line, points in lines {
    if corners[line] is some(found) {
      found.are_kept(points, steps[line])
    } else {
      not needs_corners(points)
    }
  }
}

// The claims' own word for a ring. If they called `is_ring`, a slip there would change them too.
spec fn counts_as_ring(line: [Point]) -> Bool { line.size >= 4 and line[0] == line[line.size - 1] }

pub spec fn least_size(line: [Point]) -> Int {
  if counts_as_ring(line) { 4 } else { 0 }
}

pub spec fn needs_corners(line: [Point]) -> Bool { counts_as_ring(line) and not is_flat(line) }

pub spec fn Corners.are_kept(self, ring: [Point], steps: [Size]) -> Bool {
  @make_triangle(ring) and steps.get(@second) == no_step and steps.get(@third) == no_step
}

spec fn Corners.make_triangle(self, ring: [Point]) -> Bool {
  @second < ring.size
    and @third < ring.size
    and not triangle.is_flat(ring[0], ring[@second], ring[@third])
}

// Whether these points are all at one place, or all on the straight line from the first to another.
spec fn is_flat(ring: [Point]) -> Bool {
  (every point in ring { point == ring[0] }) or any other in ring {
    other != ring[0] and every point in ring {
      point == ring[0] or identical(point, other) or triangle.is_flat(ring[0], other, point)
    }
  }
}

pub spec fn is_corner(corners: [Corners?], vertex: Vertex) -> Bool {
  vertex.line < corners.size
    and corners[vertex.line] is some(found)
    and (vertex.index == found.second or vertex.index == found.third)
}

// Whether a ring would still have these corners once the group had gone.
spec fn can_move(
  group: [Vertex],
  lines: [List<Point>],
  steps: [List<Size>],
  line: Size,
  to: Corners,
) -> Bool {
  line < lines.size == steps.size
    and to.are_kept(lines[line], steps[line])
    and not group.has(Vertex { line, index: to.second })
    and not group.has(Vertex { line, index: to.third })
}

// A step that leaves the corners alone keeps `are_left` true.
pub proof fn stay_left(
  lines: [List<Point>],
  before: [List<Size>],
  after: [List<Size>],
  corners: [Corners?],
) {
  require are_left(lines, before, corners), has_shape(lines, after), lines.size <= no_step
  require every vertex: Vertex {
    if places.is_in(lines, vertex) and is_corner(corners, vertex) {
      after[vertex.line][vertex.index] == before[vertex.line][vertex.index]
    }
  }

  claim are_left(lines, after, corners)

  prove every line, ring in corners {
    if ring is some(found) {
      is_corner(corners, Vertex { line, index: found.second })
        and is_corner(corners, Vertex { line, index: found.third })
        and after[line][found.second] == no_step
        and after[line][found.third] == no_step
    }
  }
}
