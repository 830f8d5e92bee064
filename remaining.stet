// What a drawing has left, partway through its steps. This decides whether a step is allowed, and
// schedule.stet decides which one to try next.

import ./places { Vertex, has_shape }
import ./rings { Corners }
import ./triangle { Point }

// The step of a point that's still there. It's later than any real step, since no list is long
// enough to reach it.
pub const no_step = 1 << 56

pub type Remaining {
  // The drawing as given, and whether each of its points is pinned.
  pub readonly lines: [List<Point>],
  pub readonly pins: [List<Bool>],
  // For each point of each line, the number of the step that removed it, or else `no_step`.
  pub readonly steps: List<List<Size>>,
  pub readonly step_count: Size,
  // For each line, how many more points it may lose, and any corners that keep it from going flat.
  spare: List<Int>,
  corners: List<Corners?>,
}
  claim are_taken(@steps, @step_count)
  claim keeps_endpoints(@steps) and keeps_joins(@lines, @steps)
  claim keeps_pins(@lines, @pins, @steps)
  claim can_spare(@lines, @steps, @spare)
  claim keeps_corners(@lines, @steps, @corners)

pub fn Remaining.new(lines: [List<Point>], pins: [List<Bool>]) -> Remaining {
  proved require has_shape(lines, pins)
  claim identical(result.lines, lines) and identical(result.pins, pins) and result.step_count == 0

  Remaining {
    lines,
    pins,
    steps: lines.map(line => List<Size>.filled(line.size, no_step)),
    step_count: 0,
    spare: lines.map(line => rings.spare_points(line)),
    corners: lines.map(line => Corners.of(line)),
  }
}

// Removes a group as the next step and returns true, unless a pin or a ring holds one of its
// points. That holds the whole group, or a border would come apart there.
pub fn Remaining.remove_if_allowed(edit self, group: [Vertex]) -> Bool {
  proved require places.is_group(@lines, group) and @step_count < no_step
  claim @step_count == old @step_count + Int(result)

  if group.any(vertex => @pins[vertex.line][vertex.index]) { return false }
  if not @is_spare(group) { return false }

  // This check has to come last, since it moves the corners if it passes.
  if not @move_corners_off(group) { return false }

  @remove(group)
  true
}

// Whether each line can spare all the points that it has in a group.
fn Remaining.is_spare(self, group: [Vertex]) -> Bool {
  proved require places.are_in_order(group) and every vertex in group { vertex.line < @spare.size }
  claim result == every vertex in group { count_in(group, vertex.line) <= @spare[vertex.line] }

  // A group is sorted by line, so one running count serves each line in turn.
  var taken = 0
  for at, vertex in group {
    invariant at == 0 or taken == count_in(group[..at], group[at - 1].line)
    invariant every earlier in group[..at] {
      count_in(group[..at], earlier.line) <= @spare[earlier.line]
    }

    taken = if at > 0 and group[at - 1].line == vertex.line { taken + 1 } else { 1 }
    if taken > @spare[vertex.line] { return false }
  }

  true
}

// Moves the rings' corners off a group that's about to go. If some ring would be flat without the
// group, it changes nothing and returns false.
//
// A refusal wastes its searches. But the corners that they were to replace then stay for good, so
// that happens to a ring at most twice.
fn Remaining.move_corners_off(edit self, group: [Vertex]) -> Bool {
  proved require places.is_group(@lines, group)
  claim if result {
    every vertex in group { not is_corner(@corners, vertex) }
  }

  var moves = List<(Size, Corners)>()
  for at, Vertex { line, index } in group {
    invariant every (ring, found) in moves { can_move(group, @lines, @steps, ring, found) }
    invariant every vertex in group[..at] {
      if is_corner(@corners, vertex) {
        any (ring, _) in moves { ring == vertex.line }
      }
    }

    if @corners[line] is some(from) and (index == from.second or index == from.third) {
      found = rings.find_corners(@lines[line], from, other => {
        @steps[line][other] == no_step and not places.is_among(group, Vertex { line, index: other })
      })

      moves.push((line, found else return false))
    }
  }

  for at, (line, found) in moves {
    invariant every vertex in group {
      if is_corner(@corners, vertex) {
        any later in at..moves.size { moves[later].0 == vertex.line }
      }
    }

    @corners[line] = found
  }

  true
}

// Records that a group goes in the next step, once it has passed all three checks.
fn Remaining.remove(edit self, group: [Vertex]) {
  proved require places.is_group(@lines, group) and @step_count < no_step
  proved require every vertex in group { not @pins[vertex.line][vertex.index] }
  proved require every vertex in group { count_in(group, vertex.line) <= @spare[vertex.line] }
  proved require every vertex in group { not is_corner(@corners, vertex) }
  claim @step_count == old @step_count + 1
  claim every other: Vertex {
    if places.is_in(@lines, other) and not group.has(other) {
      @steps[other.line][other.index] == (old @steps)[other.line][other.index]
    }
  }

  for at, vertex in group {
    invariant has_shape(@lines, @steps) and are_taken(@steps, @step_count + 1)
    invariant can_spare(@lines, @steps, @spare)
    invariant every line in 0..@lines.size { count_in(group[at..], line) <= @spare[line] }
    invariant every other: Vertex {
      if places.is_in(@lines, other) {
        @steps[other.line][other.index]
          == if group[..at].has(other) {
            @step_count
          } else {
            (old @steps)[other.line][other.index]
          }
      }
    }

    @steps[vertex.line][vertex.index] = @step_count
    @spare[vertex.line] -= 1
  }

  @step_count += 1
  proof corners_stay(@lines, old @steps, @steps, @corners)
}

// Whether each point that goes does so in one of the first `count` steps.
pub spec fn are_taken(steps: [List<Size>], count: Int) -> Bool {
  every line in steps {
    every step in line { step < count or step == no_step }
  }
}

// Whether these steps keep the lines' endpoints, their joins, four points of each ring, and
// a triangle of each ring that isn't flat.
pub spec fn is_safe(lines: [List<Point>], steps: [List<Size>]) -> Bool {
  keeps_endpoints(steps) and keeps_joins(lines, steps) and every line, points in lines {
    steps[line].count(step => step == no_step) >= rings.least_size(points)
      and if rings.needs_corners(points) {
        any found: Corners { keeps_triangle(points, steps[line], found) }
      }
  }
}

spec fn keeps_endpoints(steps: [List<Size>]) -> Bool {
  every line in steps {
    line.size == 0 or (line[0] == no_step and line[line.size - 1] == no_step)
  }
}

// Whether points that meet go in the same step.
spec fn keeps_joins(lines: [List<Point>], steps: [List<Size>]) -> Bool {
  has_shape(lines, steps) and every one: Vertex {
    every other: Vertex {
      if places.meet(lines, one, other) {
        steps[one.line][one.index] == steps[other.line][other.index]
      }
    }
  }
}

pub spec fn keeps_pins(lines: [List<Point>], pins: [List<Bool>], steps: [List<Size>]) -> Bool {
  has_shape(lines, pins) and has_shape(lines, steps) and every vertex: Vertex {
    if places.is_in(lines, vertex) and pins[vertex.line][vertex.index] {
      steps[vertex.line][vertex.index] == no_step
    }
  }
}

// Whether each line can lose as many more points as `spare` says.
spec fn can_spare(lines: [List<Point>], steps: [List<Size>], spare: [Int]) -> Bool {
  steps.size == spare.size == lines.size and every line, points in lines {
    0 <= spare[line] <= steps[line].count(step => step == no_step) - rings.least_size(points)
  }
}

spec fn count_in(group: [Vertex], line: Int) -> Int { group.count(vertex => vertex.line == line) }

// Whether each ring that isn't flat has corners, and no step has removed any.
spec fn keeps_corners(lines: [List<Point>], steps: [List<Size>], corners: [Corners?]) -> Bool {
  has_shape(lines, steps) and corners.size == lines.size and every line, points in lines {
    if corners[line] is some(found) {
      keeps_triangle(points, steps[line], found)
    } else {
      not rings.needs_corners(points)
    }
  }
}

spec fn keeps_triangle(ring: [Point], steps: [Size], corners: Corners) -> Bool {
  corners.make_triangle(ring)
    and steps.get(corners.second) == no_step
    and steps.get(corners.third) == no_step
}

spec fn is_corner(corners: [Corners?], vertex: Vertex) -> Bool {
  vertex.line < corners.size
    and corners[vertex.line] is some(found)
    and (vertex.index == found.second or vertex.index == found.third)
}

// Whether a ring would still have these corners once the group had gone.
spec fn can_move(
  group: [Vertex],
  lines: [List<Point>],
  steps: [List<Size>],
  line: Size,
  to: Corners,
) -> Bool {
  line < lines.size == steps.size
    and keeps_triangle(lines[line], steps[line], to)
    and not group.has(Vertex { line, index: to.second })
    and not group.has(Vertex { line, index: to.third })
}

// A step that leaves the corners alone keeps `keeps_corners` true.
proof fn corners_stay(
  lines: [List<Point>],
  before: [List<Size>],
  after: [List<Size>],
  corners: [Corners?],
) {
  // A proof's lists have no size limit, but each line's number has to fit in a Vertex. That holds a
  // Size, and `no_step` is the largest Size.
  require lines.size <= no_step
  require keeps_corners(lines, before, corners), has_shape(lines, after)
  require every vertex: Vertex {
    if places.is_in(lines, vertex) and is_corner(corners, vertex) {
      after[vertex.line][vertex.index] == before[vertex.line][vertex.index]
    }
  }

  claim keeps_corners(lines, after, corners)

  prove every line, ring in corners {
    if ring is some(found) {
      is_corner(corners, Vertex { line, index: found.second })
        and is_corner(corners, Vertex { line, index: found.third })
        and after[line][found.second] == no_step
        and after[line][found.third] == no_step
    }
  }
}
