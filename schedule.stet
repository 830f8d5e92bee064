// Visvalingam's method for a whole drawing: takes the allowed step with the smallest triangle, in
// whichever line it is, until none is allowed. It takes n log n time.

import ./chain { Link }
import ./rings { Corners }
import ./places { Vertex }
import ./tournament { Tournament }
import ./triangle { Point }

// For each point of each line, `steps` has the number of the step that removes it, or else
// `no_step`. `areas` has each step's effective area.
pub data Schedule { steps: List<List<Size>>, areas: List<F64> }

// This is later than any step, since no list is long enough to reach it.
pub const no_step = 1 << 56

// Of steps whose triangles tie, the one that has the earliest point of the earliest line goes
// first. The points have to be finite. `pins` says whether each point of each line is pinned.
pub fn Schedule.of(lines: [List<Point>], pins: [List<Bool>]) -> Schedule {
  proved require has_shape(lines, pins)
  claim result.is_well_formed() and is_safe(lines, result.steps)
  claim keeps_pins(lines, pins, result.steps)
  claim terminates

  // The lines are laid end to end. Their endpoints stay, so no triangle ever spans two of them.
  vertices = places.vertices_of(lines)
  points = vertices.map(vertex => lines[vertex.line][vertex.index])
  var links = chain.link_all(points.size)
  var groups = places.groups_of(lines)
  var tournament = Tournament.new(points.size)
  for leader, group in groups {
    if not group.is_empty() { tournament.put(leader, chain.area_at(points, links, leader)) }
  }

  var steps = lines.map(line => List<Size>.filled(line.size, no_step)), areas = List<F64>()
  var spare = lines.map(line => rings.spare_points(line))
  var ring_corners = lines.map(line => Corners.of(line))
  while tournament.winner() is some(smallest) {
    // The rules hold after every step, since each removes a whole group that its lines can spare.
    invariant keeps_joins(lines, steps) and can_spare(lines, steps, spare)

    // A step only changes its own group's points, and none of those is pinned or a ring's corner.
    invariant keeps_pins(lines, pins, steps) and rings.are_left(lines, steps, ring_corners)
    invariant every group in groups { places.is_group(lines, group) }
    invariant every other in 0..points.size {
      if tournament.has(other) { groups[other].size > 0 }
    }

    decreases groups.count(group => group.size > 0)

    // A ring never gets a point back, so a group that it holds now is held for good.
    group = replace(edit groups[smallest.vertex], [])
    if remove_if_allowed(
      group,
      areas.size,
      lines,
      pins,
      edit steps,
      edit spare,
      edit ring_corners,
    ) {
      areas.push(max(areas.last() else 0.0, smallest.area))
      close_gap(points, groups, edit links, edit tournament, smallest.vertex)
    }

    tournament.remove(smallest.vertex)
  }

  Schedule { steps, areas }
}

pub fn Schedule.step_of(self, vertex: Vertex) -> Size {
  require vertex.line < @steps.size and vertex.index < @steps[vertex.line].size

  @steps[vertex.line][vertex.index]
}

pub fn Schedule.area_of(self, step: Size) -> F64 {
  require step == no_step or step < @areas.size

  if step == no_step { F64.infinity() } else { @areas[step] }
}

// Removes a group in this step and returns true, unless a pin or a ring holds one of its points.
// That holds the whole group, or a border would come apart there.
fn remove_if_allowed(
  group: [Vertex],
  step: Size,
  lines: [List<Point>],
  pins: [List<Bool>],
  edit steps: [List<Size>],
  edit spare: [Int],
  edit ring_corners: [Corners?],
) -> Bool {
  proved require places.is_group(lines, group) and step < no_step and are_taken(steps, step)
  proved require keeps_joins(lines, steps) and can_spare(lines, steps, spare)
  proved require keeps_pins(lines, pins, steps) and rings.are_left(lines, steps, ring_corners)
  claim are_taken(steps, if result { step + 1 } else { step })
  claim keeps_joins(lines, steps) and can_spare(lines, steps, spare)
  claim keeps_pins(lines, pins, steps) and rings.are_left(lines, steps, ring_corners)

  if group.any(vertex => pins[vertex.line][vertex.index]) { return false }
  if not is_spare(group, spare) { return false }

  // This check has to come last, since it moves the corners if it passes.
  if not rings.move_off(group, lines, steps, edit ring_corners) { return false }

  spec before = steps
  remove(group, step, edit steps, edit spare, proof_only(lines))
  proof rings.stay_left(lines, before, steps, ring_corners)
  true
}

// Whether each line may lose all the points that it has in a group, where they're side by side.
// `spare` is how many more points each line may lose.
fn is_spare(group: [Vertex], spare: [Int]) -> Bool {
  proved require places.are_in_order(group) and every vertex in group { vertex.line < spare.size }
  claim result == every vertex in group { count_in(group, vertex.line) <= spare[vertex.line] }

  var taken = 0
  for at, vertex in group {
    invariant at == 0 or taken == count_in(group[..at], group[at - 1].line)
    invariant every earlier in group[..at] {
      count_in(group[..at], earlier.line) <= spare[earlier.line]
    }

    taken = if at > 0 and group[at - 1].line == vertex.line { taken + 1 } else { 1 }
    if taken > spare[vertex.line] { return false }
  }

  true
}

// Records that a group goes in this step. `lines` is only for the proof.
fn remove(
  group: [Vertex],
  step: Size,
  edit steps: [List<Size>],
  edit spare: [Int],
  lines: ProofOnly<List<List<Point>>>,
) {
  proved require places.is_group(lines, group) and step < no_step and are_taken(steps, step)
  proved require keeps_joins(lines, steps) and can_spare(lines, steps, spare)
  proved require every vertex in group { count_in(group, vertex.line) <= spare[vertex.line] }
  claim are_taken(steps, step + 1) and keeps_joins(lines, steps) and can_spare(lines, steps, spare)
  claim every other: Vertex {
    if places.is_in(lines, other) and not group.has(other) {
      steps[other.line][other.index] == (old steps)[other.line][other.index]
    }
  }

  for at, vertex in group {
    invariant has_shape(lines, steps) and are_taken(steps, step + 1)
    invariant can_spare(lines, steps, spare)
    invariant every line in 0..lines.size { count_in(group[at..], line) <= spare[line] }
    invariant every other: Vertex {
      if places.is_in(lines, other) {
        steps[other.line][other.index]
          == if group[..at].has(other) { step } else { (old steps)[other.line][other.index] }
      }
    }

    steps[vertex.line][vertex.index] = step
    spare[vertex.line] -= 1
  }
}

// Joins the neighbours of a group's first point, and measures their new triangles. Between two
// junctions, all passes along a border have the same triangles, so only the first needs its links.
fn close_gap(
  points: [Point],
  groups: [List<Vertex>],
  edit links: [Link],
  edit tournament: Tournament,
  leader: Size,
) {
  proved require are_in_range(links, points.size)
  proved require leader < points.size and groups.size == points.size == tournament.size
  claim are_in_range(links, points.size) and tournament.size == points.size
  claim every other in 0..points.size {
    if tournament.has(other) { (old tournament).has(other) or groups[other].size > 0 }
  }

  Link { before, after } = chain.unlink(edit links, leader)
  for neighbour in [before, after] {
    if not groups[neighbour].is_empty() {
      tournament.put(neighbour, chain.area_at(points, links, neighbour))
    }
  }
}

pub spec fn Schedule.is_well_formed(self) -> Bool {
  are_taken(@steps, @areas.size) and never_fall(@areas)
}

// Whether each point that goes does so in one of the first `count` steps.
spec fn are_taken(steps: [List<Size>], count: Int) -> Bool {
  every line in steps {
    every step in line { step < count or step == no_step }
  }
}

spec fn never_fall(areas: [F64]) -> Bool {
  every later, area in areas {
    area >= 0.0 and every earlier in 0..later { areas[earlier] <= area }
  }
}

// Whether these steps keep the lines' endpoints, their joins, four points of each ring, and
// a triangle of each ring that isn't flat.
pub spec fn is_safe(lines: [List<Point>], steps: [List<Size>]) -> Bool {
  keeps_joins(lines, steps) and every line, points in lines {
    steps[line].count(step => step == no_step) >= rings.least_size(points)
      and if rings.needs_corners(points) {
        any found: Corners { found.are_kept(points, steps[line]) }
      }
  }
}

// Whether no endpoint goes, and points that meet go in the same step.
spec fn keeps_joins(lines: [List<Point>], steps: [List<Size>]) -> Bool {
  has_shape(lines, steps)
    and (every line in steps {
      line.size == 0 or (line[0] == no_step and line[line.size - 1] == no_step)
    })
    and every one: Vertex {
      every other: Vertex {
        if places.meet(lines, one, other) {
          steps[one.line][one.index] == steps[other.line][other.index]
        }
      }
    }
}

// Whether no pinned point goes.
pub spec fn keeps_pins(lines: [List<Point>], pins: [List<Bool>], steps: [List<Size>]) -> Bool {
  has_shape(lines, pins) and has_shape(lines, steps) and every vertex: Vertex {
    if places.is_in(lines, vertex) and pins[vertex.line][vertex.index] {
      steps[vertex.line][vertex.index] == no_step
    }
  }
}

// Whether each line can lose as many more points as `spare` says.
spec fn can_spare(lines: [List<Point>], steps: [List<Size>], spare: [Int]) -> Bool {
  steps.size == spare.size == lines.size and every line, points in lines {
    0 <= spare[line] <= steps[line].count(step => step == no_step) - rings.least_size(points)
  }
}

spec fn count_in(group: [Vertex], line: Int) -> Int { group.count(vertex => vertex.line == line) }

// Whether `items` has one item for each point of each line.
pub spec fn has_shape<T: Exact>(lines: [List<Point>], items: [List<T>]) -> Bool {
  items.size == lines.size and every line, points in lines { items[line].size == points.size }
}

spec fn are_in_range(links: [Link], size: Int) -> Bool {
  links.size == size and every link in links { link.before < size and link.after < size }
}
