// Visvalingam's method for a whole drawing: takes the allowed step with the smallest triangle, in
// whichever line it is, until none is allowed. It takes n log n time.

import ./places { Vertex }
import ./removal { Link }
import ./tournament { Tournament }
import ./triangle { Point }

// For each point of each line, `steps` has the number of the step that removes it, or else
// `no_step`. `areas` has each step's effective area.
pub data Schedule { steps: List<List<Size>>, areas: List<F64> }

// This is later than any step, since no list is long enough to reach it.
pub const no_step = 1 << 56

// Of steps whose triangles tie, the one that has the earliest point of the earliest line goes
// first. The points have to be finite.
pub fn Schedule.of(lines: [List<Point>]) -> Schedule {
  // The lines are laid end to end. Their endpoints stay, so no triangle ever spans two of them.
  vertices = places.vertices_of(lines)
  points = vertices.map(vertex => lines[vertex.line][vertex.index])
  var links = removal.link_all(points.size)
  var groups = places.groups_of(lines)
  var tournament = Tournament.new(points.size)
  for leader, group in groups {
    if not group.is_empty() {
      tournament.put(leader, removal.area_at(points, links, leader))
    }
  }

  var steps = lines.map(line => List<Size>.filled(line.size, no_step)), areas = List<F64>()
  var spare = lines.map(line => if is_ring(line) { line.size - 4 } else { line.size })
  while tournament.winner() is some(smallest) {
    // A ring never gets a point back, so a group that it holds now is held for good.
    group = replace(edit groups[smallest.vertex], [])
    if group.all(vertex => spare[vertex.line] > 0) {
      remove(group, areas.size, edit steps, edit spare)
      areas.push(max(areas.last() else 0.0, smallest.area))
      close_gap(points, groups, edit links, edit tournament, smallest.vertex)
    }

    tournament.remove(smallest.vertex)
  }

  Schedule { steps, areas }
}

pub fn Schedule.step_of(self, vertex: Vertex) -> Size { @steps[vertex.line][vertex.index] }

pub fn Schedule.area_of(self, step: Size) -> F64 {
  if step == no_step { F64.infinity() } else { @areas[step] }
}

fn remove(group: [Vertex], step: Size, edit steps: [List<Size>], edit spare: [Int]) {
  for vertex in group {
    steps[vertex.line][vertex.index] = step
    spare[vertex.line] -= 1
  }
}

// Joins the neighbours of a group's first point, and measures their new triangles. Between two
// junctions, all of a border's lines have the same triangles, so only the first needs its links.
fn close_gap(
  points: [Point],
  groups: [List<Vertex>],
  edit links: [Link],
  edit tournament: Tournament,
  leader: Size,
) {
  Link { before, after } = links[leader]
  links[before].after = after
  links[after].before = before
  for neighbour in [before, after] {
    if not groups[neighbour].is_empty() {
      tournament.put(neighbour, removal.area_at(points, links, neighbour))
    }
  }
}

fn is_ring(line: [Point]) -> Bool { line.size >= 4 and line[0] == line[line.size - 1] }
