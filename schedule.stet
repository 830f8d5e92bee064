// Visvalingam's method for a whole drawing: takes the allowed step with the smallest triangle, in
// whichever line it is, until none is allowed. It takes expected n log n time, since places are
// found by hashing.

import ./chain { Link }
import ./places { Vertex, has_shape }
import ./remaining { Remaining, are_taken, is_safe, keeps_pins, no_step }
import ./tournament { Tournament }
import ./triangle { Point }

// For each point of each line, `steps` has the number of the step that removes it, or else
// `no_step`. `areas` has each step's effective area.
pub data Schedule { steps: List<List<Size>>, areas: List<F64> }

// Of steps whose triangles tie, the one that has the earliest point of the earliest line goes
// first. The points have to be finite. `pins` says whether each point of each line is pinned.
pub fn Schedule.of(lines: [List<Point>], pins: [List<Bool>]) -> Schedule {
  proved require has_shape(lines, pins)
  claim result.is_well_formed() and is_safe(lines, result.steps)
  claim keeps_pins(lines, pins, result.steps)
  claim terminates

  // The lines are laid end to end, and a point's slot is its position in the whole. Their endpoints
  // stay, so no triangle ever spans two lines. A group competes in the slot of its first point.
  vertices = places.vertices_of(lines)
  points = vertices.map(vertex => lines[vertex.line][vertex.index])
  var links = chain.link_all(points.size)
  var groups = places.groups_of(lines)
  var tournament = Tournament.new(points.size)
  for slot, group in groups {
    if not group.is_empty() { tournament.put(slot, chain.area_at(points, links, slot)) }
  }

  var left = Remaining.new(lines, pins), areas = List<F64>()
  while tournament.winner() is some(smallest) {
    invariant left.step_count == areas.size
    invariant every group in groups { places.is_group(lines, group) }
    invariant every slot in 0..points.size {
      if tournament.has(slot) { groups[slot].size > 0 }
    }

    decreases groups.count(group => group.size > 0)

    // A ring never gets a point back, so a group that it holds now is held for good.
    group = replace(edit groups[smallest.slot], [])
    if left.remove_if_allowed(group) {
      areas.push(max(areas.last() else 0.0, smallest.area))
      close_gap(points, groups, edit links, edit tournament, smallest.slot)
    }

    tournament.remove(smallest.slot)
  }

  Schedule { steps: left.steps, areas }
}

pub fn Schedule.step_of(self, vertex: Vertex) -> Size {
  require vertex.line < @steps.size and vertex.index < @steps[vertex.line].size

  @steps[vertex.line][vertex.index]
}

pub fn Schedule.area_of(self, step: Size) -> F64 {
  require step == no_step or step < @areas.size

  if step == no_step { F64.infinity() } else { @areas[step] }
}

// Joins the neighbours of a group's first point, whose slot is `gap`, and measures their new
// triangles. Between two junctions, all passes along a border have the same triangles, so only the
// first needs its links.
fn close_gap(
  points: [Point],
  groups: [List<Vertex>],
  edit links: [Link],
  edit tournament: Tournament,
  gap: Size,
) {
  proved require are_in_range(links, points.size)
  proved require gap < points.size and groups.size == points.size == tournament.size
  claim are_in_range(links, points.size) and tournament.size == points.size
  claim every slot in 0..points.size {
    if tournament.has(slot) { (old tournament).has(slot) or groups[slot].size > 0 }
  }

  Link { before, after } = chain.unlink(edit links, gap)
  for neighbour in [before, after] {
    if not groups[neighbour].is_empty() {
      tournament.put(neighbour, chain.area_at(points, links, neighbour))
    }
  }
}

pub spec fn Schedule.is_well_formed(self) -> Bool {
  are_taken(@steps, @areas.size) and never_fall(@areas)
}

spec fn never_fall(areas: [F64]) -> Bool {
  every later, area in areas {
    area >= 0.0 and every earlier in 0..later { areas[earlier] <= area }
  }
}

spec fn are_in_range(links: [Link], size: Int) -> Bool {
  links.size == size and every link in links { link.before < size and link.after < size }
}
