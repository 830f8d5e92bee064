// Visvalingam's method for a single line: removes the vertex with the smallest triangle until only
// the endpoints are left. It takes n log n time.

import ./chain { Link }
import ./model
import ./tournament { Area, Tournament }
import ./triangle { Point }

// A vertex that was removed, and its effective area. That's the area of its triangle at the time,
// or the previous removal's effective area if that's larger.
pub data Removal { vertex: Size, area: F64 }

// Returns every vertex but the endpoints, in the order that they're removed. Of vertices whose
// triangles tie, the earliest in the line goes first. The points have to be finite.
pub fn remove_all(points: [Point]) -> List<Removal> {
  claim follows_model(points, result) and result.size == max(points.size - 2, 0)
  claim terminates

  last = points.size - 1
  var links = chain.link_all(points.size)
  var tournament = Tournament.new(points.size)
  for vertex in 1..last {
    invariant every other in 0..points.size { tournament.has(other) == (0 < other < vertex) }
    invariant every other in 1..vertex {
      tournament.area(other) == triangle.area(points[other - 1], points[other], points[other + 1])
    }

    tournament.put(vertex, chain.area_at(points, links, vertex))
  }

  var removals = List<Removal>(), effective_area = 0.0

  // The line keeps this list, which could be twice as large if it grew by itself.
  removals.reserve_exact(max(points.size - 2, 0))
  while tournament.winner() is some(smallest) {
    // The removals so far are the slow way's.
    invariant follows_model(points, removals)

    // The links and the tournament describe the slow way's line.
    invariant are_linked(points.size, links, model.left_after(points, removals.size))
    invariant are_competing(points, tournament, model.left_after(points, removals.size))
    invariant effective_area
      == if removals.is_empty() { 0.0 } else { model.next_area(points, removals.size - 1) }
    decreases points.size - removals.size

    spec left = model.left_after(points, removals.size)
    spec at = left.find(smallest.slot) else 0
    prove 1 <= at < left.size - 1 and left[at] == smallest.slot
    proof model.finds_smallest(points, left, left.size - 1, at)

    effective_area = max(effective_area, smallest.area)
    removals.push(Removal { vertex: smallest.slot, area: effective_area })
    remove(points, edit links, edit tournament, smallest.slot, proof_only(left), proof_only(at))
  }

  removals
}

// Joins a vertex's neighbours to each other, and measures their new triangles. For the proof,
// `left` is the line before the removal, and `at` is the vertex's position in it.
fn remove(
  points: [Point],
  edit links: [Link],
  edit tournament: Tournament,
  vertex: Size,
  left: ProofOnly<List<Int>>,
  at: ProofOnly<Int>,
) {
  proved require model.is_simplification(points.size, left)
  proved require 1 <= at < left.size - 1 and left[at] == vertex
  proved require are_linked(points.size, links, left) and are_competing(points, tournament, left)
  claim are_linked(points.size, links, left.without(at))
  claim are_competing(points, tournament, left.without(at))

  Link { before, after } = chain.unlink(edit links, vertex)
  prove before == left[at - 1] and after == left[at + 1]
  spec rest = left.without(at)
  prove rest.size == left.size - 1 and every i in 0..rest.size {
    rest[i] == left[if i < at { i } else { i + 1 }]
  }

  prove model.is_simplification(points.size, rest)
  if before > 0 { tournament.put(before, chain.area_at(points, links, before)) }
  if after < points.size - 1 { tournament.put(after, chain.area_at(points, links, after)) }

  // This comes last because the old winner, while it's there, cuts those two replays short.
  tournament.remove(vertex)
}

// Whether these are the slow way's first removals.
pub spec fn follows_model(points: [Point], removals: [Removal]) -> Bool {
  removals.size <= max(points.size - 2, 0) and every count, removal in removals {
    removal.vertex == model.next_vertex(points, count)
      and removal.area == model.next_area(points, count)
  }
}

// Whether the links join each of the vertices in `left` to the next.
spec fn are_linked(size: Int, links: [Link], left: [Int]) -> Bool {
  links.size == size and model.is_simplification(size, left) and every at in 1..left.size {
    links[left[at]].before == left[at - 1] and links[left[at - 1]].after == left[at]
  }
}

// Whether the tournament has just the inner vertices of `left`, with their present triangles.
spec fn are_competing(points: [Point], tournament: Tournament, left: [Int]) -> Bool {
  tournament.size == points.size
    and model.is_simplification(points.size, left)
    and (every vertex in 0..points.size {
      if tournament.has(vertex) { 0 < vertex < points.size - 1 and left.has(vertex) }
    })
    and every at in 1..left.size - 1 {
      tournament.has(left[at]) and tournament.area(left[at]) == model.triangle_at(points, left, at)
    }
}
