// Visvalingam's method: removes the vertex with the smallest triangle until only the endpoints are
// left. It takes n log n time, and doesn't need to know anything about the user's point type.

import ./tournament { Tournament }
import ./triangle { Point }

// A vertex that was removed, and its effective area. That's the area of its triangle at the time,
// or the previous removal's effective area if that's larger.
pub data Removal { vertex: Size, area: F64 }

// A vertex's neighbours among those that are left. An endpoint is its own outer neighbour.
data Link { before: Size, after: Size }

// Returns every vertex but the endpoints, in the order that they're removed. Of vertices whose
// triangles tie, the earliest in the line goes first. The points have to be finite.
pub fn remove_all(points: [Point]) -> List<Removal> {
  last = points.size - 1
  var links =
    List.filled_by(points.size, i => Link { before: max(i - 1, 0), after: min(i + 1, last) })
  var tournament = Tournament.new(points.size)
  for vertex in 1..last { tournament.put(vertex, area_at(points, links, vertex)) }

  var removals = List<Removal>(), effective_area = 0.0
  while tournament.winner() is some(smallest) {
    effective_area = max(effective_area, smallest.area)
    removals.push(Removal { vertex: smallest.vertex, area: effective_area })

    Link { before, after } = links[smallest.vertex]
    links[before].after = after
    links[after].before = before
    if before > 0 { tournament.put(before, area_at(points, links, before)) }
    if after < last { tournament.put(after, area_at(points, links, after)) }

    // This comes last because the old winner, while it's there, cuts those two replays short.
    tournament.remove(smallest.vertex)
  }

  removals
}

fn area_at(points: [Point], links: [Link], vertex: Size) -> F64 {
  triangle.area(points[links[vertex].before], points[vertex], points[links[vertex].after])
}
