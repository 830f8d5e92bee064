// The slow way, as SPEC.md words it, for the claims to compare with. None of this is compiled.

import ./triangle { Point }

// The vertices that are left after `count` removals, in the line's order.
pub spec fn left_after(points: [Point], count: Int) -> List<Int> {
  require 0 <= count <= max(points.size - 2, 0)
  decreases count
  claim result.size == points.size - count
  claim is_simplification(points.size, result)

  if count == 0 { return range_list(0, points.size) }
  left = left_after(points, count - 1)
  left.without(smallest(points, left, left.size - 1))
}

// The vertex that goes next, after `count` removals.
pub spec fn next_vertex(points: [Point], count: Int) -> Int {
  require 0 <= count < points.size - 2

  left = left_after(points, count)
  left[smallest(points, left, left.size - 1)]
}

// The area that's recorded for that vertex, which is never below the previous one.
pub spec fn next_area(points: [Point], count: Int) -> F64 {
  require 0 <= count < points.size - 2
  decreases count

  left = left_after(points, count)
  area = triangle_at(points, left, smallest(points, left, left.size - 1))
  if count > 0 and next_area(points, count - 1) > area {
    next_area(points, count - 1)
  } else {
    area
  }
}

// Searches the positions 1..end of `left` for the first whose triangle is smallest.
pub spec fn smallest(points: [Point], left: [Int], end: Int) -> Int {
  require is_simplification(points.size, left), 2 <= end < left.size
  decreases end
  claim 1 <= result < end

  if end == 2 { return 1 }
  best = smallest(points, left, end - 1)
  if triangle_at(points, left, end - 1) < triangle_at(points, left, best) { end - 1 } else { best }
}

pub spec fn triangle_at(points: [Point], left: [Int], at: Int) -> F64 {
  require is_simplification(points.size, left), 1 <= at < left.size - 1

  triangle.area(points[left[at - 1]], points[left[at]], points[left[at + 1]])
}

// Whether these are vertices of a line of `size` points, in order, once each and with both its
// endpoints.
pub spec fn is_simplification(size: Int, vertices: [Int]) -> Bool {
  (size == 0
      or (vertices.size > 0 and vertices[0] == 0 and vertices[vertices.size - 1] == size - 1))
    and (every vertex in vertices { 0 <= vertex < size })
    and every j in 0..vertices.size {
      every i in 0..j { vertices[i] < vertices[j] }
    }
}

// The search finds the position whose triangle is smaller than the earlier ones, and no larger than
// the later ones.
pub proof fn finds_smallest(points: [Point], left: [Int], end: Int, best: Int) {
  require is_simplification(points.size, left), 1 <= best < end < left.size
  require every at in 1..best {
    triangle_at(points, left, best) < triangle_at(points, left, at)
  }

  require every at in best..end {
    triangle_at(points, left, best) <= triangle_at(points, left, at)
  }

  decreases end
  claim smallest(points, left, end) == best

  if best < end - 1 { finds_smallest(points, left, end - 1, best) }
}

// What's left is the vertices that will go later, and the endpoints.
pub proof fn later_removals_are_left(points: [Point], count: Int, vertices: [Int]) {
  spec inner = max(points.size - 2, 0)

  require 0 <= count <= inner, vertices.size == points.size - count
  require every i in 0..inner - count { vertices[i] == next_vertex(points, count + i) }
  require vertices[inner - count..] == left_after(points, inner)
  decreases inner - count

  claim is_permutation(vertices, left_after(points, count))

  if count < inner { later_removals_are_left(points, count + 1, vertices[1..]) }
}

// More removals never bring a vertex back.
pub proof fn only_shrinks(points: [Point], fewer: Int, more: Int) {
  require 0 <= fewer <= more <= max(points.size - 2, 0)
  decreases more

  about left_after(points, fewer), left_after(points, more)
  claim every vertex in left_after(points, more) { left_after(points, fewer).has(vertex) }

  if fewer < more { only_shrinks(points, fewer, more - 1) }
}

pub proof fn stays_removed(points: [Point], count: Int, later: Int) {
  require 0 <= count < later <= points.size - 2
  claim not left_after(points, later).has(next_vertex(points, count))
}

// A vertex is either left or was removed, and not both.
pub proof fn was_removed(points: [Point], count: Int, vertex: Int) {
  require 0 <= count <= max(points.size - 2, 0), 0 <= vertex < points.size
  decreases count
  claim left_after(points, count).has(vertex)
    != any earlier in 0..count { next_vertex(points, earlier) == vertex }

  if count > 0 { was_removed(points, count - 1, vertex) }
}
