// Finds where a drawing's lines meet, and so which of its points can go, and which go together.

import ./triangle { Point }

// One of a drawing's points, by its line and its index in that line.
pub data Vertex { line: Size, index: Size }

// A position as a Map's key, which a float can't be.
data Place { x: u64, y: u64 }

// Returns every point of the drawing, line by line.
pub fn vertices_of(lines: [List<Point>]) -> List<Vertex> {
  claim result.size == lines.sum(points => points.size) and are_in_order(result)
  claim every vertex: Vertex { result.has(vertex) == is_in(lines, vertex) }

  var vertices = List<Vertex>()
  for line, points in lines {
    for index in 0..points.size {
      invariant every vertex: Vertex {
        vertices.has(vertex) == (is_in(lines, vertex) and comes_before(vertex, line, index))
      }

      vertices.push(Vertex { line, index })
    }
  }

  vertices
}

// A group is the points that one step removes: all those at a border place, or one that no other
// line shares. Returns the group that each point is the first of, line by line. That's empty for an
// endpoint, at a junction, and for a border place's later points.
pub fn groups_of(lines: [List<Point>]) -> List<List<Vertex>> {
  claim result.size == lines.sum(points => points.size)
  claim every group in result { is_group(lines, group) }

  vertices = vertices_of(lines)
  visits = vertices.group_by(vertex => place_at(lines, vertex))
  prove every vertex in vertices { visits.has(place_at(lines, vertex)) }
  prove every place, here in visits {
    here == vertices.filter(vertex => place_at(lines, vertex) == place)
  }

  prove every place, here in visits { are_in_order(here) } by {
    visits_are_in_order(lines, vertices, place)
  }

  vertices.map(vertex => group_led_by(lines, vertex, visits[place_at(lines, vertex)]))
}

// Whether a group has this point. It may have thousands, but they're in order.
pub fn is_among(group: [Vertex], vertex: Vertex) -> Bool {
  proved require are_in_order(group)
  claim result == group.has(vertex)

  at = group.partition_point(other => (other.line, other.index) < (vertex.line, vertex.index))
  at < group.size and group[at] == vertex
}

// `visits` is all the points at the vertex's place, line by line. There may be thousands, so only
// the first of them reads them all.
fn group_led_by(lines: [List<Point>], vertex: Vertex, visits: [Vertex]) -> List<Vertex> {
  proved require is_in(lines, vertex) and visits.has(vertex) and are_in_order(visits)
  proved require every other: Vertex {
    visits.has(other) == (is_in(lines, other) and place_at(lines, other) == place_at(lines, vertex))
  }

  claim is_group(lines, result)

  is_shared = visits[0].line != visits[visits.size - 1].line
  if not is_shared and is_inner(lines, vertex) { return [vertex] }
  if is_shared and vertex == visits[0] and is_border(lines, visits) { return visits }
  []
}

// Whether every pass through a shared place goes between the same two other places.
fn is_border(lines: [List<Point>], visits: [Vertex]) -> Bool {
  proved require visits.size > 0 and every vertex in visits { is_in(lines, vertex) }

  if not visits.all(vertex => is_inner(lines, vertex)) { return false }
  here = place_at(lines, visits[0])
  (before, after) = neighbours(lines, visits[0])
  before != after and before != here and after != here and visits.all(vertex => {
    others = neighbours(lines, vertex)
    others == (before, after) or others == (after, before)
  })
}

fn neighbours(lines: [List<Point>], vertex: Vertex) -> (Place, Place) {
  proved require has_neighbours(lines, vertex)

  points = lines[vertex.line]
  (place_of(points[vertex.index - 1]), place_of(points[vertex.index + 1]))
}

fn is_inner(lines: [List<Point>], vertex: Vertex) -> Bool {
  proved require is_in(lines, vertex)

  0 < vertex.index < lines[vertex.line].size - 1
}

fn place_at(lines: [List<Point>], vertex: Vertex) -> Place {
  require vertex.line < lines.size and vertex.index < lines[vertex.line].size

  place_of(lines[vertex.line][vertex.index])
}

fn place_of(point: Point) -> Place { Place { x: key_of(point.x), y: key_of(point.y) } }

// 0 and -0 are the only equal numbers whose bits differ.
fn key_of(coordinate: F64) -> u64 {
  if coordinate == 0.0 { 0 } else { coordinate.bits() }
}

pub spec fn is_in(lines: [List<Point>], vertex: Vertex) -> Bool {
  vertex.line < lines.size and vertex.index < lines[vertex.line].size
}

// Whether `items` has one item for each point of each line.
pub spec fn has_shape<T: Exact>(lines: [List<Point>], items: [List<T>]) -> Bool {
  items.size == lines.size and every line, points in lines { items[line].size == points.size }
}

pub spec fn has_neighbours(lines: [List<Point>], vertex: Vertex) -> Bool {
  is_in(lines, vertex) and 0 < vertex.index < lines[vertex.line].size - 1
}

// Whether these are points of two different lines, at the same place.
pub spec fn meet(lines: [List<Point>], one: Vertex, other: Vertex) -> Bool {
  is_in(lines, one)
    and is_in(lines, other)
    and one.line != other.line
    and lines[one.line][one.index] == lines[other.line][other.index]
}

// Whether these points are in order, and removing them takes no endpoint and leaves none that met
// one of them.
pub spec fn is_group(lines: [List<Point>], group: [Vertex]) -> Bool {
  (every vertex in group { has_neighbours(lines, vertex) })
    and are_in_order(group)
    and every vertex in group {
      every other: Vertex {
        if meet(lines, vertex, other) { group.has(other) }
      }
    }
}

pub spec fn are_in_order(vertices: [Vertex]) -> Bool {
  every j in 0..vertices.size {
    every i in 0..j {
      comes_before(vertices[i], vertices[j].line, vertices[j].index)
    }
  }
}

spec fn comes_before(vertex: Vertex, line: Int, index: Int) -> Bool {
  vertex.line < line or (vertex.line == line and vertex.index < index)
}

proof fn visits_are_in_order(lines: [List<Point>], vertices: [Vertex], place: Place) {
  require are_in_order(vertices), every vertex in vertices { is_in(lines, vertex) }
  claim are_in_order(vertices.filter(vertex => place_at(lines, vertex) == place))
}
