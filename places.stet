// Finds where a drawing's lines meet, and so which of its points can go, and which go together.

import ./triangle { Point }

// One of a drawing's points, by its line and its index in that line.
pub data Vertex { line: Size, index: Size }

// A position as a Map's key, which a float can't be.
data Place { x: u64, y: u64 }

// Returns every point of the drawing, line by line.
pub fn vertices_of(lines: [List<Point>]) -> List<Vertex> {
  var vertices = List<Vertex>()
  for line, points in lines {
    for index in 0..points.size { vertices.push(Vertex { line, index }) }
  }

  vertices
}

// A group is the points that one step removes: all those at a border place, or one that no other
// line shares. Returns the group that each point is the first of, line by line. That's empty for an
// endpoint, at a junction, and for a border place's later points.
pub fn groups_of(lines: [List<Point>]) -> List<List<Vertex>> {
  vertices = vertices_of(lines)
  visits = vertices.group_by(vertex => place_at(lines, vertex))
  vertices.map(vertex => group_led_by(lines, vertex, visits[place_at(lines, vertex)]))
}

// `visits` is all the points at the vertex's place, line by line. There may be thousands, so only
// the first of them reads them all.
fn group_led_by(lines: [List<Point>], vertex: Vertex, visits: [Vertex]) -> List<Vertex> {
  is_shared = visits[0].line != visits[visits.size - 1].line
  if not is_shared and is_inner(lines, vertex) { return [vertex] }
  if is_shared and vertex == visits[0] and is_border(lines, visits) { return visits }
  []
}

// Whether each line passes through a shared place just once, and all between the same two places.
fn is_border(lines: [List<Point>], visits: [Vertex]) -> Bool {
  visits.all(vertex => is_inner(lines, vertex)) and every at in 1..visits.size {
    visits[at - 1].line != visits[at].line and have_same_neighbours(lines, visits[0], visits[at])
  }
}

fn have_same_neighbours(lines: [List<Point>], one: Vertex, other: Vertex) -> Bool {
  (before, after) = neighbours(lines, one)
  others = neighbours(lines, other)
  others == (before, after) or others == (after, before)
}

fn neighbours(lines: [List<Point>], vertex: Vertex) -> (Place, Place) {
  points = lines[vertex.line]
  (place_of(points[vertex.index - 1]), place_of(points[vertex.index + 1]))
}

fn is_inner(lines: [List<Point>], vertex: Vertex) -> Bool {
  0 < vertex.index < lines[vertex.line].size - 1
}

fn place_at(lines: [List<Point>], vertex: Vertex) -> Place {
  place_of(lines[vertex.line][vertex.index])
}

fn place_of(point: Point) -> Place { Place { x: key_of(point.x), y: key_of(point.y) } }

// 0 and -0 are the only equal numbers whose bits differ.
fn key_of(coordinate: F64) -> u64 {
  if coordinate == 0.0 { 0 } else { coordinate.bits() }
}
