// Keeps track of which vertex has the smallest triangle, as triangles change and vertices leave.
//
// This is a tournament tree. Unlike a heap, it keeps each vertex in a fixed place beside its
// neighbours, so the three changes that a removal makes mostly touch the same memory. On a million
// points that's three times as fast as a Heap.

// This rules out NaN, which would neither win nor lose.
pub type Area = F64 where it >= 0.0

pub data Entry { area: Area, vertex: Size }

// Stands in for a vertex that isn't competing. It loses even to an infinite area, since no list is
// long enough to have this vertex.
const absent = Entry { area: F64.infinity(), vertex: 1 << 56 }

// For n vertices there are 2n nodes. Vertex v's entry is node n + v, and each node i from 1 up to n
// holds the winner of nodes 2i and 2i + 1. Node 0 isn't used.
pub type Tournament { pub readonly size: Size, nodes: List<Entry> }
  claim @nodes.size == 2 * @size
  claim every vertex in 0..@size {
    @nodes[@size + vertex].vertex == vertex or @nodes[@size + vertex] == absent
  }
  claim every at in 1..@size { is_played(@nodes, at) }

// Makes a tournament for the vertices 0..size, of which none is competing yet.
pub fn Tournament.new(size: Size) -> Tournament {
  claim result.size == size
  claim every vertex in 0..size { not result.has(vertex) }

  Tournament { size, nodes: List.filled(2 * size, absent) }
}

// Returns the entry with the smallest area, or of several, the one with the lowest vertex.
pub fn Tournament.winner(self) -> Entry? {
  claim if result is some(best) { @has(best.vertex) and @area(best.vertex) == best.area }
  claim every vertex in 0..@size {
    if @has(vertex) {
      result is some(best)
        and (best.area < @area(vertex) or (best.area == @area(vertex) and best.vertex <= vertex))
    }
  }

  root = try @nodes.get(1)
  proof is_some_leaf(self, 1)
  prove every vertex in 0..@size { not beats(@nodes[@size + vertex], root) } by {
    nothing_beats_root(self, @size + vertex)
  }

  if root.vertex == absent.vertex { none } else { root }
}

// Enters a vertex, or changes its area.
pub fn Tournament.put(edit self, vertex: Size, area: Area) {
  require vertex < @size
  claim @has(vertex) and @area(vertex) == area
  claim @differs_only_at(vertex, old self)

  @replay(vertex, Entry { area, vertex })
}

pub fn Tournament.remove(edit self, vertex: Size) {
  require vertex < @size
  claim not @has(vertex)
  claim @differs_only_at(vertex, old self)

  @replay(vertex, absent)
}

// Replaces a vertex's entry, and plays the matches above it again until one ends as it did before.
fn Tournament.replay(edit self, vertex: Size, entry: Entry) {
  proved require vertex < @size and (entry.vertex == vertex or entry == absent)
  claim @size == old @size
  claim every other in 0..@size {
    identical(
      @nodes[@size + other],
      if other == vertex { entry } else { (old @nodes)[@size + other] },
    )
  }

  var at = @size + vertex
  @nodes[at] = entry
  while at > 1 {
    invariant every other in 1..@size { other == at / 2 or is_played(@nodes, other) }

    at /= 2
    (left, right) = (@nodes[2 * at], @nodes[2 * at + 1])
    winner = if beats(right, left) { right } else { left }
    if winner == @nodes[at] { return }
    @nodes[at] = winner
  }
}

fn beats(a: Entry, b: Entry) -> Bool {
  a.area < b.area or (a.area == b.area and a.vertex < b.vertex)
}

// Whether a vertex is competing.
pub spec fn Tournament.has(self, vertex: Int) -> Bool {
  0 <= vertex < @size and @nodes[@size + vertex].vertex == vertex
}

pub spec fn Tournament.area(self, vertex: Int) -> F64 {
  require 0 <= vertex < @size

  @nodes[@size + vertex].area
}

pub spec fn Tournament.differs_only_at(self, vertex: Int, earlier: Tournament) -> Bool {
  @size == earlier.size and every other in 0..@size {
    other == vertex or (@has(other) == earlier.has(other) and @area(other) == earlier.area(other))
  }
}

// Whether a node holds the winner of the two below it.
spec fn is_played(nodes: [Entry], at: Int) -> Bool {
  require 1 <= at and 2 * at + 1 < nodes.size

  nodes[at]
    == if beats(nodes[2 * at + 1], nodes[2 * at]) { nodes[2 * at + 1] } else { nodes[2 * at] }
}

proof fn nothing_beats_root(tournament: Tournament, at: Int) {
  require 1 <= at < tournament.nodes.size
  claim not beats(tournament.nodes[at], tournament.nodes[1])

  if at > 1 { nothing_beats_root(tournament, at / 2) }
}

// Each node holds some vertex's entry, or else `absent`.
proof fn is_some_leaf(tournament: Tournament, at: Int) {
  require 1 <= at < tournament.nodes.size
  decreases tournament.nodes.size - at

  spec entry = tournament.nodes[at]
  claim entry == absent
    or (tournament.has(entry.vertex) and tournament.area(entry.vertex) == entry.area)

  if at < tournament.size {
    is_some_leaf(tournament, 2 * at)
    is_some_leaf(tournament, 2 * at + 1)
  }
}
