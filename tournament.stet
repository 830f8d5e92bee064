// Keeps track of which vertex has the smallest triangle, as triangles change and vertices leave.
//
// This is a tournament tree. Unlike a heap, it keeps each vertex in a fixed place beside its
// neighbours, so the three changes that a removal makes mostly touch the same memory. On a million
// points that's three times as fast as a Heap.

pub data Entry { area: F64, vertex: Size }

// Stands in for a vertex that isn't competing. It loses even to an infinite area, since no list is
// long enough to have this vertex.
const absent = Entry { area: F64.infinity(), vertex: 1 << 56 }

// For n vertices there are 2n nodes. Vertex v's entry is node n + v, and each node i from 1 up to n
// holds the winner of nodes 2i and 2i + 1. Node 0 isn't used.
pub type Tournament { nodes: List<Entry> }

// Makes a tournament for the vertices 0..size, of which none is competing yet.
pub fn Tournament.new(size: Size) -> Tournament {
  Tournament { nodes: List.filled(2 * size, absent) }
}

// Returns the entry with the smallest area, or of several, the one with the lowest vertex.
pub fn Tournament.winner(self) -> Entry? {
  root = try @nodes.get(1)
  if root.vertex == absent.vertex { none } else { root }
}

// Enters a vertex, or changes its area. The area mustn't be NaN.
pub fn Tournament.put(edit self, vertex: Size, area: F64) {
  @replay(vertex, Entry { area, vertex })
}

pub fn Tournament.remove(edit self, vertex: Size) { @replay(vertex, absent) }

// Replaces a vertex's entry, and plays the matches above it again until one ends as it did before.
fn Tournament.replay(edit self, vertex: Size, entry: Entry) {
  var at = @nodes.size / 2 + vertex
  @nodes[at] = entry
  while at > 1 {
    at /= 2
    winner = play(@nodes[2 * at], @nodes[2 * at + 1])
    if winner == @nodes[at] { return }
    @nodes[at] = winner
  }
}

fn play(a: Entry, b: Entry) -> Entry {
  if b.area < a.area or (b.area == a.area and b.vertex < a.vertex) { b } else { a }
}
