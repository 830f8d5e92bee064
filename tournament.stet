// Keeps track of which point has the smallest triangle, as triangles change and points leave. It
// knows each point by its slot, as chain.stet does.
//
// This is a tournament tree. Unlike a heap, it keeps each point in a fixed place beside its
// neighbours, so the three changes that a removal makes mostly touch the same memory. On a million
// points that's three times as fast as a Heap.

// This rules out NaN, which would neither win nor lose.
pub type Area = F64 where it >= 0.0

pub data Entry { area: Area, slot: Size }

// Stands in for a slot that isn't competing. It loses even to an infinite area, since no list is
// long enough to have this slot.
const absent = Entry { area: F64.infinity(), slot: 1 << 56 }

// For n slots there are 2n nodes. The entry of slot s is node n + s, and each node i from 1 up to n
// holds the winner of nodes 2i and 2i + 1. Node 0 isn't used.
pub type Tournament { pub readonly size: Size, nodes: List<Entry> }
  claim @nodes.size == 2 * @size
  claim every slot in 0..@size {
    @nodes[@size + slot].slot == slot or @nodes[@size + slot] == absent
  }
  claim every at in 1..@size { is_played(@nodes, at) }

// Makes a tournament for the slots 0..size, of which none is competing yet.
pub fn Tournament.new(size: Size) -> Tournament {
  claim result.size == size
  claim every slot in 0..size { not result.has(slot) }

  Tournament { size, nodes: List.filled(2 * size, absent) }
}

// Returns the entry with the smallest area, or of several, the one with the lowest slot.
pub fn Tournament.winner(self) -> Entry? {
  claim if result is some(best) { @has(best.slot) and @area(best.slot) == best.area }
  claim every slot in 0..@size {
    if @has(slot) {
      result is some(best)
        and (best.area < @area(slot) or (best.area == @area(slot) and best.slot <= slot))
    }
  }

  root = try @nodes.get(1)
  proof is_some_leaf(self, 1)
  prove every slot in 0..@size { not beats(@nodes[@size + slot], root) } by {
    nothing_beats_root(self, @size + slot)
  }

  if root.slot == absent.slot { none } else { root }
}

// Enters a slot, or changes its area.
pub fn Tournament.put(edit self, slot: Size, area: Area) {
  require slot < @size
  claim @has(slot) and @area(slot) == area
  claim @differs_only_at(slot, old self)

  @replay(slot, Entry { area, slot })
}

pub fn Tournament.remove(edit self, slot: Size) {
  require slot < @size
  claim not @has(slot)
  claim @differs_only_at(slot, old self)

  @replay(slot, absent)
}

// Replaces a slot's entry, and plays the matches above it again until one ends as it did before.
fn Tournament.replay(edit self, slot: Size, entry: Entry) {
  proved require slot < @size and (entry.slot == slot or entry == absent)
  claim @size == old @size
  claim every other in 0..@size {
    identical(
      @nodes[@size + other],
      if other == slot { entry } else { (old @nodes)[@size + other] },
    )
  }

  var at = @size + slot
  @nodes[at] = entry
  while at > 1 {
    invariant every other in 1..@size { other == at / 2 or is_played(@nodes, other) }

    at /= 2
    (left, right) = (@nodes[2 * at], @nodes[2 * at + 1])
    winner = if beats(right, left) { right } else { left }
    if winner == @nodes[at] { return }
    @nodes[at] = winner
  }
}

fn beats(a: Entry, b: Entry) -> Bool { a.area < b.area or (a.area == b.area and a.slot < b.slot) }

// Whether a slot is competing.
pub spec fn Tournament.has(self, slot: Int) -> Bool {
  0 <= slot < @size and @nodes[@size + slot].slot == slot
}

pub spec fn Tournament.area(self, slot: Int) -> F64 {
  require 0 <= slot < @size

  @nodes[@size + slot].area
}

pub spec fn Tournament.differs_only_at(self, slot: Int, earlier: Tournament) -> Bool {
  @size == earlier.size and every other in 0..@size {
    other == slot or (@has(other) == earlier.has(other) and @area(other) == earlier.area(other))
  }
}

// Whether a node holds the winner of the two below it.
spec fn is_played(nodes: [Entry], at: Int) -> Bool {
  require 1 <= at and 2 * at + 1 < nodes.size

  nodes[at]
    == if beats(nodes[2 * at + 1], nodes[2 * at]) { nodes[2 * at + 1] } else { nodes[2 * at] }
}

proof fn nothing_beats_root(tournament: Tournament, at: Int) {
  require 1 <= at < tournament.nodes.size
  claim not beats(tournament.nodes[at], tournament.nodes[1])

  if at > 1 { nothing_beats_root(tournament, at / 2) }
}

// Each node holds some slot's entry, or else `absent`.
proof fn is_some_leaf(tournament: Tournament, at: Int) {
  require 1 <= at < tournament.nodes.size
  decreases tournament.nodes.size - at

  spec entry = tournament.nodes[at]
  claim entry == absent
    or (tournament.has(entry.slot) and tournament.area(entry.slot) == entry.area)

  if at < tournament.size {
    is_some_leaf(tournament, 2 * at)
    is_some_leaf(tournament, 2 * at + 1)
  }
}
