// Returns the groups that aren't empty, with each point as its line and index.
fn groups_in(lines: [List<(Int, Int)>]) -> List<List<(Size, Size)>> {
  groups = groups_of(lines.map(line => line.map(((x, y)) => Point { x: F64(x), y: F64(y) })))
  groups
    .filter(group => not group.is_empty())
    .map(group => group.map(vertex => (vertex.line, vertex.index)))
}

const peak: List<(Int, Int)> = [(0, 0), (1, 1), (2, 0)]

test "a point that no other line shares goes alone, even if its own line repeats it" {
  expect groups_in([[], [(5, 5), (6, 6), (5, 5), (6, 6), (7, 5)], peak])
    == [[(1, 1)], [(1, 2)], [(1, 3)], [(2, 1)]]
}

test "a border place's points go together, whichever way their lines run" {
  expect groups_in([peak, [(9, 9), (2, 0), (1, 1), (0, 0)], peak]) == [[(0, 1), (1, 2), (2, 1)]]
}

test "one line that passes another way, or ends there, makes a place a junction" {
  others: List<List<(Int, Int)>> = [
    [(0, 2), (1, 1), (2, 2)],
    [(0, 0), (1, 1), (2, 2)],
    [(0, 0), (1, 1), (0, 0)],
    [(0, 0), (1, 1)],
    [(1, 1)],
  ]

  var lines: List<List<(Int, Int)>> = [peak, peak]
  lines.insert(each(0..3), others[each(0..others.size)])
  expect groups_in(lines).is_empty()
}

test "a line may pass a border place twice, but only between the same two places" {
  expect groups_in([peak, [(0, 0), (1, 1), (2, 0), (1, 1), (0, 0)]]) == [[(0, 1), (1, 1), (1, 3)]]
  expect groups_in([peak, [(0, 0), (1, 1), (2, 0), (1, 1), (0, 2)]]).is_empty()
}

test "a shared place is a junction if its lines all turn straight back there, or repeat it" {
  line: List<(Int, Int)> = [(0, 0)] + List.filled(each(1..4), (1, 1)) + [(0, 0)]
  expect groups_in([line, line]).is_empty()
}

test "0 and -0 are one place, and the next number is another" {
  (x, y, size) = each((-0.0, 0.0, 2), (0.0, -0.0, 2), (5e-324, 0.0, 1), (0.0, 5e-324, 1))
  (from, to) = (Point { x: -1.0, y: 1.0 }, Point { x: 1.0, y: 1.0 })
  groups = groups_of([[from, Point { x: 0.0, y: 0.0 }, to], [from, Point { x, y }, to]])
  expect groups[1].size == size
}
