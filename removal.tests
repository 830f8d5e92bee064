import random
import sim
import ./test/helpers/slow_line { Cell, GridPoint }

// Removes the vertices of a line whose x goes up by one at each point.
fn removals_of(heights: [F64]) -> List<(Size, F64)> {
  points = List.filled_by(heights.size, i => Point { x: F64(i), y: heights[i] })
  remove_all(points).map(removal => (removal.vertex, removal.area))
}

fn expect_slow_order(points: [GridPoint]) {
  removals = remove_all(points.map(point => Point { x: F64(point.x), y: F64(point.y) }))
  expect removals
    == slow_line.stages(points).map(stage => Removal { vertex: stage.removed, area: stage.area })
}

test "a line of under three points has nothing to remove" {
  expect removals_of(List.filled(each(0..3), 1.0)).is_empty()
}

test "a vertex is measured again when its neighbour goes" {
  // Vertex 2 starts with an area of 0.5, which ties with vertex 1.
  expect removals_of([0.0, 1.0, 3.0, 6.0, 0.0]) == [(1, 0.5), (2, 1.5), (3, 12.0)]
}

test "the earliest vertex goes first in a tie" {
  expect removals_of([0.0, 0.0, 0.0, 0.0, 0.0]) == [(1, 0.0), (2, 0.0), (3, 0.0)]
}

test "a recorded area never falls below the previous one" {
  // Vertex 1 goes with an area of 1, and that leaves vertex 2 lying flat.
  corners = [(0.0, 0.0), (1.0, 1.0), (2.0, 0.0), (9.0, 0.0)]
  expect remove_all(corners.map(((x, y)) => Point { x, y }))
    == [Removal { vertex: 1, area: 1.0 }, Removal { vertex: 2, area: 1.0 }]
}

test "it matches the slow way on a small grid" (cells: List<(Cell, Cell)>) {
  expect_slow_order(cells.map(((x, y)) => GridPoint { x, y }))
}

test "it matches the slow way on every line of up to five points on a grid of nine" {
  for size in 0..=5 {
    for code in 0..9.pow(size) {
      expect_slow_order(List.filled_by(size, i => GridPoint {
        x: code / 9.pow(i) % 3,
        y: code / 9.pow(i) / 3 % 3,
      }))
    }
  }
}

test "it matches the slow way on long walks" (seed: u32, extra: u8) {
  var rng = random.new(seed), points = List<GridPoint>(), x = 0, y = 0
  stride = rng.between(1, 1000)
  for _ in 0..100 + Int(extra) {
    x += rng.between(-stride, stride)
    y += rng.between(-stride, stride)
    points.push(GridPoint { x, y })
  }

  expect_slow_order(points)
}

test "the ranks take 16 bytes a point, and finding them takes 48 more" {
  // The last of these removals would just overflow a list that grew by doubling.
  points = List.filled(4096 + 3, Point { x: 0.0, y: 0.0 })
  bytes = sim.bytes_allocated(() => { expect remove_all(points).size == 4097 })
  expect bytes <= (16 + 48) * points.size
}
