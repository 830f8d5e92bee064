import random
import sim
import ./test/helpers/panics { panic_of }
import ./test/helpers/slow_line { Cell, GridPoint }

data Town { name: Text, east: F64, north: F64 }

fn rank_pairs(pairs: [(F64, F64)]) -> RankedLine<(F64, F64)> { rank(pairs, pair => pair) }

fn rank_grid_points(points: [GridPoint]) -> RankedLine<GridPoint> {
  rank(points, point => (F64(point.x), F64(point.y)))
}

fn grid_points_of(cells: [(Cell, Cell)]) -> List<GridPoint> {
  cells.map(((x, y)) => GridPoint { x, y })
}

// Its vertices go in the order 1, 3, 2, with effective areas of 0, 3 and 8.
const hill: List<(F64, F64)> = [(0.0, 0.0), (1.0, 2.0), (2.0, 4.0), (3.0, -1.0), (4.0, 0.0)]

test "a budget gives back the user's own points" {
  route = [
    Town { name: "Ash", east: 0.0, north: 0.0 },
    Town { name: "Birch", east: 1.0, north: 0.1 },
    Town { name: "Cedar", east: 2.0, north: 5.0 },
    Town { name: "Dale", east: 3.0, north: 0.0 },
  ]

  line = rank(route, town => (town.east, town.north))
  expect line.by_budget(3).map(town => town.name) == ["Ash", "Cedar", "Dale"]
  expect line.points == route
}

test "each larger budget adds the next most important vertex" {
  line = rank_pairs(hill)
  expect line.indices_by_budget(3) == [0, 2, 4]
  expect line.indices_by_budget(4) == [0, 2, 3, 4]
  expect line.by_budget(each(5, 6, Int.max_value())) == hill
}

test "both endpoints are kept when the budget is two or less" {
  expect rank_pairs(hill).indices_by_budget(each(Int.min_value(), -1, 0, 1, 2)) == [0, 4]
}

test "a line of under three points comes back whole" {
  short = hill[..each(0..3)]
  line = rank_pairs(short)
  expect line.by_budget(each(Int.min_value(), 0, 1, 2, 3, Int.max_value())) == short
  expect line.by_tolerance(F64.infinity()) == short
}

test "a closed ring keeps both copies of its endpoint" {
  line = rank_pairs([(0.0, 0.0), (4.0, 0.0), (4.0, 4.0), (0.0, 1.0), (0.0, 0.0)])
  expect line.indices_by_budget(4) == [0, 1, 2, 4]
  expect line.by_budget(0) == [(0.0, 0.0), (0.0, 0.0)]
}

test "a coordinate that isn't finite is refused, wherever it is" {
  size = each(1..=hill.size)
  index = each(0..size)
  bad = each(F64.nan(), F64.infinity(), -F64.infinity())
  var pairs = copy hill[..size]
  pairs[index] = each((bad, 0.0), (0.0, bad))
  expect rank_pairs(pairs) fails NotFinite { index: found } and found == index
}

test "the refusal names the first bad point" {
  expect rank_pairs([(0.0, 0.0), (F64.nan(), 0.0), (0.0, F64.nan())]) fails NotFinite { index: 1 }
  expect "{NotFinite { index: 1 }}" == "the point at index 1 has a coordinate that isn't finite"
}

test "coordinates are asked for once, and never by a query" {
  var calls = 0
  line = rank(hill, pair => {
    calls += 1
    pair
  })

  expect line.by_budget(3) == line.by_tolerance(5.0) and calls == hill.size
}

test "every budget matches the slow way" (cells: List<(Cell, Cell)>) {
  points = grid_points_of(cells)
  line = rank_grid_points(points)
  expect line.by_budget(points.size) == points
  for stage in slow_line.stages(points) {
    expect line.indices_by_budget(stage.left.size) == stage.left
    expect line.by_budget(stage.left.size) == stage.left.map(index => points[index])
  }
}

test "any floats are refused, or else give nested results" (pairs: List<(F64, F64)>) {
  if pairs.any(((x, y)) => not (x.is_finite() and y.is_finite())) {
    expect rank_pairs(pairs) fails NotFinite { .. }
    return
  }

  line = rank_pairs(pairs)
  for budget in 2..=pairs.size {
    kept = line.indices_by_budget(budget)
    expect kept.size == budget and kept.first() == 0 and kept.last() == pairs.size - 1
    expect every i in 1..kept.size { kept[i - 1] < kept[i] }
    expect line.indices_by_budget(budget - 1).all(index => kept.has(index))
  }
}

test "a point's effective area is its triangle's when it goes, and an endpoint's is infinite" {
  expect rank_pairs(hill).effective_areas() == [F64.infinity(), 0.0, 8.0, 3.0, F64.infinity()]
}

test "a vertex is kept by a tolerance of exactly its effective area, and by none larger" {
  line = rank_pairs(hill)
  expect line.by_tolerance(each(-F64.infinity(), -1.0, -0.0, 0.0)) == hill
  expect line.indices_by_tolerance(each(5e-324, 3.0)) == [0, 2, 3, 4]
  expect line.indices_by_tolerance(each(3.0.nextafter(4.0), 8.0)) == [0, 2, 4]
  expect line.indices_by_tolerance(each(8.5, F64.infinity())) == [0, 4]
}

test "NaN isn't a tolerance" { expect Tolerance.of(F64.nan()) is none }

test "a query by a NaN tolerance panics, even if the line has no area to compare it with" {
  line = rank_pairs(hill[..each(0, 2, 5)])
  tolerance = each(F64.nan(), F64.infinity())
  expected: Text? = if tolerance.is_nan() { "Where" } else { none }
  expect panic_of(() => line.by_tolerance(tolerance).size) == expected
  expect panic_of(() => line.indices_by_tolerance(tolerance).size) == expected
}

test "a line whose areas are too large for an F64 is still ranked" {
  far = F64.max_value()
  line = rank_pairs([(-far, -far), (0.0, far), (0.0, 0.0), (0.0, -far), (far, 0.0)])
  expect line.indices_by_tolerance(F64.infinity()) == [0, 1, 3, 4]
  expect line.indices_by_budget(3) == [0, 3, 4]
}

fn expect_kept(line: RankedLine<(F64, F64)>, budget: Int, indices: List<Size>) {
  expect line.indices_by_budget(budget) == indices
  expect line.by_budget(budget) == indices.map(index => line.points[index])
}

test "a line that's too small to measure keeps its last vertices" {
  pairs = [(0.0, 0.0), (1.0, 9.0), (2.0, 0.0), (3.0, 1.0), (4.0, 0.0)]
  line = rank_pairs(pairs)
  expect line.effective_areas() == [F64.infinity(), 9.0, 9.0, 1.0, F64.infinity()]
  expect_kept(line, 3, [0, 2, 4])

  tiny = rank_pairs(pairs.map(((x, y)) => (x.ldexp(-600), y.ldexp(-600))))
  expect tiny.effective_areas() == [F64.infinity(), 0.0, 0.0, 0.0, F64.infinity()]
  expect_kept(tiny, 3, [0, 3, 4])
}

test "a spike's tip is the first to go, however long the spike is" {
  line = rank_pairs([(0.0, 0.0), (2.0, 0.0), (2.0, 900.0), (2.0, 0.0), (4.0, 0.0)])
  expect line.effective_areas() == [F64.infinity(), 0.0, 0.0, 0.0, F64.infinity()]
  expect_kept(line, 4, [0, 1, 3, 4])
  expect line.indices_by_tolerance(5e-324) == [0, 4]
  expect line.by_tolerance(5e-324) == [(0.0, 0.0), (4.0, 0.0)]
}

test "every tolerance matches the slow way" (cells: List<(Cell, Cell)>) {
  points = grid_points_of(cells)
  line = rank_grid_points(points)
  stages = slow_line.stages(points)
  areas = line.effective_areas()
  expect stages.all(stage => areas[stage.removed] == stage.area)

  // These fall on and between all the areas that the grid allows.
  for quarters in -1..=73 {
    tolerance = F64(quarters) / 4.0
    var left = List<Size>.filled_by(points.size, i => i)
    for stage in stages {
      if stage.area >= tolerance { break }
      left = stage.left
    }

    expect line.indices_by_tolerance(tolerance) == left
    expect line.by_tolerance(tolerance) == left.map(index => points[index])
  }
}

test "a far point doesn't hide its neighbour's area, in either direction" {
  (pairs, area) = each(
    ([(1e17, 1e17), (0.0, 1.0), (1.0, 0.0)], 1e17),
    ([(1e200, 1e200), (0.0, 1e150), (1e150, 0.0)], F64.infinity()),
  )

  line = rank_pairs(each(copy pairs[..], pairs.reversed()))
  expect line.effective_areas() == [F64.infinity(), area, F64.infinity()]
  expect line.indices_by_tolerance(area) == [0, 1, 2]
}

fn expect_slow_results(pairs: [(F64, F64)]) {
  line = rank_pairs(pairs)
  areas = line.effective_areas()
  stages = slow_line.float_stages(pairs)
  for stage in stages {
    expect areas[stage.removed] == stage.area
    expect line.indices_by_budget(stage.left.size) == stage.left
    for tolerance in [stage.area, stage.area.nextafter(F64.infinity())] {
      dropped = stages.count(other => other.area < tolerance)
      expect line.by_tolerance(tolerance) == line.by_budget(pairs.size - dropped)
    }
  }
}

test "any finite floats match the slow way" (pairs: List<(F64, F64)>) {
  expect_slow_results(pairs.filter(((x, y)) => x.is_finite() and y.is_finite()))
}

test "points of mixed sizes match the slow way" (seed: u32) {
  // Each point is beside the same slanting line, so that its triangles' products nearly cancel.
  var rng = random.new(seed), pairs = List<(F64, F64)>()
  reach = each(20, 1000)
  for _ in 0..12 {
    x = rng.normal().ldexp(rng.between(-reach, reach))
    pairs.push((x, x / 3.0 + rng.normal()))
  }

  expect_slow_results(pairs)
}

test "a ranked line holds its points, and 16 bytes for each vertex that can go" {
  pairs = List.filled_by(1000, i => (F64(i), F64(i % 7)))
  var lines = List<RankedLine<(F64, F64)>>()
  lines.reserve(1)
  line = rank_pairs(pairs)
  expect sim.bytes_allocated(() => lines.push(copy line)) == 16 * 1000 + 16 * 998
  expect lines[0].by_budget(9) == line.by_budget(9)
}

data Marker { label: Str, height: F64 }

test "a point may borrow from the text that it was read from" {
  text = "low high mid low"
  markers = text.words().map(word => Marker { label: word, height: F64(word.size) })
  line = rank(markers, marker => (marker.height, marker.height * marker.height))
  expect line.by_budget(2).map(marker => marker.label) == ["low", "low"]
}

unique type Beacon { x: F64, y: F64 }

test "points that can't be copied are simplified by their indices" {
  line = rank(hill.map(((x, y)) => Beacon { x, y }), beacon => (beacon.x, beacon.y))
  expect line.indices_by_budget(3) == [0, 2, 4]
}
