import polyline { NotFiniteInDrawing, RankedDrawing }
import ./helpers/made_up
import ./helpers/panics { panic_of }
import ./helpers/queries { expect_budget, expect_history, expect_tolerance }
import ./helpers/slow_drawing { Lines, Pair }
import ./helpers/slow_line

const inf = F64.infinity()

fn ranked(lines: Lines) -> RankedDrawing<Pair> { polyline.rank_drawing(lines, pair => pair) }

fn on_grid(lines: [List<(Int, Int)>]) -> RankedDrawing<Pair> {
  ranked(lines.map(line => line.map(((x, y)) => (F64(x), F64(y)))))
}

test "one budget covers all the lines" {
  drawing = on_grid([
    [(0, 0), (1, 1), (2, 0)],
    [],
    [(9, 9)],
    [(0, 5), (1, 8), (2, 5)],
    [(5, 0), (6, 1), (7, 0)],
  ])

  expect_budget(drawing, each(10, 11, Int.max_value()), [[0, 1, 2], [], [0], [0, 1, 2], [0, 1, 2]])
  expect_budget(drawing, 9, [[0, 2], [], [0], [0, 1, 2], [0, 1, 2]])
  expect_budget(drawing, 8, [[0, 2], [], [0], [0, 1, 2], [0, 2]])
  expect_tolerance(drawing, 3.0, [[0, 2], [], [0], [0, 1, 2], [0, 2]])
  expect_budget(drawing, each(7, 0, -1, Int.min_value()), [[0, 2], [], [0], [0, 2], [0, 2]])
  expect drawing.fewest_points() == 7
}

test "two regions lose their border's points together" {
  drawing = on_grid([
    [(0, 0), (0, 2), (1, 4), (0, 6), (-6, 6), (-6, 0), (0, 0)],
    [(6, 0), (6, 6), (0, 6), (1, 4), (0, 2), (0, 0), (6, 0)],
  ])

  expect_budget(drawing, each(13, 12), [[0, 2, 3, 4, 5, 6], [0, 1, 2, 3, 5, 6]])
  expect_budget(drawing, 9, [[0, 3, 5, 6], [0, 1, 2, 5, 6]])
  expect_budget(drawing, 2, [[0, 3, 5, 6], [0, 2, 5, 6]])
  expect_tolerance(drawing, 3.0, [[0, 2, 3, 4, 5, 6], [0, 1, 2, 3, 5, 6]])
  expect_tolerance(drawing, inf, [[0, 3, 5, 6], [0, 2, 5, 6]])
  expect drawing.effective_areas()
    == [[inf, 1.0, 3.0, inf, 18.0, inf, inf], [inf, 18.0, inf, 3.0, 1.0, inf, inf]]
  expect drawing.fewest_points() == 8
}

test "a border that's drawn both ways breaks its ties by the first line" {
  zigzag: List<(Int, Int)> = [(0, 0), (1, 1), (2, 0), (3, 1), (4, 0)]
  drawing = on_grid([zigzag, zigzag.reversed()])
  expect_budget(drawing, each(9, 8), [[0, 2, 3, 4], [0, 1, 2, 4]])
  expect_budget(drawing, each(7, 6), [[0, 3, 4], [0, 1, 4]])
  expect drawing.effective_areas() == [[inf, 1.0, 1.0, 2.0, inf], [inf, 2.0, 1.0, 1.0, inf]]
}

test "a crossroads is kept" {
  drawing = ranked([
    [(0.0, 0.0), (1.0, 0.0), (2.0, 0.0), (3.0, 0.0)],
    [(1.0, -1.0), (1.0, -0.0), (1.0, 1.0)],
  ])

  expect_budget(drawing, 0, [[0, 1, 3], [0, 1, 2]])
  expect_tolerance(drawing, 0.0, [[0, 1, 2, 3], [0, 1, 2]])
  expect_tolerance(drawing, 100.0, [[0, 1, 3], [0, 1, 2]])
  expect drawing.fewest_points() == 6
}

test "a point on another line's segment doesn't join them" {
  drawing = on_grid([[(0, 0), (4, 0), (8, 0)], [(2, -3), (2, 0), (2, 3)]])
  expect_budget(drawing, 5, [[0, 2], [0, 1, 2]])
  expect_budget(drawing, 0, [[0, 2], [0, 2]])
}

test "a border that's off by a rounding error isn't shared" {
  west = [(0, 0), (0, 2), (1, 4), (0, 6), (-6, 6), (-6, 0), (0, 0)]
  east = [(6, 0), (6, 6), (0, 6), (1, 4), (0, 2), (0, 0), (6, 0)]
  drawing = ranked([
    west.map(((x, y)) => (F64(x), F64(y))),
    east.map(((x, y)) => (F64(x) + 1.0.ldexp(-40), F64(y))),
  ])

  expect_budget(drawing, 8, [[0, 4, 5, 6], [0, 2, 5, 6]])
}

test "a small island keeps four points, but only in a drawing" {
  drawing = on_grid([[(0, 0), (1, 0), (1, 1), (0, 1), (0, 0)], [(5, 0), (10, 10), (15, 0)]])
  expect_budget(drawing, 7, [[0, 2, 3, 4], [0, 1, 2]])
  expect_budget(drawing, each(6, 4), [[0, 2, 3, 4], [0, 2]])
  expect drawing.effective_areas() == [[inf, 0.5, inf, inf, inf], [inf, 50.0, inf]]
  expect polyline.rank(drawing.lines[0], pair => pair).indices_by_budget(2) == [0, 4]
}

test "a ring holds its neighbour's point" {
  drawing = on_grid([[(0, 0), (4, 0), (0, 3), (0, 0)], [(0, 3), (4, 0), (0, 0)]])
  expect_budget(drawing, each(-1..9), [[0, 1, 2, 3], [0, 1, 2]])
  expect_tolerance(drawing, each(-inf, 0.0, 6.0, 7.0, inf), [[0, 1, 2, 3], [0, 1, 2]])
  expect drawing.fewest_points() == 7
}

test "a repeated point is a junction if it's shared, and otherwise a vertex like any other" {
  drawing = on_grid([
    [(0, 0), (1, 1), (2, 0), (2, 0), (3, 2), (4, 0)],
    [(0, 0), (1, 1), (2, 0), (3, 2), (4, 0)],
    [(0, 5), (1, 8), (1, 8), (2, 5)],
  ])

  expect_budget(drawing, 13, [[0, 2, 3, 4, 5], [0, 2, 3, 4], [0, 2, 3]])
  expect drawing.effective_areas()
    == [[inf, 1.0, inf, inf, 2.0, inf], [inf, 1.0, inf, 2.0, inf], [inf, 0.0, 3.0, inf]]
  expect drawing.fewest_points() == 9
}

test "a drawing of no lines is ranked" {
  drawing = ranked([])
  expect_budget(drawing, each(Int.min_value(), 0, 1, Int.max_value()), [])
  expect_tolerance(drawing, each(0.0, inf), [])
  expect drawing.effective_areas().is_empty()
  expect drawing.fewest_points() == 0
}

test "the refusal names the first bad line, and its first bad point" {
  lines: Lines = [
    [(0.0, 0.0), (1.0, 1.0)],
    [(0.0, 0.0), (1.0, 1.0), (2.0, F64.nan()), (inf, 0.0)],
    [(F64.nan(), 0.0)],
  ]

  expect ranked(lines) fails NotFiniteInDrawing { line: 1, index: 2 }
  expect "{NotFiniteInDrawing { line: 1, index: 2 }}"
    == "the point at index 2 of line 1 has a coordinate that isn't finite"
}

test "a coordinate that isn't finite is refused, even in a line of one point" {
  bad = each(F64.nan(), inf, -inf)
  expect ranked([[], [each((bad, 0.0), (0.0, bad))]]) fails NotFiniteInDrawing { line: 1, index: 0 }
}

test "coordinates are asked for once, in order, and never by a query" {
  var asked = List<Int>()
  drawing = polyline.rank_drawing<Int>([[1, 2, 3], [], [4, 5]], number => {
    asked.push(number)
    (F64(number), 0.0)
  })

  expect drawing.by_budget(4) == [[1, 3], [], [4, 5]]
  expect drawing.by_tolerance(1.0) == drawing.by_budget(4) and asked == [1, 2, 3, 4, 5]
}

fn expect_slow_results(lines: Lines, area_of: fn(Pair, Pair, Pair) -> F64) {
  drawing = ranked(lines)
  expect drawing.lines == lines
  expect_history(drawing, slow_drawing.history(lines, area_of))
}

test "tangles of borders and rings match the slow way" (seed: u32) {
  expect_slow_results(made_up.tangle(seed), slow_drawing.grid_area)
}

test "tangles whose areas round, overflow or vanish match the slow way" (seed: u32) {
  scale = each(0.1, 1e154, 1e-162)
  lines = made_up.tangle(seed).map(line => line.map(((x, y)) => (x * scale, y * scale)))
  expect_slow_results(lines, slow_line.nearest_area)
}

test "a drawing of one line that isn't a ring is ranked as that line is" (pairs: List<Pair>) {
  points = pairs.filter(((x, y)) => x.is_finite() and y.is_finite())
  if slow_drawing.is_ring(points) { return }
  (drawing, line) = (ranked([points]), polyline.rank(points, pair => pair))
  expect drawing.effective_areas() == [line.effective_areas()]
  for budget in 0..=points.size {
    expect_budget(drawing, budget, [line.indices_by_budget(budget)])
  }
}

test "a budget removes a point whose area is too large for an F64, though no tolerance does" {
  drawing = ranked([[(-1e200, 0.0), (0.0, 1e200), (1e200, 0.0)]])
  expect_tolerance(drawing, inf, [[0, 1, 2]])
  expect_budget(drawing, 2, [[0, 2]])
  expect drawing.fewest_points() == 2
}

test "a query by a NaN tolerance panics, even if the drawing has no area to compare it with" {
  drawing = ranked(List.filled(each(0, 1), [(0.0, 0.0), (1.0, 1.0), (2.0, 0.0)]))
  tolerance = each(F64.nan(), inf)
  expected: Text? = if tolerance.is_nan() { "Where" } else { none }
  expect panic_of(() => drawing.by_tolerance(tolerance).size) == expected
  expect panic_of(() => drawing.indices_by_tolerance(tolerance).size) == expected
}
