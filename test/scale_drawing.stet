// Ranks drawings of about a million points, in the shapes that are likeliest to be slow, and prints
// the times, with and without pins. Only a ranking that isn't n log n, or a query that reads the
// whole drawing, can be slow enough to fail.
import polyline { RankedDrawing }
import random
import ./helpers/timing { best_time, ensure }

type Pair = (F64, F64)

table Shape | lines: Size | fewest: Size {
  // Small rings that share nothing.
  islands   | 100_000     | 400_000
  // A map of 316 by 316 squares. Each keeps five points, but for three of the map's own corners.
  regions   | 99_856      | 499_277
  // All the lines cross at one place.
  star      | 100_000     | 300_000
  // All the lines run along one border. The last is a ring, so it holds a point for them all.
  bundle    | 100_000     | 300_001
  // One line comes back to the same place at every other point.
  flower    | 1           | 2
  // Two lines run opposite ways along one border.
  frontier  | 2           | 4
  // One ring has a single point off a long straight shore, and it's the last.
  wedge     | 1           | 4
  // One ring waits at its start for half its points, and then runs straight but for one of them.
  dawdle    | 1           | 4
  // One route goes along a road, and another goes there and back.
  outing    | 2           | 8
  // One route goes along a short road, and a ring goes there and back 125,000 times.
  shuttle   | 2           | 500_004
}

fn line_of(shape: Shape, number: Size) -> List<Pair> {
  match shape {
    :islands => closed(List.filled_by(9, i => (F64(10 * number + i), F64(i * i))))
    :regions => region(number % 316, number / 316)
    :star => List.filled_by(10, i => (F64(i - 5), F64((i - 5) * number)))
    :bundle => {
      border = List.filled_by(10, i => (F64(i), F64(i * i)))
      if number == shape.lines - 1 { closed(border) } else { border }
    }
    :flower => List.filled_by(1_000_000, i => (F64(i % 2 * i), F64(i % 2)))
    :frontier => {
      var rng = random.new(1)
      border = List.filled_by(500_000, i => (F64(i), rng.normal()))
      if number == 0 { border } else { border.reversed() }
    }
    :wedge => closed(List.filled_by(1_000_000, i => (F64(i), F64(i / 999_999))))
    :dawdle =>
      closed(List.filled_by(1_000_000, i => (F64(max(i, 500_000)), F64(Int(i == 500_001)))))
    :outing => {
      road = List.filled_by(333_333, i => (F64(i), F64(i).sin()))
      if number == 0 { road } else { road + road.reversed()[1..] }
    }
    :shuttle => List.filled_by(if number == 0 { 5 } else { 1_000_001 }, i => {
      stop = min(i % 8, 8 - i % 8)
      (F64(stop), F64(stop * stop))
    })
  }
}

fn closed(points: [Pair]) -> List<Pair> { points + [points[0]] }

// A square with a bend in each side, which its neighbour on that side has too.
fn region(column: Int, row: Int) -> List<Pair> {
  corners = [(0, 0), (3, 1), (6, -2), (9, 0), (10, 4), (9, 9), (6, 7), (3, 10), (0, 9), (1, 4)]
  closed(corners.map(((x, y)) => (F64(9 * column + x), F64(9 * row + y))))
}

fn size_of(lines: [List<Pair>]) -> Int { lines.sum(line => line.size) }

// Each batch returns up to 500,000 points, so it should take about as long as the whole drawing.
fn try_small_queries(drawing: RankedDrawing<Pair>, whole: Duration) {
  budgets = best_time(() => {
    for budget in 4..1004 {
      ensure(size_of(drawing.by_budget(budget)) == budget - budget % 2, "points go in pairs")
    }
  })

  largest = drawing.effective_areas()[0].sorted().last_items(502)
  coarse = largest[..500].map(area => (area, 2 * largest.count(other => other > area)))
  tolerances = best_time(() => {
    for (area, kept) in coarse + coarse {
      tolerance = area.nextafter(F64.infinity())
      ensure(
        size_of(drawing.by_tolerance(tolerance)) == kept,
        "it keeps what reaches the tolerance",
      )
    }
  })

  Console.print("  1,000 small budgets {budgets}, 1,000 large tolerances {tolerances}")
  ensure(budgets < whole * 5, "a small budget doesn't read the whole drawing")
  ensure(tolerances < whole * 5, "a large tolerance doesn't read the whole drawing")
}

fn try_shape(shape: Shape) {
  lines = List.filled_by(shape.lines, number => line_of(shape, number))
  start = Clock.monotonic()
  drawing = polyline.rank_drawing(lines, point => point)
  ranking = Clock.monotonic() - start

  whole = best_time(() => {
    ensure(drawing.by_tolerance(0.0) == lines, "a tolerance of 0 keeps every point")
  })

  Console.print("{shape}: ranking {ranking}, all the points {whole}")
  ensure(ranking < 30s, "ranking is quick")
  ensure(drawing.fewest_points() == shape.fewest, "it takes every step that's allowed")
  ensure(size_of(drawing.by_budget(0)) == shape.fewest, "a budget of 0 gets the fewest points")
  if shape is :frontier { try_small_queries(drawing, whole) }
}

// Returns the time that ranking took too. The points are numbered from 0, line by line.
fn rank_pinned(lines: [List<Pair>], is_pinned: fn(Int) -> Bool) -> (RankedDrawing<Pair>, Duration) {
  var number = -1
  start = Clock.monotonic()
  drawing = polyline.rank_drawing(
    lines,
    point => point,
    _ => {
      number += 1
      is_pinned(number)
    },
  )

  (drawing, Clock.monotonic() - start)
}

fn try_pins(shape: Shape) {
  lines = List.filled_by(shape.lines, number => line_of(shape, number))
  size = size_of(lines)
  (full, all) = rank_pinned(lines, _ => true)
  ensure(full.by_budget(0) == lines, "pinning every point keeps them all")

  // Along a border, these are the last points of each step to be looked at.
  from = size - lines[lines.size - 1].size
  (drawing, last) = rank_pinned(lines, number => number >= from and (number - from) % 2 == 1)
  kept = drawing.indices_by_budget(0)[lines.size - 1]
  ensure(kept.count(index => index % 2 == 1) == (size - from) / 2, "every pin is kept")

  Console.print("  ranking with all pinned {all}, with half of the last line pinned {last}")
  ensure(all < 30s and last < 30s, "ranking with pins is quick")
}

// Each of the 100 pins holds a point in both lines, and the batch returns about 330,000 points.
fn try_small_pinned_queries() {
  lines = List.filled_by(2, number => line_of(:frontier, number))
  (drawing, _) = rank_pinned(lines, number => number < 500_000 and number % 5000 == 7)
  whole = best_time(() => ensure(drawing.by_tolerance(0.0) == lines, "every point is kept"))
  small = best_time(() => {
    for budget in 204..704 {
      ensure(size_of(drawing.by_budget(budget)) == budget - budget % 2, "points go in pairs")
      ensure(size_of(drawing.by_tolerance(F64.infinity())) == 204, "only pins and ends are left")
    }
  })

  Console.print("1,000 small queries with pins {small}, all the points {whole}")
  ensure(small < whole * 5, "a small query with pins doesn't read the whole drawing")
}

fn main() {
  for shape in Shape.all {
    try_shape(shape)
    try_pins(shape)
  }

  try_small_pinned_queries()
}
