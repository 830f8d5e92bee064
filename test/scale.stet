// Ranks lines of up to a million points, in the shapes that are likeliest to be slow, and prints
// the times. Only a ranking that isn't n log n, or a query that reads the whole line, can be slow
// enough to fail.
import polyline
import random
import ./helpers/timing { best_time, ensure }

// In a straight line or a zigzag, every triangle ties. In a spiral they keep shrinking, so that
// each new one beats all the earlier ones. Coordinates of wildly mixed sizes make for the
// longest exact sums.
type Shape = random_walk | straight | zigzag | spiral | mixed_sizes

fn points_of(shape: Shape) -> List<(F64, F64)> {
  // A script isn't optimized, and those sums then take ten times as long as anything else.
  size = if shape is :mixed_sizes { 300_000 } else { 1_000_000 }
  var rng = random.new(1), points = List<(F64, F64)>(), x = 0.0, y = 0.0
  for i in 0..size {
    (x, y) = match shape {
      :random_walk => (x + rng.normal(), y + rng.normal())
      :straight => (F64(i), F64(i))
      :zigzag => (F64(i), F64(i % 2))
      :spiral => (F64(size - i) * (F64(i) / 100.0).cos(), F64(size - i) * (F64(i) / 100.0).sin())
      :mixed_sizes =>
        (rng.normal().ldexp(rng.between(-1000, 400)), rng.normal().ldexp(-1000 * (i % 2)))
    }

    points.push((x, y))
  }

  points
}

// Returns a tolerance for each of the line's 1,000 coarsest results, with the number of points that
// it keeps. Where areas tie, a tolerance can't tell their vertices apart, so results repeat.
fn coarse_tolerances(areas: [F64]) -> List<(F64, Size)> {
  largest = areas.sorted().last_items(1002).reversed()
  largest[2..].map(area => (area.nextafter(F64.infinity()), largest.count(other => other > area)))
}

fn try_shape(shape: Shape) {
  points = points_of(shape)
  start = Clock.monotonic()
  line = polyline.rank(points, point => point)
  ranking = Clock.monotonic() - start

  budgets = best_time(() => {
    for budget in 2..1002 {
      ensure(line.by_budget(budget).size == budget, "it fills the budget")
    }
  })

  coarse = coarse_tolerances(line.effective_areas())
  tolerances = best_time(() => {
    for (tolerance, kept) in coarse {
      ensure(line.by_tolerance(tolerance).size == kept, "it keeps what reaches the tolerance")
    }
  })

  whole = best_time(() => {
    ensure(line.by_tolerance(0.0) == points, "a tolerance of 0 keeps every point")
  })

  Console.print(
    "{shape}: ranking {ranking}, 1,000 small budgets {budgets}, 1,000 large tolerances {tolerances}, all the points {whole}"
  )
  ensure(ranking < 30s, "ranking is quick")
  ensure(budgets < ranking, "small budgets are quicker than ranking")

  // Each batch returns up to 500,000 points, so it should take about as long as the whole line.
  ensure(budgets < whole * 5, "a small budget doesn't read the whole line")
  ensure(tolerances < whole * 5, "a large tolerance doesn't read the whole line")
}

fn main() {
  for shape in Shape.all { try_shape(shape) }
}
