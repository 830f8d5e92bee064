// Ranks lines of a million points, in the shapes that are likeliest to be slow, and prints the
// times. Only a ranking that isn't n log n, or a query that reads the whole line, can be slow
// enough to fail.
import polyline
import random

const size = 1_000_000

// In a straight line or a zigzag, every triangle ties. In a spiral they keep shrinking, so that
// each new one beats all the earlier ones.
type Shape = random_walk | straight | zigzag | spiral

fn points_of(shape: Shape) -> List<(F64, F64)> {
  var rng = random.new(1), points = List<(F64, F64)>(), x = 0.0, y = 0.0
  for i in 0..size {
    (x, y) = match shape {
      :random_walk => (x + rng.normal(), y + rng.normal())
      :straight => (F64(i), F64(i))
      :zigzag => (F64(i), F64(i % 2))
      :spiral => (F64(size - i) * (F64(i) / 100.0).cos(), F64(size - i) * (F64(i) / 100.0).sin())
    }

    points.push((x, y))
  }

  points
}

fn ensure(holds: Bool, what: Str) {
  if not holds { panic("not so: {what}") }
}

fn try_shape(shape: Shape) {
  points = points_of(shape)
  start = Clock.monotonic()
  line = polyline.rank(points, point => point)
  ranked = Clock.monotonic()
  for budget in 2..1002 {
    ensure(line.by_budget(budget).size == budget, "it fills the budget")
  }

  queried = Clock.monotonic()
  whole = line.by_tolerance(0.0)
  finished = Clock.monotonic()

  Console.print(
    "{shape}: ranking {ranked - start}, 1,000 small queries {queried - ranked}, all the points {finished - queried}"
  )
  ensure(whole == points, "a tolerance of 0 keeps every point")
  ensure(ranked - start < 30s, "ranking is quick")
  ensure(queried - ranked < ranked - start, "small queries are quicker than ranking")
}

fn main() {
  for shape in Shape.all { try_shape(shape) }
}
