// The slow way, written from SPEC.md, for the other tests to compare with. It uses none of the
// package's code, and it works in whole numbers, so that its areas are exact.

import big { Integer }

pub data GridPoint { x: Int, y: Int }

// On a grid this small, triangles often tie, lie flat or share corners.
pub type Cell = Int where -3 <= it <= 3

// What's left of the line after a removal, and what was recorded for the vertex that went.
pub data Stage { left: List<Size>, removed: Size, area: F64 }

pub fn stages(points: [GridPoint]) -> List<Stage> {
  stages_by(points, (a, b, c) => F64(doubled_area(a, b, c)) / 2.0)
}

// The same, for any finite coordinates.
pub fn float_stages(pairs: [(F64, F64)]) -> List<Stage> { stages_by(pairs, nearest_area) }

fn stages_by<P>(points: [P], area_of: fn(P, P, P) -> F64) -> List<Stage> {
  var left = List<Size>.filled_by(points.size, i => i), stages = List<Stage>(), recorded = 0.0
  while left.size > 2 {
    var best = 1, smallest = F64.infinity()
    for at in 1..left.size - 1 {
      area = area_of(points[left[at - 1]], points[left[at]], points[left[at + 1]])
      if area < smallest { (best, smallest) = (at, area) }
    }

    recorded = max(recorded, smallest)
    removed = left.remove(best)
    stages.push(Stage { left, removed, area: recorded })
  }

  stages
}

fn doubled_area(a: GridPoint, b: GridPoint, c: GridPoint) -> Int {
  (a.x * (b.y - c.y) + b.x * (c.y - a.y) + c.x * (a.y - b.y)).abs()
}

// The F64 that's nearest to a triangle's true area. It rounds once, at the end.
pub fn nearest_area(a: (F64, F64), b: (F64, F64), c: (F64, F64)) -> F64 {
  cross(a, b, c).abs().divide_to_float(Integer.from_int(2).shl(2 * 1074)) else F64.infinity()
}

// Whether all of these points are exactly on one straight line, which would be the one through the
// outermost two.
pub fn is_flat(points: [(F64, F64)]) -> Bool {
  sorted = points.sorted_by(point => point)
  points.all(point => cross(sorted[0], sorted[sorted.size - 1], point).is_zero())
}

// Twice a triangle's signed area. It counts lengths in units of 2^-1074, of which every F64 is a
// whole number.
fn cross(a: (F64, F64), b: (F64, F64), c: (F64, F64)) -> Integer {
  left = units(b.0).sub(units(a.0)).mul(units(c.1).sub(units(a.1)))
  right = units(b.1).sub(units(a.1)).mul(units(c.0).sub(units(a.0)))
  left.sub(right)
}

fn units(x: F64) -> Integer {
  (fraction, exponent) = x.frexp()
  whole = Integer.from_float(fraction.ldexp(53)) else panic("the coordinate is finite")
  whole.shl(exponent + 1074).shr(53)
}
