// The area of the triangle that a vertex makes with its two neighbours.

pub data Point { x: F64, y: F64 }

pub fn Point.is_finite(self) -> Bool { @x.is_finite() and @y.is_finite() }

// Any two finite numbers can be multiplied without overflow once each is divided by this.
const huge_scale = 1.0.ldexp(513)

// The result is infinite only if the area is too large for an F64.
pub fn area(a: Point, b: Point, c: Point) -> F64 {
  // It's never NaN. The prover doesn't follow floats as large as these can be.
  tested claim if a.is_finite() and b.is_finite() and c.is_finite() { result >= 0.0 }

  // Working from the sides, and not from the corners' own coordinates, keeps a small triangle
  // accurate when it's far from the origin.
  doubled = cross(side(a, b), side(a, c)).abs()
  if doubled.is_finite() { doubled / 2.0 } else { area_after_overflow(a, b, c) }
}

// Measures a smaller copy of the triangle. It shrinks no further than it has to, since that would
// round away the height of a triangle that's very long and very thin.
fn area_after_overflow(a: Point, b: Point, c: Point) -> F64 {
  first = side(a.shrunk(2.0), b.shrunk(2.0))
  second = side(a.shrunk(2.0), c.shrunk(2.0))
  half = cross(first, second).abs()
  if half.is_finite() { return half * 2.0 }

  cross(first.shrunk(huge_scale), second.shrunk(huge_scale)).abs() * huge_scale * huge_scale * 2.0
}

fn side(from: Point, to: Point) -> Point { Point { x: to.x - from.x, y: to.y - from.y } }

fn cross(a: Point, b: Point) -> F64 { a.x * b.y - a.y * b.x }

fn Point.shrunk(self, factor: F64) -> Point { Point { x: @x / factor, y: @y / factor } }
