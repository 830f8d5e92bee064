// The area of the triangle that a vertex makes with its two neighbours.

import ./exact

pub data Point { x: F64, y: F64 }

pub fn Point.is_finite(self) -> Bool { @x.is_finite() and @y.is_finite() }

// Returns the F64 that's nearest to the true area, for any finite corners, in any order. So it's
// infinite exactly when the area is too large for an F64.
pub fn area(a: Point, b: Point, c: Point) -> F64 {
  // It's never NaN. The prover doesn't follow floats as large as these can be.
  tested claim if a.is_finite() and b.is_finite() and c.is_finite() { result >= 0.0 }

  // This is the shoelace formula, multiplied out, since a difference of coordinates would round.
  exact.half_dot([a.x, b.x, c.x, -a.x, -b.x, -c.x], [b.y, c.y, a.y, c.y, a.y, b.y])
}
