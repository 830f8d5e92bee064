// The area of the triangle that a vertex makes with its two neighbours.

import ./exact

pub data Point { x: F64, y: F64 }

pub fn Point.is_finite(self) -> Bool { @x.is_finite() and @y.is_finite() }

// Returns the F64 that's nearest to the true area, for any finite corners, in any order. So it's
// infinite exactly when the area is too large for an F64.
pub fn area(a: Point, b: Point, c: Point) -> F64 {
  claim result >= 0.0  // So it's never NaN.

  quick_area(a, b, c) else exact_area(a, b, c)
}

// Whether three finite points lie exactly on one straight line. An `area` of 0 doesn't show that,
// since it may just be too small for an F64. One from `quick_area` never is.
pub fn is_flat(a: Point, b: Point, c: Point) -> Bool {
  if quick_area(a, b, c) is some(quick) { return quick == 0.0 }
  (xs, ys) = shoelace(a, b, c)
  exact.is_dot_zero(xs, ys)
}

fn exact_area(a: Point, b: Point, c: Point) -> F64 {
  (xs, ys) = shoelace(a, b, c)
  exact.half_dot(xs, ys)
}

// The shoelace formula as a dot product. It's multiplied out, since a difference of coordinates
// would round.
fn shoelace(a: Point, b: Point, c: Point) -> ([F64; 6], [F64; 6]) {
  ([a.x, b.x, c.x, -a.x, -b.x, -c.x], [b.y, c.y, a.y, c.y, a.y, b.y])
}

// Works out the area to about twice an F64's precision, and returns it only if that leaves no doubt
// about how the true area rounds. That's nearly always, and it's several times as fast.
fn quick_area(a: Point, b: Point, c: Point) -> F64? {
  if not (a.is_moderate() and b.is_moderate() and c.is_moderate()) { return none }

  (ux, uy) = (difference(a.x, b.x), difference(a.y, b.y))
  (vx, vy) = (difference(c.x, b.x), difference(c.y, b.y))
  (left, right) = (product(ux.rounded, vy.rounded), product(uy.rounded, vx.rounded))
  cross = difference(left.rounded, right.rounded)

  // These are what `cross.rounded` lacks, but for the products of two errors.
  corrections = [
    cross.error,
    left.error - right.error,
    ux.rounded * vy.error,
    ux.error * vy.rounded,
    -uy.rounded * vx.error,
    -uy.error * vx.rounded,
  ]

  var correction = 0.0, magnitude = 0.0
  for term in corrections {
    correction += term
    magnitude += term.abs()
  }

  // Each of these can be off by 2^-53 of `magnitude`: the terms, the products that were left out,
  // the five additions, and adding the doubt itself. That makes 8, and this allows for 32.
  doubt = magnitude * 1.0.ldexp(-48)
  low = cross.rounded + (correction - doubt)
  high = cross.rounded + (correction + doubt)
  if low == high { low.abs() / 2.0 } else { none }
}

// With coordinates like these, nothing in `quick_area` can overflow or underflow.
fn Point.is_moderate(self) -> Bool { is_moderate(@x) and is_moderate(@y) }

fn is_moderate(x: F64) -> Bool { 1e-100 <= x.abs() <= 1e100 or x == 0.0 }

// An operation's true result is exactly rounded + error.
data Split { rounded: F64, error: F64 }

// This is Knuth's TwoSum.
fn difference(a: F64, b: F64) -> Split {
  rounded = a - b
  taken = a - rounded
  Split { rounded, error: (a - (rounded + taken)) + (taken - b) }
}

fn product(a: F64, b: F64) -> Split {
  rounded = a * b
  Split { rounded, error: a.mul_add(b, -rounded) }
}
