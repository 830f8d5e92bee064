import random { Rng }
import ./test/helpers/slow_line { Cell }

fn at(x: F64, y: F64) -> Point { Point { x, y } }

const largest = F64.max_value()

test "the area is half the base times the height, whichever way the triangle turns" {
  expect area(at(0.0, 0.0), at(1.0, 3.0), at(4.0, 0.0)) == 6.0
  expect area(at(0.0, 0.0), at(1.0, -3.0), at(4.0, 0.0)) == 6.0
}

test "points on one line have no area" {
  expect area(at(0.0, 0.0), at(1.0, 2.0), at(3.0, 6.0)) == 0.0
  expect area(at(1.0, 1.0), at(5.0, 7.0), at(1.0, 1.0)) == 0.0
}

test "a small triangle keeps its area far from the origin" {
  far = 1e15
  expect area(at(far, far), at(far + 1.0, far + 1.0), at(far + 1.0, far)) == 0.5
}

test "overflow along the way doesn't spoil an area that fits" {
  expect area(at(-largest, -largest), at(0.0, 0.0), at(largest, largest)) == 0.0
  expect area(at(-largest, 0.0), at(0.0, 1e-300), at(largest, 0.0)) == largest * 1e-300
  expect area(at(0.0, 0.0), at(0.0, 2.0), at(largest, 0.0)) == largest

  far = 1.0.ldexp(520)
  expect area(at(0.0, 0.0), at(far, far), at(far, far + 1.0.ldexp(480))) == 1.0.ldexp(999)
}

test "an area that's too large is infinite" {
  expect area(at(-largest, -largest), at(0.0, largest), at(largest, 0.0)) == F64.infinity()
}

test "no finite triangle has an area that's NaN or negative" {
  values = [-largest, -1e154, 0.0, 5e-324, 1.0, largest]
  corners = values.flat_map(x => values.map(y => at(x, y)))
  for a in corners {
    for b in corners { expect corners.all(c => area(a, b, c) >= 0.0) }
  }
}

test "the area is the shoelace formula's, at any scale" (xs: [i16; 3], ys: [i16; 3], zoom: u8) {
  var doubled = 0
  for i in 0..3 {
    doubled += Int(xs[i]) * (Int(ys[(i + 1) % 3]) - Int(ys[(i + 2) % 3]))
  }

  // The shifts reach from -250 to 515, where the sides' products overflow.
  shift = each(3 * Int(zoom) - 250, 500)
  corners = List.filled_by(3, i => at(F64(xs[i]).ldexp(shift), F64(ys[i]).ldexp(shift)))
  expect area(corners[0], corners[1], corners[2]) == F64(doubled.abs()).ldexp(2 * shift - 1)
}

// Expects this area of the slow way, and of the real one with the corners in every order.
fn expect_area(a: Point, b: Point, c: Point, expected: F64) {
  expect slow_area(a, b, c) == expected
  expect_nearest(a, b, c)
}

// Expects the slow way's area, and its answer to whether the triangle is flat.
fn expect_nearest(a: Point, b: Point, c: Point) {
  nearest = slow_area(a, b, c)
  is_on_a_line = slow_line.is_flat([(a.x, a.y), (b.x, b.y), (c.x, c.y)])
  for (first, second, third) in [(a, b, c), (a, c, b), (b, a, c), (b, c, a), (c, a, b), (c, b, a)] {
    expect area(first, second, third).bits() == nearest.bits()
    expect is_flat(first, second, third) == is_on_a_line

    // Most of these never get past `quick_area`.
    expect exact_area(first, second, third).bits() == nearest.bits()
  }
}

fn slow_area(a: Point, b: Point, c: Point) -> F64 {
  slow_line.nearest_area((a.x, a.y), (b.x, b.y), (c.x, c.y))
}

test "a far corner doesn't swallow the two near ones" {
  expect_area(at(1e17, 1e17), at(0.0, 1.0), at(1.0, 0.0), 1e17)
  expect_area(at(1e200, 1e200), at(0.0, 1e150), at(1e150, 0.0), F64.infinity())
  expect_area(at(-largest, -largest), at(0.0, 5e-324), at(largest, largest), largest * 5e-324)
}

test "an area halfway between two F64s goes to the even one, unless anything tips it" {
  // The area is 2^53 + odd + nudge, where F64s are 2 apart.
  base = 1.0.ldexp(53)
  tiny = 1.0.ldexp(each(-10, -60, -120, -300, -1000))
  for (odd, nudge, rounded) in [
    (1.0, 0.0, 0.0),
    (1.0, tiny, 2.0),
    (1.0, -tiny, 0.0),
    (3.0, 0.0, 4.0),
    (3.0, tiny, 4.0),
    (3.0, -tiny, 2.0),
  ] {
    expect_area(at(-odd, 0.0), at(base, -nudge), at(2.0 - odd, 2.0), base + rounded)
  }
}

test "an area is only infinite once it rounds past the largest F64" {
  half_step = 1.0.ldexp(970)
  expect_area(at(-half_step.nextafter(0.0), 0.0), at(largest, 0.0), at(0.0, 2.0), largest)
  expect_area(at(-half_step, 0.0), at(largest, 0.0), at(0.0, 2.0), F64.infinity())
}

test "an area is finite even if twice that just rounds to infinity" {
  far = 1.0.ldexp(512)
  b = at((-3.0).ldexp(456), (-1.0).ldexp(457))
  expect_area(at(far.nextafter(0.0), b.y), b, at(b.x, far), 1.0.ldexp(1023))
}

test "an area is only 0 once it rounds below the smallest F64" {
  expect_area(at(0.0, 0.0), at(5e-324, 0.0), at(0.0, 5e-324), 0.0)
  expect_area(at(0.0, 0.0), at(5e-324, 0.0), at(0.0, 1.0), 0.0)
  expect_area(at(0.0, 0.0), at(5e-324, 0.0), at(0.0, 1.0.nextafter(2.0)), 5e-324)
  expect_area(at(0.0, 0.0), at(5e-324, 0.0), at(0.0, 3.0.nextafter(0.0)), 5e-324)
  expect_area(at(0.0, 0.0), at(5e-324, 0.0), at(0.0, 3.0), 1e-323)
}

test "a triangle is flat at every scale or at none" (xs: [Cell; 3], ys: [Cell; 3]) {
  is_on_a_line = (xs[1] - xs[0]) * (ys[2] - ys[0]) == (ys[1] - ys[0]) * (xs[2] - xs[0])
  zooms = [-1074, -600, -332, 0, 330, 600, 1022]
  for x_zoom in zooms {
    for y_zoom in zooms {
      corners = List.filled_by(3, i => at(F64(xs[i]).ldexp(x_zoom), F64(ys[i]).ldexp(y_zoom)))
      expect is_flat(corners[0], corners[1], corners[2]) == is_on_a_line
    }
  }
}

test "corners of any sizes are flat on a diagonal, and not once one is nudged off it" {
  values = [-largest, -1e99, -0.3, 0.0, 5e-324, 1e-100, 1.1e-100, 0.1, 1e17]
  for a in values {
    for b in values {
      for c in values {
        expect is_flat(at(a, a), at(b, b), at(c, c))
        expect is_flat(at(a, a), at(b, b), at(c, c.nextafter(largest))) == (a == b)
      }
    }
  }
}

test "the area is the nearest F64, for any finite corners" (a: Point, b: Point, c: Point) {
  if a.is_finite() and b.is_finite() and c.is_finite() { expect_nearest(a, b, c) }
}

// Random triangles hardly ever round badly, so these are the kinds that do. In a `sliver`, a corner
// is on the line of the other two, but for rounding. `short_digits` often puts an area exactly
// halfway between two F64s, and `sparse_digits` puts it just beside there.
type Kind = mixed_sizes | sliver | far_away | short_digits | sparse_digits

// How far apart the coordinates' exponents may be.
const spreads = [0, 3, 30, 120, 1000]

fn random_number(edit rng: Rng, kind: Kind, spread: Int) -> F64 {
  if rng.chance(0.05) { return 0.0 }
  fraction = match kind {
    :mixed_sizes | :sliver | :far_away => rng.float()
    :short_digits => F64(rng.below(1 << 28)).ldexp(-28)
    :sparse_digits => 0.5 + F64(rng.between(-1, 1)).ldexp(-rng.between(2, 53))
  }

  (if rng.chance(0.5) { fraction } else { -fraction }).ldexp(-rng.between(0, spread))
}

fn random_triangle(edit rng: Rng, kind: Kind) -> List<Point> {
  spread = spreads[rng.below(spreads.size)]
  var corners = List.filled_by(3, _ => {
    at(random_number(edit rng, kind, spread), random_number(edit rng, kind, spread))
  })

  (a, b) = (corners[0], corners[1])
  if kind is :sliver {
    along = rng.float().ldexp(-rng.between(0, 60) * rng.below(2))
    corners[2] = at(a.x + along * (b.x - a.x), a.y + along * (b.y - a.y))
  } else if kind is :far_away {
    zoom = -rng.between(1, 53)
    corners = corners.map(corner => at(0.7 + corner.x.ldexp(zoom), corner.y.ldexp(zoom) - 0.3))
  }

  // Half of them are of an everyday size. The others reach both ends of an F64's range.
  reach = if rng.chance(0.5) { 40 } else { 1022 }
  (x_zoom, y_zoom) = (rng.between(-reach, reach), rng.between(-reach, reach))
  corners.map(corner => at(corner.x.ldexp(x_zoom), corner.y.ldexp(y_zoom)))
}

test "the area is the nearest F64, for triangles that are hard to round" (seed: u32) {
  var rng = random.new(seed)
  for kind in Kind.all {
    for _ in 0..20 {
      corners = random_triangle(edit rng, kind)
      expect_nearest(corners[0], corners[1], corners[2])
    }
  }
}

test "the quick way answers for everyday triangles" {
  var rng = random.new(1)
  for i in 0..200 {
    corners = List.filled_by(3, _ => at(rng.normal(), rng.normal()))
    expect quick_area(corners[0], corners[1], corners[2]) is not none

    // This one is flat, and its sides' products round.
    step = F64(i) / 10.0
    expect quick_area(at(0.0, 0.0), at(step, step), at(step + 0.1, step + 0.1)) == 0.0
  }
}
