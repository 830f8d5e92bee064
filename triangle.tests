fn at(x: F64, y: F64) -> Point { Point { x, y } }

const largest = F64.max_value()

test "the area is half the base times the height, whichever way the triangle turns" {
  expect area(at(0.0, 0.0), at(1.0, 3.0), at(4.0, 0.0)) == 6.0
  expect area(at(0.0, 0.0), at(1.0, -3.0), at(4.0, 0.0)) == 6.0
}

test "points on one line have no area" {
  expect area(at(0.0, 0.0), at(1.0, 2.0), at(3.0, 6.0)) == 0.0
  expect area(at(1.0, 1.0), at(5.0, 7.0), at(1.0, 1.0)) == 0.0
}

test "a small triangle keeps its area far from the origin" {
  far = 1e15
  expect area(at(far, far), at(far + 1.0, far + 1.0), at(far + 1.0, far)) == 0.5
}

test "overflow along the way doesn't spoil an area that fits" {
  expect area(at(-largest, -largest), at(0.0, 0.0), at(largest, largest)) == 0.0
  expect area(at(-largest, 0.0), at(0.0, 1e-300), at(largest, 0.0)) == largest * 1e-300
  expect area(at(0.0, 0.0), at(0.0, 2.0), at(largest, 0.0)) == largest

  far = 1.0.ldexp(520)
  expect area(at(0.0, 0.0), at(far, far), at(far, far + 1.0.ldexp(480))) == 1.0.ldexp(999)
}

test "an area that's too large is infinite" {
  expect area(at(-largest, -largest), at(0.0, largest), at(largest, 0.0)) == F64.infinity()
}

test "no finite triangle has an area that's NaN or negative" {
  values = [-largest, -1e154, 0.0, 5e-324, 1.0, largest]
  corners = values.flat_map(x => values.map(y => at(x, y)))
  for a in corners {
    for b in corners { expect corners.all(c => area(a, b, c) >= 0.0) }
  }
}

test "the area is the shoelace formula's, at any scale" (xs: [i16; 3], ys: [i16; 3], zoom: u8) {
  var doubled = 0
  for i in 0..3 {
    doubled += Int(xs[i]) * (Int(ys[(i + 1) % 3]) - Int(ys[(i + 2) % 3]))
  }

  // The shifts reach from -250 to 515, where the sides' products overflow.
  shift = each(3 * Int(zoom) - 250, 500)
  corners = List.filled_by(3, i => at(F64(xs[i]).ldexp(shift), F64(ys[i]).ldexp(shift)))
  expect area(corners[0], corners[1], corners[2]) == F64(doubled.abs()).ldexp(2 * shift - 1)
}
