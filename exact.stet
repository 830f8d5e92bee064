// Adds up products of F64s as whole numbers, so that nothing rounds, overflows or underflows until
// the end. math.ExactSum won't do, since its products have to fit in an F64. Nor will big.Integer,
// since the proofs need every area to have an answer, and a call that allocates may not give one.

// A finite F64 is ±magnitude * 2^exponent.
data Factor { is_negative: Bool, magnitude: Significand, exponent: FactorExponent }
type Significand = Int where 0 <= it < 1 << 53
type FactorExponent = Int where -1074 <= it <= 972

data Product { is_negative: Bool, magnitude: ProductMagnitude, exponent: ProductExponent }
type ProductMagnitude = i128 where 0 <= it < 1 << product_bits
type ProductExponent = Int where -2148 <= it <= 1944
const product_bits = 106

// The sum is worked out in digits of this many bits, so that six of them and a carry fit in an Int.
const digit_bits = 60
const digit_mask = (1 << digit_bits) - 1
type Digit = Int where 0 <= it <= digit_mask

// All that rounding needs to know of a sum: its first two digits, the power of two that `low`
// counts, and whether any later digit isn't 0. `high` is only 0 if the sum is.
data Head { high: Digit, low: Digit, exponent: HeadExponent, has_more: Bool }
type HeadExponent = Int where -2300 <= it <= 2300

// Returns the F64 that's nearest to |x₁y₁ + … + x₆y₆| / 2, for finite numbers. A tie goes to the
// even one, and what's too large is infinite, as in any F64 operation.
pub fn half_dot(xs: [F64; 6], ys: [F64; 6]) -> F64 {
  claim result >= 0.0
  claim never panics
  claim terminates

  products = products_of(xs, ys)
  (head, is_negative) = add_up(products, false)
  rounded_half(if is_negative { add_up(products, true).0 } else { head })
}

// Whether x₁y₁ + … + x₆y₆ is exactly 0, for finite numbers.
pub fn is_dot_zero(xs: [F64; 6], ys: [F64; 6]) -> Bool {
  claim never panics
  claim terminates

  (head, is_negative) = add_up(products_of(xs, ys), false)
  not is_negative and head.high == 0
}

fn products_of(xs: [F64; 6], ys: [F64; 6]) -> [Product; 6] {
  var products = [Product { is_negative: false, magnitude: 0, exponent: 0 }; 6]
  for i in 0..6 { products[i] = multiply(factor_of(xs[i]), factor_of(ys[i])) }
  products
}

fn factor_of(x: F64) -> Factor {
  bits = x.bits()
  is_negative = bits >> 63 == 1
  biased_exponent = Int((bits >> 52) & 0x7ff)
  fraction = Int(bits & ((1 << 52) - 1))
  if biased_exponent == 0 {
    // Any exponent is right for 0, and a middling one saves `add_up` from crossing empty digits.
    return Factor {
      is_negative,
      magnitude: fraction,
      exponent: if fraction == 0 { 0 } else { -1074 },
    }
  }

  Factor { is_negative, magnitude: fraction + (1 << 52), exponent: biased_exponent - 1075 }
}

fn multiply(a: Factor, b: Factor) -> Product {
  Product {
    is_negative: a.is_negative != b.is_negative,
    magnitude: i128(a.magnitude) * b.magnitude,
    exponent: a.exponent + b.exponent,
  }
}

// Adds the products, or their negations, by long addition from the lowest digit up. It also returns
// whether the sum is negative, and then the head means nothing.
fn add_up(products: [Product; 6], is_negated: Bool) -> (Head, Bool) {
  var lowest = products[0].exponent, highest = products[0].exponent
  for product in products {
    lowest = min(lowest, product.exponent)
    highest = max(highest, product.exponent)
  }

  var head = Head { high: 0, low: 0, exponent: 0, has_more: false }
  var carry = 0, previous: Digit = 0, has_more = false

  // A sum of six has at most three bits more than the largest of them.
  for exponent in lowest..highest + product_bits + 3 by digit_bits {
    var column = carry
    for product in products {
      digit = product.digit_at(exponent)
      column += if product.is_negative == is_negated { digit } else { -digit }
    }

    digit = column & digit_mask
    if digit != 0 {
      head = Head { high: digit, low: previous, exponent: exponent - digit_bits, has_more }
    }

    has_more = has_more or previous != 0
    previous = digit
    carry = column >> digit_bits
  }

  (head, carry < 0)
}

// Returns the digit of the product's magnitude that counts 2^exponent.
fn Product.digit_at(self, exponent: HeadExponent) -> Digit {
  shift = exponent - @exponent
  if shift <= -digit_bits or shift >= product_bits { return 0 }
  if shift >= 0 { return Int((@magnitude >> shift) & digit_mask) }
  (Int(@magnitude & digit_mask) <<% -shift) & digit_mask
}

fn rounded_half(head: Head) -> F64 {
  claim result >= 0.0

  if head.high == 0 { return 0.0 }

  // An F64 has 53 bits, but none that counts less than 2^-1074.
  exponent = head.exponent - 1
  width = head.high.bit_width() + digit_bits
  dropped = max(width - 53, -1074 - exponent)
  if dropped > width { return 0.0 }

  bits = (i128(head.high) << digit_bits) + head.low
  kept = Int(bits >> dropped)
  half = i128(1) << (dropped - 1)
  rest = bits & (2 * half - 1)
  rounds_up = rest > half or (rest == half and (head.has_more or kept % 2 == 1))

  // The significand's top bit adds one to the exponent field. That's also right for a subnormal,
  // which lacks that bit, and for a significand that has rounded up to the next power of two.
  exponent_field = u64(exponent + dropped + 1074)
  from_bits_or_infinity((exponent_field << 52) + u64(kept) + u64(Int(rounds_up)))
}

// `ldexp` would be shorter, but the prover couldn't tell that its result isn't NaN.
fn from_bits_or_infinity(bits: u64) -> F64 {
  claim result >= 0.0

  if bits < 0x7ff << 52 { F64.from_bits(bits) } else { F64.infinity() }
}
