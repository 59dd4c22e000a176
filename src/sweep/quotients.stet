// Divides one number by a batch of others, each of which is used too seldom to earn a reciprocal.
import ../width { Limit }

// Up to here a float holds the dividend exactly. A quotient that isn't whole is then too far below
// the next whole number to be rounded up to it.
const largest_float_dividend = 1 << 53

pub simd fn divide_by_each(dividend: Limit, divisors: [u32], edit quotients: [u32]) {
  require quotients.size == divisors.size

  if dividend > largest_float_dividend {
    for i, divisor in divisors { quotients[i] = u32(dividend / divisor) }
    return
  }

  // A quotient that's too large for the conversion is caught after the loop, which can then be
  // vectorized.
  var largest: u32 = 0
  for i, divisor in divisors {
    quotients[i] = u32((F64(dividend) / F64(divisor)).to_int_clamped(0, 1 << 30))
    largest = max(largest, quotients[i])
  }

  if largest == 1 << 30 { panic("a small quotient is at most the limit's square root") }
}
