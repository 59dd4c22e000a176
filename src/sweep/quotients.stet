// Finds where quotients are in a segment, a batch at a time. Each answer is what `half_of` gives
// for the quotient.
import ../width { Limit }
import ./wheel { Segment }

// A float is clamped as it's converted, but only to a half that's far outside any segment, where
// looking it up panics.
const far = 1 << 30

// Up to here a float holds the dividend exactly. A quotient that isn't whole is then too far below
// the next whole number to be rounded up to it.
const largest_float_dividend = 1 << 53

// For divisors that are each used too seldom to earn a reciprocal.
pub simd fn divide_by_each(dividend: Limit, divisors: [u32], segment: Segment, edit halves: [i32]) {
  require halves.size == divisors.size

  if dividend > largest_float_dividend {
    for i, divisor in divisors { halves[i] = i32(segment.half_of(dividend / divisor)) }
    return
  }

  first = F64(segment.base + 1)
  for i, divisor in divisors {
    halves[i] = i32((F64(dividend) / F64(divisor) - first).to_int_clamped(-far, far)) >> 1
  }
}

// Divides whole numbers below 2^52 by one prime, by multiplying with its reciprocal. With a half
// added, each true answer is at least 1 / (4 * prime) from a whole number. That's far more than the
// two roundings can move it, while it's in the segment.
pub simd fn divide_each(dividends: [F64], prime: Size, segment: Segment, edit halves: [i32]) {
  require halves.size == dividends.size, 1 <= prime <= 1 << 20, prime * segment.top < 1 << 52

  first = F64(prime * (segment.base + 1)) - 0.5
  reciprocal = 0.5 / F64(prime)
  for i, dividend in dividends {
    halves[i] = i32(((dividend - first) * reciprocal).to_int_clamped(-far, far))
  }
}

pub const most_periods = far - 1

// Splits limit / divisor into whole periods and a rest, which is given as (rest + 1) / 2. The
// divisors have to ascend.
pub simd fn split_by_period(
  limit: Limit,
  divisors: [u32],
  period: Size,
  edit wholes: [u32],
  edit halves: [i32],
) {
  require wholes.size == divisors.size, halves.size == divisors.size, 2 <= period < 1 << 23
  require divisors.is_empty() or limit / divisors[0] / period <= most_periods

  if limit > largest_float_dividend {
    for i, divisor in divisors {
      quotient = limit / divisor
      (wholes[i], halves[i]) = (u32(quotient / period), i32((quotient % period + 1) >> 1))
    }

    return
  }

  for i, divisor in divisors {
    quotient = (F64(limit) / F64(divisor)).floor()
    whole = (quotient / F64(period)).floor()
    wholes[i] = u32(whole.to_int_clamped(0, far))
    halves[i] = i32((quotient - whole * F64(period) + 1.0).to_int_clamped(-far, far)) >> 1
  }
}
