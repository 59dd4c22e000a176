// Finds where quotients are in a segment, a batch at a time. Each answer is what `half_of` gives
// for the quotient. The divisions are in floating point, since vectors can't divide integers.
part proofs/quotients

import ../width { Limit }
import ./wheel { Segment }

// A float is clamped as it's converted, but only to a half that's far outside any segment, where
// looking it up panics.
const far = 1 << 30

// Turns a rough quotient into the true one. The nearest whole number is that or one more, and the
// sign of what it leaves tells which. So little is left that the low 32 bits are enough.
inline fn corrected(rough: F64, dividend: Int, divisor: u32) -> i32 {
  claim -1 <= result <= far
  claim if is_near(rough, dividend, divisor) { result == dividend / divisor }

  nearest = i32((rough + 0.5).to_int_clamped(0, far))
  rest = i32.wrap(dividend) -% nearest *% i32.wrap(divisor)
  proof if is_near(rough, dividend, divisor) { sign_tells(dividend, nearest, divisor) }

  nearest + (rest >> 31)
}

spec fn is_near(rough: F64, dividend: Int, divisor: u32) -> Bool {
  dividend >= 0
    and 1 <= divisor <= far
    and dividend / divisor < far
    and F64(dividend / divisor) - 0.1 <= rough <= F64(dividend / divisor) + 1.1
}

// For divisors that are each used too seldom to earn a reciprocal.
pub simd fn divide_by_each(dividend: Limit, divisors: [u32], segment: Segment, edit halves: [i32]) {
  require halves.size == divisors.size, segment.base < segment.top < far
  claim every i, divisor in divisors {
    if 1 <= divisor <= far and segment.has(dividend / divisor) {
      halves[i] == segment.half_of(dividend / divisor)
    }
  }

  first = i32(segment.base + 1)
  for i, divisor in divisors { halves[i] = (small_quotient(dividend, divisor) - first) >> 1 }
}

inline fn small_quotient(dividend: Limit, divisor: u32) -> i32 {
  claim -1 <= result <= far
  claim if 1 <= divisor <= far and dividend / divisor < far { result == dividend / divisor }

  proof if 1 <= divisor <= far and dividend / divisor < far { division_is_near(dividend, divisor) }
  corrected(F64(dividend) / F64(i32.wrap(divisor)), dividend, divisor)
}

const longest_segment = 1 << 20

pub inline fn can_divide(prime: Size, segment: Segment) -> Bool {
  segment.base < segment.top <= min(segment.base + longest_segment, far - 1)
    and 1 <= prime <= 1 << 20
    and prime * (segment.top + 1) <= 1 << 50
}

// Divides whole numbers by one prime, by multiplying with its reciprocal. With a half added, each
// true answer is at least 1 / (4 * prime) from a whole number. That's more than the roundings can
// move it, while it's in the segment.
pub simd fn divide_each(dividends: [F64], prime: Size, segment: Segment, edit halves: [i32]) {
  require halves.size == dividends.size, can_divide(prime, segment)
  claim every i, dividend in dividends {
    every whole: Size {
      if identical(dividend, F64(whole)) and segment.has(whole / prime) {
        halves[i] == segment.half_of(whole / prime)
      }
    }
  }

  (first, reciprocal) = (F64(prime * (segment.base + 1)), 0.5 / F64(prime))
  for i, dividend in dividends { halves[i] = half_by_reciprocal(dividend, first, reciprocal) }
  prove every whole: Size {
    if segment.has(whole / prime) {
      half_by_reciprocal(F64(whole), first, reciprocal) == segment.half_of(whole / prime)
    }
  } by {
    start = prime * (segment.base + 1)
    roundings_are_harmless(whole, start, prime, segment.half_of(whole / prime))
  }
}

inline fn half_by_reciprocal(dividend: F64, first: F64, reciprocal: F64) -> i32 {
  i32(((dividend - first + 0.5) * reciprocal).to_int_clamped(-far, far))
}

pub const most_periods = far - 1

// Splits limit / divisor into whole periods and a rest, which is given as (rest + 1) / 2. The
// divisors have to ascend.
pub simd fn split_by_period(
  limit: Limit,
  divisors: [u32],
  period: Size,
  edit wholes: [u32],
  edit halves: [i32],
) {
  require wholes.size == divisors.size, halves.size == divisors.size, 2 <= period < 1 << 23
  require divisors.is_empty() or limit / divisors[0] / period <= most_periods
  claim every i, divisor in divisors {
    if divisors[0] <= divisor <= far {
      wholes[i] == limit / divisor / period and halves[i] == (limit / divisor % period + 1) / 2
    }
  }

  for i, divisor in divisors { (wholes[i], halves[i]) = split(limit, divisor, period) }
  prove every divisor in divisors {
    if divisors[0] <= divisor { limit / divisor / period <= most_periods }
  }
}

inline fn split(limit: Limit, divisor: u32, period: Size) -> (u32, i32) {
  proved require 2 <= period < 1 << 23
  claim if 1 <= divisor <= far and limit / divisor / period <= most_periods {
    result.0 == limit / divisor / period and result.1 == (limit / divisor % period + 1) / 2
  }

  spec is_in_range = 1 <= divisor <= far and limit / divisor / period <= most_periods
  (periods, beyond) = (limit / period, limit % period)
  reciprocal = 1.0 / F64(i32.wrap(divisor))
  proof if is_in_range {
    either_order(limit, divisor, period)
    first_guess_is_near(periods, divisor)
  }

  whole = corrected(F64(periods) * reciprocal, periods, divisor)
  periods_left = i32.wrap(periods) -% whole *% i32.wrap(divisor)
  proof if is_in_range { second_guess_is_near(periods_left, period, beyond, divisor) }

  rough = (F64(periods_left) * F64(period) + F64(beyond)) * reciprocal
  rest = corrected(rough, Int(periods_left) * period + beyond, divisor)
  (u32.wrap(whole), (rest + 1) >> 1)
}
