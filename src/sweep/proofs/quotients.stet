// Why the floats' roundings never change a quotient.
part of quotients

proof fn roundings_are_harmless(dividend: Int, first: Int, prime: Int, half: Int) {
  require 0 <= first <= dividend <= 1 << 50, 1 <= prime <= 1 << 20, 0 <= half < longest_segment / 2
  require 2 * prime * half <= dividend - first < 2 * prime * (half + 1)
  claim half_by_reciprocal(F64(dividend), F64(first), 0.5 / F64(prime)) == half

  offset = F64(dividend) - F64(first) + 0.5
  scaling_is_harmless(offset, dividend - first, prime, half)
}

proof fn scaling_is_harmless(offset: F64, rest: Int, prime: Int, half: Int) {
  require 0 <= rest <= 1 << 40, 1 <= prime <= 1 << 20, 0 <= half < longest_segment / 2
  require 2 * prime * half <= rest < 2 * prime * (half + 1)
  require F64(rest) + 0.05 <= offset <= F64(rest) + 0.95
  claim (offset * (0.5 / F64(prime))).to_int_clamped(-far, far) >= half
  claim (offset * (0.5 / F64(prime))).to_int_clamped(-far, far) <= half
}

// The limit can be divided by the period first, which is done only once.
proof fn either_order(limit: Int, divisor: Int, period: Int) {
  require limit >= 0, divisor >= 1, period >= 1
  claim limit / period / divisor == limit / divisor / period
  claim (limit / period % divisor * period + limit % period) / divisor == limit / divisor % period

  whole = limit / period / divisor
  left = limit / period % divisor * period + limit % period
  prove limit == whole * period * divisor + left
  prove 0 <= left < divisor * period
}

proof fn first_guess_is_near(dividend: Limit, divisor: u32) {
  require 1 <= divisor <= far, dividend / divisor < far
  claim is_near(F64(dividend) * (1.0 / F64(i32.wrap(divisor))), dividend, divisor)
}

proof fn second_guess_is_near(periods: i32, period: Size, beyond: Size, divisor: u32) {
  require 0 <= periods < divisor <= far, beyond < period < 1 << 23
  claim is_near(
    (F64(periods) * F64(period) + F64(beyond)) * (1.0 / F64(i32.wrap(divisor))),
    Int(periods) * period + beyond,
    divisor,
  )

  // The exact ratio is between the quotient and one more, so only the roundings can take it
  // further.
  dividend = Int(periods) * period + beyond
  quotient = dividend / divisor
  prove quotient * divisor <= dividend < (quotient + 1) * divisor
}

proof fn sign_tells(dividend: Int, nearest: i32, divisor: u32) {
  require 0 <= dividend <= Int.max_value(), 1 <= divisor <= far
  require dividend / divisor <= nearest <= dividend / divisor + 1
  claim nearest + ((i32.wrap(dividend) -% nearest *% i32.wrap(divisor)) >> 31) == dividend / divisor
}

proof fn division_is_near(dividend: Limit, divisor: u32) {
  require 1 <= divisor <= far, dividend / divisor < far
  claim is_near(F64(dividend) / F64(i32.wrap(divisor)), dividend, divisor)
}
