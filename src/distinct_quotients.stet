// The distinct values of limit / d, for d from 1 to the limit, in ascending order. The small ones
// are all the numbers up to the limit's square root. Each large one comes from just one divisor.
import ./width { Limit }

// The large quotients are those of the divisors from 1 to this.
pub fn large_count(limit: Limit) -> Size { limit / (limit.isqrt() + 1) }

pub fn count(limit: Limit) -> Size { limit.isqrt() + large_count(limit) }

pub fn at(limit: Limit, index: Size) -> Limit {
  require index < count(limit)

  if index < limit.isqrt() { index + 1 } else { limit / (count(limit) - index) }
}
