// The distinct values of limit / d, for d from 1 to the limit, in ascending order. The small ones
// are all the numbers up to the limit's square root. Each large one comes from just one divisor.
import ./width { Limit }

// The large quotients are those of the divisors from 1 to this.
pub fn large_count(limit: Limit) -> Size { limit / (limit.isqrt() + 1) }

pub fn count(limit: Limit) -> Size { limit.isqrt() + large_count(limit) }

pub fn at(limit: Limit, index: Size) -> Limit {
  require index < count(limit)
  claim (result == limit) == (index == count(limit) - 1)

  if index < limit.isqrt() { index + 1 } else { limit / (count(limit) - index) }
}

// So no quotient is listed twice.
pub proof fn they_ascend(limit: Limit, earlier: Size, later: Size) {
  require earlier < later < count(limit)
  claim at(limit, earlier) < at(limit, later)
}

pub proof fn each_is_a_quotient(limit: Limit, index: Size) {
  require index < count(limit)

  spec divisor = limit / at(limit, index)
  claim 1 <= divisor <= limit and at(limit, index) == limit / divisor
}

pub proof fn none_is_left_out(limit: Limit, divisor: Int) {
  require 1 <= divisor <= limit
  claim any index in 0..count(limit) { at(limit, index) == limit / divisor }

  index = if limit / divisor <= limit.isqrt() {
    limit / divisor - 1
  } else {
    count(limit) - divisor
  }

  prove 0 <= index < count(limit) and at(limit, index) == limit / divisor
}
