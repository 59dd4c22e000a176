// Why the sweep's width is enough. This is only proofs.
//
// Each term of a sweep's sums is (d * x)^power, for an odd d up to the root and an odd x up to
// limit / d. The starting totals take each such pair at most once, times (power + 1)!, and the
// stages' sums come to at most twice all the pairs. Those two facts about the code aren't proved:
// survey.tests and sweep.tests check them on the sums that it really forms.
import ../width
import ./plan { Plan }
import ./wheel_sums { factorial }

// The sum of the powers of the first `count` odd numbers.
spec fn odd_powers(count: Int, power: Int) -> Int {
  claim result >= 0

  if count <= 0 { 0 } else { odd_powers(count - 1, power) + (2 * count - 1).power(power) }
}

// The sum of the terms whose d is one of the first `count` odd numbers.
spec fn all_terms(limit: Int, count: Int, power: Int) -> Int {
  if count <= 0 { return 0 }
  d = 2 * count - 1
  all_terms(limit, count - 1, power) + d.power(power) * odd_powers((limit / d + 1) / 2, power)
}

// Even every pair at once, taken twice and scaled, fits the width.
pub proof fn no_sum_of_pairs_overflows(plan: Plan) {
  require plan.is_sound()
  claim width.holds(
    plan.width.words,
    2 * factorial(plan.power + 1) * all_terms(plan.limit, (plan.root + 1) / 2, plan.power),
  )

  (limit, power, count) = (plan.limit, plan.power, (plan.root + 1) / 2)
  prove plan.root <= 1_000_000_000
  each_term_is_small(limit, count, power)
  pairs_are_few(limit, count, 29)

  // Twice this is the plan's `most_repeats`.
  prove pair_count(limit, count) <= 8 * limit
  prove all_terms(limit, count, power) <= 8 * limit * limit.power(power)
}

spec fn pair_count(limit: Int, count: Int) -> Int {
  if count <= 0 {
    0
  } else {
    pair_count(limit, count - 1) + (limit / (2 * count - 1) + 1) / 2
  }
}

proof fn odd_powers_are_small(count: Int, largest: Int, power: Int) {
  require count >= 0, largest >= 0, 2 * count - 1 <= largest
  decreases count
  claim odd_powers(count, power) <= count * largest.power(power)

  if count > 0 {
    odd_powers_are_small(count - 1, largest, power)
    power_grows_with_base(2 * count - 1, largest, power)
  }
}

proof fn each_term_is_small(limit: Int, count: Int, power: Int) {
  require limit >= 0, count >= 0
  decreases count
  claim 0 <= all_terms(limit, count, power) <= pair_count(limit, count) * limit.power(power)

  if count > 0 {
    each_term_is_small(limit, count - 1, power)
    d = 2 * count - 1
    terms = (limit / d + 1) / 2
    odd_powers_are_small(terms, limit / d, power)
    power_of_product(d, limit / d, power)
    power_grows_with_base(d * (limit / d), limit, power)
    prove d.power(power) * odd_powers(terms, power)
      <= d.power(power) * (terms * (limit / d).power(power))
  }
}

// Each doubling of the number of d's adds about a quarter of the limit.
proof fn pairs_are_few(limit: Int, count: Int, doublings: Int) {
  require limit >= 0, doublings >= 0, 0 <= count <= Int(2).power(doublings)
  decreases doublings
  claim 4 * pair_count(limit, count) <= (2 + doublings) * limit + 2 * count

  if doublings > 0 {
    half = Int(2).power(doublings - 1)
    pairs_are_few(limit, min(count, half), doublings - 1)
    if count > half { later_pairs(limit, half, count) }
  }
}

proof fn later_pairs(limit: Int, first: Int, count: Int) {
  require limit >= 0, 1 <= first <= count
  decreases count
  claim 2 * (pair_count(limit, count) - pair_count(limit, first))
    <= (count - first) * (limit / (2 * first) + 1)

  if count > first {
    later_pairs(limit, first, count - 1)
    prove limit / (2 * count - 1) <= limit / (2 * first)
  }
}
