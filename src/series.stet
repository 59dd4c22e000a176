// The sum of the powers of evenly spaced numbers, in closed form. The sieve's totals start as
// these.
import ./reciprocal { Divider }
import ./wide { Wide }
import ./width { Power, max_power }

// Adds up x^power for x = first, first + step and so on, up to and including `limit`.
//
// By Newton's formula, that's the sum over j of C(terms, j + 1) times the jth difference of the
// first terms. Unlike in Faulhaber's, no part is negative or larger than the answer, so a width
// that holds the answer holds every step.
pub fn power_sum<n>(first: u64, step: Divider, limit: u64, power: Power) -> Wide<n> {
  require first >= 1

  if first > limit { return wide.of<n>(0) }
  terms = step.divide(limit - first) + 1
  parts = min(Int(terms), power + 1)

  var differences = [wide.of<n>(0); max_power + 1]
  for j in 0..parts {
    differences[j] = wide.power<n>(first + u64(j) * step.divisor, power)
  }

  for order in 1..parts {
    for j in reverse order..parts { differences[j] = differences[j].minus(differences[j - 1]) }
  }

  var total = wide.of<n>(0), binomial = wide.of<n>(terms)
  for j in 0..parts {
    if j > 0 { binomial = binomial.scaled(terms - u64(j), u64(j + 1)) }
    total = total.plus(wide.product<n, n, n>(differences[j], binomial))
  }

  total
}
