// Chooses how many words a total needs, from a bound on every sum that the program forms.
import big

pub const max_limit = 1_000_000_000_000_000_000
pub const max_power = 16

pub type Limit = Int where 0 <= it <= max_limit
pub type Power = Int where 0 <= it <= max_power

// The most times that a sum takes each number up to the limit, on average.
pub type Repeats = Int where 1 <= it <= 1 << 53

// A total of numbers up to the limit has `words`. One of numbers up to the limit's square root has
// `half_words`.
pub table Width | words: Size | half_words: Size {
  bits64        | 1           | 1
  bits128       | 2           | 1
  bits192       | 3           | 2
  bits256       | 4           | 2
  bits384       | 6           | 3
  bits448       | 7           | 4
  bits512       | 8           | 4
  bits768       | 12          | 6
  bits1024      | 16          | 8
  bits1088      | 17          | 8
}

// No sum of numbers up to the limit's square root takes one more often than this.
pub const half_repeats = 3

pub spec fn bound(largest: Int, power: Int, repeats: Int) -> Int {
  repeats * largest * largest.power(power)
}

pub spec fn holds(words: Int, value: Int) -> Bool { 0 <= value < 2.power(64 * words) }

fn bound_bits(largest: Limit, power: Power, repeats: Repeats) -> Int {
  claim result >= 0 and 0 <= bound(largest, power, repeats) < 2.power(result)

  largest_term = big.Nat.from_u64(u64(largest)).pow(power)
  terms = big.Nat.from_u64(u64(repeats)).mul(big.Nat.from_u64(u64(largest)))
  bits = terms.mul(largest_term).bit_length()
  proof powers_agree(largest, power)
  bits
}

// Returns the narrowest width that holds the bound.
pub fn choose(limit: Limit, power: Power, repeats: Repeats) -> Width {
  claim holds(result.words, bound(limit, power, repeats))
  claim holds(result.half_words, bound(limit.isqrt(), power, half_repeats))

  bits = bound_bits(limit, power, repeats)
  half_bits = bound_bits(limit.isqrt(), power, half_repeats)
  width = Width.all.first_where(w => bits <= 64 * w.words and half_bits <= 64 * w.half_words)
    else panic("the widest totals hold the largest limit and power")
  proof power_grows_with_exponent(2, bits, 64 * width.words)
  proof power_grows_with_exponent(2, half_bits, 64 * width.half_words)
  width
}

spec fn sum_of_powers(numbers: [Int], power: Int) -> Int { numbers.sum(n => n.power(power)) }

// The harm, said without the bound: whichever numbers up to the limit are added up, and even with
// `repeats` times as many terms as there are such numbers, the sum of their powers fits.
pub proof fn no_total_overflows(limit: Limit, power: Power, repeats: Repeats, numbers: [Int]) {
  require numbers.size <= repeats * limit, every n in numbers { 1 <= n <= limit }
  claim if choose(limit, power, repeats) returns width {
    holds(width.words, sum_of_powers(numbers, power))
  }

  sum_is_within_bound(limit, power, repeats, numbers)
}

pub proof fn no_half_total_overflows(limit: Limit, power: Power, repeats: Repeats, numbers: [Int]) {
  require numbers.size <= 3 * limit.isqrt(), every n in numbers { 1 <= n <= limit.isqrt() }
  claim if choose(limit, power, repeats) returns width {
    holds(width.half_words, sum_of_powers(numbers, power))
  }

  sum_is_within_bound(limit.isqrt(), power, half_repeats, numbers)
}

proof fn sum_is_within_bound(largest: Int, power: Int, repeats: Int, numbers: [Int]) {
  require largest >= 0, power >= 0, numbers.size <= repeats * largest
  require every n in numbers { 1 <= n <= largest }
  claim 0 <= sum_of_powers(numbers, power) <= bound(largest, power, repeats)

  prove every n in numbers { 0 <= n.power(power) <= largest.power(power) } by {
    power_grows_with_base(n, largest, power)
  }
}

// The library of big numbers has its own definition of a power.
proof fn powers_agree(base: Int, exponent: Int) {
  claim big.power(base, exponent) == base.power(exponent)
}
