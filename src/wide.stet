// Unsigned numbers of a fixed number of 64-bit words. Nothing here wraps: a result that doesn't fit
// is a panic, so a mistake in choosing a width can't turn into a wrong total.
import big

// The lowest word comes first.
pub data Wide<n> { words: [u64; n] }

pub inline fn of<n>(value: u64) -> Wide<n> {
  var words = [u64(0); n]
  words[0] = value
  Wide { words }
}

pub inline fn Wide.plus<n>(self, other: Wide<n>) -> Wide<n> {
  var words = @words, carry: u64 = 0
  for i in 0..n {
    partial = words[i] +% other.words[i]
    words[i] = partial +% carry
    carry = u64(partial < other.words[i]) | u64(words[i] < partial)
  }

  if carry != 0 { panic("a sum overflowed") }
  Wide { words }
}

pub inline fn Wide.minus<n>(self, other: Wide<n>) -> Wide<n> {
  var words = @words, borrow: u64 = 0
  for i in 0..n {
    partial = words[i] -% other.words[i]
    words[i] = partial -% borrow
    borrow = u64(@words[i] < other.words[i]) | u64(partial < borrow)
  }

  if borrow != 0 { panic("a difference went below zero") }
  Wide { words }
}

// Returns the low and high words of a * b + c + d, which always fits in two.
inline fn multiply_add(a: u64, b: u64, c: u64, d: u64) -> (u64, u64) {
  partial = a *% b +% c
  low = partial +% d
  (low, a.mul_high(b) +% u64(partial < c) +% u64(low < d))
}

// The factors may be narrower than the result, which saves most of the word multiplications.
pub inline fn product<n, a, b>(left: Wide<a>, right: Wide<b>) -> Wide<n> {
  require b <= n

  var words = [u64(0); n], lost: u64 = 0
  for i in 0..a {
    factor = left.words[i]
    if i > 0 and factor == 0 { continue }
    var carry: u64 = 0
    for j in 0..b {
      if i + j < n {
        (words[i + j], carry) = multiply_add(factor, right.words[j], words[i + j], carry)
      } else {
        lost |= right.words[j]
      }
    }

    if i + b < n { words[i + b] = carry } else { lost |= carry }
  }

  if lost != 0 { panic("a product overflowed") }
  Wide { words }
}

// Adds left * right, without forming the product first.
pub inline fn Wide.plus_product<n, a, b>(self, left: Wide<a>, right: Wide<b>) -> Wide<n> {
  require b <= n

  var words = @words, lost: u64 = 0
  for i in 0..a {
    factor = left.words[i]
    if i > 0 and factor == 0 { continue }
    var carry: u64 = 0
    for j in 0..b {
      if i + j < n {
        (words[i + j], carry) = multiply_add(factor, right.words[j], words[i + j], carry)
      } else {
        lost |= right.words[j]
      }
    }

    for j in b..n {
      if i + j < n {
        words[i + j] = words[i + j] +% carry
        carry = u64(words[i + j] < carry)
      }
    }

    lost |= carry
  }

  if lost != 0 { panic("a sum of products overflowed") }
  Wide { words }
}

pub inline fn Wide.times_plus<n>(self, factor: u64, other: Wide<n>) -> Wide<n> {
  var words = @words, carry: u64 = 0
  for i in 0..n {
    (words[i], carry) = multiply_add(words[i], factor, other.words[i], carry)
  }

  if carry != 0 { panic("a product overflowed") }
  Wide { words }
}

pub inline fn of_i128<n>(value: i128) -> Wide<n> {
  require value >= 0

  var words = [u64(0); n]
  if n == 1 {
    words[0] = u64(value)
  } else {
    (words[0], words[min(n, 2) - 1]) = (u64.wrap(value), u64(value >> 64))
  }

  Wide { words }
}

pub inline fn Wide.to_word<n>(self) -> u64 {
  if self != of<n>(@words[0]) { panic("a number doesn't fit in a word") }
  @words[0]
}

// Takes half the steps of `power`, since the base's square fits in a word.
pub inline fn small_power<n>(base: u32, exponent: Int) -> Wide<n> {
  var value = of<n>(if exponent & 1 == 1 { base } else { 1 })
  for _ in 0..exponent >> 1 { value = value.times_plus(u64(base) * base, of<n>(0)) }
  value
}

pub inline fn power<n>(base: u64, exponent: Int) -> Wide<n> {
  var value = of<n>(1)
  for _ in 0..exponent { value = product<n, 1, n>(of<1>(base), value) }
  value
}

// Multiplies by a fraction, and rounds down. Only the result has to fit, not the product on the
// way.
pub inline fn Wide.scaled<n>(self, numerator: u64, denominator: u64) -> Wide<n> {
  var words = @words, carry: u64 = 0
  for i in 0..n {
    (words[i], carry) = multiply_add(words[i], numerator, carry, 0)
  }

  if carry >= denominator { panic("a scaled number overflowed") }
  for i in reverse 0..n { (words[i], carry) = carry.div_wide(words[i], denominator) }
  Wide { words }
}

pub fn Wide.to_nat<n>(self) -> big.Nat { big.Nat.from_limbs(@words) }
