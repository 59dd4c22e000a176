// Unsigned numbers of a fixed number of 64-bit words. Nothing here wraps: a result that doesn't fit
// is a panic, so a mistake in choosing a width can't turn into a wrong total.
part proofs/wide

import big

// The lowest word comes first.
pub data Wide<n> { words: [u64; n] }

// The weight of the word at an index, which is also the least number that so many words can't hold.
pub spec fn place(index: Int) -> Int {
  claim result >= 1

  if index <= 0 { 1 } else { (1 << 64) * place(index - 1) }
}

// What the first `count` words come to.
spec fn low(words: [u64], count: Int) -> Int {
  require count <= words.size
  claim 0 <= result < place(count)

  if count <= 0 { 0 } else { low(words, count - 1) + place(count - 1) * words[count - 1] }
}

pub spec fn Wide.value<n>(self) -> Int { low(@words, n) }

spec data Exact { value: Int }

// Every stop has to show that the exact result really is out of the range of so many words.
fn out_of_range(exact: ProofOnly<Exact>, words: Size, message: Str) -> never {
  proved require not (0 <= exact.value < place(words))

  panic("{message}")
}

pub inline fn of<n>(value: u64) -> Wide<n> {
  claim result.value() == value

  var words = [u64(0); n]
  words[0] = value
  Wide { words }
}

pub inline fn Wide.plus<n>(self, other: Wide<n>) -> Wide<n> {
  claim result.value() == @value() + other.value()

  var words = @words, carry: u64 = 0
  for i in 0..n {
    invariant carry <= 1 and words[i..] == @words[i..]
    invariant low(words, i) + place(i) * carry == low(@words, i) + low(other.words, i)

    spec (before, carried) = (words, carry)
    partial = words[i] +% other.words[i]
    words[i] = partial +% carry
    carry = u64(partial < other.words[i]) | u64(words[i] < partial)
    proof same_low(words, before, i)
    proof word_and_carry(i, words[i], carry, @words[i] + other.words[i] + carried)
  }

  if carry != 0 {
    out_of_range(proof_only(Exact { value: @value() + other.value() }), n, "a sum overflowed")
  }

  Wide { words }
}

pub inline fn Wide.minus<n>(self, other: Wide<n>) -> Wide<n> {
  claim result.value() == @value() - other.value()

  var words = @words, borrow: u64 = 0
  for i in 0..n {
    invariant borrow <= 1 and words[i..] == @words[i..]
    invariant low(words, i) - place(i) * borrow == low(@words, i) - low(other.words, i)

    spec (before, borrowed) = (words, borrow)
    partial = words[i] -% other.words[i]
    words[i] = partial -% borrow
    borrow = u64(@words[i] < other.words[i]) | u64(partial < borrow)
    proof same_low(words, before, i)
    proof word_and_carry(i, words[i], 0 - borrow, @words[i] - other.words[i] - borrowed)
  }

  if borrow != 0 {
    out_of_range(
      proof_only(Exact { value: @value() - other.value() }),
      n,
      "a difference went below zero",
    )
  }

  Wide { words }
}

// Returns the low and high words of a * b + c + d, which always fits in two.
inline fn multiply_add(a: u64, b: u64, c: u64, d: u64) -> (u64, u64) {
  claim result.0 + (1 << 64) * result.1 == a * b + c + d

  partial = a *% b +% c
  bottom = partial +% d
  (bottom, a.mul_high(b) +% u64(partial < c) +% u64(bottom < d))
}

// Adds factor * right to the words from `at` on, and returns the carry out of the last that it
// changes. Any of right's words that would go past the end are noted in `lost`.
inline fn add_row<n, b>(
  edit words: [u64; n],
  at: Size,
  factor: u64,
  right: Wide<b>,
  edit lost: u64,
) -> u64 {
  spec kept = (n - at).clamp(0, b)
  claim low(words, n) + place(at + kept) * result
    == low(old words, n) + place(at) * factor * low(right.words, kept)
  claim (lost == 0) == (old lost == 0 and every j in kept..b { right.words[j] == 0 })
  claim every k in at + b..n { words[k] == (old words)[k] }

  var carry: u64 = 0
  for j in 0..b {
    spec done = min(j, kept)

    invariant low(words, n) + place(at + done) * carry
      == low(old words, n) + place(at) * factor * low(right.words, done)
    invariant (lost == 0) == (old lost == 0 and every k in kept..j { right.words[k] == 0 })

    if at + j < n {
      spec (before, carried) = (words, carry)
      (words[at + j], carry) = multiply_add(factor, right.words[j], words[at + j], carry)
      proof row_step(before, words, at, j, factor, right.words, carried, carry)
    } else {
      lost |= right.words[j]
    }
  }

  carry
}

// The factors may be narrower than the result, which saves most of the word multiplications.
pub inline fn product<n, a, b>(left: Wide<a>, right: Wide<b>) -> Wide<n> {
  require b <= n
  claim result.value() == left.value() * right.value()

  var words = [u64(0); n], lost: u64 = 0
  for i in 0..a {
    invariant every k in (if i == 0 { 0 } else { i + b })..n { words[k] == 0 }
    invariant has_or_lost(low(words, n), lost, low(left.words, i) * right.value(), n)

    factor = left.words[i]
    if i > 0 and factor == 0 { continue }
    spec (before, was_lost) = (low(words, n), lost)
    carry = add_row(edit words, i, factor, right, edit lost)
    spec (row, row_lost) = (words, lost)
    if i + b < n { words[i + b] = carry } else { lost |= carry }
    proof if i + b < n { one_word_changed(row, words, i + b, n) }
    proof row_added(
      left.words,
      right.words,
      i,
      n,
      0,
      before,
      was_lost,
      low(words, n),
      if i + b < n { 0 } else { carry },
      lost,
    )
  }

  if lost != 0 {
    out_of_range(
      proof_only(Exact { value: left.value() * right.value() }),
      n,
      "a product overflowed",
    )
  }

  Wide { words }
}

// Adds left * right, without forming the product first.
pub inline fn Wide.plus_product<n, a, b>(self, left: Wide<a>, right: Wide<b>) -> Wide<n> {
  require b <= n
  claim result.value() == @value() + left.value() * right.value()

  var words = @words, lost: u64 = 0
  for i in 0..a {
    invariant has_or_lost(low(words, n), lost, @value() + low(left.words, i) * right.value(), n)

    factor = left.words[i]
    if i > 0 and factor == 0 { continue }
    spec (before, was_lost) = (low(words, n), lost)
    carry = add_row(edit words, i, factor, right, edit lost)
    beyond = add_carry<n, b>(edit words, i, carry)
    lost |= beyond
    proof row_added(
      left.words,
      right.words,
      i,
      n,
      @value(),
      before,
      was_lost,
      low(words, n),
      beyond,
      lost,
    )
  }

  if lost != 0 {
    out_of_range(
      proof_only(Exact { value: @value() + left.value() * right.value() }),
      n,
      "a sum of products overflowed",
    )
  }

  Wide { words }
}

// Passes a carry up through the words from `at + b` on, and returns what's left of it.
inline fn add_carry<n, b>(edit words: [u64; n], at: Size, first: u64) -> u64 {
  proved require b <= n
  claim low(words, n) + place(n) * result == low(old words, n) + place(min(at + b, n)) * first

  var carry = first
  for j in b..n {
    invariant low(words, n) + place(min(at + j, n)) * carry
      == low(old words, n) + place(min(at + b, n)) * first

    if at + j < n {
      spec (before, carried) = (words, carry)
      words[at + j] = words[at + j] +% carry
      carry = u64(words[at + j] < carry)
      proof one_word_changed(before, words, at + j, n)
      proof word_and_carry(at + j, words[at + j], carry, before[at + j] + carried)
    }
  }

  carry
}

pub inline fn Wide.times_plus<n>(self, factor: u64, other: Wide<n>) -> Wide<n> {
  claim result.value() == @value() * factor + other.value()

  (words, carry) = @times_plus_with_carry(factor, other)
  if carry != 0 {
    out_of_range(
      proof_only(Exact { value: @value() * factor + other.value() }),
      n,
      "a product overflowed",
    )
  }

  Wide { words }
}

inline fn Wide.times_plus_with_carry<n>(self, factor: u64, other: Wide<n>) -> ([u64; n], u64) {
  claim low(result.0, n) + place(n) * result.1 == @value() * factor + other.value()

  var words = @words, carry: u64 = 0
  for i in 0..n {
    invariant words[i..] == @words[i..]
    invariant low(words, i) + place(i) * carry == low(@words, i) * factor + low(other.words, i)

    spec (before, carried) = (words, carry)
    (words[i], carry) = multiply_add(words[i], factor, other.words[i], carry)
    proof same_low(words, before, i)
    proof word_and_carry(i, words[i], carry, @words[i] * factor + other.words[i] + carried)
  }

  (words, carry)
}

pub inline fn of_i128<n>(value: i128) -> Wide<n> {
  require value >= 0
  claim result.value() == value

  var words = [u64(0); n]
  if n == 1 {
    words[0] = u64(value)
  } else {
    (words[0], words[min(n, 2) - 1]) = (u64.wrap(value), u64(value >> 64))
  }

  Wide { words }
}

pub inline fn Wide.to_word<n>(self) -> u64 {
  claim result == @value()

  if self != of<n>(@words[0]) {
    out_of_range(proof_only(Exact { value: @value() }), 1, "a number doesn't fit in a word")
  }

  @words[0]
}

// Takes half the steps of `power`, since the base's square fits in a word.
pub inline fn small_power<n>(base: u32, exponent: Int) -> Wide<n> {
  claim if exponent >= 0 { result.value() == Int(base).power(exponent) }

  var value = of<n>(if exponent & 1 == 1 { base } else { 1 })
  for done in 0..exponent >> 1 {
    invariant if exponent >= 0 { value.value() == Int(base).power(2 * done + exponent % 2) }

    value = value.times_plus(u64(base) * base, of<n>(0))
  }

  value
}

pub inline fn power<n>(base: u64, exponent: Int) -> Wide<n> {
  claim result.value() == Int(base).power(exponent)

  var value = of<n>(1)
  for done in 0..exponent {
    invariant value.value() == Int(base).power(done)

    value = product<n, 1, n>(of<1>(base), value)
  }

  value
}

// Multiplies by a fraction, and rounds down. Only the result has to fit, not the product on the
// way.
pub inline fn Wide.scaled<n>(self, numerator: u64, denominator: u64) -> Wide<n> {
  require denominator > 0
  claim result.value() == @value() * numerator / denominator

  spec exact = @value() * numerator
  (whole, beyond) = @times_plus_with_carry(numerator, of<n>(0))
  if beyond >= denominator {
    out_of_range(proof_only(Exact { value: exact / denominator }), n, "a scaled number overflowed")
  }

  var words = whole, carry = beyond
  for i in reverse 0..n {
    invariant carry < denominator and every k in 0..i { words[k] == whole[k] }
    invariant (low(words, n) - low(words, i)) * denominator + place(i) * carry + low(whole, i)
      == exact

    spec (before, carried) = (words, carry)
    (words[i], carry) = carry.div_wide(words[i], denominator)
    proof division_step(before, words, i, n, denominator, carried, carry)
  }

  Wide { words }
}

pub fn Wide.to_nat<n>(self) -> big.Nat {
  claim result.value() == @value()

  big.Nat.from_limbs(@words)
}
