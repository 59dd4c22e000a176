import sim
import tasks

// Carries only show at the ends of a word's range, so most words are drawn from there.
type Word = zero | one | half | full | other(u64)

fn number<n>(words: [Word; n]) -> Wide<n> {
  var value = of<n>(0)
  for i in 0..n {
    value.words[i] = match words[i] {
      :zero => 0
      :one => 1
      :half => 1 << 63
      :full => u64.max_value()
      :other(word) => word
    }
  }

  value
}

// Returns none if the work panics.
fn outcome<n>(work: fn() -> Wide<n>) -> big.Nat? {
  sim.allow_panics(4)
  value = tasks.isolated(() => work()) catch _ { return none }
  value.to_nat()
}

fn if_it_fits(exact: big.Nat, words: Int) -> big.Nat? {
  if exact.bit_length() <= 64 * words { exact } else { none }
}

test "a sum is exact, or panics if it doesn't fit" (left: [Word; 3], right: [Word; 3]) {
  (a, b) = (number(left), number(right))
  expect outcome(() => a.plus(b)) == if_it_fits(a.to_nat().add(b.to_nat()), 3)
}

test "a difference is exact, or panics if it's negative" (left: [Word; 3], right: [Word; 3]) {
  (a, b) = (number(left), number(right))
  expect outcome(() => a.minus(b)) == a.to_nat().checked_sub(b.to_nat())
}

test "a product is exact, or panics if it doesn't fit" (left: [Word; 2], right: [Word; 3]) {
  (a, b) = (number(left), number(right))
  exact = a.to_nat().mul(b.to_nat())
  expect outcome(() => product<3, 2, 3>(a, b)) == if_it_fits(exact, 3)
  expect outcome(() => product<3, 3, 2>(b, a)) == if_it_fits(exact, 3)
  expect outcome(() => product<4, 2, 3>(a, b)) == if_it_fits(exact, 4)
  expect outcome(() => product<6, 2, 3>(a, b)) == exact
}

test "a power is exact, or panics if it doesn't fit" (base: u64) {
  exponent: Size = each(0, 1, 2, 5, 16)
  exact = big.Nat.from_u64(base).pow(exponent)
  expect outcome(() => power<4>(base, exponent)) == if_it_fits(exact, 4)
}

test "scaling is exact, or panics if it doesn't fit" (words: [Word; 2], up: u64, down: u64) {
  a = number(words)
  exact = a.to_nat().mul(big.Nat.from_u64(up)).div_rem(big.Nat.from_u64(down)) else return
  expect outcome(() => a.scaled(up, down)) == if_it_fits(exact.quotient, 2)
}

test "a sum with a product is exact, or panics if it doesn't fit" (
  start: [Word; 4],
  left: [Word; 2],
  right: [Word; 3],
) {
  (total, a, b) = (number(start), number(left), number(right))
  exact = total.to_nat().add(a.to_nat().mul(b.to_nat()))
  expect outcome(() => total.plus_product(a, b)) == if_it_fits(exact, 4)
  expect outcome(() => total.plus_product(b, a)) == if_it_fits(exact, 4)
  expect outcome(() => of<7>(0).plus_product(a, b)) == a.to_nat().mul(b.to_nat())
}

test "a step of Horner's rule is exact, or panics if it doesn't fit" (
  left: [Word; 3],
  word: [Word; 1],
  right: [Word; 3],
) {
  (a, factor, b) = (number(left), number(word), number(right))
  exact = a.to_nat().mul(factor.to_nat()).add(b.to_nat())
  expect outcome(() => a.times_plus(factor.words[0], b)) == if_it_fits(exact, 3)
}

test "a small base's power is exact, or panics if it doesn't fit" (base: u32) {
  exponent: Size = each(0, 1, 2, 5, 8, 16)
  exact = big.Nat.from_u64(base).pow(exponent)
  expect outcome(() => small_power<4>(base, exponent)) == if_it_fits(exact, 4)
}

test "converting is exact, or panics if it doesn't fit" (words: [Word; 2]) {
  a = number(words)
  expect outcome(() => of<1>(a.to_word())) == if_it_fits(a.to_nat(), 1)
  signed = a.to_nat().to_integer().to_i128() else return
  expect of_i128<3>(signed).to_nat() == a.to_nat()
  expect outcome(() => of_i128<1>(signed)) == if_it_fits(a.to_nat(), 1)
}
