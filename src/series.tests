import big

type Small = u64 where 1 <= it <= 40

test "it matches adding the terms one by one" (first: Small, gap: Small, limit: u8, power: Power) {
  step = gap + 1
  var expected = big.Nat.zero(), term: u64 = first
  while term <= limit {
    expected = expected.add(big.Nat.from_u64(term).pow(power))
    term += step
  }

  expect power_sum<3>(first, Divider(step), limit, power).to_nat() == expected
}

test "no step needs more room than the answer" {
  // The first n odd numbers add up to n^2, which here only just fits in a word.
  count: u64 = (1 << 32) - 1
  expect power_sum<1>(1, Divider(2), 2 * count - 1, 1) == wide.of<1>(count * count)
}

test "the cubes of the odd numbers below 10^18" {
  // The first n of them add up to 2n^4 - n^2.
  count = big.Nat.from_u64(500_000_000_000_000_000)
  expected = count.pow(4).shl(1).checked_sub(count.pow(2))
  expect power_sum<4>(1, Divider(2), width.max_limit, 3).to_nat() == expected
}
