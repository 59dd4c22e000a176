test "products go to the product of their classes, with their signs" (
  left: [u8; 4],
  right: [u8; 4],
) {
  remainders = [1, 3, 7, 9]
  var expected = [0; 10]
  for i, a in remainders {
    for j, b in remainders {
      expected[3 * a * b % 10] += 5 * Int(left[i]) * right[j]
      expected[a * b % 10] -= Int(left[i]) * left[j]
    }
  }

  wanted: u64? = each(none, some(u64(1)), some(u64(7)))
  classes = Classes(10, wanted)
  a = left.map(total => wide.of<1>(total))
  b = right.map(total => wide.of<1>(total))
  var ledger = Ledger<2>(classes, 1)
  ledger.enter_product(classes, Factor { sign: :plus, weight: wide.of<1>(5), column: 1 }, a, b)
  ledger.enter_product(classes, Factor.unit<1>(:plus).negated(), a, a)
  listed = remainders.filter(r => wanted is none or wanted == u64(r))
  expect ledger.balances(classes) == listed.map(r => big.Integer.from_int(expected[r]))
}

test "tallies give what plain sums do" (left: [u16; 6], right: [u16; 6], times: Bool) {
  classes = Classes(14, none)
  (a, b) = (left.map(total => wide.of<1>(total)), right.map(total => wide.of<1>(total)))
  factor = Factor { sign: each(Sign.all), weight: wide.of<1>(1 + u64(times)), column: 2 }
  var tallied = Ledger<1>(classes, 0), plain = Ledger<1>(classes, 1)
  expect tallied.has_tallies() and not plain.has_tallies()
  tallied.enter_product(classes, factor, a, b)
  plain.enter_product(classes, factor, a, b)
  expect tallied.balances(classes) == plain.balances(classes)
}
