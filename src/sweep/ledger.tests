test "products go to the product of their classes, with their signs" (
  left: [u8; 4],
  right: [u8; 4],
) {
  remainders = [1, 3, 7, 9]
  var expected = [0; 10]
  for i, a in remainders {
    for j, b in remainders {
      expected[3 * a * b % 10] += 5 * Int(left[i]) * right[j]
      expected[a * b % 10] -= Int(left[i]) * left[j]
    }
  }

  wanted: u64? = each(none, some(u64(1)), some(u64(7)))
  classes = Classes(10, wanted)
  a = left.map(total => wide.of<1>(total))
  b = right.map(total => wide.of<1>(total))
  var ledger = Ledger<2>(classes)
  ledger.enter_product(classes, Factor { sign: :plus, weight: wide.of<1>(5), column: 1 }, a, b)
  ledger.enter_product(classes, Factor.unit<1>(:plus).negated(), a, a)
  listed = remainders.filter(r => wanted is none or wanted == u64(r))
  expect ledger.balances(classes) == listed.map(r => big.Integer.from_int(expected[r]))
}
