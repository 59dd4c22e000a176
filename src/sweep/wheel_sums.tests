import big

test "it matches adding the wheel's numbers one by one" (value: u16) {
  (size, modulus): (WheelSize, Size) =
    each((:primes_to_2, 2), (:primes_to_11, 2), (:primes_to_7, 10), (:primes_to_3, 14))
  power: Power = each(0, 1, 2, 8)
  top = Int(value) % 5000
  all = Classes(u64(modulus), none)
  var expected = all.remainders.map(_ => big.Integer.from_int(0))
  for number in 1..=top {
    if number.gcd(size.turn * modulus) != 1 { continue }
    edit total = expected[all.column_of(u64(13 * number))]
    total = total.sub(big.Integer.from_int(number).pow(power).mul_int(5 * Int(scale(power))))
  }

  for classes in [all, Classes(u64(modulus), 1)] {
    sums = WheelSums<3>(size, modulus, classes, power)
    var ledger = Ledger<3>(classes, power)
    sums.enter(classes, u64(top), :minus, wide.of<1>(5), classes.column_of(13), edit ledger)
    expect expected.starts_with(ledger.balances(classes))
  }
}
