import big

const numbers: List<u32> = [13, 17, 19, 23, 1009]

test "it matches adding the wheel's numbers one by one" (value: u16) {
  (size, modulus): (WheelSize, Size) =
    each((:primes_to_2, 2), (:primes_to_11, 2), (:primes_to_7, 10), (:primes_to_3, 14))
  power: Power = each(0, 1, 2, 8)
  limit = Int(value)
  all = Classes(u64(modulus), none)
  var expected = all.remainders.map(_ => big.Integer.from_int(0))
  for number in numbers {
    for product in Int(number)..=limit by number {
      if product.gcd(size.turn * modulus) != 1 { continue }
      edit total = expected[all.column_of(u64(product))]
      total = total.sub(big.Integer.from_int(product).pow(power).mul_int(Int(scale(power))))
    }
  }

  // At this half width, an eighth power's sums are quick only on the smaller wheels.
  for classes in [all, Classes(u64(modulus), 1)] {
    sums = WheelSums<3, 2>(size, modulus, classes, power)
    var singly = Ledger<3>(classes, power), batched = Ledger<3>(classes, power), room = Room(2, 4)
    for number in numbers { sums.enter_one(classes, limit, :minus, number, edit singly) }
    columns = numbers.map(number => classes.column_of(number))
    powers = Powers.of(numbers, 4, power, 22)
    sums.enter(classes, limit, :minus, numbers, columns, powers, edit room, edit batched)
    expect expected.starts_with(singly.balances(classes))
    expect expected.starts_with(batched.balances(classes))
  }
}
