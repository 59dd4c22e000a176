type Largest = u32 where 1 <= it <= 500
type SmallPower = Int where 0 <= it <= 3

test "each total is that of the numbers still in" (largest: Largest, power: SmallPower, seed: u8) {
  modulus: u64 = each(2, 4, 6, 14, 64, 600)
  var totals = of_odd_numbers<1>(largest, Divider(modulus), power)
  var left = List.filled_by((Int(largest) + 1) / 2, half => u32(2 * half + 1))
  for factor in [u32(seed) + 2, 3] {
    totals.remove(left.filter(n => n % factor == 0))
    left.retain(n => n % factor != 0)
  }

  for value in [0, u64(seed) % largest, largest - 1, largest] {
    for remainder in u64(1)..modulus by 2 {
      members = left.filter(n => n <= value and n % modulus == remainder)
      expected = members.sum(n => Int(n).pow(power))
      expect totals.up_to(value, remainder) == wide.of<1>(u64(expected))
    }
  }
}

test "a table of several chunks" {
  modulus: u64 = each(2, 6)
  largest: u32 = 120_001
  var totals = of_odd_numbers<1>(largest, Divider(modulus), 1)
  odd_numbers = List.filled_by((Int(largest) + 1) / 2, half => u32(2 * half + 1))
  totals.remove(odd_numbers.filter(n => n % 5 == 0))

  var expected = List.filled(Int(modulus), u64(0))
  for number in odd_numbers {
    remainder = number % modulus
    if number % 5 != 0 { expected[Int(remainder)] += number }
    expect totals.up_to(number, remainder) == wide.of<1>(expected[Int(remainder)])
    if modulus == 2 { expect totals.all_up_to(number) == wide.of<1>(expected[1]) }
  }
}
