import big

fn expect_exact(numbers: [u32], value: u64, power: Power, bits: PieceBits) {
  rows = count(numbers.last() else 0, power, bits)
  powers = Powers.of(numbers, rows, power, bits)
  var values = List.filled_by(numbers.size, i => value ^ u64(i)), expected = big.Integer.from_int(0)
  for i, number in numbers {
    expected =
      expected.add(big.Integer.from_int(number).pow(power).mul(big.Integer.from_i128(values[i])))
  }

  values.grow_to(padded(numbers.size), 0)
  var sums = List.filled(rows, i128(0))
  add_products(powers.weights(0, rows), values, edit sums)
  expect join<10>(sums, bits).to_nat().to_integer() == expected
}

test "a sum of powers times values is exact" (
  numbers: List<u32>,
  value: u64,
  power: Power,
  terms: u32,
) {
  expect_exact(numbers.first_items(batch_size).sorted(), value, power, bits_for(terms))
}

test "a whole batch of the largest pieces and values" {
  numbers = List.filled(batch_size, u32((1 << most_bits) - 1))
  expect_exact(numbers, u64.max_value(), each(0, 1, 16), most_bits)
}

test "a limb is two pieces" {
  var powers = Powers(2, 4, 3, 4)
  powers.fill([u32(5), 21], 4)
  (low, high) = powers.limb(1, 2)
  expect low == [0, 0x4] and high == [0, 0x2]  // 5^3 is 0x7d, and 21^3 is 0x242d.
}
