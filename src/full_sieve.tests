type SmallLimit = Int where 1 <= it <= 60_000
type HalfModulus = Int where 1 <= it <= 40

// The plain version passes every odd number once, and keeps a running total for each class.
fn expect_running_totals<n, h>(limit: Limit, power: Power, modulus: u64) {
  sieved = run<n, h>(limit, power, modulus)
  remainders = classes.coprime_remainders(modulus)
  var is_composite = List.filled(limit + 1, false)
  var running = List.filled(Int(modulus), big.Nat.zero())
  for number in 1..=limit {
    if number >= 3 and number % 2 == 1 and not is_composite[number] {
      for multiple in number * number..=limit by number { is_composite[multiple] = true }
      edit total = running[number % Int(modulus)]
      total = total.add(big.Nat.from_u64(u64(number)).pow(power))
    }

    if limit / (limit / number) != number { continue }
    for remainder in remainders {
      expect sieved.odd_prime_total(number, remainder) == running[Int(remainder)]
    }
  }
}

test "every small limit" {
  modulus: u64 = each(2, 4, 6, 14)
  for limit in 1..=400 { expect_running_totals<1, 1>(limit, 1, modulus) }
}

test "it matches a list of primes" (limit: SmallLimit, power: Power, half: HalfModulus) {
  expect_running_totals<6, 3>(limit, power, u64(2 * half))
}

test "limits beside the powers and products of primes, where the steps hand over" {
  near = each(3.pow(10), 13.pow(4), 23.pow(3), 17 * 19 * 19, 211 * 211, 211 * 212)
  expect_running_totals<1, 1>(near + each(-1, 0, 1), 1, each(2, 10))
}

test "so many classes that the rows take several tiles, and most classes start above the root" {
  expect_running_totals<1, 1>(100_000, 1, each(1000, 1994))
}

test "the widest totals, which only huge limits choose" {
  expect_running_totals<16, 8>(100_000, width.max_power, 6)
}
