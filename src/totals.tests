import ./request { Class, unrestricted }
import ./width { Power, max_limit, max_power }

type SmallLimit = Int where 0 <= it <= 60_000
type SmallModulus = Int where 1 <= it <= 40

// The plain version lists every prime, and shares nothing with the real one.
fn primes_up_to(limit: Int) -> List<Int> {
  var is_composite = List.filled(limit + 1, false), primes = List<Int>()
  for number in 2..=limit {
    if is_composite[number] { continue }
    primes.push(number)
    for multiple in number * number..=limit by number { is_composite[multiple] = true }
  }

  primes
}

fn plain_total(primes: [Int], power: Power, remainder: Int, modulus: Int) -> big.Nat {
  var total = big.Nat.zero()
  for prime in primes {
    if prime % modulus == remainder { total = total.add(big.Nat.from_u64(u64(prime)).pow(power)) }
  }

  total
}

fn total(limit: Int, power: Int, remainder: Int, modulus: Int) -> big.Nat {
  prime_total(Request { limit, power, class: Class { remainder, modulus } })
}

test "every small limit, in every class of a few moduli" {
  modulus = each(1, 2, 3, 4, 10)
  for limit in 0..=700 {
    primes = primes_up_to(limit)
    for remainder in 0..modulus {
      expect total(limit, 1, remainder, modulus) == plain_total(primes, 1, remainder, modulus)
    }
  }
}

test "it matches a list of primes" (
  limit: SmallLimit,
  power: Power,
  modulus: SmallModulus,
  pick: u8,
) {
  remainder = pick % modulus
  expected = plain_total(primes_up_to(limit), power, remainder, modulus)
  expect total(limit, power, remainder, modulus) == expected
}

test "it matches for a modulus of any size" (
  limit: SmallLimit,
  modulus: request.Modulus,
  pick: u16,
) {
  primes = primes_up_to(limit)
  remainder = (primes.get(pick % (primes.size + 1)) else Int(pick)) % modulus
  expect total(limit, 2, remainder, modulus) == plain_total(primes, 2, remainder, modulus)
}

test "limits beside the powers and products of primes, where the steps hand over" {
  near =
    each(11 * 11 * 11 * 11, 13 * 13 * 13 * 13, 23 * 23 * 23, 17 * 19 * 19, 211 * 211, 211 * 212)
  limit = near + each(-1, 0, 1)
  primes = primes_up_to(limit)
  expect total(limit, 0, 0, 1) == plain_total(primes, 0, 0, 1)
  for remainder in 0..6 {
    expect total(limit, 3, remainder, 6) == plain_total(primes, 3, remainder, 6)
  }
}

test "every power, at a limit with several blocks and primes to remove" {
  power = each(0..=max_power)
  primes = primes_up_to(100_000)
  expect total(100_000, power, 0, 1) == plain_total(primes, power, 0, 1)
  expect total(100_000, power, 2, 7) == plain_total(primes, power, 2, 7)
}

test "the classes add up to the unrestricted total" (
  limit: u16,
  power: Power,
  modulus: SmallModulus,
) {
  var sum = big.Nat.zero()
  for remainder in 0..modulus { sum = sum.add(total(limit, power, remainder, modulus)) }
  expect sum == prime_total(Request { limit, power, class: unrestricted })
}

test "a class whose members share a factor has that prime or none" {
  expect "{total(max_limit, 2, 0, 1_000_003)}" == "1000006000009"
  expect "{total(max_limit, 1, 3, 12)}" == "3"
  expect total(max_limit, 1, 9, 12).is_zero()
  expect total(max_limit, 1, 0, 9).is_zero()
  expect total(1_000_002, 1, 0, 1_000_003).is_zero()
}

test "published values at a billion" {
  expect "{total(1_000_000_000, 0, 0, 1)}" == "50847534"
  expect "{total(1_000_000_000, 1, 0, 1)}" == "24739512092254535"
  expect "{total(1_000_000_000, 0, 1, 4)}" == "25423491"
}
