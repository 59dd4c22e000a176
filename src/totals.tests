import ./request { RangeListing, unrestricted }
import ./sweep/wheel { WheelSize }
import ./width { Power, max_limit, max_power }

type SmallLimit = Int where 0 <= it <= 60_000
type SmallModulus = Int where 1 <= it <= 40

// The plain version lists every prime, and shares nothing with the real one.
fn primes_up_to(limit: Int) -> List<Int> {
  var is_composite = List.filled(limit + 1, false), primes = List<Int>()
  for number in 2..=limit {
    if is_composite[number] { continue }
    primes.push(number)
    for multiple in number * number..=limit by number { is_composite[multiple] = true }
  }

  primes
}

fn plain_total(primes: [Int], power: Power, remainder: Int, modulus: Int) -> big.Nat {
  var total = big.Nat.zero()
  for prime in primes {
    if prime % modulus == remainder { total = total.add(big.Nat.from_u64(u64(prime)).pow(power)) }
  }

  total
}

// Where the sweep answers a request, the sieve has to agree, so every test here checks both.
fn total(limit: Int, power: Int, remainder: Int, modulus: Int) -> big.Nat {
  asked = Request { limit, power, class: Class { remainder, modulus } }
  found = prime_total(asked)
  if plan_for(asked) is not none { expect found == prime_total(asked, may_sweep: false) }
  found
}

test "every small limit, in every class of a few moduli" {
  modulus = each(1, 2, 3, 4, 10)
  for limit in 0..=700 {
    primes = primes_up_to(limit)
    for remainder in 0..modulus {
      expect total(limit, 1, remainder, modulus) == plain_total(primes, 1, remainder, modulus)
    }
  }
}

test "it matches a list of primes" (
  limit: SmallLimit,
  power: Power,
  modulus: SmallModulus,
  pick: u8,
) {
  remainder = pick % modulus
  expected = plain_total(primes_up_to(limit), power, remainder, modulus)
  expect total(limit, power, remainder, modulus) == expected
}

test "it matches for a modulus of any size" (
  limit: SmallLimit,
  modulus: request.Modulus,
  pick: u16,
) {
  primes = primes_up_to(limit)
  remainder = (primes.get(pick % (primes.size + 1)) else Int(pick)) % modulus
  expect total(limit, 2, remainder, modulus) == plain_total(primes, 2, remainder, modulus)
}

test "limits beside the powers and products of primes, where the steps hand over" {
  near =
    each(11 * 11 * 11 * 11, 13 * 13 * 13 * 13, 23 * 23 * 23, 17 * 19 * 19, 211 * 211, 211 * 212)
  limit = near + each(-1, 0, 1)
  primes = primes_up_to(limit)
  expect total(limit, 0, 0, 1) == plain_total(primes, 0, 0, 1)
  for remainder in 0..6 {
    expect total(limit, 3, remainder, 6) == plain_total(primes, 3, remainder, 6)
  }
}

test "every power, at a limit with several blocks and primes to remove" {
  power = each(0..=max_power)
  primes = primes_up_to(100_000)
  expect total(100_000, power, 0, 1) == plain_total(primes, power, 0, 1)
  expect total(100_000, power, 2, 7) == plain_total(primes, power, 2, 7)
}

test "the classes add up to the unrestricted total" (
  limit: u16,
  power: Power,
  modulus: SmallModulus,
) {
  var sum = big.Nat.zero()
  for remainder in 0..modulus { sum = sum.add(total(limit, power, remainder, modulus)) }
  expect sum == prime_total(Request { limit, power, class: unrestricted })
}

test "a class whose members share a factor has that prime or none" {
  expect "{total(max_limit, 2, 0, 1_000_003)}" == "1000006000009"
  expect "{total(max_limit, 1, 3, 12)}" == "3"
  expect total(max_limit, 1, 9, 12).is_zero()
  expect total(max_limit, 1, 0, 9).is_zero()
  expect total(1_000_002, 1, 0, 1_000_003).is_zero()
}

test "published values at a billion" {
  expect "{total(1_000_000_000, 0, 0, 1)}" == "50847534"
  expect "{total(1_000_000_000, 1, 0, 1)}" == "24739512092254535"
  expect "{total(1_000_000_000, 0, 1, 4)}" == "25423491"
}

// The textbook method, for limits that are too large to list: a total for every quotient in every
// class, each updated by every prime up to the square root.
fn textbook_totals(limit: Int, modulus: Int) -> List<Int> {
  root = limit.isqrt()
  var quotients = List.filled_by(root, i => limit / (i + 1))
  for value in reverse 1..limit / root { quotients.push(value) }

  var sums = Map<Int, List<Int>>()
  for value in quotients {
    sums[value] = List.filled_by(modulus, remainder => {
      first = 2 + (remainder - 2).floor_mod(modulus)
      terms = (value - first).floor_div(modulus) + 1
      terms * first + modulus * (terms * (terms - 1) / 2)
    })
  }

  for prime in primes_up_to(root) {
    below = copy sums.get(prime - 1) else panic("every small value is a quotient")
    for value in quotients {
      if value < prime * prime { break }
      cofactors = copy sums.get(value / prime) else panic("a quotient's quotient is one too")
      edit row = sums.get(value) else panic("it's a quotient")
      for c in 0..modulus {
        row[c * prime % modulus] -= prime * (cofactors[c] - below[c])
      }
    }
  }

  sums.get(limit) else panic("the limit is a quotient")
}

test "it matches the textbook method where layers have several tiles" {
  set_time_limit(120s)
  (limit, modulus) = each((123_456_789, 1), (101 * 101 * 101 * 101, 5), (199_999_991, 12))
  for remainder, expected in textbook_totals(limit, modulus) {
    expect total(limit, 1, remainder, modulus) == big.Nat.from_u64(u64(expected))
  }
}

test "the widest totals, which only huge limits choose" {
  asked = Request { limit: 100_000, power: max_power, class: Class { remainder: 1, modulus: 3 } }
  expected = plain_total(primes_up_to(100_000), max_power, 1, 3)
  expect sieve_at<7, 4>(asked, :bits448) == expected
  expect sieve_at<8, 4>(asked, :bits512) == expected
  expect sieve_at<12, 6>(asked, :bits768) == expected
  expect sieve_at<16, 8>(asked, :bits1024) == expected
  expect sieve_at<17, 8>(asked, :bits1088) == expected
}

test "the sweep at the widest totals" {
  planned = plan.make(100_000, max_power, 6, 1) else panic("two classes suit this limit")
  expected = [plain_total(primes_up_to(100_000), max_power, 1, 3)]
  for chosen in [Width.bits384, :bits448, :bits512, :bits768, :bits1024, :bits1088] {
    expect sweep_totals(Plan { ..planned, width: chosen }) == expected
  }
}

// The last limit of each width, from `low` and below `high`.
fn last_limits(power: Power, repeats: width.Repeats, low: Int, high: Int) -> List<Int> {
  if width.choose(low, power, repeats) == width.choose(high, power, repeats) { return [] }
  if high == low + 1 { return [low] }
  middle = (low + high) / 2
  last_limits(power, repeats, low, middle) + last_limits(power, repeats, middle, high)
}

// test/edges.stet can only have the sieve total one class of many, which leaves far more room.
test "the sieve's unrestricted total, at the last limit of each width and the first of the next" {
  set_time_limit(120s)
  power = each(1..=max_power)
  limits = last_limits(power, sieve.most_repeats, 2, 3_000_000_000)
  expect not limits.is_empty()
  for last in limits {
    for limit in [last, last + 1] {
      found = total(limit, power, 0, 1)
      if limit <= 60_000 {
        expect found == plain_total(primes_up_to(limit), power, 0, 1)
      }
    }
  }
}

type MediumLimit = Int where 1_000_000 <= it <= 30_000_000

test "the sweep matches the sieve on any wheel, in short segments" (
  limit: MediumLimit,
  modulus: SmallModulus,
  pick: u8,
) {
  class = Class { remainder: pick % modulus, modulus }
  if class.common_factor() != 1 { return }
  asked = Request { limit, power: pick % 3, class }

  // The lowest limits have no plan of their own for the most classes, so all borrow the highest's.
  planned = plan_for(Request { ..asked, limit: 30_000_000 }) else panic("these classes suit it")
  wheel = WheelSize.all[max(pick % 5, Int(planned.wheel))]
  changed = Plan { ..planned, limit, root: limit.isqrt(), wheel, segment_turns: 3 }
  expect sweep_totals(changed) == [sieve_total(asked)]
}

test "a limit that's too low for a sweep of its classes goes to the sieve" {
  asked = Request { limit: 1_000_000, power: 2, class: Class { remainder: 32, modulus: 37 } }
  expect plan_for(asked) is none
  expect prime_total(asked) == plain_total(primes_up_to(asked.limit), 2, 32, 37)
}

test "limits beside the fifth and sixth powers of primes, where the sweep's stages change" {
  limit = each(13.pow(5), 17.pow(5), 29.pow(5), 13.pow(6), 17.pow(6)) + each(-1, 0, 1)
  expect not total(limit, 1, 0, 1).is_zero()
  expect not total(limit, 0, 3, 4).is_zero()
}

type ListedModulus = Int where 1 <= it <= 110

test "a list of every class at once matches a list of primes" (
  limit: SmallLimit,
  power: Power,
  modulus: ListedModulus,
) {
  listing = Listing { limit, power, modulus }
  if listing_plan(listing) is none { return }
  primes = primes_up_to(limit)
  expected = List.filled_by(modulus, remainder => plain_total(primes, power, remainder, modulus))
  expect class_totals(listing) == expected
}

test "a list of every class at once matches the sieve, where both signs have stages" {
  (power, modulus) = each((0, 1), (0, 2), (0, 37), (1, 10), (3, 17), (8, 12))
  listing = Listing { limit: 30_000_000, power, modulus }
  for remainder, found in class_totals(listing) {
    expect found == total(listing.limit, power, remainder, modulus)
  }
}

type SlowLimit = Int where 1 << 28 <= it <= max_limit
type SweptModulus = Int where 1 <= it <= 10_000

test "a range's slow lower end can be swept whenever its upper end can" (
  ends: [SlowLimit; 2],
  power: Power,
  modulus: SweptModulus,
) {
  upper = Listing { limit: max(ends[0], ends[1]), power, modulus }
  if listing_plan(upper) is none or ends[0] == ends[1] { return }
  for below in [1 << 28, min(ends[0], ends[1])] {
    lower = RangeListing { first: below + 1, upper }.lower() else panic("it leaves primes out")
    expect listing_plan(lower) is not none
  }
}

test "a lower end that's only swept as part of a range matches the sieve" {
  set_time_limit(120s)
  (power, modulus) = each((0, 401), (1, 2310), (16, 43))
  range = RangeListing { first: (1 << 28) + 1, upper: Listing { limit: max_limit, power, modulus } }
  lower = range.lower() else panic("it leaves primes out")
  expect listing_plan(Listing { ..lower, outer_limit: 0 }) is none

  var sum = big.Nat.zero()
  for remainder, found in class_totals(lower) {
    if remainder % 7 == 1 {
      expect found == prime_total(lower.of_class(remainder), may_sweep: false)
    }

    sum = sum.add(found)
  }

  expect sum == prime_total(lower.whole())
}
