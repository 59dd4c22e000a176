import ./distinct_quotients
import ./width { Power, max_limit, max_power }

type SmallLimit = Int where 0 <= it <= 5000
type SmallModulus = Int where 1 <= it <= 12

// What asking for a quotient as the limit gives, for each number on its line.
fn single_answers(asked: Table, quotient: Limit) -> List<big.Nat> {
  listing = Table { ..asked, limit: quotient }.listing()
  if asked.remainder is some(only) { return [totals.prime_total(listing.of_class(only))] }
  List.filled_by(asked.modulus, remainder => totals.prime_total(listing.of_class(remainder)))
    + [totals.prime_total(listing.whole())]
}

// Tries the last line, and every so many before it.
fn expect_single_answers(asked: Table, every_nth: Int = 1) {
  lines = work_out(asked)
  count = distinct_quotients.count(asked.limit)
  for from_end in 0..count by every_nth {
    quotient = distinct_quotients.at(asked.limit, count - 1 - from_end)
    expect lines.totals_at(quotient) == single_answers(asked, quotient)
  }
}

test "a line of every class has what single requests give" (
  limit: SmallLimit,
  power: Power,
  modulus: SmallModulus,
) {
  set_time_limit(120s)
  expect_single_answers(Table { limit, power, modulus, remainder: none })
}

test "a line of one class has what a single request gives" (
  limit: SmallLimit,
  power: Power,
  modulus: request.TableModulus,
  pick: u16,
) {
  set_time_limit(120s)
  expect_single_answers(Table { limit, power, modulus, remainder: pick % modulus })
}

test "the least limits, where 2 or a shared factor is the only prime" {
  (limit, modulus) = (each(0..=12), each(1..=7))
  expect_single_answers(Table { limit, power: 1, modulus, remainder: none })
  for remainder in 0..modulus {
    expect_single_answers(Table { limit, power: 1, modulus, remainder })
  }
}

test "every power, where the rows take several tiles" {
  asked = Table { limit: 30_000_000, power: each(0..=max_power), modulus: 3, remainder: none }
  expect_single_answers(asked, every_nth: 499)
}

test "a class whose members share a factor needs no tables, even at the largest limit" {
  asked = Table { limit: max_limit, power: max_power, modulus: 994, remainder: each(0, 2, 14, 71) }
  expect bytes_needed(asked) == 0
  lines = work_out(asked)
  for quotient in [1, 2, 70, 71, max_limit] {
    expect lines.totals_at(quotient) == single_answers(asked, quotient)
  }
}
