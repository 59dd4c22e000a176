import ./request { Class, unrestricted }
import ./width { max_limit, max_power }

fn table_bytes(limit: Int, power: Int, class: Class) -> Int {
  bytes_needed(Request { limit, power, class }) - overhead_bytes
}

fn sieve_table_bytes(limit: Int, power: Int, class: Class) -> Int {
  totals.sieve_bytes(Request { limit, power, class })
}

test "a hundred times the limit takes ten times the memory in the sieve" {
  small = sieve_table_bytes(10_000_000_000_000, 1, unrestricted)
  large = sieve_table_bytes(1_000_000_000_000_000, 1, unrestricted)
  expect 999 * small < 100 * large < 1001 * small
}

test "a hundred times the limit takes more memory in the sweep, but at most ten times" {
  limit = Int(10).pow(each(12..=16))
  small = table_bytes(limit, 1, unrestricted)
  expect small < table_bytes(100 * limit, 1, unrestricted) <= 10 * small
}

test "no modulus takes twice what the sieve's unrestricted total does" (modulus: request.Modulus) {
  class = Class { remainder: 1 % modulus, modulus }
  expect sieve_table_bytes(100_000_000, 3, class)
    < 2 * sieve_table_bytes(100_000_000, 3, unrestricted)
  limit = 1_000_000_000_000
  expect table_bytes(limit, 3, class) < 2 * sieve_table_bytes(limit, 3, unrestricted)
}

test "no request needs more than the sieve does" (
  limit: width.Limit,
  power: width.Power,
  half: u8,
) {
  class = Class { remainder: 1, modulus: 2 * Int(half) + 2 }
  expect table_bytes(limit, power, class) <= sieve_table_bytes(limit, power, class)
}

test "more cores are used just when the allowance has room for them" {
  planned = plan.make(1_000_000_000_000, 0, 202, none) else panic("these classes suit this limit")
  expect cores_for(planned, sweep_bytes(planned, counted_cores) - 1) is none
  expect cores_for(planned, sweep_bytes(planned, counted_cores)) == counted_cores
  expect cores_for(planned, sweep_bytes(planned, 9) - 1) == 8
}

test "the sieve takes a core for each mebibyte that's spare" {
  asked = Request {
    limit: 1_000_000_000_000,
    power: 0,
    class: Class { remainder: 1, modulus: 131 },
  }

  expect cores_for_sieve(asked, bytes_needed(asked) + mebibyte - 1) == 4
  expect cores_for_sieve(asked, bytes_needed(asked) + 60 * mebibyte) == 64
}

test "the allowances that test/memory.py tries are the least that start a sweep" {
  (power, modulus, mebibytes) = each((0, 1009, 207), (1, 2310, 57), (0, 2310, 76))
  listing = Listing { limit: 1_000_000_000_000, power, modulus }
  planned = totals.listing_plan(listing) else panic("these classes suit this limit")
  expect cores_for(planned, mebibytes * mebibyte) is not none
  expect cores_for(planned, (mebibytes - 1) * mebibyte) is none
  range = RangeListing { first: 0, upper: listing }
  _ = admit_list(range, (mebibytes - 1) * mebibyte)
  expect advice_for(range) == Advice { mebibytes }
}

test "a class with at most one prime needs no tables" {
  expect table_bytes(max_limit, max_power, Class { remainder: 2, modulus: 4 }) == 0
}

test "a request fits in just what it needs, and not in a byte less" {
  asked = Request { limit: max_limit, power: max_power, class: unrestricted }
  admit(asked, bytes_needed(asked))
  expect admit(asked, bytes_needed(asked) - 1) fails Refusal { .. }
}

test "a table fits in just what it needs, which leaves enough for its check" (asked: Table) {
  needed = table_bytes_needed(asked)
  admit(asked.last_request(), admit_table(asked, needed))
  expect admit_table(asked, needed - 1) fails Refusal { advice: none, .. }
}

test "a hundred times the limit takes at most ten times the memory in a table of one width" {
  small = Table { limit: 100_000_000_000_000, power: 1, modulus: each(1, 10, 997), remainder: none }
  large = Table { ..small, limit: 100 * small.limit }
  expect 9 * table_lines.bytes_needed(small) < table_bytes_needed(large)
  expect table_bytes_needed(large) <= 10 * table_bytes_needed(small)
}

test "the tables that have to fit the default allowance" {
  _ = admit_table(Table { limit: Int(10).pow(13), power: 1, modulus: 1, remainder: 0 }, 1 << 30)
  _ = admit_table(Table { limit: Int(10).pow(12), power: 1, modulus: 10, remainder: none }, 1 << 30)
}

const mid_range = Range {
  first: 700_000_000,
  upper: Request { limit: 1_000_000_000, power: 0, class: Class { remainder: 1, modulus: 61 } },
}

test "a range fits in just what it needs, which leaves enough for each end" (
  upper: Request,
  pick: Limit,
) {
  range = Range { first: pick % (upper.limit + 1), upper }
  needed = range_bytes_needed(range)
  shares = admit_range(range, needed)
  admit(upper, shares.upper)
  if range.lower() is some(lower) { admit(lower, shares.lower) }
  expect admit_range(range, needed - 1) fails Refusal { advice: none, .. }
}

test "a range that leaves no prime out needs no more than its limit, and has the whole allowance" {
  range = Range { ..mid_range, first: each(0, 1, 2) }
  expect range_bytes_needed(range) == bytes_needed(range.upper)
  expect admit_range(range, 1 << 30).upper == 1 << 30
}

test "a range's upper end is the first to get room for a sweep" {
  upper = request_need(mid_range.upper)
  lower = request_need(mid_range.lower() else panic("it leaves primes out"))
  expect upper.least < upper.quick and lower.least < lower.quick

  one = admit_range(mid_range, together(upper.quick, lower.quick) - 1)
  expect one.upper >= upper.quick and lower.least <= one.lower < lower.quick
  expect admit_range(mid_range, together(upper.quick, lower.quick) + 2 * mebibyte)
    == Shares { upper: upper.quick + mebibyte, lower: lower.quick + mebibyte }
}

test "a large range needs only a little more than its limit, so it's as quick as the two runs" {
  upper = Listing { limit: 20_000_000_000_000, power: 0, modulus: 2003 }
  expect advice_for(RangeListing { first: 0, upper }) == Advice { mebibytes: 743 }
  expect advice_for(RangeListing { first: upper.limit, upper }) == Advice { mebibytes: 743 + 128 }
}
