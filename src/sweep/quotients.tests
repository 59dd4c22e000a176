type Small = Int where 1 <= it < 1_000_000_000

const largest_float_dividend = 1 << 53

fn expect_exact(divisor: Int, quotient: Int) {
  var found = [i32(0)]
  for dividend in [divisor * quotient - 1, divisor * quotient, divisor * quotient + divisor - 1] {
    // One of these bases puts the quotient and the number before it in different halves.
    for base in [max(quotient - 1002, 0), max(quotient - 3, 0)] {
      segment = Segment { base, top: base + 2000 }
      if not segment.has(dividend / divisor) { continue }
      divide_by_each(dividend, [u32(divisor)], segment, edit found)
      expect found[0] == segment.half_of(dividend / divisor)
    }
  }
}

test "it divides exactly, on both sides of a multiple" (divisor: Small, quotient: Small) {
  expect_exact(divisor, quotient)
}

test "dividends beside the largest that a float holds" {
  divisor = each(9_007_201, 94_906_265, 94_906_267, 999_999_937)
  expect_exact(divisor, largest_float_dividend / divisor + each(-1, 0, 1, 2))
}

test "a dividend may be too large for a Size" { expect_exact(72_057_595, 999_999_999) }

test "the largest limit, whose float is off by up to 64" {
  expect_exact(each(999_999_937, 999_999_999, 1_000_000_000), each(999_999_998, 999_999_999))
}

type Prime = Int where 3 <= it <= 1_000_000

test "a reciprocal divides exactly, at both ends of every half" (prime: Prime, base: Small) {
  segment = Segment { base, top: base + 150_000 }
  var dividends = List<Int>()
  for quotient in base + 1..=segment.top by 997 {
    dividends.extend([prime * quotient, prime * quotient + prime - 1])
  }

  var found = List.filled(dividends.size, i32(0))
  divide_each(dividends.map(dividend => F64(dividend)), prime, segment, edit found)
  expect found == dividends.map(dividend => i32(segment.half_of(dividend / prime)))
}

test "a quotient splits into whole periods and a rest" (
  divisor: Small,
  whole: u16,
  is_large: Bool,
) {
  period = each(2, 2310, 3030)
  quotient = (Int(whole) + (if is_large { 250_000 } else { 0 })) * period + each(0, 1, period - 1)
  var wholes = [u32(0)], halves = [i32(0)]
  for limit in [divisor * quotient, divisor * quotient + divisor - 1] {
    split_by_period(limit, [u32(divisor)], period, edit wholes, edit halves)
    expect wholes[0] == quotient / period and halves[0] == (quotient % period + 1) / 2
  }
}

test "a split is exact for the most periods, and where a float can't hold the limit" {
  (divisor, period) = each((1, 4_000_037), (13, 60_060), (999_999_937, 2310), (999_999_937, 2))
  whole = min(most_periods, width.max_limit / divisor / period - 1)
  quotient = whole * period + each(0, 1, period - 1)
  var wholes = [u32(0)], halves = [i32(0)]
  for limit in [divisor * quotient, divisor * quotient + divisor - 1] {
    split_by_period(limit, [u32(divisor)], period, edit wholes, edit halves)
    expect wholes[0] == whole and halves[0] == (quotient % period + 1) / 2
  }
}
