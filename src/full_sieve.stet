// Totals the odd primes up to every quotient of the limit, in every class.
//
// It has the steps of sieve.stet, but takes none of that one's short cuts, which only leave the
// limit's own total right. So each large quotient keeps a row, with a column for each class, and
// every prime up to the limit's square root is dealt with.
import big
import ./distinct_quotients
import ./layers { Layers }
import ./reciprocal { Divider }
import ./series
import ./small_totals { SmallTotals }
import ./sweep/classes { Classes, Column }
import ./wide { Wide }
import ./width { Limit, Power }

const tile_totals = 4096  // about how many a core takes at a time

// No sum takes a number twice, since each is of some of the odd numbers up to a quotient.
pub const most_repeats = 1

// Totals have n words, and those of numbers up to `root`, the limit's square root, have h.
pub type FullSieve<n, h> {
  limit: Limit,
  root: Size,
  classes: Classes,
  rows: List<Wide<n>>,  // the row of limit / 1, then that of limit / 2, and so on
  small: SmallTotals<h>,
}

// What it takes to remove one prime's multiples from a row.
type Step<h> {
  prime: Size,
  quotient: Limit,  // limit / prime
  weight: Wide<h>,
  cofactors: List<Cofactors<h>>,  // by column
}

// The class that the prime takes to a column, and the total of its survivors below the prime.
data Cofactors<h> { column: Column, remainder: u64, below_prime: Wide<h> }

// Whether totals of these many words hold the bounds on the sums.
spec fn is_wide_enough(words: Int, half_words: Int, limit: Limit, power: Power) -> Bool {
  width.holds(words, width.bound(limit, power, 1))
    and width.holds(half_words, width.bound(limit.isqrt(), power, 3))
}

// The modulus has to be even.
pub fn run<n, h>(limit: Limit, power: Power, modulus: u64) -> FullSieve<n, h> {
  require limit >= 1
  proved require is_wide_enough(n, h, limit, power)

  var sieve = start<n, h>(limit, power, modulus)
  sorted = Layers(u32(sieve.root), modulus)
  for layer in sorted.layers {
    sieve.remove_from_rows(sorted.numbers[layer.start], power)
    sieve.small.remove(sorted.numbers[layer.start + 1..layer.end])
  }

  for prime in sorted.numbers[sorted.place_of(1) + 1..] { sieve.remove_from_rows(prime, power) }
  sieve
}

// Every odd number is a survivor at first.
fn start<n, h>(limit: Limit, power: Power, modulus: u64) -> FullSieve<n, h> {
  (root, classes, step) = (limit.isqrt(), Classes(modulus, none), Divider(modulus))
  var rows = List.filled(distinct_quotients.large_count(limit) * classes.count(), wide.of<n>(0))
  each_row(edit rows, 1, classes.count(), (divisor, edit row) => {
    for column, remainder in classes.remainders {
      row[column] = series.power_sum<n>(remainder, step, u64(limit / divisor), power)
    }
  })

  small = small_totals.of_odd_numbers<h>(u32(root), step, power)
  FullSieve { limit, root, classes, rows, small }
}

// The size of the tables that `run` would make.
pub fn bytes_needed(limit: Limit, power: Power, modulus: u64) -> Int {
  claim 0 <= result <= 4 * modulus * modulus + (170 + 136 * modulus) * (limit.isqrt() + 1)

  root = u32(limit.isqrt())
  chosen = width.choose(limit, power, most_repeats)
  columns = classes.column_count(Int(modulus))
  8 * chosen.words * columns * distinct_quotients.large_count(limit)
    + 4 * columns * columns  // the classes' products and ratios
    + layers.bytes_needed(root, layers.count(root, modulus))
    + small_totals.bytes_needed(root, modulus, chosen.half_words)
}

// Visits rows on every core. `first` is the divisor of the first.
inline fn each_row<n>(
  edit rows: [Wide<n>],
  first: Size,
  columns: Size,
  visit: pure fn(Size, edit [Wide<n>]),
) {
  rows.parallel_chunks(tile_totals.round_up(columns), (start, edit tile) => {
    tile_first = first + start / columns
    for i in 0..tile.size / columns { visit(tile_first + i, edit tile.chunk(i, columns)) }
  })
}

// Removes a prime's proper multiples from the quotients that reach its square.
fn FullSieve.remove_from_rows<n, h>(edit self, prime: u32, power: Power) {
  step = @step(prime, power)
  columns = @classes.count()
  row_count = @rows.size / columns
  last_due = min(row_count, step.quotient / prime)

  // The row of a divisor reads that of divisor * prime, which mustn't have changed yet. So the
  // divisors from one power of the prime up to the next go together.
  last_with_row = min(last_due, row_count / prime)
  var first = 1
  while first <= last_with_row {
    last = min(first * prime - 1, last_with_row)
    cut = last * columns
    subtract_large(step, edit @rows[(first - 1) * columns..cut], first, @rows[cut..])
    first = last + 1
  }

  subtract_small(step, edit @rows[(first - 1) * columns..last_due * columns], first, @small)
}

fn FullSieve.step<n, h>(self, prime: u32, power: Power) -> Step<h> {
  of_prime = @classes.column_of(prime)
  cofactors = List.filled_by(@classes.count(), product => {
    column = @classes.ratios_of(u16(product))[of_prime]
    remainder = @classes.remainders[column]
    Cofactors { column, remainder, below_prime: @small.up_to(prime - 1, remainder) }
  })

  Step { prime, quotient: @limit / prime, weight: wide.power<h>(prime, power), cofactors }
}

// For the rows whose cofactors' totals are in the `later` ones, which follow them.
fn subtract_large<n, h>(step: Step<h>, edit rows: [Wide<n>], first: Size, later: [Wide<n>]) {
  columns = step.cofactors.size
  first_later = first + rows.size / columns
  each_row(edit rows, first, columns, (divisor, edit row) => {
    source = later.chunk(divisor * step.prime - first_later, columns)
    for column, cofactors in step.cofactors {
      all = wide.product<n, h, n>(step.weight, source[cofactors.column])
      multiples = all.minus(wide.product<n, h, h>(step.weight, cofactors.below_prime))
      row[column] = row[column].minus(multiples)
    }
  })
}

// The hot loop, for the rows whose cofactors' totals are in the small table.
fn subtract_small<n, h>(step: Step<h>, edit rows: [Wide<n>], first: Size, small: SmallTotals<h>) {
  each_row(edit rows, first, step.cofactors.size, (divisor, edit row) => {
    quotient = u64(step.quotient / divisor)
    for column, cofactors in step.cofactors {
      total = small.up_to(quotient, cofactors.remainder).minus(cofactors.below_prime)
      row[column] = row[column].minus(wide.product<n, h, h>(step.weight, total))
    }
  })
}

// The total of the odd primes up to one of the limit's quotients, in the class of an odd remainder
// that shares no factor with the modulus.
pub fn FullSieve.odd_prime_total<n, h>(self, quotient: Limit, remainder: u64) -> big.Nat {
  require quotient >= 1

  one = u64(remainder == 1)  // It survives, but isn't a prime.
  if quotient <= @root {
    return @small.up_to(u64(quotient), remainder).minus(wide.of<h>(one)).to_nat()
  }

  row = @rows.chunk(@limit / quotient - 1, @classes.count())
  row[@classes.column_of(remainder)].minus(wide.of<n>(one)).to_nat()
}
