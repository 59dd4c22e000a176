// Totals the odd primes of one class without listing them.
//
// Call a number a survivor if it isn't a proper multiple of a prime that's been dealt with, and let
// S(v, c) be the total of the powers of the odd survivors up to v in class c. Dealing with the
// prime p takes away p times each survivor from p up:
//
//     S(v, c) -= p^power * (S(v / p, c / p) - S(p - 1, c / p))
//
// From v = limit, that only ever reaches the quotients limit / d, and each only in the one class
// remainder / d. So a large quotient needs one total, whatever the modulus is. After the primes up
// to the limit's fourth root, a survivor has at most three prime factors, and the composites can be
// totalled directly.
import parallel
import ./layers { Layer, Layers }
import ./reciprocal { Divider, Multiplier }
import ./request { Request }
import ./series
import ./small_totals { SmallTotals }
import ./wide { Wide }
import ./width { Limit, Power }

const tile_rows = 512  // few enough to stay in the cache
const sum_parts = 256

// No sum takes a number more often than this. The worst is the last step, which meets a product of
// three primes once for each of them.
pub const most_repeats = 3

// For a divisor d: limit / d, the class remainder / d, and S of those.
data Row<n> { quotient: u64, remainder: u64, total: Wide<n> }

// Totals have n words, and those of numbers up to `root`, the limit's square root, have h.
type Sieve<n, h> {
  root: u32,
  power: Power,
  modulus: Divider,
  divisors: Layers,
  rows: List<Row<n>>,  // one for each divisor, in the same order
  small: SmallTotals<h>,
}

// Divides a row's quotient and its class by one number.
data RowDivider { quotient: Divider, remainder: Multiplier }

fn RowDivider.new(divisor: u64, modulus: u64) -> RowDivider {
  RowDivider {
    quotient: Divider(divisor),
    remainder: Multiplier(reciprocal.inverse(divisor, modulus), modulus),
  }
}

// What it takes to remove one prime's multiples from a row.
data Step<h> { prime: u64, weight: Wide<h>, by_prime: RowDivider }

// Whether totals of these many words hold the bounds on the sieve's sums.
pub spec fn is_wide_enough(words: Int, half_words: Int, request: Request) -> Bool {
  width.holds(words, width.bound(request.limit, request.power, 3))
    and width.holds(half_words, width.bound(request.limit.isqrt(), request.power, 3))
}

pub fn odd_prime_total<n, h>(request: Request) -> Wide<n> {
  require request.limit >= 1, request.class.common_factor() == 1
  proved require is_wide_enough(n, h, request)

  var sieve = start<n, h>(request)
  all_layers = copy sieve.divisors.layers
  steps = all_layers.map(layer => Step {
    prime: layer.prime,
    weight: wide.power<h>(layer.prime, request.power),
    by_prime: RowDivider(layer.prime, sieve.modulus.divisor),
  })

  bounds = all_layers.map(layer => Int(layer.end)) + [sieve.rows.size]
  for i, layer in all_layers {
    sieve.catch_up(layer.start, layer.end, steps[..i])
    sieve.remove_multiples(layer, steps[i], bounds[i..])
  }

  sieve.catch_up(sieve.divisors.place_of(1), sieve.rows.size, steps)
  sieve.surviving_prime_total()
}

// Every odd number is a survivor at first.
fn start<n, h>(request: Request) -> Sieve<n, h> {
  root = u32(request.limit.isqrt())
  modulus = Divider(request.class.even_modulus())
  divisors = Layers(root, modulus.divisor)
  times_remainder = Multiplier(request.class.odd_remainder(), modulus.divisor)
  rows = parallel.map(divisors.numbers, divisor => {
    quotient = u64(request.limit) / divisor
    remainder = times_remainder.times(reciprocal.inverse(divisor, modulus.divisor))
    Row {
      quotient,
      remainder,
      total: series.power_sum<n>(remainder, modulus, quotient, request.power),
    }
  })

  small = small_totals.of_odd_numbers<h>(root, modulus, request.power)
  Sieve { root, power: request.power, modulus, divisors, rows, small }
}

// The size of the tables that `start` would make.
pub fn bytes_needed(limit: Limit, power: Power, modulus: u64) -> Int {
  claim result <= 240 * (limit.isqrt() + 1)

  root = u32(limit.isqrt())
  chosen = width.choose(limit, power, most_repeats)
  row_count = layers.count(root, modulus)
  row_bytes = 8 * (2 + chosen.words)
  row_count * row_bytes
    + layers.bytes_needed(root, row_count)
    + small_totals.bytes_needed(root, modulus, chosen.half_words)
}

// Removes a prime's proper multiples. The rows of its layer are read for the last time.
// `later_bounds` cuts the rows after those into layers, in each of which the quotients descend.
fn Sieve.remove_multiples<n, h>(edit self, layer: Layer, step: Step<h>, later_bounds: [Int]) {
  // Where quotient / prime is small, its total is in the small table.
  parallel.parts(edit @rows, later_bounds, (_, edit rows) => {
    // A tile's first row decides for all of it, as it does in `catch_up`.
    due = rows.partition_point(row => not can_wait(row, step.prime)).round_up(tile_rows)
    rows[..min(due, rows.size)].parallel_chunks(tile_rows, (_, edit tile) => {
      apply(step, edit tile, @small, @root)
    })
  })

  // Where it's large, its total is in the row of divisor * prime, which is in this layer.
  for at in layer.start..layer.end {
    source = @rows[at]
    if source.quotient <= @root { continue }
    target = @divisors.place_of(step.by_prime.quotient.divide(@divisors.numbers[at]))
    if target < layer.end { continue }  // That row is in this layer too, so it's finished with.
    @rows[target].total =
      @rows[target].total.minus(@multiples_total(step.prime, step.weight, source))
  }

  @small.remove(@divisors.numbers[layer.start + 1..layer.end])
}

// The small totals below a prime's square never change again, so a row that only reads those can
// put that prime off. Most rows put off most primes, and then take them all in one visit to memory.
fn can_wait<n>(row: Row<n>, prime: u64) -> Bool { row.quotient < prime * prime * prime }

// Applies the steps that the rows of one layer have put off.
fn Sieve.catch_up<n, h>(edit self, first: Size, end: Size, steps: [Step<h>]) {
  @rows[first..end].parallel_chunks(tile_rows, (_, edit tile) => {
    for step in steps {
      if can_wait(tile[0], step.prime) { apply(step, edit tile, @small, @root) }
    }
  })
}

fn apply<n, h>(step: Step<h>, edit tile: [Row<n>], small: SmallTotals<h>, root: u64) {
  if small.has_one_class() {
    below_prime = small.all_up_to(step.prime - 1)
    subtract_multiples(
      step,
      edit tile,
      root,
      (quotient, _) => small.all_up_to(quotient).minus(below_prime),
    )
  } else {
    subtract_multiples(step, edit tile, root, (quotient, row_remainder) => {
      remainder = step.by_prime.remainder.times(row_remainder)
      small.up_to(quotient, remainder).minus(small.up_to(step.prime - 1, remainder))
    })
  }
}

// The hot loop. `cofactors` is given quotient / prime and the row's own remainder.
inline fn subtract_multiples<n, h>(
  step: Step<h>,
  edit tile: [Row<n>],
  root: u64,
  cofactors: fn(u64, u64) -> Wide<h>,
) {
  for edit row in tile {
    quotient = step.by_prime.quotient.divide(row.quotient)
    if quotient > root { continue }
    row.total =
      row.total.minus(wide.product<n, h, h>(step.weight, cofactors(quotient, row.remainder)))
  }
}

// The total of prime * x, for the row's survivors x from the prime up.
fn Sieve.multiples_total<n, h>(self, prime: u64, weight: Wide<h>, row: Row<n>) -> Wide<n> {
  all = wide.product<n, h, n>(weight, row.total)
  all.minus(wide.product<n, h, h>(weight, @small.up_to(prime - 1, row.remainder)))
}

// The last step. The survivors are now 1, primes, and products of two or three primes, and the rows
// that are left are those of 1 and of the surviving primes up to the root.
fn Sieve.surviving_prime_total<n, h>(self) -> Wide<n> {
  place_of_one = @divisors.place_of(1)
  survivors = @rows[place_of_one]
  primes = @divisors.numbers[place_of_one + 1..]
  rows = @rows[place_of_one + 1..]

  // This takes a product of two primes once, but one of three once for each distinct factor.
  composites = parallel_sum<n>(
    primes.size,
    i => @multiples_total(primes[i], wide.power<h>(primes[i], @power), rows[i]),
  )

  up_to_cube_root =
    primes.partition_point(prime => u64(prime) * prime <= survivors.quotient / prime)

  repeats = parallel_sum<n>(up_to_cube_root, i => @repeats_total(primes[i..], rows[i..]))
  one = wide.of<n>(u64(survivors.remainder == 1))
  survivors.total.plus(repeats).minus(composites).minus(one)
}

// What's taken too often, of the products least * middle * x, where `least` is the first of these
// primes.
fn Sieve.repeats_total<n, h>(self, primes: [u32], rows: [Row<n>]) -> Wide<n> {
  least = primes[0]
  by_least = RowDivider(least, @modulus.divisor)
  var total = wide.of<n>(0)
  for i, middle in primes {
    quotient = by_least.quotient.divide(rows[i].quotient)
    if quotient < middle { break }
    remainder = by_least.remainder.times(rows[i].remainder)
    all = @small.up_to(quotient, remainder)

    // There's one repeat if x is above the middle factor, and one if that's above the least.
    var repeats = all.minus(@small.up_to(middle, remainder))
    if middle > least {
      repeats = repeats.plus(all.minus(@small.up_to(middle - 1, remainder)))
    }

    total = total.plus(wide.product<n, h, h>(wide.power<h>(middle, @power), repeats))
  }

  wide.product<n, h, n>(wide.power<h>(least, @power), total)
}

inline fn parallel_sum<n>(count: Size, term: pure fn(Int) -> Wide<n>) -> Wide<n> {
  parallel.fold(
    count,
    sum_parts,
    wide.of<n>(0),
    (edit total, i) => { total = total.plus(term(i)) },
    (edit total, take part) => { total = total.plus(part) },
  )
}
