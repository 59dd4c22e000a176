// Totals the odd primes of one class without listing them.
//
// Call a number a survivor if no prime removed so far divides it, and let S(v, c) be the total of
// the powers of the survivors up to v in class c. Removing the prime p takes away p times each
// survivor:
//
//     S(v, c) -= p^power * S(v / p, c / p)
//
// From v = limit, that only ever reaches the quotients limit / d, and each only in the one class
// remainder / d. So a large quotient needs one total, whatever the modulus is. Once the primes up
// to the limit's fourth root are gone, a survivor has at most three prime factors, and the
// composites can be totalled directly.
import parallel
import ./layers { Layer, Layers }
import ./reciprocal { Divider, Multiplier }
import ./request { Request }
import ./series
import ./small_totals { SmallTotals }
import ./wide { Wide }
import ./width { Power }

// How many rows a core takes at a time, and how many parts a sum is split into.
const chunk_rows = 4096
const sum_parts = 256

// For a divisor d: limit / d, the class remainder / d, and S of those.
data Row<n> { quotient: u64, remainder: u64, total: Wide<n> }

// Totals have n words, and those of numbers up to `root`, the limit's square root, have h.
type Sieve<n, h> {
  root: u32,
  power: Power,
  modulus: Divider,
  divisors: Layers,
  rows: List<Row<n>>,  // one for each divisor, in the same order
  small: SmallTotals<h>,
}

// Divides a row's quotient and its class by one number.
data RowDivider { quotient: Divider, remainder: Multiplier }

fn RowDivider.new(divisor: u64, modulus: u64) -> RowDivider {
  RowDivider {
    quotient: Divider(divisor),
    remainder: Multiplier(reciprocal.inverse(divisor, modulus), modulus),
  }
}

pub fn odd_prime_total<n, h>(request: Request) -> Wide<n> {
  require request.limit >= 1, request.class.common_factor() == 1

  var sieve = start<n, h>(request)
  var total = wide.of<n>(0)
  for layer in copy sieve.divisors.layers {
    sieve.remove_multiples(layer)
    if request.class.has(Int(layer.prime)) {
      total = total.plus(wide.power<n>(layer.prime, request.power))
    }
  }

  total.plus(sieve.surviving_prime_total())
}

// Every odd number is a survivor at first.
fn start<n, h>(request: Request) -> Sieve<n, h> {
  root = u32(request.limit.isqrt())
  modulus = Divider(request.class.even_modulus())
  divisors = Layers(root, modulus.divisor)
  times_remainder = Multiplier(request.class.odd_remainder(), modulus.divisor)
  rows = parallel.map(divisors.numbers, divisor => {
    quotient = u64(request.limit) / divisor
    remainder = times_remainder.times(reciprocal.inverse(divisor, modulus.divisor))
    Row {
      quotient,
      remainder,
      total: series.power_sum<n>(remainder, modulus, quotient, request.power),
    }
  })

  small = small_totals.of_odd_numbers<h>(root, modulus, request.power)
  Sieve { root, power: request.power, modulus, divisors, rows, small }
}

// Removes a prime and its multiples. The rows of its layer are read for the last time.
fn Sieve.remove_multiples<n, h>(edit self, layer: Layer) {
  weight = wide.power<h>(layer.prime, @power)
  by_prime = RowDivider(layer.prime, @modulus.divisor)

  // Where quotient / prime is small, its total is in the small table.
  @rows[layer.end..].parallel_chunks(chunk_rows, (_, edit rows) => {
    if @modulus.divisor == 2 {
      subtract_small_totals(
        edit rows,
        @root,
        by_prime.quotient,
        weight,
        (value, _) => @small.all_up_to(value),
      )
    } else {
      subtract_small_totals(
        edit rows,
        @root,
        by_prime.quotient,
        weight,
        (value, remainder) => @small.up_to(value, by_prime.remainder.times(remainder)),
      )
    }
  })

  // Where it's large, its total is in the row of divisor * prime, which is in this layer.
  for at in layer.start..layer.end {
    if @rows[at].quotient <= @root { continue }
    target = @divisors.place_of(by_prime.quotient.divide(@divisors.numbers[at]))
    if target < layer.end { continue }  // That row is in this layer too, so it's finished with.
    @rows[target].total = @rows[target].total.minus(wide.product<n, h, n>(weight, @rows[at].total))
  }

  @small.remove(@divisors.numbers[layer.start..layer.end])
}

inline fn subtract_small_totals<n, h>(
  edit rows: [Row<n>],
  root: u64,
  by_prime: Divider,
  weight: Wide<h>,
  look_up: fn(u64, u64) -> Wide<h>,
) {
  for edit row in rows {
    quotient = by_prime.divide(row.quotient)
    if quotient > root { continue }
    row.total = row.total.minus(wide.product<n, h, h>(weight, look_up(quotient, row.remainder)))
  }
}

// The last step. The survivors are now 1, primes, and products of two or three primes, and the rows
// that are left are those of 1 and of the surviving primes up to the root.
fn Sieve.surviving_prime_total<n, h>(self) -> Wide<n> {
  place_of_one = @divisors.place_of(1)
  survivors = @rows[place_of_one]
  primes = @divisors.numbers[place_of_one + 1..]
  rows = @rows[place_of_one + 1..]

  composites = parallel_sum<n>(primes.size, i => @multiples_total(primes[i], rows[i]))
  up_to_cube_root =
    primes.partition_point(prime => { u64(prime) * prime <= survivors.quotient / prime })

  repeats = parallel_sum<n>(up_to_cube_root, i => @repeats_total(primes[i..], rows[i..]))
  one = wide.of<n>(u64(survivors.remainder == 1))
  survivors.total.plus(repeats).minus(composites).minus(one)
}

// The total of prime * x, for the survivors x from the prime up. Over all the primes, that takes a
// product of two once, but a product of three once for each of its distinct factors.
fn Sieve.multiples_total<n, h>(self, prime: u64, row: Row<n>) -> Wide<n> {
  weight = wide.power<h>(prime, @power)
  all = wide.product<n, h, n>(weight, row.total)
  all.minus(wide.product<n, h, h>(weight, @small.up_to(prime - 1, row.remainder)))
}

// What `multiples_total` takes too often, of the products least * middle * x whose least factor is
// the first of these primes.
fn Sieve.repeats_total<n, h>(self, primes: [u32], rows: [Row<n>]) -> Wide<n> {
  least = primes[0]
  by_least = RowDivider(least, @modulus.divisor)
  var total = wide.of<n>(0)
  for i, middle in primes {
    quotient = by_least.quotient.divide(rows[i].quotient)
    if quotient < middle { break }
    remainder = by_least.remainder.times(rows[i].remainder)
    all = @small.up_to(quotient, remainder)

    // There's one repeat if x is above the middle factor, and one if that's above the least.
    var repeats = all.minus(@small.up_to(middle, remainder))
    if middle > least {
      repeats = repeats.plus(all.minus(@small.up_to(middle - 1, remainder)))
    }

    total = total.plus(wide.product<n, h, h>(wide.power<h>(middle, @power), repeats))
  }

  wide.product<n, h, n>(wide.power<h>(least, @power), total)
}

inline fn parallel_sum<n>(count: Size, term: pure fn(Int) -> Wide<n>) -> Wide<n> {
  parallel.fold(
    count,
    sum_parts,
    wide.of<n>(0),
    (edit total, i) => { total = total.plus(term(i)) },
    (edit total, take part) => { total = total.plus(part) },
  )
}
