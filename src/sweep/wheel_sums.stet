// The sum of the powers of the wheel's numbers up to any value, by class, in closed form. The large
// quotients' totals start as these.
//
// The numbers and their classes repeat with a period. So for a value that's `whole` periods and a
// `rest`, the sum is a polynomial in `whole`, whose coefficients are kept for each `rest`. They're
// in Newton's form, where none is negative, and scaled so that none is a fraction.
import ../wide { Wide }
import ../width { Limit, Power, Width }
import ./classes { Classes, Column }
import ./ledger { Factor, Ledger, Sign }
import ./pieces { Powers, batch_size }
import ./plane { Plane, Spots }
import ./quotients
import ./wheel { WheelSize }

// Every sum comes out multiplied by this.
pub fn scale(power: Power) -> u64 {
  claim result == factorial(power + 1)

  var product: u64 = 1
  for number in 1..power + 2 { product *= u64(number) }

  product
}

pub spec fn factorial(number: Int) -> Int {
  claim result >= 1

  if number <= 0 { 1 } else { number * factorial(number - 1) }
}

pub fn period(size: WheelSize, modulus: Size) -> Size {
  size.turn / size.turn.gcd(modulus) * modulus
}

// How many of the wheel's numbers each class has in a period.
fn per_class(size: WheelSize, modulus: Size) -> Size {
  var count = 1
  for prime in size.primes() {
    if modulus % prime != 0 { count *= prime - 1 }
  }

  count
}

// A row for each number in a period, and one for none of them.
pub fn row_count(size: WheelSize, modulus: Size, columns: Size) -> Size {
  per_class(size, modulus) * columns + 1
}

pub fn bytes_needed(
  size: WheelSize,
  modulus: Size,
  columns: Size,
  power: Power,
  chosen: Width,
) -> Int {
  row_words = if power == 0 {
    plane.stride_for(columns)
  } else {
    (chosen.words + chosen.half_words) * columns * (power + 1)
  }

  8 * row_count(size, modulus, columns) * row_words + period(size, modulus)
}

// By row and column, the coefficients of the degrees from 0 to the power. That of the next degree
// is the same everywhere.
data Polynomials<n> { power: Power, coefficients: List<Wide<n>>, leading: Wide<n> }

pub type WheelSums<n, h> {
  period: Size,
  power: Power,
  columns: Size,
  rows: List<u16>,  // at (rest + 1) / 2: how many of the numbers are at most `rest`
  sums: Sums<n, h>,
  // Nearly all values are at most this, and their sums are worked out a batch at a time.
  largest_quick: Int,
}

type Sums<n, h> =
  | counts(in_rest: Plane, in_period: u64)
  | powers(full: Polynomials<n>, half_width: Polynomials<h>?)

// The full width has to hold the scaled sum of power + 2 periods.
pub fn WheelSums.new<n, h>(
  size: WheelSize,
  modulus: Size,
  classes: Classes,
  power: Power,
) -> WheelSums<n, h> {
  length = period(size, modulus)
  wheel_primes = size.primes()
  var numbers = List<u64>(), rows: List<u16> = [0]
  rows.reserve_exact(length / 2)
  for odd in 1..length by 2 {
    if wheel_primes.all(prime => odd % prime != 0) and odd.gcd(modulus) == 1 {
      numbers.push(u64(odd))
    }

    rows.push(u16(numbers.size))
  }

  var largest_quick = min(largest_within(h, power), length * quotients.most_periods)
  sums: Sums<n, h> = if power == 0 {
    in_rest =
      Plane.of_running_counts(numbers.map(number => classes.column_of(number)), classes.count())
    :counts(in_rest, u64(per_class(size, modulus)))
  } else if (power + 2) * length <= largest_quick {
    :powers(
      Polynomials<n>(numbers, length, classes, power),
      Polynomials<h>(numbers, length, classes, power),
    )
  } else {
    largest_quick = 0
    :powers(Polynomials<n>(numbers, length, classes, power), none)
  }

  WheelSums { period: length, power, columns: classes.count(), rows, sums, largest_quick }
}

// A value up to which the scaled sums fit in this many words.
fn largest_within(words: Size, power: Power) -> Int {
  require words >= 1
  claim width.holds(words, width.bound(result, power, factorial(power + 1)))

  scale_bits = scale(power).bit_width()
  bits = min((64 * words - scale_bits) / (power + 1), 62)
  proof {
    shift_is_power(bits)
    power_of_power(2, bits, power + 1)
    power_of_sum(2, scale_bits, bits * (power + 1))
    power_grows_with_exponent(2, scale_bits + bits * (power + 1), 64 * words)
    prove factorial(power + 1) * Int(2).power(bits * (power + 1))
      < Int(2).power(scale_bits) * Int(2).power(bits * (power + 1))
  }

  1 << bits
}

fn Polynomials.new<n>(
  numbers: [u64],
  period: Size,
  classes: Classes,
  power: Power,
) -> Polynomials<n> {
  (columns, degrees) = (classes.count(), power + 1)
  row_size = columns * degrees

  // The first row is for whole periods alone. Summing a polynomial raises each difference's degree.
  terms = numbers.map(number => differences<n>(number, u64(period), power))
  var coefficients = List.filled((numbers.size + 1) * row_size, wide.of<n>(0))
  var leading = wide.of<n>(0)
  for i, number in numbers {
    column = classes.column_of(number)
    add_scaled(edit coefficients.chunk(column, degrees)[1..], terms[i], 1, power)
    if column == 0 { leading = leading.plus(terms[i][power]) }
  }

  // Each later row takes in one more number.
  for i, number in numbers {
    coefficients.copy_items(i * row_size, (i + 1) * row_size, row_size)
    at = (i + 1) * columns + classes.column_of(number)
    add_scaled(edit coefficients.chunk(at, degrees), terms[i], 0, power)
  }

  Polynomials { power, coefficients, leading }
}

// The forward differences of (first + step * x)^power at x = 0.
fn differences<n>(first: u64, step: u64, power: Power) -> List<Wide<n>> {
  var found = List.filled_by(power + 1, x => wide.power<n>(first + u64(x) * step, power))
  for order in 1..=power {
    for x in reverse order..=power { found[x] = found[x].minus(found[x - 1]) }
  }

  found
}

fn add_scaled<n>(edit coefficients: [Wide<n>], terms: [Wide<n>], first_degree: Size, power: Power) {
  var multiple = scale(power)
  for at, edit coefficient in coefficients {
    multiple /= u64(max(first_degree + at, 1))
    coefficient = terms[at].times_plus(multiple, coefficient)
  }
}

// Horner's rule on whole * (whole - 1) * ..., in which the degrees above `whole` come to nothing.
inline fn Polynomials.evaluate<n>(self, index: Size, whole: u64) -> Wide<n> {
  var sum = @leading
  for degree, coefficient in reverse @coefficients.chunk(index, @power + 1) {
    sum = sum.times_plus(whole.saturating_sub(u64(degree)), coefficient)
  }

  sum
}

// Enters a number's power times the scaled sums up to limit / number.
pub fn WheelSums.enter_one<n, h>(
  self,
  classes: Classes,
  limit: Limit,
  sign: Sign,
  number: u32,
  edit ledger: Ledger<n>,
) {
  value = limit / number
  (whole, row) = (u64(value / @period), @rows[(value % @period + 1) / 2])
  factor = Factor {
    sign,
    weight: wide.small_power<h>(number, @power),
    column: classes.column_of(number),
  }

  for at, wanted in classes.wanted {
    column = classes.ratios_of(wanted)[factor.column]
    ledger.enter(at, factor, match @sums {
      :counts(in_rest, in_period) => wide.of<n>(whole * in_period + in_rest.at(row, column))
      :powers(full, _) => full.evaluate(row * @columns + column, whole)
    })
  }
}

// Room for working on a batch.
pub type Room { wholes: List<u32>, halves: List<i32>, words: List<u64>, sums: List<i128> }

pub fn Room.new(half_words: Size, most_rows: Size) -> Room {
  Room {
    wholes: List.filled(batch_size, u32(0)),
    halves: List.filled(batch_size, i32(0)),
    words: List.filled(half_words * word_stride, u64(0)),
    sums: List.filled(most_rows, i128(0)),
  }
}

// The rows of `Room.words` are a little apart, so that they don't share the cache's sets.
const word_stride = batch_size + 8

// Does `enter_one` for a batch of ascending numbers, whose columns and powers are known.
pub simd fn WheelSums.enter<n, h>(
  self,
  classes: Classes,
  limit: Limit,
  sign: Sign,
  batch: [u32],
  batch_columns: [Column],
  powers: Powers,
  edit room: Room,
  edit ledger: Ledger<n>,
) {
  slow = batch.partition_point(number => limit / number > @largest_quick)
  for number in batch[..slow] { @enter_one(classes, limit, sign, number, edit ledger) }

  count = batch.size - slow
  quotients.split_by_period(
    limit,
    batch[slow..],
    @period,
    edit room.wholes[..count],
    edit room.halves[..count],
  )
  (wholes, halves, columns) =
    (room.wholes[..count], room.halves[..count], batch_columns[slow..batch.size])
  factor = Factor.unit<h>(sign)
  match @sums {
    :counts(in_rest, in_period) => {
      ledger.enter_counts(classes, factor, in_rest, Spots { places: @rows, halves, columns })
      in_periods = wide.of<n>(in_period * wholes.sum(whole => u64(whole)))
      for at in 0..classes.wanted.size { ledger.enter(at, factor, in_periods) }
    }
    :powers(_, none) => {}
    :powers(_, some(polynomials)) => for at, wanted in classes.wanted {
      partners = classes.ratios_of(wanted)
      for i, half in halves {
        sum = polynomials.evaluate(@rows[half] * @columns + partners[columns[i]], wholes[i])
        for word in 0..h { room.words[word * word_stride + i] = sum.words[word] }
      }

      weights = powers.weights(slow, room.sums.size)
      zero = wide.of<n>(0)
      var total = zero
      for word in reverse 0..h {
        edit values = room.words.chunk(word, word_stride)[..pieces.padded(count)]
        values[count..].fill(0)
        room.sums.fill(0)
        pieces.add_products(weights, values, edit room.sums)
        total = total
          .times_plus(1 << 32, zero)
          .times_plus(1 << 32, zero)
          .plus(pieces.join<n>(room.sums, weights.bits))
      }

      ledger.enter(at, factor, total)
    }
  }
}
