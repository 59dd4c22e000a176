// The sum of the powers of the wheel's numbers up to any value, by class, in closed form. The large
// quotients' totals start as these.
//
// The numbers and their classes repeat with a period. So for a value that's `whole` periods and a
// `rest`, the sum is a polynomial in `whole`, whose coefficients are kept for each `rest`. They're
// in Newton's form, where none is negative, and scaled so that none is a fraction.
import ../reciprocal { Divider }
import ../wide { Wide }
import ../width { Power, max_power }
import ./classes { Classes, Column }
import ./ledger { Factor, Ledger, Sign }
import ./wheel { WheelSize }

// Every sum comes out multiplied by this.
pub fn scale(power: Power) -> u64 { factorial(power + 1) }

fn factorial(number: Size) -> u64 {
  if number == 0 { 1 } else { u64(number) * factorial(number - 1) }
}

pub fn period(size: WheelSize, modulus: Size) -> Size {
  size.turn / size.turn.gcd(modulus) * modulus
}

// How many of the wheel's numbers each class has in a period.
fn per_class(size: WheelSize, modulus: Size) -> Size {
  var count = 1
  for prime in size.primes() {
    if modulus % prime != 0 { count *= prime - 1 }
  }

  count
}

pub fn bytes_needed(
  size: WheelSize,
  modulus: Size,
  columns: Size,
  power: Power,
  words: Size,
) -> Int {
  rows = per_class(size, modulus) * columns + 1
  8 * words * rows * columns * (power + 1) + 4 * (period(size, modulus) / 2 + 1)
}

pub type WheelSums<n> {
  period: Divider,
  power: Power,
  columns: Size,
  rows: List<u32>,  // at (rest + 1) / 2: how many of the numbers are at most `rest`
  // By row and column, the coefficients of the degrees from 0 to the power.
  coefficients: List<Wide<n>>,
  leading: Wide<n>,  // of the next degree, which is the same everywhere
}

// The width has to hold the scaled sum of power + 2 periods.
pub fn WheelSums.new<n>(
  size: WheelSize,
  modulus: Size,
  classes: Classes,
  power: Power,
) -> WheelSums<n> {
  length = period(size, modulus)
  (columns, degrees) = (classes.count(), power + 1)
  row_size = columns * degrees
  var numbers = List<u64>(), rows: List<u32> = [0]
  rows.reserve_exact(length / 2)
  for odd in 1..length by 2 {
    if odd.gcd(length) == 1 { numbers.push(u64(odd)) }
    rows.push(u32(numbers.size))
  }

  // The first row is for whole periods alone. Summing a polynomial raises each difference's degree.
  terms = numbers.map(number => differences<n>(number, u64(length), power))
  var coefficients = List.filled((numbers.size + 1) * row_size, wide.of<n>(0))
  var leading = wide.of<n>(0)
  for i, number in numbers {
    column = classes.column_of(number)
    add_scaled(edit coefficients.chunk(column, degrees)[1..], terms[i], 1, power)
    if column == 0 { leading = leading.plus(terms[i][power]) }
  }

  // Each later row takes in one more number.
  for i, number in numbers {
    coefficients.copy_items(i * row_size, (i + 1) * row_size, row_size)
    at = (i + 1) * columns + classes.column_of(number)
    add_scaled(edit coefficients.chunk(at, degrees), terms[i], 0, power)
  }

  WheelSums { period: Divider(u64(length)), power, columns, rows, coefficients, leading }
}

// The forward differences of (first + step * x)^power at x = 0.
fn differences<n>(first: u64, step: u64, power: Power) -> List<Wide<n>> {
  var found = List.filled_by(power + 1, x => wide.power<n>(first + u64(x) * step, power))
  for order in 1..=power {
    for x in reverse order..=power { found[x] = found[x].minus(found[x - 1]) }
  }

  found
}

fn add_scaled<n>(edit coefficients: [Wide<n>], terms: [Wide<n>], first_degree: Size, power: Power) {
  var multiple = scale(power)
  for at, edit coefficient in coefficients {
    multiple /= u64(max(first_degree + at, 1))
    coefficient = terms[at].times_plus(multiple, coefficient)
  }
}

// Enters a weight times the scaled sums up to `value`.
pub inline fn WheelSums.enter<n, h>(
  self,
  classes: Classes,
  value: u64,
  sign: Sign,
  weight: Wide<h>,
  column: Column,
  edit ledger: Ledger<n>,
) {
  whole = @period.divide(value)
  first = Int(@rows[Int((value - whole * @period.divisor + 1) >> 1)]) * @columns
  factor = Factor { sign, weight, column }
  for at, wanted in classes.wanted {
    ledger.enter(at, factor, @evaluate(first + classes.ratios_of(wanted)[column], whole))
  }
}

// Horner's rule on whole * (whole - 1) * ..., in which the degrees above `whole` come to nothing.
inline fn WheelSums.evaluate<n>(self, polynomial: Size, whole: u64) -> Wide<n> {
  var sum = @leading
  for degree, coefficient in reverse @coefficients.chunk(polynomial, @power + 1) {
    sum = sum.times_plus(whole.saturating_sub(u64(degree)), coefficient)
  }

  sum
}
