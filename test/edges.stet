// Runs the built program, $PROGRAM, on both sides of each limit where one method, width, wheel or
// size of piece gives way to the next. Just below one, that choice has the least room to spare.
//
// The limits come from the program's own plans, so they follow any change to those. The two sides
// are worked out differently, yet may only differ by what the one extra number adds.
//
// With the argument `slow`, it runs the changes of width at the higher limits instead.
import big
import exec
import ../src/full_sieve
import ../src/request { Listing }
import ../src/sieve
import ../src/sweep/pieces { PieceBits }
import ../src/sweep/wheel { WheelSize }
import ../src/totals
import ../src/width { Limit, Power, Width }

// With no remainder, it's a list of every class. A table has a remainder.
data Family { power: Power, modulus: Int, remainder: Int?, is_table: Bool = false }

type Method = sieve(Width) | sweep(Width, WheelSize, PieceBits, Size)

fn Family.method(self, limit: Limit) -> Method {
  if @is_table {
    return :sieve(width.choose(limit, @power, full_sieve.most_repeats))
  }

  listing = Listing { limit, power: @power, modulus: @modulus }
  planned = if @remainder is some(remainder) {
    totals.plan_for(listing.of_class(remainder))
  } else {
    totals.listing_plan(listing)
  }

  sweep = planned else return :sieve(width.choose(limit, @power, sieve.most_repeats))
  :sweep(sweep.width, sweep.wheel, sweep.shape().bits, sweep.shape().limbs)
}

// The limits from `low` and below `high` whose method isn't that of the next.
fn Family.edges(self, low: Limit, high: Limit) -> List<Limit> {
  if @method(low) == @method(high) { return [] }
  if high == low + 1 { return [low] }
  middle = low + (high - low) / 2
  @edges(low, middle) + @edges(middle, high)
}

fn Family.arguments(self, limit: Limit) -> List<Text> {
  class: List<Text> = if @remainder is some(remainder) { ["-r", "{remainder}"] } else { [] }
  form: List<Text> = if @is_table { ["--quotients"] } else { [] }
  ["{limit}", "-p", "{@power}", "-m", "{@modulus}", "--memory", "4G"] + class + form
}

// The last number on each line that's printed, or on a table's last.
fn Family.totals(self, limit: Limit) -> List<big.Nat> {
  program = Env.get("PROGRAM") else panic("PROGRAM names the built program")
  printed = exec.output(exec.any_program(program, @arguments(limit)), timeout: 30m)
  lines = printed.lines()
  (if @is_table { lines.last_items(1) } else { lines[..] }).map(
    line => big.Nat.parse_decimal(line.words().last() else "") else panic("it's a total")
  )
}

// Which of those lines count a prime.
fn Family.lines_with(self, prime: Int) -> List<Int> {
  remainder = @remainder else return [prime % @modulus, @modulus]
  if prime % @modulus == remainder { [0] } else { [] }
}

// Miller and Rabin's test, which these bases make exact for any Int.
fn is_prime(number: Int) -> Bool {
  bases = [2, 3, 5, 7, 11, 13, 17, 19, 23, 29, 31, 37]
  if number < 2 or bases.any(base => number % base == 0) { return bases.has(number) }
  twos = (number - 1).trailing_zeros()
  bases.all(base => {
    var value: i128 = 1
    for bit in reverse twos..63 {
      value =
        value * value % number * (if ((number - 1) >> bit) & 1 == 1 { base } else { 1 }) % number
    }

    if value == 1 { return true }
    for _ in 0..twos {
      if value == number - 1 { return true }
      value = value * value % number
    }

    false
  })
}

fn Family.check(self, edge: Limit) {
  var expected = @totals(edge)
  if is_prime(edge + 1) {
    for line in @lines_with(edge + 1) {
      expected[line] = expected[line].add(big.Nat.from_u64(u64(edge + 1)).pow(@power))
    }
  }

  if @totals(edge + 1) != expected {
    panic("the totals jump just after {@arguments(edge).join(" ")}")
  }
}

fn Family.check_edges(self, low: Limit, high: Limit) {
  edges = @edges(low, high)
  if low == 0 and edges.is_empty() and @power > 0 { panic("a total grows wider with its limit") }
  for edge in edges { @check(edge) }
}

fn Method.width(self) -> Width {
  match self {
    :sieve(chosen) | :sweep(chosen, _, _, _) => chosen
  }
}

fn Family.check_width_edges(self, low: Limit, high: Limit) {
  for edge in @edges(low, high) {
    if @method(edge).width() == @method(edge + 1).width() { continue }
    @check(edge)
    Console.print(@arguments(edge).join(" "))
  }
}

fn whole(power: Power) -> Family { Family { power, modulus: 1, remainder: 0 } }

// There are too many classes for a sweep.
fn sieved(power: Power) -> Family { Family { power, modulus: 131, remainder: 2 } }

fn tabled(power: Power) -> Family { Family { ..whole(power), is_table: true } }

const trillion = 1_000_000_000_000

fn main() {
  if Env.args() is [word] and word == "slow" {
    for power in 0..=width.max_power {
      whole(power).check_width_edges(30 * trillion, width.max_limit)
      sieved(power).check_width_edges(trillion / 10, 100 * trillion)
    }

    return
  }

  for power in 0..=width.max_power {
    whole(power).check_edges(0, 30 * trillion)
    sieved(power).check_edges(0, trillion / 10)
    Family { power, modulus: 10, remainder: 7 }.check_edges(0, trillion)
    Family { power, modulus: 37, remainder: none }.check_edges(0, trillion / 1000)
    tabled(power).check_edges(0, trillion / 100)
  }

  // The first power meets each smaller size of piece in the least time.
  whole(1).check_edges(30 * trillion, width.max_limit)

  // A float holds each limit up to 2^53, and only some above it. 2^53 + 5 is prime.
  for family in [whole(0), Family { power: 1, modulus: 10, remainder: 7 }] {
    family.check(1 << 53)
    family.check((1 << 53) + 4)
  }
}
