// The first pass over the numbers up to the root. It adds up the large quotients' starting totals,
// and finds the small table's totals where each span begins, so that the cores can then sieve the
// spans in any order.
import big
import parallel
import ../wide { Wide }
import ../width { Power }
import ./classes { Classes }
import ./factors { Code, Factors, Kind, first_repeated_code, is_odd, left_out, padding, rank_of }
import ./ledger { Ledger, Sign }
import ./plan { Plan }
import ./segment_totals { Segment }
import ./wheel_sums { WheelSums }

// Rows of totals, by class. Row i is for the survivors of one kind once i primes are removed, and
// the last is for all later stages too.
pub data Survivors<h> { even: List<Wide<h>>, odd: List<Wide<h>> }

pub inline fn Survivors.of<h>(self, kind: Kind) -> edit [Wide<h>] {
  if kind is :even { @even[..] } else { @odd[..] }
}

// The numbers that a square divides, in order.
pub data Repeated { numbers: List<u32>, codes: List<Code> }

pub data Survey<h> {
  // For each wanted class, the signed sum over d of d^power times the total of the wheel's numbers
  // up to limit / d.
  start: List<big.Integer>,
  before_span: List<Survivors<h>>,
  up_to_root: Survivors<h>,
  // A row for each prime whose square is at most the root: its proper multiples that it removes.
  removed: List<Wide<h>>,
  // A row for each of those primes too: the repeated numbers that are left after it.
  repeated_left: List<Wide<h>>,
  repeated: Repeated,
}

// How many primes have to be removed before no composite of this kind is left up to the root.
pub fn removals(plan: Plan, factors: Factors, kind: Kind) -> Size {
  fewest_factors = if kind is :odd { 3 } else { 2 }
  factors.primes.partition_point(prime => prime.divisor.pow(fewest_factors) <= plan.root)
}

// Here row i of `by_rank` has only the numbers that prime i removes, and the last has the primes.
data Part<h> { start: List<big.Integer>, by_rank: Survivors<h>, repeated: Repeated }

pub fn run<n, h>(plan: Plan, classes: Classes, factors: Factors, spans: [Segment]) -> Survey<h> {
  sums = WheelSums<n>(plan.wheel, plan.modulus, classes, plan.power)

  // The longest spans are the last, and go first.
  var parts =
    parallel.map(spans.reversed(), span => survey_span<n, h>(plan, classes, factors, sums, span))
  var survey = Survey<h> {
    start: classes.wanted.map(_ => big.Integer.from_int(0)),
    before_span: [],
    up_to_root: no_survivors<h>(plan, factors),
    removed: List.filled(removals(plan, factors, :even) * plan.columns, wide.of<h>(0)),
    repeated_left: [],
    repeated: Repeated { numbers: [], codes: [] },
  }

  repeated_count = parts.sum(part => part.repeated.numbers.size)
  survey.repeated.numbers.reserve_exact(repeated_count)
  survey.repeated.codes.reserve_exact(repeated_count + padding)
  while parts.pop() is some(part) { survey.take_in(part, plan.columns) }

  survey.total_repeated(classes, plan.power)
  survey.repeated.codes.grow_by(padding, left_out)
  scale = big.Integer.from_int(Int(wheel_sums.scale(plan.power)))
  survey.start = survey.start.map(total => exact_quotient(total, scale))
  survey
}

pub fn exact_quotient(dividend: big.Integer, divisor: big.Integer) -> big.Integer {
  if dividend.div_rem_floor(divisor) is some(division) and division.remainder.is_zero() {
    return division.quotient
  }

  panic("a scaled total is a multiple of its scale")
}

fn no_survivors<h>(plan: Plan, factors: Factors) -> Survivors<h> {
  Survivors {
    even: List.filled((removals(plan, factors, :even) + 1) * plan.columns, wide.of<h>(0)),
    odd: List.filled((removals(plan, factors, :odd) + 1) * plan.columns, wide.of<h>(0)),
  }
}

fn Survey.total_repeated<h>(edit self, classes: Classes, power: Power) {
  columns = classes.count()
  var by_rank = List.filled(@removed.size + columns, wide.of<h>(0))
  for i, number in @repeated.numbers {
    edit total = by_rank[(rank_of(@repeated.codes[i]) - 1) * columns + classes.column_of(number)]
    total = total.plus(wide.small_power<h>(number, power))
  }

  for at, edit total in reverse @removed {
    total = total.plus(by_rank[at])
    by_rank[at] = by_rank[at].plus(by_rank[at + columns])
  }

  @repeated_left = by_rank.split_off(columns)
}

// Takes in the next span. Its rows are reused for the totals before it.
fn Survey.take_in<h>(edit self, take part: Part<h>, columns: Size) {
  ledger.add_balances(edit @start, part.start)
  @repeated.numbers.extend(part.repeated.numbers)
  @repeated.codes.extend(part.repeated.codes)
  var rows = take part.by_rank
  for kind in [Kind.even, :odd] {
    edit totals = rows.of(kind)
    for at in reverse 0..totals.size - columns {
      @removed[at] = @removed[at].plus(totals[at])
      totals[at] = totals[at].plus(totals[at + columns])
    }

    for at, edit running in @up_to_root.of(kind) {
      (totals[at], running) = (running, running.plus(totals[at]))
    }
  }

  @before_span.push(rows)
}

simd fn survey_span<n, h>(
  plan: Plan,
  classes: Classes,
  factors: Factors,
  sums: WheelSums<n>,
  span: Segment,
) -> Part<h> {
  var start = Ledger<n>(classes, plan.power), by_rank = no_survivors<h>(plan, factors)
  var repeated = Repeated { numbers: [], codes: [] }
  var buffer = List.filled(plan.segment_places(), left_out)
  last_odd_row = removals(plan, factors, :odd)
  plan.each_segment(span, segment => {
    edit codes = buffer[..factors.wheel.count_up_to(segment.top - segment.base)]
    factors.fill(segment.base, edit codes)
    for place, code in codes {
      if code == left_out { continue }
      number = u32(segment.base) + factors.wheel.numbers[place]
      if code >= first_repeated_code {
        repeated.numbers.push(number)
        repeated.codes.push(code)
        continue
      }

      weight = wide.small_power<h>(number, plan.power)
      column = classes.column_of(number)
      sign: Sign = if is_odd(code) { :minus } else { :plus }
      sums.enter(classes, u64(plan.limit) / number, sign, weight, column, edit start)
      if number == 1 { continue }
      row = rank_of(code) - 1
      if is_odd(code) {
        edit total = by_rank.odd[min(row, last_odd_row) * plan.columns + column]
        total = total.plus(weight)
      } else {
        edit total = by_rank.even[row * plan.columns + column]
        total = total.plus(weight)
      }
    }
  })

  repeated.numbers.shrink_to_fit()
  repeated.codes.shrink_to_fit()
  Part { start: start.balances(classes), by_rank, repeated }
}
