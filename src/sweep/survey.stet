// The first pass over the numbers up to the root. It adds up the large quotients' starting totals,
// and finds the small table's totals where each span begins, so that the cores can then sieve the
// spans in any order.
import big
import parallel
import ../wide { Wide }
import ../width { Power }
import ./classes { Classes, column_of_one }
import ./factors { Code, Factors, Kind, Sifted, left_out, padding, rank_of }
import ./ledger { Ledger, Sign }
import ./pieces { Powers, batch_size }
import ./plan { Plan }
import ./wheel { Segment }
import ./wheel_sums { Room, WheelSums }

// Rows of totals, by class. Row i is for the survivors of one kind once i primes are removed, and
// the last is for all later stages too.
pub data Survivors<T> { even: List<T>, odd: List<T> }

pub inline fn Survivors.of<T>(self, kind: Kind) -> edit [T] {
  if kind is :even { @even[..] } else { @odd[..] }
}

// The numbers that a square divides, in order. The survey's end with padding.
pub data Repeated { numbers: List<u32>, codes: List<Code> }

pub data Survey<h> {
  // For each wanted class, the signed sum over d of d^power times the total of the wheel's numbers
  // up to limit / d.
  start: List<big.Integer>,
  before_span: List<Survivors<u64>>,  // in limbs
  up_to_root: Survivors<Wide<h>>,
  // A row for each prime whose square is at most the root: its proper multiples that it removes.
  removed: List<Wide<h>>,
  // A row for each of those primes too: the repeated numbers that are left after it.
  repeated_left: List<Wide<h>>,
  repeated: Repeated,
}

// How many primes have to be removed before no composite of this kind is left up to the root.
pub fn removals(plan: Plan, factors: Factors, kind: Kind) -> Size {
  fewest_factors = if kind is :odd { 3 } else { 2 }
  factors.primes.partition_point(prime => prime.divisor.pow(fewest_factors) <= plan.root)
}

// Here row i of `by_rank` has only the numbers that prime i removes, and the last has the primes.
data Part { start: List<big.Integer>, by_rank: Survivors<u64>, repeated: Repeated }

pub fn run<n, h>(plan: Plan, classes: Classes, factors: Factors, spans: [Segment]) -> Survey<h> {
  sums = WheelSums<n, h>(plan.wheel, plan.modulus, classes, plan.power)
  parts = parallel.map(spans, span => survey_span<n, h>(plan, classes, factors, sums, span))
  var of_one = Ledger<n>(classes, plan.power)
  sums.enter_one(classes, plan.limit, :plus, 1, edit of_one)
  var start = of_one.balances(classes), repeated = Repeated { numbers: [], codes: [] }
  repeated_count = parts.sum(part => part.repeated.numbers.size)
  repeated.numbers.reserve_exact(repeated_count + padding)
  repeated.codes.reserve_exact(repeated_count + padding)

  shape = plan.shape()
  var before_span = List<Survivors<u64>>(), running = no_survivors(plan, factors)
  for part in take parts {
    ledger.add_balances(edit start, part.start)
    repeated.numbers.extend(part.repeated.numbers)
    repeated.codes.extend(part.repeated.codes)
    before_span.push(pass_span(take part.by_rank, edit running, shape.row_size()))
  }

  up_to_root = Survivors { even: shape.join<h>(running.even), odd: shape.join<h>(running.odd) }
  var survey = Survey<h> {
    start,
    before_span,
    up_to_root,
    removed: [],
    repeated_left: [],
    repeated,
  }

  survey.total_removed(classes, plan.power)
  survey.repeated.numbers.grow_by(padding, 0)
  survey.repeated.codes.grow_by(padding, left_out)
  scale = big.Integer.from_int(Int(wheel_sums.scale(plan.power)))
  survey.start = survey.start.map(total => exact_quotient(total, scale))
  survey
}

pub fn exact_quotient(dividend: big.Integer, divisor: big.Integer) -> big.Integer {
  if dividend.div_rem_floor(divisor) is some(division) and division.remainder.is_zero() {
    return division.quotient
  }

  panic("a scaled total is a multiple of its scale")
}

fn no_survivors(plan: Plan, factors: Factors) -> Survivors<u64> {
  row_size = plan.shape().row_size()
  Survivors {
    even: List.filled((removals(plan, factors, :even) + 1) * row_size, u64(0)),
    odd: List.filled((removals(plan, factors, :odd) + 1) * row_size, u64(0)),
  }
}

// Adds a span's totals to `running`, and returns what that was before, in the span's own rows.
simd fn pass_span(
  take by_rank: Survivors<u64>,
  edit running: Survivors<u64>,
  row_size: Size,
) -> Survivors<u64> {
  for kind in [Kind.even, :odd] {
    edit totals = by_rank.of(kind)
    for at in reverse 0..totals.size - row_size { totals[at] += totals[at + row_size] }
    for at, edit total in running.of(kind) { (totals[at], total) = (total, total + totals[at]) }
  }

  by_rank
}

fn Survey.total_removed<h>(edit self, classes: Classes, power: Power) {
  columns = classes.count()
  var repeated = List.filled(@up_to_root.even.size, wide.of<h>(0))
  for i, number in @repeated.numbers {
    edit total = repeated[(rank_of(@repeated.codes[i]) - 1) * columns + classes.column_of(number)]
    total = total.plus(wide.small_power<h>(number, power))
  }

  @removed = copy repeated[..repeated.size - columns]
  for at in reverse 0..@removed.size { repeated[at] = repeated[at].plus(repeated[at + columns]) }
  @repeated_left = repeated.split_off(columns)
  for kind in [Kind.even, :odd] {
    totals = @up_to_root.of(kind)
    for at in 0..totals.size - columns {
      @removed[at] = @removed[at].plus(totals[at].minus(totals[at + columns]))
    }
  }
}

simd fn survey_span<n, h>(
  plan: Plan,
  classes: Classes,
  factors: Factors,
  sums: WheelSums<n, h>,
  span: Segment,
) -> Part {
  (shape, wheel) = (plan.shape(), factors.wheel)
  var start = Ledger<n>(classes, plan.power), by_rank = no_survivors(plan, factors)
  var repeated = Repeated { numbers: [], codes: [] }
  var sifted = Sifted(plan.survey_turns() * plan.wheel.turn_places)
  var powers = Powers(batch_size, 2 * shape.limbs, plan.power, shape.bits)
  var room = Room(h, 2 * shape.limbs)
  var columns = [column_of_one; batch_size], offsets = [u32(0); batch_size]
  plan.each_segment(span, plan.survey_turns(), segment => {
    sifted.fill(factors, segment)
    for kind in [Kind.even, :odd] {
      edit totals = by_rank.of(kind)
      row_size = u32(shape.row_size())
      last_row = u32(totals.size) / row_size - 1
      sifted.select(wheel, kind, 0)
      for batch in sifted.members().chunks(batch_size) {
        if plan.columns > 1 { classes.columns_of(batch, edit columns[..batch.size]) }
        powers.fill(batch, 2 * shape.limbs)
        sign: Sign = if kind is :odd { :minus } else { :plus }
        sums.enter(classes, plan.limit, sign, batch, columns, powers, edit room, edit start)
        for i, number in batch {
          offsets[i] =
            min(u32(rank_of(sifted.code_of(wheel, number)) - 1), last_row) * row_size + columns[i]
        }

        for limb in 0..shape.limbs {
          (low, high) = powers.limb(limb, batch.size)
          edit limb_totals = totals[shape.offset(limb, 0)..]
          for i, offset in offsets[..batch.size] {
            limb_totals[offset] += low[i] + (u64(high[i]) << shape.bits)
          }
        }
      }
    }

    sifted.select(wheel, :repeated, 0)
    repeated.numbers.extend(sifted.members())
    for number in sifted.members() { repeated.codes.push(sifted.code_of(wheel, number)) }
  })

  repeated.numbers.shrink_to_fit()
  repeated.codes.shrink_to_fit()
  Part { start: start.balances(classes), by_rank, repeated }
}
