// Totals the odd primes of one class, or of every class at once, where there aren't many classes.
//
// It has the quotients and the steps of ../sieve.stet. Leaving out powers and classes, S(v) is the
// total of the survivors up to v, and dealing with the prime p takes S(v / p) from it. A large
// quotient's total is only ever passed on to the limit's, with a sign that's known beforehand. So
// instead of a row for each, there's one sum of them all:
//
//     the sum, over the survivors d up to the root, of sign(d) * S(limit / d)
//
// The sign is 1 or -1 as d has an even or an odd number of prime factors, and 0 if one is repeated.
// Once every prime up to the root is dealt with, that's the total of 1 and the primes above the
// root. Dealing with p takes from it the signed products p * d * x up to the limit, for survivors
// d above root / p, which only needs the small quotients' totals. Three things make that quick:
//
// - Where x is above root / p too, d and x can be swapped. So the pairs of opposite signs cancel,
//   and the rest are found from whichever is smaller, up to the square root of limit / p.
// - That leaves the x that p divides or that have a repeated factor, which are called the extras,
//   and those up to root / p, which pair with every d. Both are few.
// - The small table is sieved a segment at a time, once for each sign, so it stays in the cache.
import big
import parallel
import ../wide { Wide }
import ../width { Limit }
import ./classes { Classes, column_of_one }
import ./factors { Factors, Kind, Sifted, all_survivors, batch_room, padding, select, survivors_of }
import ./ledger { Factor, Ledger, Sign }
import ./pieces { batch_size }
import ./plan { Plan }
import ./prime_list { PrimeList }
import ./quotients
import ./segment_totals { SegmentTotals }
import ./survey { Survey, Survivors }
import ./wheel { Segment, Wheel }

// Dealing with one prime whose cube is at most the limit.
data Stage<h> {
  prime: Size,
  quotient: Limit,   // limit / prime
  floor: Size,       // every d is above this: root / prime, or the prime if that's larger
  middle: Size,      // the quotient's square root
  over_prime: Int,   // quotient / prime
  over_square: Int,  // and that again
  factor: Factor<h>,
}

type Sweep<h> {
  plan: Plan,
  classes: Classes,
  factors: Factors,
  survey: Survey<h>,
  stages: List<Stage<h>>,
  primes: PrimeList,
  sixth_root: Size,
  cube_root: Size,
}

// What a core works with as it sieves a span.
type Desk<n> { ledger: Ledger<n>, totals: SegmentTotals, sifted: Sifted, batch: List<u32> }

// Returns a total for the wanted class, or for each remainder that shares no factor with the
// modulus.
pub fn odd_prime_totals<n, h>(plan: Plan) -> List<big.Nat> {
  proved require plan.is_sound()

  (sweep, before_span) = prepare<n, h>(plan)
  spans = plan.spans()
  var totals = sweep.outside_spans<n>().balances(sweep.classes)
  ledger.add_balances(edit totals, sweep.survey.start)
  parts = parallel.filled_by(
    spans.size,
    i => sweep.sieve_span<n>(spans[i], before_span[i]).balances(sweep.classes),
  )
  for part in parts { ledger.add_balances(edit totals, part) }

  totals.map(total => if total.negative { panic("a total is negative") } else { total.magnitude })
}

// Also returns the small totals where each span begins.
fn prepare<n, h>(plan: Plan) -> (Sweep<h>, List<Survivors<u64>>) {
  classes = Classes(u64(plan.modulus), plan.wanted)
  wheel = Wheel(plan.wheel, plan.wheel_turns())
  factors = Factors(wheel, u64(plan.modulus), plan.largest_cofactor(), plan.root)
  var found = survey.run<n, h>(plan, classes, factors, plan.spans())
  before_span = found.before_span.take()
  cube_root = plan.cube_root()
  stages = list_stages<h>(plan, classes, factors, cube_root)
  sixth_root = plan.sixth_root()
  primes = PrimeList(
    plan.limit,
    plan.power,
    plan.shape().bits,
    classes,
    factors,
    sixth_root,
    plan.largest_listed_prime(),
  )
  sweep = Sweep { plan, classes, factors, survey: found, stages, primes, sixth_root, cube_root }
  (sweep, before_span)
}

fn list_stages<h>(
  plan: Plan,
  classes: Classes,
  factors: Factors,
  cube_root: Size,
) -> List<Stage<h>> {
  var stages = List<Stage<h>>(), batch = [u32(0); batch_room]
  stages.reserve_exact(plan.most_stages())
  primes = survivors_of(:odd, factors.primes.size)
  factors.each_batch(primes, plan.wheel.next_prime - 1, cube_root, edit batch, found => {
    for prime in found {
      weight = wide.small_power<h>(prime, plan.power)
      stages.push(Stage {
        prime,
        quotient: plan.limit / prime,
        floor: max(plan.root / prime, prime),
        middle: (plan.limit / prime).isqrt(),
        over_prime: plan.limit / prime / prime,
        over_square: plan.limit / prime / prime / prime,
        factor: Factor { sign: :plus, weight, column: classes.column_of(prime) },
      })
    }
  })

  stages
}

// An odd survivor's sign is -1, and what a stage finds is taken away.
fn sign_for(kind: Kind) -> Sign {
  if kind is :odd { :plus } else { :minus }
}

// How many stages read the small totals of a kind. An even d and an x are both above the prime's
// square, so that's only while its fifth power is within the limit.
fn Sweep.stage_count<h>(self, kind: Kind) -> Size {
  if kind is :odd { return @stages.size }
  @stages.partition_point(stage => stage.prime * stage.prime <= stage.middle)
}

// The row of `rows` for when `removed` primes have been dealt with.
inline fn Sweep.row<h>(self, rows: [Wide<h>], removed: Size) -> [Wide<h>] {
  rows.chunk(min(removed, rows.size / @plan.columns - 1), @plan.columns)
}

// The terms that don't depend on a lookup.
fn Sweep.outside_spans<h, n>(self) -> Ledger<n> {
  var ledger = Ledger<n>(@classes, @plan.power)
  (plus, minus) = (Factor.unit<h>(:plus), Factor.unit<h>(:minus))
  for index in @stage_count(:even)..@survey.removed.size / @plan.columns {
    evens = @row(@survey.up_to_root.even, index + 1)
    ledger.enter_product(@classes, minus, @numbers_removed(index), evens)
  }

  // A prime above the cube root only pairs with the larger primes. `enter_late_primes` takes away
  // the others.
  primes = @survey.up_to_root.odd.last_items(@plan.columns)
  var late_primes = copy primes
  for stage in @stages {
    edit total = late_primes[stage.factor.column]
    total = total.minus(stage.factor.weight)
  }

  ledger.enter_product(@classes, plus, late_primes, primes)

  // The sum has 1, and lacks the primes up to the root and those of the wheel.
  one = @alone(1)
  ledger.enter_product(@classes, minus, one, one)
  ledger.enter_product(@classes, plus, one, primes)
  for prime in @plan.wheel.primes() {
    if prime <= @plan.limit and @plan.modulus % prime != 0 {
      ledger.enter_product(@classes, plus, one, @alone(prime))
    }
  }

  ledger
}

// A row of totals with just one number in it.
fn Sweep.alone<h>(self, number: Size) -> List<Wide<h>> {
  var totals = List.filled(@plan.columns, wide.of<h>(0))
  totals[@classes.column_of(u64(number))] = wide.small_power<h>(u32(number), @plan.power)
  totals
}

// The totals of the numbers up to the root whose least factor is a stage's prime. They're that
// prime times each x up to root / prime.
fn Sweep.numbers_removed<h>(self, index: Size) -> List<Wide<h>> {
  var totals = @alone(@stages[index].prime)
  if index * @plan.columns < @survey.removed.size {
    for column, multiples in @survey.removed.chunk(index, @plan.columns) {
      totals[column] = totals[column].plus(multiples)
    }
  }

  totals
}

// `carried` has the totals up to the span's base.
fn Sweep.sieve_span<h, n>(self, span: Segment, take carried: Survivors<u64>) -> Ledger<n> {
  var desk = Desk {
    ledger: Ledger<n>(@classes, @plan.power),
    totals: SegmentTotals(@plan.shape()),
    sifted: Sifted(@plan.segment_places()),
    batch: List.filled(batch_room, u32(0)),
  }

  @plan.each_segment(span, @plan.segment_turns, segment => {
    desk.sifted.fill(@factors, segment)
    for kind in [Kind.even, :odd] {
      @sieve_segment(segment, kind, edit carried.of(kind), edit desk)
    }

    @enter_late_primes(segment, edit desk)
  })

  take desk.ledger
}

// Takes the segment's survivors of one kind through every stage.
fn Sweep.sieve_segment<h, n>(
  self,
  segment: Segment,
  kind: Kind,
  edit carried: [u64],
  edit desk: Desk<n>,
) {
  desk.sifted.select(@factors.wheel, kind, 0)
  desk.totals.start(@factors.wheel, @classes, segment, desk.sifted.members())
  row_size = desk.totals.shape.row_size()
  desk.totals.add_up(edit carried[..row_size])
  removals = carried.size / row_size - 1
  for index, stage in @stages[..@stage_count(kind)] {
    if index < removals {
      @remove_multiples(segment, kind, index, edit desk)
      desk.totals.add_up(edit carried.chunk(index + 1, row_size))
    } else if index == removals {
      desk.totals.flatten(@factors.wheel, is_busy: segment.top <= @plan.root / 4)
    }

    // From here on, every value that a stage reads is below the segment.
    if stage.quotient < (segment.base + 1) * stage.floor { break }
    @enter_pairs(segment, kind, index, edit desk)

    // An extra is the prime itself, or at least its square.
    if segment.base < stage.over_square or segment.has(stage.over_prime) {
      @enter_extras(segment, kind, index, edit desk)
    }

    if segment.has(stage.floor) { @enter_floor(kind, index, edit desk) }
  }
}

fn Sweep.remove_multiples<h, n>(
  self,
  segment: Segment,
  kind: Kind,
  index: Size,
  edit desk: Desk<n>,
) {
  prime = @stages[index].prime
  cofactors = survivors_of(if kind is :odd { :even } else { :odd }, index + 1)
  low = max(prime, segment.base / prime)
  @factors.each_batch(cofactors, low, segment.top / prime, edit desk.batch, found => {
    for edit number in found { number *= u32(prime) }
    desk.totals.remove(@factors.wheel, @classes, found)
  })
}

// Enters the factor times each number times the totals up to quotient / number.
fn Sweep.look_up<h, n>(
  self,
  quotient: Limit,
  factor: Factor<h>,
  numbers: [u32],
  edit totals: SegmentTotals,
  edit ledger: Ledger<n>,
) {
  segment = totals.segment
  totals.look_up(@factors.wheel, @classes, factor, numbers, edit ledger, (edit halves) => {
    quotients.divide_by_each(quotient, numbers, segment, edit halves)
  })
}

// The pairs of one kind. With T for the totals, they come to twice the sum of d * T(quotient / d)
// for d from the floor to the middle, less T(middle)^2, plus T(floor)^2.
fn Sweep.enter_pairs<h, n>(self, segment: Segment, kind: Kind, index: Size, edit desk: Desk<n>) {
  stage = @stages[index]
  if stage.middle <= stage.floor or stage.middle > segment.top { return }
  factor = Factor { ..stage.factor, sign: sign_for(kind) }
  twice = Factor { ..factor, weight: factor.weight.plus(factor.weight) }
  low = max(stage.floor, stage.quotient / (segment.top + 1))
  high = min(stage.middle, stage.quotient / (segment.base + 1))
  if kind is :even or stage.prime <= @sixth_root {
    @factors.each_batch(survivors_of(kind, index + 1), low, high, edit desk.batch, found => {
      @look_up(stage.quotient, twice, found, edit desk.totals, edit desk.ledger)
    })
  } else if low < high {
    desk.totals.look_up_primes(
      @factors.wheel,
      @classes,
      twice,
      @primes,
      low,
      high,
      stage.prime,
      edit desk.ledger,
    )
  }

  if segment.has(stage.middle) {
    at_middle = desk.totals.up_to<h>(@factors.wheel, stage.middle)
    desk.ledger.enter_product(@classes, factor.negated(), at_middle, at_middle)
  }
}

// Each extra x pairs with T(quotient / x) - T(floor). This is the first part.
fn Sweep.enter_extras<h, n>(self, segment: Segment, kind: Kind, index: Size, edit desk: Desk<n>) {
  stage = @stages[index]
  factor = Factor { ..stage.factor, sign: sign_for(kind) }
  low = max(stage.quotient / (segment.top + 1), @plan.root / stage.prime)
  high = min(stage.quotient / (segment.base + 1), @plan.root)
  @each_extra(index, low, high, edit desk.batch, found => {
    @look_up(stage.quotient, factor, found, edit desk.totals, edit desk.ledger)
  })
}

// Visits the survivors above `low` and up to `high` that a stage's prime or a square divides, in
// ascending batches.
inline fn Sweep.each_extra<h>(
  self,
  index: Size,
  low: Int,
  high: Size,
  edit batch: [u32],
  visit: fn([u32]),
) {
  prime = @stages[index].prime
  if low >= high { return }
  selection = all_survivors(index + 1)
  var power = prime
  while power <= high {
    if power > low { visit([u32(power)]) }
    if power * prime > high { break }
    @factors.each_batch(selection, max(prime, low / power), high / power, edit batch, found => {
      for edit number in found { number *= u32(power) }
      visit(found)
    })

    power *= prime
  }

  if high <= prime * prime { return }
  if prime > @sixth_root {
    // The only repeated numbers that are left are the squares of later primes.
    later = @factors.primes[index + 1..]
    first = later.partition_point(other => other.divisor * other.divisor <= low)
    end = later.partition_point(other => other.divisor * other.divisor <= high)
    for some_primes in later[first..end].chunks(batch_size) {
      for i, other in some_primes { batch[i] = u32(other.divisor * other.divisor) }
      visit(batch[..some_primes.size])
    }

    return
  }

  repeated = @survey.repeated
  numbers = repeated.numbers[..repeated.numbers.size - padding]
  end = numbers.partition_point(number => number <= high)
  for first in numbers.partition_point(number => number <= low)..end by batch_size {
    places = min(batch_size, end - first)
    count =
      select(selection, places, repeated.codes[first..], 0, repeated.numbers[first..], edit batch)
    if count > 0 { visit(batch[..count]) }
  }
}

// All the terms of a stage that have T(floor) in them.
fn Sweep.enter_floor<h, n>(self, kind: Kind, index: Size, edit desk: Desk<n>) {
  stage = @stages[index]
  factor = Factor { ..stage.factor, sign: sign_for(kind) }
  at_floor = desk.totals.up_to<h>(@factors.wheel, stage.floor)
  if stage.middle > stage.floor {
    desk.ledger.enter_product(@classes, factor, at_floor, at_floor)
  }

  // The extras are all such numbers up to the root, apart from the few up to root / prime.
  removed = @numbers_removed(index)
  var extras = copy removed
  if index * @plan.columns < @survey.repeated_left.size {
    for column, repeated in @survey.repeated_left.chunk(index, @plan.columns) {
      extras[column] = extras[column].plus(repeated)
    }
  }

  @each_extra(index, 0, @plan.root / stage.prime, edit desk.batch, found => {
    for number in found {
      edit total = extras[@classes.column_of(number)]
      total = total.minus(wide.small_power<h>(number, @plan.power))
    }
  })

  desk.ledger.enter_product(@classes, factor.negated(), extras, at_floor)

  // Each x up to root / prime pairs with every d.
  var above_floor = copy @row(@survey.up_to_root.of(kind), index + 1)
  for column, edit total in above_floor { total = total.minus(at_floor[column]) }
  desk.ledger.enter_product(@classes, Factor.unit<h>(factor.sign), removed, above_floor)
}

// Takes away each prime above the cube root times the primes up to it, which are all that the
// segment's totals now have.
simd fn Sweep.enter_late_primes<h, n>(self, segment: Segment, edit desk: Desk<n>) {
  desk.sifted.select(@factors.wheel, :odd, @factors.primes.size)
  all = desk.sifted.members()
  primes = all[all.partition_point(prime => prime <= @cube_root)..]
  for batch in primes.chunks(batch_size) {
    desk.totals.look_up(
      @factors.wheel,
      @classes,
      Factor.unit<h>(:minus),
      batch,
      edit desk.ledger,
      (edit halves) => {
        for i, prime in batch { halves[i] = i32(segment.half_of(prime)) }
      },
    )
  }
}
