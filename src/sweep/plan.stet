// The sizes of everything in a sweep, worked out from the request before any table is made.
import ../width { Limit, Power, Width }
import ./classes
import ./factors
import ./ledger
import ./pieces { PieceBits, batch_size }
import ./plane
import ./prime_list { most_primes }
import ./quotients
import ./segment_totals { Shape }
import ./wheel { Segment, WheelSize }
import ./wheel_sums

// A bound on the terms in any one sum, for each number up to the limit. pairs.stet has the proof.
const most_repeats = 16

// Every row has a column for each class, so with more than this, one class is quicker by itself.
const most_columns_for_one_class = 128
const largest_modulus = 10_000

// These keep a core's work in its cache, and the tables small.
const segment_bytes = 384 * 1024
const most_segment_places = 32 * 1024
const all_spans_bytes = 2 * 1024 * 1024
const fewest_spans = 24
const most_spans = 64

pub data Plan {
  limit: Limit,
  root: Size,
  power: Power,
  modulus: Size,  // it's even
  wanted: u64?,   // the one remainder, or none for every class
  columns: Size,
  width: Width,
  wheel: WheelSize,
  segment_turns: Size,
}

// What a sweep relies on. The lemmas below say why that's enough.
pub spec fn Plan.is_sound(self) -> Bool {
  @root == @limit.isqrt()
    and @limit >= 4
    and width.holds(
      @width.words,
      width.bound(@limit, @power, 16 * wheel_sums.factorial(@power + 1)),
    )
    and width.holds(@width.half_words, width.bound(@root, @power, 3))
    and 1 <= @segment_turns
    and @segment_turns * @wheel.turn_places <= most_segment_places
}

// Returns none if the request has too many classes for its limit, or for `outer_limit` if that's
// higher.
pub fn make(
  limit: Limit,
  power: Power,
  modulus: u64,
  wanted: u64?,
  outer_limit: Limit = 0,
) -> Plan? {
  require modulus >= 2, modulus % 2 == 0
  claim if result is some(plan) {
    plan.is_sound() and plan.limit == limit and plan.power == power and plan.modulus == modulus
  }

  if modulus > largest_modulus { return none }
  columns = classes.column_count(Int(modulus))
  if wanted is not none and columns > most_columns_for_one_class { return none }

  root = limit.isqrt()
  chosen = width.choose(limit, power, most_repeats * Int(wheel_sums.scale(power)))
  size = try choose_wheel(limit, outer_limit, power, Int(modulus), columns, chosen)
  turn_bytes = 8 * limbs(root, power, size) * plane.stride_for(columns) * size.turn_places
  Plan {
    limit,
    root,
    power,
    modulus: Int(modulus),
    wanted: if columns == 1 { 1 } else { wanted },
    columns,
    width: chosen,
    wheel: size,
    segment_turns: min(segment_bytes / turn_bytes, most_segment_places / size.turn_places)
      .clamp(1, root / size.turn + 1),
  }
}

// A larger wheel leaves less to sieve, but its closed forms take more memory and time to set up.
fn choose_wheel(
  limit: Limit,
  outer_limit: Limit,
  power: Power,
  modulus: Size,
  columns: Size,
  chosen: Width,
) -> WheelSize? {
  root = limit.isqrt()
  WheelSize.all.first_where(size => {
    budget =
      64 * 1024 + (if size is :primes_to_2 { 16 * max(limit, outer_limit).isqrt() } else { root })
    wheel_sums.period(size, modulus) * (power + 2) <= limit
      and wheel_sums.bytes_needed(size, modulus, columns, power, chosen) <= budget
      and wheel_sums.row_count(size, modulus, columns) <= u16.max_value()
  })
}

// A plane's total has a term for each place up to the root, and one for what it was given to carry.
fn piece_bits(root: Size, size: WheelSize) -> PieceBits {
  pieces.bits_for(u32((root / size.turn + 1) * size.turn_places + 1))
}

fn limbs(root: Size, power: Power, size: WheelSize) -> Size {
  pieces.count(u32(root), power, piece_bits(root, size)).ceil_div(2)
}

pub fn Plan.shape(self) -> Shape {
  Shape {
    most_places: @segment_places(),
    columns: @columns,
    power: @power,
    bits: piece_bits(@root, @wheel),
    limbs: limbs(@root, @power, @wheel),
  }
}

pub fn Plan.segment_places(self) -> Size { @segment_turns * @wheel.turn_places }

// The survey has no table to keep in the cache, so its segments can be longer.
pub fn Plan.survey_turns(self) -> Size {
  min(most_segment_places / @wheel.turn_places, @root / @wheel.turn + 1)
}

pub fn Plan.wheel_turns(self) -> Size {
  places = max(max(@segment_turns, @survey_turns()) * @wheel.turn_places, batch_size)
  (places + factors.padding).ceil_div(@wheel.turn_places) + 1
}

// The largest number whose code is read more than once: the smaller of two cofactors of a prime.
pub fn Plan.largest_cofactor(self) -> Size { (@limit / @wheel.next_prime).isqrt() }

// Once the primes up to this are removed, the only odd survivors are primes.
pub fn Plan.sixth_root(self) -> Size { @cube_root().isqrt() }

// The largest of those that's the smaller cofactor of a later prime.
pub fn Plan.largest_listed_prime(self) -> Size {
  (@limit / max(@sixth_root() + 1, @wheel.next_prime)).isqrt()
}

// What a span keeps from one pass to the next: a row for each kind and each prime that's removed.
fn Plan.span_bytes(self) -> Size {
  8 * @shape().row_size() * (most_primes(@root.isqrt()) + most_primes(@sixth_root()) + 2)
}

// Cuts the small quotients into runs for the cores to take. The first are short because most
// lookups are of the lowest, and the last are so that the cores finish together.
pub fn Plan.spans(self) -> List<Segment> {
  turns = @root.ceil_div(@wheel.turn)
  count = (all_spans_bytes / @span_bytes()).clamp(fewest_spans, most_spans)
  var bounds = List.filled_by(count + 1, i => {
    share = turns * i.pow(3) * (4 * count - 3 * i)
    min(share.ceil_div(count.pow(4)) * @wheel.turn, @root)
  })

  bounds.dedup()
  List.filled_by(bounds.size - 1, i => Segment { base: bounds[i], top: bounds[i + 1] })
}

pub inline fn Plan.each_segment(self, span: Segment, turns: Size, visit: fn(Segment)) {
  length = turns * @wheel.turn
  for base in span.base..span.top by length {
    visit(Segment { base, top: min(base + length, span.top) })
  }
}

pub fn Plan.cube_root(self) -> Size {
  claim result * result * result <= @limit < (result + 1) * (result + 1) * (result + 1)

  var root = 0
  for bit in reverse 0..20 {
    spec beyond = root + (1 << bit)

    invariant root >= 0 and root * root * root <= @limit < beyond * beyond * beyond

    larger = root + (1 << bit)
    if larger * larger * larger <= @limit { root = larger }
  }

  root
}

pub fn Plan.most_stages(self) -> Size { most_primes(@cube_root()) }

fn Plan.wanted_columns(self) -> Size {
  if @wanted is none { @columns } else { 1 }
}

// The size of the tables that the cores share.
pub fn Plan.shared_bytes(self) -> Size {
  balance_bytes = 64 + 8 * @width.words
  repeated = (@root / @wheel.turn + 1) * @wheel.turn_places * @wheel.repeated_per_mille / 1000
  wheel.bytes_needed(@wheel, @wheel_turns())
    + 4 * @columns * @columns
    + factors.bytes_needed(@wheel, @largest_cofactor())
    + wheel_sums.bytes_needed(@wheel, @modulus, @columns, @power, @width)
    + (@spans().size + 3) * (@span_bytes() + @wanted_columns() * balance_bytes)
    + 2 * 6 * repeated  // They're listed by span, and then joined.
    + prime_list.bytes_needed(@largest_listed_prime(), @power, @shape().bits)
    + @most_stages() * (64 + 8 * @width.half_words)
}

// The size of the tables that each core has to itself.
pub fn Plan.bytes_per_core(self) -> Size {
  ledger.bytes_needed(@wanted_columns(), @power, @width.words)
    + @shape().bytes_needed()
    + 6 * @wheel_turns() * @wheel.turn_places
    + (14 + 8 * @width.half_words) * batch_size
    + @span_bytes()
}

// However a plane's total is made up, of a limb for each of the wheel's places up to the root and
// one more, it fits in a word.
pub proof fn no_plane_overflows(plan: Plan, limbs: [u64]) {
  require plan.is_sound(),
    limbs.size <= (plan.root / plan.wheel.turn + 1) * plan.wheel.turn_places + 1
  require every limb in limbs { limb < pieces.place(2, plan.shape().bits) }
  claim limbs.sum() < 1 << 64

  terms = (plan.root / plan.wheel.turn + 1) * plan.wheel.turn_places + 1
  largest = pieces.place(2, plan.shape().bits)
  prove terms <= u32.max_value()
  prove terms * largest < 1 << 64
  sum_is_small(limbs, largest, terms)
}

proof fn sum_is_small(limbs: [u64], largest: Int, terms: Int) {
  require largest >= 0, limbs.size <= terms, every limb in limbs { limb <= largest }
  claim limbs.sum() <= terms * largest
}

// So no power is cut short.
pub proof fn limbs_hold_every_power(plan: Plan, number: Size) {
  require plan.is_sound(), number <= plan.root
  claim number.power(plan.power) < pieces.place(2 * plan.shape().limbs, plan.shape().bits)

  bits = plan.shape().bits
  power_grows_with_base(number, plan.root, plan.power)
  power_grows_with_exponent(
    2,
    bits * pieces.count(u32(plan.root), plan.power, bits),
    bits * (2 * plan.shape().limbs),
  )
}

// A place in the wheel's table takes 16 bits, and so does a busy segment's count, which is at most
// 1 for each place. The table covers any segment.
pub proof fn places_fit_in_16_bits(plan: Plan) {
  require plan.is_sound()
  claim plan.wheel_turns() * plan.wheel.turn_places <= u16.max_value()
  claim plan.shape().most_places <= u16.max_value()
  claim plan.wheel_turns() > max(plan.segment_turns, plan.survey_turns())
}

// Any stage's prime and any segment are within what the floating-point divisions are proved for.
pub proof fn floats_are_in_range(plan: Plan, prime: Size, segment: Segment) {
  require plan.is_sound(), 1 <= prime <= plan.cube_root()
  require segment.base
    < segment.top
    <= min(segment.base + plan.segment_turns * plan.wheel.turn, plan.root)
  claim quotients.can_divide(prime, segment)

  prove plan.root <= 1_000_000_000
  prove prime <= 1_000_000
}
