// Answers a request: deals with the primes that sieving leaves out, and runs the sweep at the right
// width, or the sieve if there are too many classes for that.
import big
import ./request { Class, Listing, Range, RangeListing, Request }
import ./sieve
import ./sweep/classes
import ./sweep/plan { Plan }
import ./sweep/sweep
import ./width { Width }

// The answer is the same either way, but for a small limit the sieve may take less memory.
pub fn prime_total(request: Request, may_sweep: Bool = true) -> big.Nat {
  if not needs_sieve(request) { return contribution(request, request.class.common_factor()) }
  odd_total = if may_sweep and plan_for(request) is some(planned) {
    sweep_totals(planned)[0]
  } else {
    sieve_total(request)
  }

  contribution(request, 2).add(odd_total)
}

// Returns none if there's nothing to sieve, or there are too many classes for a sweep.
pub fn plan_for(request: Request) -> Plan? {
  if not needs_sieve(request) { return none }
  Request { limit, power, class } = request
  plan.make(limit, power, class.even_modulus(), class.odd_remainder())
}

// Returns none if there are too many classes to work them all out at once.
pub fn listing_plan(listing: Listing) -> Plan? {
  modulus = listing.of_class(0).class.even_modulus()
  plan.make(listing.limit, listing.power, modulus, none, listing.outer_limit)
}

// The total of each class, by its remainder.
pub fn class_totals(listing: Listing) -> List<big.Nat> {
  planned =
    listing_plan(listing) else panic("a listing with no plan is worked out a class at a time")
  odd_totals = sweep_totals(planned)
  remainders = classes.coprime_remainders(u64(planned.modulus))
  List.filled_by(listing.modulus, remainder => {
    request = listing.of_class(remainder)
    if not needs_sieve(request) { return contribution(request, request.class.common_factor()) }
    column = remainders.partition_point(other => other < request.class.odd_remainder())
    contribution(request, 2).add(odd_totals[column])
  })
}

// The size of the tables that `prime_total` would make without a sweep.
pub fn sieve_bytes(request: Request) -> Size {
  if not needs_sieve(request) { return 0 }
  sieve.bytes_needed(request.limit, request.power, request.class.even_modulus())
}

pub fn needs_sieve(request: Request) -> Bool {
  request.limit >= 2 and request.class.common_factor() == 1
}

// What one number adds to the total.
pub fn contribution(request: Request, number: Int) -> big.Nat {
  require number >= 0
  claim result.value()
    == if number <= request.limit
        and number % request.class.modulus == request.class.remainder
        and is_a_prime(number) {
          big.power(number, request.power)
        } else {
          0
        }

  counts = number <= request.limit and request.class.has(number) and is_prime(number)
  if counts { big.Nat.from_u64(u64(number)).pow(request.power) } else { big.Nat.zero() }
}

fn is_prime(number: Int) -> Bool {
  require number >= 0
  claim result == is_a_prime(number)

  for factor in 2..=number.isqrt() {
    if number % factor == 0 { return false }
  }

  proof small_factors_are_enough(number, number.isqrt())
  number >= 2
}

spec fn is_a_prime(number: Int) -> Bool {
  number >= 2 and every factor in 2..number { number % factor != 0 }
}

proof fn small_factors_are_enough(number: Int, root: Int) {
  require root >= 0,
    number < (root + 1) * (root + 1),
    every factor in 2..root + 1 { number % factor != 0 }
  claim every factor in 2..number { number % factor != 0 } by {
    if number % factor == 0 and factor > root {
      other = number / factor
      prove number % other == 0
    }
  }
}

// So a class whose members share a factor needs no sieving.
pub proof fn only_the_common_factor_can_be_prime(class: Class, number: Size) {
  require class.common_factor() != 1, number % class.modulus == class.remainder
  claim if is_a_prime(number) { number == class.common_factor() }

  factor = class.common_factor()
  prove number % factor == 0
}

// What a number is meant to add to the totals of a request's power and class.
spec fn worth(number: Int, request: Request) -> Int {
  is_in_class = number % request.class.modulus == request.class.remainder
  if is_a_prime(number) and is_in_class { big.power(number, request.power) } else { 0 }
}

// Takes each number from `first` to `last` once, with both ends included.
spec fn worth_between(first: Int, last: Int, request: Request) -> Int {
  decreases max(last - first + 1, 0)

  if last < first {
    0
  } else {
    worth_between(first, last - 1, request) + worth(last, request)
  }
}

// What a range comes to, if each of its ends gets the right answer.
spec fn by_its_ends(range: Range) -> Int {
  left_out = if range.lower() is some(lower) { worth_between(0, lower.limit, lower) } else { 0 }
  worth_between(0, range.upper.limit, range.upper) - left_out
}

// So each prime in the range and the class counts once, and nothing else does.
pub proof fn ends_leave_just_the_range(range: Range) {
  claim by_its_ends(range) == worth_between(range.first, range.upper.limit, range.upper)
}

pub proof fn ranges_that_meet_add_up(below: Range, above: Range, spanning: Range) {
  require below.upper.power == above.upper.power, below.upper.class == above.upper.class
  require above.first == below.upper.limit + 1
  require spanning.first == below.first, spanning.upper == above.upper
  claim by_its_ends(below) + by_its_ends(above) == by_its_ends(spanning)
}

// Each class of a list has the ends that it would have by itself.
pub proof fn a_list_has_the_same_ends(range: RangeListing, remainder: Int) {
  require 0 <= remainder < range.upper.modulus
  claim range.of_class(remainder).lower() == range.lower()?.of_class(remainder)
}

fn sweep_totals(planned: Plan) -> List<big.Nat> {
  proved require planned.is_sound()

  match planned.width {
    :bits64 => sweep_at<1, 1>(planned)
    :bits128 => sweep_at<2, 1>(planned)
    :bits192 => sweep_at<3, 2>(planned)
    :bits256 => sweep_at<4, 2>(planned)
    :bits384 => sweep_at<6, 3>(planned)
    :bits448 => sweep_at<7, 4>(planned)
    :bits512 => sweep_at<8, 4>(planned)
    :bits768 => sweep_at<12, 6>(planned)
    :bits1024 => sweep_at<16, 8>(planned)
    :bits1088 => sweep_at<17, 8>(planned)
  }
}

fn sweep_at<n, h>(planned: Plan) -> List<big.Nat> {
  proved require n == planned.width.words and h == planned.width.half_words
  proved require planned.is_sound()

  sweep.odd_prime_totals<n, h>(planned)
}

fn sieve_total(request: Request) -> big.Nat {
  chosen = width.choose(request.limit, request.power, sieve.most_repeats)
  match chosen {
    :bits64 => sieve_at<1, 1>(request, chosen)
    :bits128 => sieve_at<2, 1>(request, chosen)
    :bits192 => sieve_at<3, 2>(request, chosen)
    :bits256 => sieve_at<4, 2>(request, chosen)
    :bits384 => sieve_at<6, 3>(request, chosen)
    :bits448 => sieve_at<7, 4>(request, chosen)
    :bits512 => sieve_at<8, 4>(request, chosen)
    :bits768 => sieve_at<12, 6>(request, chosen)
    :bits1024 => sieve_at<16, 8>(request, chosen)
    :bits1088 => sieve_at<17, 8>(request, chosen)
  }
}

fn sieve_at<n, h>(request: Request, chosen: Width) -> big.Nat {
  proved require n == chosen.words and h == chosen.half_words
  proved require sieve.is_wide_enough(chosen.words, chosen.half_words, request)

  sieve.odd_prime_total<n, h>(request).to_nat()
}
