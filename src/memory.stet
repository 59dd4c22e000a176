// Decides, before any table is made, whether a request fits in the memory that the user allows.
import ./request { Listing, Range, RangeListing, Request, Table }
import ./sweep/plan { Plan }
import ./table_lines
import ./totals
import ./width { Limit }

const mebibyte = 1 << 20

// For all but the tables: the code, the counted cores' threads, a few bytes for each prime up to
// the limit's fourth root, and the unused end of each table's last huge page.
const overhead_bytes = 16 * mebibyte

// The least allowance with which a list works out every class at once.
pub data Advice { mebibytes: Int }

// The allowance is in bytes. Only a list gets advice.
pub data Refusal { needed_mebibytes: Int, allowance: Int, advice: Advice? }

// The need covers this many cores, whatever the machine has. Any more have to fit in what's spare.
pub const counted_cores = 4

// For each further core's thread: its stack, and the freed blocks that its heap keeps. Those have
// been measured at up to about a third of this.
const thread_bytes = mebibyte

pub fn bytes_besides_tables(cores: Int) -> Int {
  overhead_bytes + max(cores - counted_cores, 0) * thread_bytes
}

pub fn sweep_bytes(planned: Plan, cores: Int) -> Int {
  bytes_besides_tables(cores) + planned.shared_bytes() + cores * planned.bytes_per_core()
}

pub fn sieve_bytes(request: Request, cores: Int) -> Int {
  bytes_besides_tables(cores) + totals.sieve_bytes(request)
}

// A sweep is far quicker, but a request only needs what the smaller method does.
fn least_bytes(planned: Plan?, otherwise: Int) -> Int {
  if planned is some(sweep) { min(sweep_bytes(sweep, counted_cores), otherwise) } else { otherwise }
}

// The need grows no faster than the limit's square root, whatever the power and the modulus are.
spec fn is_within_root(bytes: Int, limit: Limit) -> Bool {
  bytes <= 16 * mebibyte + 240 * (limit.isqrt() + 1)
}

// The same for a range. One that leaves primes out also has room for what its other end has freed.
spec fn is_range_within_root(bytes: Int, limit: Limit, first: Limit) -> Bool {
  is_within_root(
    if first <= 2 { bytes } else { bytes - min(240 * (limit.isqrt() + 1), 128 * mebibyte) },
    limit,
  )
}

pub fn bytes_needed(request: Request) -> Int {
  claim is_within_root(result, request.limit)
  claim result <= sieve_bytes(request, counted_cores)

  least_bytes(totals.plan_for(request), sieve_bytes(request, counted_cores))
}

// How many cores can sweep within the allowance. It's none if the sweep doesn't fit.
pub fn cores_for(planned: Plan, allowance: Int) -> Int? {
  claim (result is none) == (sweep_bytes(planned, counted_cores) > allowance)
  claim if result is some(cores) {
    cores >= counted_cores and sweep_bytes(planned, cores) <= allowance
  }

  claim if result is some(cores) {
    if sweep_bytes(planned, cores + 1) returns with_another { with_another > allowance }
  }

  needed = sweep_bytes(planned, counted_cores)
  if needed > allowance { return none }
  counted_cores + (allowance - needed) / (planned.bytes_per_core() + thread_bytes)
}

// The same for the sieve, whose cores have no tables of their own.
pub fn cores_for_sieve(request: Request, allowance: Int) -> Int {
  proved require sieve_bytes(request, counted_cores) <= allowance
  claim result >= counted_cores and sieve_bytes(request, result) <= allowance
  claim if sieve_bytes(request, result + 1) returns with_another { with_another > allowance }

  counted_cores + (allowance - sieve_bytes(request, counted_cores)) / thread_bytes
}

pub spec fn sweep_fits(planned: Plan?, allowance: Int) -> Bool {
  opaque

  planned is some(sweep) and sweep_bytes(sweep, counted_cores) <= allowance
}

pub fn admit(request: Request, allowance: Int) {
  claim fails == (bytes_needed(request) > allowance)
  claim if succeeds {
    sweep_fits(totals.plan_for(request), allowance)
      or sieve_bytes(request, counted_cores) <= allowance
  }

  claim if fails Refusal { advice, .. } { advice is none }

  // The amount in a refusal is enough, and a mebibyte less isn't.
  claim if fails Refusal { needed_mebibytes, .. } {
    (needed_mebibytes - 1) * mebibyte < bytes_needed(request) <= needed_mebibytes * mebibyte
  }

  refuse_above(allowance, bytes_needed(request), none)
}

// What one end of a range needs at the least, and what it needs to be swept if it can be.
data Need { least: Int, quick: Int }

fn Need.new(least: Int, planned: Plan?) -> Need {
  sweep = planned else return Need { least, quick: least }
  Need { least, quick: max(least, sweep_bytes(sweep, counted_cores)) }
}

// The allowances that a range's two ends are worked out in.
pub data Shares { upper: Int, lower: Int }

// For the tables of one end that the heap still keeps while the other is worked out. It gives the
// largest back at once, and has been measured to keep up to about a third of this.
const most_kept_bytes = 128 * mebibyte

// What two ends need, one after the other.
pub fn together(upper_bytes: Int, lower_bytes: Int) -> Int {
  smaller_tables = min(upper_bytes, lower_bytes) - overhead_bytes
  max(upper_bytes, lower_bytes) + min(smaller_tables, most_kept_bytes)
}

// Makes room to sweep the upper end if it can, which is the slower, and then the lower. Each gets
// half of what's spare, since an end with none would keep both to the counted cores.
fn share_out(allowance: Int, upper: Need, lower: Need) -> Shares {
  upper_bytes = if together(upper.quick, lower.least) <= allowance {
    upper.quick
  } else {
    upper.least
  }

  lower_bytes = if together(upper_bytes, lower.quick) <= allowance {
    lower.quick
  } else {
    lower.least
  }

  spare = allowance - together(upper_bytes, lower_bytes)
  Shares { upper: upper_bytes + spare - spare / 2, lower: lower_bytes + spare / 2 }
}

fn request_need(request: Request) -> Need { Need(bytes_needed(request), totals.plan_for(request)) }

pub fn range_bytes_needed(range: Range) -> Int {
  claim is_range_within_root(result, range.upper.limit, range.first)

  upper_bytes = bytes_needed(range.upper)
  together(upper_bytes, bytes_needed(range.lower() else return upper_bytes))
}

pub fn admit_range(range: Range, allowance: Int) -> Shares {
  claim fails == (range_bytes_needed(range) > allowance)
  claim if fails Refusal { needed_mebibytes, advice, .. } {
    (needed_mebibytes - 1) * mebibyte < range_bytes_needed(range) <= needed_mebibytes * mebibyte
      and advice is none
  }

  claim if succeeds { bytes_needed(range.upper) <= result.upper <= allowance }
  claim if succeeds and range.lower() is none { result.upper == allowance }
  claim if succeeds and range.lower() is some(lower) {
    bytes_needed(lower) <= result.lower <= allowance
      and together(result.upper, result.lower) <= allowance
  }

  refuse_above(allowance, range_bytes_needed(range), none)
  lower = range.lower() else return Shares { upper: allowance, lower: 0 }
  share_out(allowance, request_need(range.upper), request_need(lower))
}

pub spec fn class_fits(listing: Listing, remainder: Int, allowance: Int) -> Bool {
  if sieve_bytes(listing.of_class(remainder), counted_cores) returns bytes { bytes <= allowance }
}

pub spec fn end_fits(listing: Listing, allowance: Int) -> Bool {
  opaque

  sweep_fits(totals.listing_plan(listing), allowance)
    or every remainder in 0..listing.modulus { class_fits(listing, remainder, allowance) }
}

// What one end of a list needs. A class at a time, none needs more than the one that 1 is in. A
// list also works out the unrestricted total, once it's done with the classes' tables.
pub fn end_bytes_needed(listing: Listing) -> Int {
  claim is_within_root(result, listing.limit)
  claim result >= bytes_needed(listing.whole())
  claim every allowance: Int {
    if allowance >= result { end_fits(listing, allowance) }
  }

  of_one = sieve_bytes(listing.of_class(1 % listing.modulus), counted_cores)
  max(least_bytes(totals.listing_plan(listing), of_one), bytes_needed(listing.whole()))
}

fn end_need(listing: Listing) -> Need {
  claim result.least == end_bytes_needed(listing) and result.quick == bytes_with_sweep(listing)
  claim overhead_bytes <= result.least <= result.quick

  Need(end_bytes_needed(listing), totals.listing_plan(listing))
}

pub fn list_bytes_needed(range: RangeListing) -> Int {
  claim is_range_within_root(result, range.upper.limit, range.first)
  claim result >= range_bytes_needed(range.whole())

  upper_bytes = end_bytes_needed(range.upper)
  lower = range.lower() else return upper_bytes
  prove lower.limit.isqrt() <= range.upper.limit.isqrt()
  prove range.whole().lower() == lower.whole()
  together(upper_bytes, end_bytes_needed(lower))
}

// What a list needs for a sweep at each end that can have one.
pub fn quick_list_bytes(range: RangeListing) -> Int {
  claim every allowance: Int {
    goes_at_once(range, allowance)
      == (totals.listing_plan(range.upper) is not none and result <= allowance)
  }

  upper_bytes = end_need(range.upper).quick
  together(upper_bytes, end_need(range.lower() else return upper_bytes).quick)
}

spec fn bytes_with_sweep(listing: Listing) -> Int {
  planned = totals.listing_plan(listing) else return end_bytes_needed(listing)
  max(end_bytes_needed(listing), sweep_bytes(planned, counted_cores))
}

// Whether a list is admitted, and has room for the sweeps that work out every class at once.
pub spec fn goes_at_once(range: RangeListing, allowance: Int) -> Bool {
  totals.listing_plan(range.upper) is not none
    and bytes_with_sweep(range.upper) <= allowance
    and if range.lower() is some(lower) {
      together(bytes_with_sweep(range.upper), bytes_with_sweep(lower)) <= allowance
    }
}

// Returns none if no allowance would let the list work out every class at once.
pub fn advice_for(range: RangeListing) -> Advice? {
  claim if result is none {
    every allowance: Int { not goes_at_once(range, allowance) }
  }

  claim if result is some(advice) {
    every mebibytes: Int {
      goes_at_once(range, mebibytes * mebibyte) == (mebibytes >= advice.mebibytes)
    }
  }

  if totals.listing_plan(range.upper) is none { return none }
  Advice { mebibytes: quick_list_bytes(range).ceil_div(mebibyte) }
}

pub fn admit_list(range: RangeListing, allowance: Int) -> Shares {
  claim fails == (list_bytes_needed(range) > allowance)
  claim if fails Refusal { needed_mebibytes, .. } {
    (needed_mebibytes - 1) * mebibyte < list_bytes_needed(range) <= needed_mebibytes * mebibyte
  }

  // A refusal has advice just when its own amount would leave the list going a class at a time, and
  // a larger one wouldn't.
  claim if fails Refusal { needed_mebibytes, advice, .. } {
    advice
      == if goes_at_once(range, needed_mebibytes * mebibyte) { none } else { advice_for(range) }
  }

  claim if succeeds {
    end_fits(range.upper, result.upper) and result.upper <= allowance
  }

  claim if succeeds and range.lower() is none { result.upper == allowance }
  claim if succeeds and range.lower() is some(lower) {
    end_fits(lower, result.lower)
      and result.lower <= allowance
      and together(result.upper, result.lower) <= allowance
  }

  // The shares have room for both sweeps just when the allowance has.
  claim if succeeds {
    goes_at_once(range, allowance)
      == (sweep_fits(totals.listing_plan(range.upper), result.upper)
        and if range.lower() is some(lower) and totals.listing_plan(lower) is not none {
          sweep_fits(totals.listing_plan(lower), result.lower)
        })
  }

  refuse_above(allowance, list_bytes_needed(range), advice_for(range))
  lower = range.lower() else return Shares { upper: allowance, lower: 0 }
  share_out(allowance, end_need(range.upper), end_need(lower))
}

// A table's check is a single request. The two are counted together, since the heap may keep what
// the check has freed.
pub fn table_bytes_needed(asked: Table) -> Int {
  // For any one modulus, it grows no faster than the limit's square root.
  claim result <= 32 * mebibyte + (410 + 272 * asked.modulus) * (asked.limit.isqrt() + 1)

  table_lines.bytes_needed(asked) + bytes_needed(asked.last_request())
}

// Returns the allowance for the table's check, which is all that the table itself leaves.
pub fn admit_table(asked: Table, allowance: Int) -> Int {
  claim fails == (table_bytes_needed(asked) > allowance)
  claim if fails Refusal { needed_mebibytes, advice, .. } {
    (needed_mebibytes - 1) * mebibyte < table_bytes_needed(asked) <= needed_mebibytes * mebibyte
      and advice is none
  }

  claim if succeeds {
    bytes_needed(asked.last_request()) <= result <= allowance
      and result + table_lines.bytes_needed(asked) == allowance
  }

  refuse_above(allowance, table_bytes_needed(asked), none)
  allowance - table_lines.bytes_needed(asked)
}

inline fn refuse_above(allowance: Int, needed: Int, advice: Advice?) {
  if needed > allowance {
    needed_mebibytes = needed.ceil_div(mebibyte)
    is_news = advice is some(quick) and quick.mebibytes > needed_mebibytes
    fail Refusal { needed_mebibytes, allowance, advice: if is_news { advice } else { none } }
  }
}

pub fn Refusal.message(self) -> Text {
  allowed = if @allowance % mebibyte == 0 {
    "{@allowance / mebibyte} MiB"
  } else {
    "{@allowance} bytes"
  }

  "this needs {@needed_mebibytes} MiB of memory, but the allowance is {allowed}. "
    + "To run it, add --memory {@needed_mebibytes}M"
}

pub fn Advice.message(self) -> Text {
  "to work out every class at once, which is usually much quicker, use --memory {@mebibytes}M"
}
