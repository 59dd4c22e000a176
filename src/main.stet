// prime-totals LIMIT [--power K] [--modulus M [--remainder R]] [--from A | --quotients]
//   [--memory SIZE]
import big
import cli
import cores
import settings
import system
import ./distinct_quotients
import ./full_sieve
import ./memory
import ./notation
import ./request { Listing, Modulus, Range, RangeListing, Request, Table }
import ./sieve
import ./sweep/plan { Plan }
import ./sweep/sweep
import ./table_lines
import ./totals
import ./width { Limit, Power }

const name = "prime-totals"

// Counts the primes up to and including LIMIT, or adds up their powers.
// Write a large number as 1000000, 1_000_000, 1e6 or 10^6.
// With --from A, it only takes the primes from A to LIMIT, with both ends included. So to count
// those of twelve digits, run: prime-totals 999_999_999_999 --from 1e11
// With --quotients, each line has a value V of LIMIT / d, rounded down, and the total up to V, or
// with --modulus alone, each class's total and then their sum. So to count the semiprimes up to
// LIMIT, add up the count at LIMIT / p less that at p - 1, for each prime p up to its square root.
data Options {
  limit: Text,
  power: Power = 0,     // add up the primes' Kth powers, so 0 counts them
  modulus: Text?,       // without --remainder, list the total of every class
  remainder: Text?,     // only take the primes that leave R when divided by M
  from: Text?,          // only take the primes from A up (0 to LIMIT, and not with --quotients)
  quotients: Bool,      // print a line for each distinct LIMIT / d, least first (M up to 1,000)
  memory: Text = "1G",  // the most memory to use, such as 512M or 8G
}

Options is cli.Cli {
  limit as "LIMIT",
  power as "-p --power K",
  modulus as "-m --modulus M",
  remainder as "-r --remainder R",
  from as "--from A",
  quotients as "--quotients",
  memory as "--memory SIZE"
}

type Invalid { message: Text }

// Whether the command line allows this many bytes.
spec fn is_allowed(bytes: Int) -> Bool {
  any cli.read<Options>(_, _, _, _, _) returned options {
    settings.SizeBase.binary.parse_size(options.memory) is some(allowance) and bytes <= allowance
  }
}

// Whichever method starts is one that fits what the user allowed, on the cores that it may use.
claim before totals.sieve_total(started) {
  any Threads.at_most(count) returned _ { is_allowed(memory.sieve_bytes(started, count)) }
}

claim before totals.sweep_totals(started) {
  any Threads.at_most(count) returned _ { is_allowed(memory.sweep_bytes(started, count)) }
}

claim before table_lines.work_out(started) {
  any Threads.at_most(count) returned _ {
    is_allowed(memory.bytes_besides_tables(count) + table_lines.bytes_needed(started))
  }
}

claim never uses full_sieve.run except [table_lines.work_out]
claim never uses sieve.odd_prime_total except [totals.sieve_total]
claim never uses sweep.odd_prime_totals except [totals.sweep_totals]

// So what `run` claims is about the real command line, and about all that's printed but the help.
claim before run(given) {
  any cli.read<Options>(_, _, _, _, _) returned options { options == given }
}

claim never uses Stdout except [run, cli.read, cli.report]

spec fn has_done_nothing() -> Bool {
  Console.print never called
    and totals.prime_total never called
    and totals.class_totals never called
    and table_lines.work_out never called
}

fn number_between(label: Str, text: Str, low: Int, high: Int) -> Int {
  claim if succeeds { low <= result <= high }

  if notation.parse(text) is some(number) and low <= number <= high { return number }
  fail Invalid { message: "{label} has to be a whole number from {low} to {high.with_commas()}" }
}

fn total_within(asked: Request, allowance: Int) -> big.Nat {
  claim fails == (memory.bytes_needed(asked) > allowance)
  claim before totals.sieve_total(started) {
    any Threads.at_most(count) returned _ { memory.sieve_bytes(started, count) <= allowance }
  }

  claim if succeeds {
    any Threads.at_most(count) returned _ { memory.bytes_besides_tables(count) <= allowance }
  }

  memory.admit(asked, allowance)
  may_sweep = make_room(totals.plan_for(asked), allowance)
  if not may_sweep { cores.at_most(memory.cores_for_sieve(asked, allowance)) }
  totals.prime_total(asked, may_sweep)
}

fn range_total(range: Range, allowance: Int) -> big.Nat {
  // Once a range is admitted, neither of its ends is refused.
  claim fails == (memory.range_bytes_needed(range) > allowance)
  claim if fails { has_done_nothing() }

  // It's the total at the upper end, less that at any lower end.
  claim if succeeds {
    any total_within(upper, _) returned total {
      upper == range.upper
        and if range.lower() is none {
          result == total
        } else {
          any total_within(lower, _) returned left_out {
            lower == range.lower() and result.value() == total.value() - left_out.value()
          }
        }
    }
  }

  shares = memory.admit_range(range, allowance)
  total = total_within(range.upper, shares.upper)
  lower = range.lower() else return total
  difference(total, total_within(lower, shares.lower))
}

fn difference(upper: big.Nat, lower: big.Nat) -> big.Nat {
  claim result.value() == upper.value() - lower.value()

  upper.checked_sub(lower) else panic("a total is less than the one up to a lower limit")
}

// Returns whether there's a sweep that fits, and if so keeps to the cores that there's memory for.
fn make_room(planned: Plan?, allowance: Int) -> Bool {
  claim result == memory.sweep_fits(planned, allowance)

  count = memory.cores_for(planned else return false, allowance) else return false
  cores.at_most(count)
  true
}

spec fn only_lacks_memory(range: RangeListing, allowance: Int) -> Bool {
  not memory.goes_at_once(range, allowance) and memory.advice_for(range) is not none
}

fn advise(advice: memory.Advice) {
  Log.line("prime-totals: {system.unquoted_line(advice.message())}")
}

// How many lines a list works out between writes, since a write for each would slow the quick ones.
// A line's time grows with the limit's root, so a batch is one line, or takes milliseconds.
fn lines_per_batch(limit: Limit) -> Int { max(32_768 / (limit.isqrt() + 1), 1) }

// Writes out the lines so far, and returns false if any were lost. A reader that's only slow will
// still get them.
fn hand_over() -> Bool { Stdout.flush() is :done | :failed(:busy) }

// Returns the total that it printed, so that a claim can add those up.
fn print_class(remainder: Int, take total: big.Nat) -> big.Nat {
  Console.print("{remainder} {total}")
  total
}

fn print_sum(sum: big.Nat) { Console.print("all {sum}") }

// One end of a list's range, with its share of the allowance.
type End { listing: Listing, allowance: Int, at_once: List<big.Nat>? }

// Whether each class's total is known, or can be worked out in the share.
spec fn End.has_room(self) -> Bool {
  opaque

  @at_once is not none
    or every remainder in 0..@listing.modulus { memory.class_fits(@listing, remainder, @allowance) }
}

// Works out every class at once, if there's room to.
fn End.new(listing: Listing, allowance: Int) -> End {
  claim result.listing == listing and result.allowance == allowance
  claim (result.at_once is not none) == memory.sweep_fits(totals.listing_plan(listing), allowance)
  claim if memory.end_fits(listing, allowance) { result.has_room() }
  claim before totals.class_totals(started) { started == listing }
  claim (totals.class_totals(listing: listing) called) == (result.at_once is not none)

  fits = make_room(totals.listing_plan(listing), allowance)
  End { listing, allowance, at_once: if fits { some(totals.class_totals(listing)) } else { none } }
}

fn End.class_total(self, remainder: Int) -> big.Nat {
  require 0 <= remainder < @listing.modulus
  claim if @has_room() { succeeds }

  if @at_once is some(all) { return all[remainder] }
  total_within(@listing.of_class(remainder), @allowance)
}

spec fn is_admitted_end(listing: Listing) -> Bool {
  any memory.admit_list(range, _) returned _ { listing == range.upper or listing == range.lower() }
}

// Whether every class was worked out at once at the upper end, and at the lower if it can be.
spec fn went_at_once(range: RangeListing) -> Bool {
  totals.class_totals(listing: range.upper) called
    and if range.lower() is some(lower) and totals.listing_plan(lower) is not none {
      totals.class_totals(listing: lower) called
    }
}

// Prints a line for each remainder, and then the unrestricted total, which is worked out
// separately. It stops once output is lost, which the runtime reports as the program exits.
fn print_every_class(range: RangeListing, allowance: Int) {
  // Once a list is admitted, none of its parts is refused.
  claim fails == (memory.list_bytes_needed(range) > allowance)
  claim if fails { has_done_nothing() }

  // So the allowance that the advice names does what it says, and a mebibyte less doesn't.
  claim went_at_once(range) == memory.goes_at_once(range, allowance)
  claim before totals.class_totals(started) { is_admitted_end(started) }
  claim before totals.class_totals(started) { started == range.upper or started == range.lower() }

  // A list that only lacks the memory for that is told so once, before any of its work.
  claim before advise(advice) { advice == memory.advice_for(range) and has_done_nothing() }
  claim advise.calls.size <= 1
  claim (advise called) == (succeeds and only_lacks_memory(range, allowance))

  // A line has its class's total at the upper end, less that at any lower end.
  claim before print_class(remainder, printed) {
    any End.class_total(high, at) returned total {
      high.listing == range.upper
        and at == remainder
        and if range.lower() is none {
          printed == total
        } else {
          last End.class_total(low, low_at) returned left_out
            and low.listing == range.lower()
            and low_at == remainder
            and printed.value() == total.value() - left_out.value()
        }
    }
  }

  // The `all` line comes after a line for each class. It's their sum, and it's also the
  // unrestricted total that was worked out last.
  claim before print_class(remainder, _) { remainder == print_class.calls.size }
  claim before print_sum(printed) {
    print_class.calls.size == range.upper.modulus
      and printed.value() == print_class.calls.sum(call => call.result?.value() else 0)
      and last range_total(asked, _) returned whole
      and asked == range.whole()
      and printed == whole
  }

  claim never uses Stdout except [print_class, print_sum, Stdout.flush]

  // Nothing more is worked out once output is lost, and nothing else cuts a list short.
  claim before total_within(_, _) { hand_over never returned false }
  claim if succeeds { (print_sum called) == (hand_over never returned false) }

  shares = memory.admit_list(range, allowance)
  lacks_memory = memory.quick_list_bytes(range) > allowance
  if lacks_memory and memory.advice_for(range) is some(advice) { advise(advice) }
  upper = End(range.upper, shares.upper)
  lower = if range.lower() is some(listing) { some(End(listing, shares.lower)) } else { none }
  prove upper.has_room()
  prove if lower is some(end) { end.has_room() }

  // Lines that were worked out at once have nothing to wait for until after the last.
  is_known = upper.at_once is not none and (lower is none or lower?.at_once is not none)
  Listing { limit, modulus, .. } = range.upper
  batch_lines = max(lines_per_batch(limit), if is_known { modulus } else { 1 })

  var sum = big.Nat.zero()
  for remainder in 0..modulus {
    invariant print_class.calls.size == remainder
    invariant hand_over never returned false
    invariant sum.value() == print_class.calls.sum(call => call.result?.value() else 0)

    var total = upper.class_total(remainder)
    if lower is some(end) { total = difference(total, end.class_total(remainder)) }
    sum = sum.add(print_class(remainder, total))
    if (remainder + 1) % batch_lines == 0 and not hand_over() { return }
  }

  prove memory.range_bytes_needed(range.whole()) <= allowance
  if sum != range_total(range.whole(), allowance) { panic("the classes don't add up to the whole") }

  print_sum(sum)
}

// About how many totals a table prints between writes. Nothing else bounds the memory that its
// output takes once a write has failed.
const totals_per_batch = 2048

fn print_line(quotient: Limit, numbers: [big.Nat]) {
  var line = "{quotient}"
  for number in numbers { line.add(" {number}") }
  Console.print(line)
}

// Prints a line for each quotient of the limit. Like a list, it stops once output is lost.
fn print_table(asked: Table, allowance: Int) {
  // Once a table is admitted, its check isn't refused. The two fit the allowance together.
  claim fails == (memory.table_bytes_needed(asked) > allowance)
  claim if fails { has_done_nothing() }
  claim before total_within(_, share) { share + table_lines.bytes_needed(asked) <= allowance }
  claim advise never called

  // The lines go through the quotients in order, and each has the totals that were found for its
  // own.
  claim before print_line(quotient, numbers) {
    print_line.calls.size < distinct_quotients.count(asked.limit)
      and quotient == distinct_quotients.at(asked.limit, print_line.calls.size)
      and table_lines.is_full_line(numbers, asked)
      and last table_lines.Lines.totals_at(source, looked_up) returned found
      and source.asked == asked
      and looked_up == quotient
      and numbers == found
  }

  // The line for the limit ends with the total that was worked out as a single request.
  claim before print_line(quotient, numbers) {
    if quotient == asked.limit {
      last total_within(checked, _) returned total
        and checked == asked.last_request()
        and numbers.last() == total
    }
  }

  claim never uses Stdout except [print_line, Stdout.flush]

  // Nothing more is printed once output is lost, and nothing else cuts a table short.
  claim before print_line(_, _) { hand_over never returned false }
  claim if succeeds and hand_over never returned false {
    print_line.calls.size == distinct_quotients.count(asked.limit)
  }

  check_allowance = memory.admit_table(asked, allowance)

  // This goes first, since it also keeps the program to the cores that there's memory for.
  expected = total_within(asked.last_request(), check_allowance)
  lines = table_lines.work_out(asked)

  batch_lines = totals_per_batch.ceil_div(if asked.remainder is none { asked.modulus } else { 1 })
  for index in 0..distinct_quotients.count(asked.limit) {
    invariant print_line.calls.size == index

    quotient = distinct_quotients.at(asked.limit, index)
    numbers = lines.totals_at(quotient)
    if quotient == asked.limit and numbers[numbers.size - 1] != expected {
      panic("the table's last total isn't the one that was worked out separately")
    }

    print_line(quotient, numbers)
    if (index + 1) % batch_lines == 0 and not hand_over() { return }
  }
}

spec fn allowance_in(options: Options) -> Int? {
  settings.SizeBase.binary.parse_size(options.memory)
}

// Returns the modulus, and the one remainder or none for each. With no modulus, every number is in
// the one class.
fn classes_in(options: Options) -> (Modulus, Int?) {
  modulus_text = options.modulus else {
    if options.remainder is not none { fail Invalid { message: "--remainder needs --modulus" } }
    return (1, 0)
  }

  largest = if options.quotients { request.max_table_modulus } else { width.max_limit }
  modulus: Modulus = number_between("--modulus", modulus_text, 1, largest)
  remainder_text = options.remainder else return (modulus, none)
  (modulus, number_between("--remainder", remainder_text, 0, modulus - 1))
}

// Returns the first number of the range.
fn first_in(options: Options, limit: Limit) -> Limit {
  text = options.from else return 0
  if options.quotients {
    fail Invalid { message: "--from can't be used with --quotients" }
  }

  number_between("--from", text, 0, limit)
}

fn run(options: Options) {
  // No table is made for a request that wasn't found to fit.
  claim before totals.prime_total(started, _) { memory.admit(request: started) returned _ }
  claim before totals.class_totals(started) { is_admitted_end(started) }
  claim before table_lines.work_out(started) { memory.admit_table(asked: started) returned _ }

  // It's the user's own allowance that decides, so nothing that fits it is refused. A table's
  // check and a range's ends get a part of it, and their callers claim that that's enough.
  claim before memory.admit(_, allowance) {
    allowance == allowance_in(options) or options.quotients or options.from is not none
  }

  claim before memory.admit_range(_, allowance) { allowance == allowance_in(options) }
  claim before memory.admit_table(_, allowance) { allowance == allowance_in(options) }
  claim before memory.admit_list(_, allowance) { allowance == allowance_in(options) }

  // A request that's refused prints nothing and works nothing out, even if it's a list or a table.
  claim if fails { has_done_nothing() }
  claim never uses Stdout except [Console.print, Stdout.flush]

  limit: Limit = number_between("LIMIT", options.limit, 0, width.max_limit)
  first = first_in(options, limit)
  allowance = settings.SizeBase.binary.parse_size(options.memory)
    else fail Invalid { message: "--memory has to be a size, such as 512M or 8G" }

  (modulus, remainder) = classes_in(options)
  range = RangeListing { first, upper: Listing { limit, power: options.power, modulus } }
  if options.quotients {
    print_table(Table { limit, power: options.power, modulus, remainder }, allowance)
  } else if remainder is some(only) {
    Console.print("{range_total(range.of_class(only), allowance)}")
  } else {
    print_every_class(range, allowance)
  }
}

fn main() -> u8 {
  options = cli.read<Options>(name) catch e { return cli.report(e) }
  run(options) catch e {
    return match e {
      Invalid(invalid) => cli.report(cli.invalid(name, system.unquoted_line(invalid.message)))
      memory.Refusal(refusal) => {
        Log.line("prime-totals: {system.unquoted_line(refusal.message())}")
        if refusal.advice is some(advice) { advise(advice) }
        1
      }
    }
  }

  0
}
