// prime-totals LIMIT [--power K] [--modulus M [--remainder R]] [--memory SIZE]
import big
import cli
import cores
import io
import settings
import system
import ./memory
import ./notation
import ./request { Class, Listing, Modulus, Request }
import ./sweep/plan { Plan }
import ./totals
import ./width { Limit, Power }

const name = "prime-totals"

// Counts the primes up to and including LIMIT, or adds up their powers.
// Write a large number as 1000000, 1_000_000, 1e6 or 10^6.
data Options {
  limit: Text,
  power: Power = 0,     // add up the primes' Kth powers, so 0 counts them
  modulus: Text?,       // without --remainder, list the total of every class
  remainder: Text?,     // only take the primes that leave R when divided by M
  memory: Text = "1G",  // the most memory to use, such as 512M or 8G
}

Options is cli.Cli {
  limit as "LIMIT",
  power as "-p --power K",
  modulus as "-m --modulus M",
  remainder as "-r --remainder R",
  memory as "--memory SIZE"
}

type Invalid { message: Text }

fn number_between(label: Str, text: Str, low: Int, high: Int) -> Int {
  claim if succeeds { low <= result <= high }

  if notation.parse(text) is some(number) and low <= number <= high { return number }
  fail Invalid { message: "{label} has to be a whole number from {low} to {high.with_commas()}" }
}

fn total_within(asked: Request, allowance: Int) -> big.Nat {
  memory.admit(asked, allowance)
  totals.prime_total(asked, may_sweep: make_room(totals.plan_for(asked), allowance))
}

// Returns whether there's a sweep that fits, and if so keeps to the cores that there's memory for.
fn make_room(planned: Plan?, allowance: Int) -> Bool {
  sweep = planned else return false
  count = memory.cores_for(sweep, allowance) else return false
  cores.at_most(count)
  true
}

// Prints a line for each remainder, and then the unrestricted total, which is worked out
// separately.
fn print_every_class(listing: Listing, allowance: Int) {
  memory.admit_list(listing, allowance)  // before the first line
  fits_at_once = make_room(totals.listing_plan(listing), allowance)
  at_once = if fits_at_once { some(totals.class_totals(listing)) } else { none }

  var sum = big.Nat.zero()
  for remainder in 0..listing.modulus {
    total = if at_once is some(all) {
      all[remainder]
    } else {
      total_within(listing.of_class(remainder), allowance)
    }

    Console.print("{remainder} {total}")
    sum = sum.add(total)
  }

  if sum != total_within(listing.whole(), allowance) {
    panic("the classes don't add up to the whole")
  }

  Console.print("all {sum}")
}

fn run(options: Options) {
  // No table is made for a request that wasn't found to fit.
  claim before totals.prime_total(started, _) { memory.admit(request: started) returned _ }
  claim before totals.class_totals(started) { memory.admit_list(listing: started) returned _ }

  limit: Limit = number_between("LIMIT", options.limit, 0, width.max_limit)
  whole = Request { limit, power: options.power, class: request.unrestricted }
  allowance = settings.SizeBase.binary.parse_size(options.memory)
    else fail Invalid { message: "--memory has to be a size, such as 512M or 8G" }

  modulus_text = options.modulus else {
    if options.remainder is not none { fail Invalid { message: "--remainder needs --modulus" } }
    Console.print("{total_within(whole, allowance)}")
    return
  }

  modulus: Modulus = number_between("--modulus", modulus_text, 1, width.max_limit)
  if options.remainder is some(text) {
    class = Class { remainder: number_between("--remainder", text, 0, modulus - 1), modulus }
    Console.print("{total_within(Request { ..whole, class }, allowance)}")
  } else {
    print_every_class(Listing { limit, power: options.power, modulus }, allowance)
  }
}

fn main() -> u8 {
  options = cli.read<Options>(name) catch e { return cli.report(e) }
  run(options) catch e {
    return match e {
      Invalid(invalid) => cli.report(cli.invalid(name, system.unquoted_line(invalid.message)))
      memory.Refusal(refusal) =>
        io.report(1, "prime-totals: {system.unquoted_line(refusal.message())}")
    }
  }

  0
}
