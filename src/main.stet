// prime-totals LIMIT [--power K] [--remainder R --modulus M] [--memory SIZE]
import cli
import io
import settings
import system
import ./memory
import ./notation
import ./request { Class, Modulus, Request }
import ./totals
import ./width { Limit, Power }

const name = "prime-totals"

// Counts the primes up to and including LIMIT, or adds up their powers.
// Write a large number as 1000000, 1_000_000, 1e6 or 10^6.
data Options {
  limit: Text,
  power: Power = 0,     // add up the primes' Kth powers, so 0 counts them
  modulus: Text?,       // the modulus of the class
  remainder: Text?,     // only take the primes that leave R when divided by M
  memory: Text = "1G",  // the most memory to use, such as 512M or 8G
}

Options is cli.Cli {
  limit as "LIMIT",
  power as "-p --power K",
  modulus as "-m --modulus M",
  remainder as "-r --remainder R"
}

type Invalid { message: Text }

fn number_between(label: Str, text: Str, low: Int, high: Int) -> Int {
  claim if succeeds { low <= result <= high }

  if notation.parse(text) is some(number) and low <= number <= high { return number }
  fail Invalid { message: "{label} has to be a whole number from {low} to {high.with_commas()}" }
}

fn read_class(options: Options) -> Class {
  if options.modulus is none and options.remainder is none { return request.unrestricted }
  modulus_text = options.modulus else fail Invalid { message: "--remainder needs --modulus" }
  remainder_text = options.remainder else fail Invalid { message: "--modulus needs --remainder" }
  modulus: Modulus = number_between("--modulus", modulus_text, 1, width.max_limit)
  Class { remainder: number_between("--remainder", remainder_text, 0, modulus - 1), modulus }
}

fn run(options: Options) {
  // No table is made for a request that wasn't found to fit.
  claim before totals.prime_total(started) { memory.admit(request: started) returned _ }

  limit: Limit = number_between("LIMIT", options.limit, 0, width.max_limit)
  asked = Request { limit, power: options.power, class: read_class(options) }
  allowance = settings.SizeBase.binary.parse_size(options.memory)
    else fail Invalid { message: "--memory has to be a size, such as 512M or 8G" }
  memory.admit(asked, allowance)
  Console.print("{totals.prime_total(asked)}")
}

fn main() -> u8 {
  options = cli.read<Options>(name) catch e { return cli.report(e) }
  run(options) catch e {
    return match e {
      Invalid(invalid) => cli.report(cli.invalid(name, system.unquoted_line(invalid.message)))
      memory.Refusal(refusal) =>
        io.report(1, "prime-totals: {system.unquoted_line(refusal.message())}")
    }
  }

  0
}
