// These tests run the real main on a simulated machine.
import server/scenarios { CommandResult, run_command }

fn with_tool(scene: fn()) { scenarios.run(main, autostart: false, scene) }

fn expect_output(arguments: Str, stdout: Text) {
  expect run_command(arguments) == CommandResult { stdout }
}

fn expect_invalid(arguments: Str, message: Str) {
  ran = run_command(arguments)
  expect ran.exit_code == 2 and ran.stdout == ""
  expect ran.stderr.contains(message)
}

fn advice_line(mebibytes: Int) -> Text {
  "prime-totals: to work out every class at once, which is usually much quicker, "
    + "use --memory {mebibytes}M\n"
}

fn expect_refusal(arguments: Str, allowed: Int, needed: Int, advice: Str) {
  refusal = "prime-totals: this needs {needed} MiB of memory, but the allowance is {allowed} MiB. "
    + "To run it, add --memory {needed}M\n"
  expect run_command("{arguments} --memory {allowed}M")
    == CommandResult { exit_code: 1, stderr: refusal + advice }
}

test "it counts, sums and picks a class" with scenarios {
  with_tool(() => {
    expect_output("0", "0\n")
    expect_output("97", "25\n")
    expect_output("2e6 --power 1", "142913828922\n")
    expect_output("10 -p 16", "33385561572483\n")
    expect_output("10^2 --remainder 1 --modulus 4", "11\n")
    expect_output("100 -r 2 -m 4 -p 3", "8\n")
    expect_output("100 -r 97 -m 1e18 -p 1", "97\n")
  })
}

test "a mistake in the command line exits with 2" with scenarios {
  with_tool(() => {
    expect_invalid("", "LIMIT")
    expect_invalid("-1", "LIMIT has to be a whole number from 0 to 1,000,000,000,000,000,000")
    expect_invalid("1000000000000000001", "LIMIT has to be")
    expect_invalid("100 -p 17", "--power")
    expect_invalid("100 -r 1", "--remainder needs --modulus")
    expect_invalid("100 -r 0 -m 0", "--modulus has to be a whole number from 1 to")
    expect_invalid("100 -r 4 -m 4", "--remainder has to be a whole number from 0 to 3")
  })
}

test "a request that won't fit is refused with an amount that's enough" with scenarios {
  with_tool(() => {
    refusal = "prime-totals: this needs 17 MiB of memory, but the allowance is 16 MiB. "
      + "To run it, add --memory 17M\n"
    expect run_command("1e6 --memory 16M") == CommandResult { exit_code: 1, stderr: refusal }
    expect_output("1e6 --memory 17M", "78498\n")
    expect run_command("1e6 --memory 100").stderr.contains("the allowance is 100 bytes")
    expect run_command("1e18 -r 1 -m 1e9").stderr.contains("the allowance is 1024 MiB")
    expect_invalid("1e6 --memory lots", "--memory has to be a size")
  })
}

test "a modulus alone lists every class, and their sum" with scenarios {
  with_tool(() => {
    expect_output("100 -m 4", "0 0\n1 11\n2 1\n3 13\nall 25\n")
    expect_output("10 -m 3 -p 2", "0 9\n1 49\n2 29\nall 87\n")
    expect_output("10 -m 1", "0 4\nall 4\n")
    expect_output("1e6 -m 6", "0 0\n1 39231\n2 1\n3 1\n4 0\n5 39265\nall 78498\n")
    expect_output(
      "1e6 -m 6 -p 1",
      "0 0\n1 18788600805\n2 2\n3 3\n4 0\n5 18761801213\nall 37550402023\n",
    )
  })
}

test "a list is refused before its first line, with what its largest part needs" with scenarios {
  with_tool(() => {
    // The unrestricted total needs the most with the smallest modulus, and a class with a large
    // one.
    for (list, largest) in [("1e16 -m 2", "1e16"), ("1e16 -m 1e9", "1e16 -m 1e9 -r 1")] {
      refused = run_command("{list} --memory 20M")
      expect refused.exit_code == 1 and refused.stdout == ""
      expect refused == run_command("{largest} --memory 20M")
    }
  })
}

test "a list that doesn't fit all at once goes a class at a time, with the same lines"
    with scenarios {
  with_tool(() => {
    at_once = run_command("1e8 -m 61")
    expect at_once.stdout.ends_with("all 5761455\n")
    expect run_command("1e8 -m 61 --memory 17M")
      == CommandResult { ..at_once, stderr: advice_line(21) }
    expect run_command("1e8 -m 61 --memory 16M").stderr.contains("this needs 17 MiB")
  })
}

test "a refused list is also told the quick allowance, if that's higher" with scenarios {
  with_tool(() => {
    expect_refusal("1e12 -m 1009", 1, 36, advice_line(207))
    expect_refusal("1e12 -m 1009", 35, 36, advice_line(207))
    expect_refusal("1e12 -p 1 -m 2310", 29, 30, advice_line(57))
    expect_refusal("1e12 -m 101", 1, 27, "")
  })
}

test "there's no advice for a single total, or for a list that can't go all at once"
    with scenarios {
  with_tool(() => {
    expect_refusal("1e12 -m 1009 -r 1", 1, 36, "")
    expect_refusal("1e12 -m 1499", 1, 36, "")
    expect_refusal("1e16 -m 1e9", 1024, 2420, "")
    expect_output("1e8 -m 61 -r 1 --memory 17M", "95793\n")
    expect_output("1 -m 2 --memory 17M", "0 0\n1 0\nall 0\n")
  })
}

// How many primes up to 10^8 leave each remainder modulo 61.
const counts_modulo_61 = [
  1, 95793, 96026, 96094, 95960, 96070, 96040, 96157, 96021, 95890, 95944, 95989, 96047,
  96065, 96108, 96073, 95986, 96144, 96211, 96109, 96008, 96035, 96047, 96170, 95945, 96105,
  96111, 96121, 96025, 96016, 95895, 96113, 96011, 95884, 95880, 95978, 96092, 96216, 96053,
  96022, 96135, 96041, 96059, 95950, 95978, 95944, 95944, 96107, 95993, 96017, 95982, 95927,
  95978, 96041, 95860, 95855, 95937, 95979, 96151, 96000, 96122,
]

test "an admitted list is advised just when it lacks the memory to go all at once" with scenarios {
  var stdout = ""
  for remainder, count in counts_modulo_61 { stdout.add("{remainder} {count}\n") }
  stdout.add("all 5761455\n")

  with_tool(() => {
    expect run_command("1e8 -m 61 --memory 20M")
      == CommandResult { stdout, stderr: advice_line(21) }
    expect_output("1e8 -m 61 --memory 21M", stdout)
  })
}

// Holds lines until they're flushed, as the runtime does for a file or a pipe. It sees each sweep
// or sieve start, since that limits the cores first.
shared type Pipe { held: Text = "", writes: List<Text> = [], held_at_starts: List<Text> = [] }

Pipe is Console {
  fn print(edit self, line: Str) { @held.add("{line}\n") }
  fn line(edit self, _line: LogLine) { panic("a list only prints") }
}

Pipe is Stdout {
  fn flush(edit self) -> Stdout.flush {
    @writes.push(replace(edit @held, ""))
    :done
  }

  fn write(edit self, _data: [u8]) { panic("a list only prints") }

  fn write_unbuffered(edit self, _data: [u8], _more_ms: Int) -> Stdout.write_unbuffered {
    panic("a list only prints")
  }
}

Pipe is Threads {
  fn at_most(edit self, _count: Int) { @held_at_starts.push(@held) }
  fn use_huge_pages(edit self) {}
}

const slow_list = RangeListing {
  first: 0,
  upper: Listing { limit: 1_000_000_000, power: 0, modulus: 4 },
}

const slow_lines: List<Text> = ["0 0\n", "1 25423491\n", "2 1\n", "3 25424042\n"]

// The first is too little for that list to go all at once.
const tight_allowance = 17 << 20
const ample_allowance = 1 << 30

test "a slow list writes each line before it starts on another total"
    with Stdout, Console, Threads = Pipe {} {
  print_every_class(slow_list, tight_allowance)
  expect Stdout.writes == slow_lines and Stdout.held == "all 50847534\n"
  expect Stdout.held_at_starts.size == 5 and Stdout.held_at_starts.all(held => held == "")
}

test "lines that are worked out at once are written together, before the unrestricted total"
    with Stdout, Console, Threads = Pipe {} {
  print_every_class(slow_list, ample_allowance)
  expect Stdout.writes == [slow_lines.join("")] and Stdout.held == "all 50847534\n"
  expect Stdout.held_at_starts == ["", ""]
}

test "quick lines are written in batches" with Stdout, Console, Threads = Pipe {} {
  upper = Listing { limit: 100, power: 0, modulus: 10_010 }
  print_every_class(RangeListing { first: 0, upper }, ample_allowance)
  expect Stdout.writes.map(write => write.count("\n")) == [2978, 2978, 2978]
}

test "a list ends at the first write that fails, with no `all` line"
    with Stdout, Console, Threads = Pipe {} {
  (allowance, lines) = each((tight_allowance, 1), (ample_allowance, 4))
  Stdout.flush.answer_next(:failed(each(:full, :closed, :other)))
  print_every_class(slow_list, allowance)
  expect Stdout.held == slow_lines[..lines].join("") and Stdout.writes.is_empty()
  expect Stdout.held_at_starts.size == 1
}

test "a reader that's only slow gets the whole list" with Stdout, Console, Threads = Pipe {} {
  Stdout.flush.answer_next(:failed(:busy))
  print_every_class(slow_list, tight_allowance)
  expect Stdout.writes.join("") + Stdout.held == slow_lines.join("") + "all 50847534\n"
}

test "a table has a line for each quotient" with scenarios {
  with_tool(() => {
    expect_output("0 --quotients", "")
    expect_output("0 --quotients -m 4", "")
    expect_output("1 --quotients", "1 0\n")
    expect_output("10 --quotients", "1 0\n2 1\n3 2\n5 3\n10 4\n")
    expect_output(
      "100 --quotients",
      "1 0\n2 1\n3 2\n4 2\n5 3\n6 3\n7 4\n8 4\n9 4\n10 4\n11 5\n12 5\n14 6\n16 6\n20 8\n25 9\n"
        + "33 11\n50 15\n100 25\n",
    )
  })
}

test "a table of one class has that class on every line" with scenarios {
  with_tool(() => {
    expect_output(
      "110 --quotients -p 1 -m 7 -r 2",
      "1 0\n2 2\n3 2\n4 2\n5 2\n6 2\n7 2\n8 2\n9 2\n10 2\n11 2\n12 2\n13 2\n15 2\n18 2\n22 2\n"
        + "27 25\n36 25\n55 62\n110 248\n",
    )
    expect_output(
      "40 --quotients -p 2 -m 1000 -r 5",
      "1 0\n2 0\n3 0\n4 0\n5 25\n6 25\n8 25\n10 25\n13 25\n20 25\n40 25\n",
    )
  })
}

test "with a modulus alone, a table's lines have every class and their sum" with scenarios {
  sums_modulo_6 = """
    1 0 0 0 0 0 0 0
    2 0 0 2 0 0 0 2
    3 0 0 2 3 0 0 5
    4 0 0 2 3 0 0 5
    5 0 0 2 3 0 5 10
    6 0 0 2 3 0 5 10
    7 0 7 2 3 0 5 17
    8 0 7 2 3 0 5 17
    10 0 7 2 3 0 5 17
    13 0 20 2 3 0 16 41
    17 0 20 2 3 0 33 58
    26 0 39 2 3 0 56 100
    53 0 150 2 3 0 226 381

    """

  with_tool(() => {
    expect_output("53 --quotients -p 1 -m 6", sums_modulo_6)
    expect_output("3 --quotients -m 1", "1 0 0\n3 2 2\n")
    expect run_command("10 --quotients -m 4").stdout.ends_with("\n10 0 1 1 2 4\n")
  })
}

test "a table of the highest powers is printed in full" with scenarios {
  var stdout = "", primes = List<Int>(), total = big.Nat.zero()
  for number in 1..=10201 {
    if number >= 2 and primes.all(prime => number % prime != 0) {
      primes.push(number)
      total = total.add(big.Nat.from_u64(u64(number)).pow(16))
    }

    if 10201 / (10201 / number) == number { stdout.add("{number} {total}\n") }
  }

  expect stdout.starts_with("1 0\n2 65536\n3 43112257\n4 43112257\n5 152631002882\n")
  expect stdout.contains("\n101 202849634977952647261395997685785\n")
  expect "{total}" == "917106101144673915223172205583056242869001181558337634433059147811"
  with_tool(() => expect_output("10201 --quotients -p 16", stdout))
}

test "a table's modulus is at most 1,000" with scenarios {
  with_tool(() => {
    range = "--modulus has to be a whole number from 1 to 1,000 "
    expect_invalid("50 --quotients -m 1001 -r 1", range)
    expect_invalid("50 --quotients -m 1001", range)
    expect_invalid("0 --quotients -m 1e18", range)
    expect_invalid("50 --quotients -m 0", range)
    expect_invalid("50 --quotients -r 1", "--remainder needs --modulus")
    expect_invalid("50 --quotients -m 4 -r 4", "--remainder has to be a whole number from 0 to 3")
  })
}

test "a table that won't fit is refused with an amount that's enough, and is never advised"
    with scenarios {
  with_tool(() => {
    expect_refusal("1e12 --quotients -p 1 -m 10", 1, 88, "")
    expect_refusal("0 --quotients", 15, 16, "")

    // As a list, this one is advised at both of these allowances.
    expect_refusal("1e8 --quotients -m 61", 16, 21, "")
    expect_refusal("1e8 --quotients -m 61", 20, 21, "")
    ran = run_command("1e8 --quotients -m 61 --memory 21M")
    expect ran.exit_code == 0 and ran.stderr == ""
    expect ran.stdout.ends_with(
      "\n100000000 {counts_modulo_61.map(n => "{n}").join(" ")} 5761455\n"
    )
  })
}

const narrow_table = Table { limit: 10_000_000, power: 0, modulus: 1, remainder: 0 }
const wide_table = Table { limit: 25, power: 0, modulus: 1000, remainder: none }

test "a table is written in batches, of fewer lines if they're long"
    with Stdout, Console, Threads = Pipe {} {
  (asked, lines) = each((narrow_table, 2048), (wide_table, 3))
  print_table(asked, ample_allowance)
  expect Stdout.writes.map(write => write.count("\n")) == [lines, lines, lines]
}

test "a table ends at the first write that fails" with Stdout, Console, Threads = Pipe {} {
  Stdout.flush.answer_next(:failed(each(:full, :closed, :other)))
  print_table(narrow_table, ample_allowance)
  expect Stdout.held.count("\n") == 2048 and Stdout.writes.is_empty()
}

test "a reader that's only slow gets the whole table" with Stdout, Console, Threads = Pipe {} {
  Stdout.flush.answer_next(:failed(:busy))
  print_table(narrow_table, ample_allowance)
  printed = Stdout.writes.join("") + Stdout.held
  expect printed.count("\n") == 6323 and printed.ends_with("\n10000000 664579\n")
}

type SmallNumber = Int where 0 <= it <= 20_000
type SmallModulus = Int where 1 <= it <= 40

// The plain version tries each number in the range, and subtracts nothing.
fn plain_total(first: Int, last: Int, power: Power, remainder: Int, modulus: Int) -> big.Nat {
  var total = big.Nat.zero()
  for number in first..=last {
    if number % modulus == remainder and is_prime(number) {
      total = total.add(big.Nat.from_u64(u64(number)).pow(power))
    }
  }

  total
}

fn is_prime(number: Int) -> Bool {
  for factor in 2..=number.isqrt() {
    if number % factor == 0 { return false }
  }

  number >= 2
}

fn total_from(first: Int, limit: Int, power: Power, remainder: Int, modulus: Int) -> big.Nat {
  upper = Listing { limit, power, modulus }.of_class(remainder)
  range_total(Range { first, upper }, ample_allowance)
}

test "every small range has the primes at both its ends, and no others" with Threads = Pipe {} {
  (remainder, modulus) = each((0, 1), (2, 3), (2, 4), (3, 4), (5, 10))
  for last in 0..=50 {
    for first in 0..=last {
      expect total_from(first, last, 1, remainder, modulus)
        == plain_total(first, last, 1, remainder, modulus)
    }
  }
}

test "a range matches its primes, and two that meet add up to the one that spans them" (
  ends: [SmallNumber; 3],
  power: Power,
  modulus: SmallModulus,
  pick: u8,
) with Threads = Pipe {} {
  sorted = ends.sorted()
  (first, middle, last) = (sorted[0], sorted[1], sorted[2] + 1)
  remainder = pick % modulus
  spanning = total_from(first, last, power, remainder, modulus)
  expect spanning == plain_total(first, last, power, remainder, modulus)
  expect total_from(first, middle, power, remainder, modulus)
      .add(total_from(middle + 1, last, power, remainder, modulus))
    == spanning
}

test "a range's list matches its primes" (
  ends: [SmallNumber; 2],
  power: Power,
  modulus: SmallModulus,
) with Stdout, Console, Threads = Pipe {} {
  (first, limit) = (min(ends[0], ends[1]), max(ends[0], ends[1]))
  var expected = ""
  for remainder in 0..modulus {
    expected.add("{remainder} {plain_total(first, limit, power, remainder, modulus)}\n")
  }

  expected.add("all {plain_total(first, limit, power, 0, 1)}\n")
  print_every_class(
    RangeListing { first, upper: Listing { limit, power, modulus } },
    ample_allowance,
  )
  expect Stdout.writes.join("") + Stdout.held == expected
}

// Up to 10^8, there are 2,880,504 primes that are 1 modulo 4, and 2,880,950 that are 3.
const slow_range = RangeListing { ..slow_list, first: 100_000_000 }
const slow_range_lines: List<Text> = ["0 0\n", "1 22542987\n", "2 0\n", "3 22543092\n"]

test "a range's lines are written one by one, until there's room to sweep both its ends"
    with Stdout, Console, Threads = Pipe {} {
  quick = memory.quick_list_bytes(slow_range)
  in_one: List<Text> = [slow_range_lines.join("")]
  (allowance, starts, writes) = each(
    (memory.list_bytes_needed(slow_range), 10, slow_range_lines),
    (quick - 1, 7, slow_range_lines),
    (quick, 4, in_one),
  )

  print_every_class(slow_range, allowance)
  expect Stdout.writes == writes and Stdout.held == "all 45086079\n"
  expect Stdout.held_at_starts == List.filled(starts, "")
}

test "--from only takes the primes from there up, with both ends" with scenarios {
  with_tool(() => {
    expect_output("100 --from 11", "21\n")
    expect_output("100 --from 12", "20\n")
    expect_output("97 --from 97", "1\n")
    expect_output("97 --from 97 -p 2", "9409\n")
    expect_output("96 --from 90", "0\n")
    expect_output("0 --from 0", "0\n")
    expect_output("2 --from 2", "1\n")
    expect_output("100 --from 3", "24\n")
    expect_output("1e18 --from 1e18 -r 2 -m 4", "0\n")
    for first in ["1000", "1_000", "1e3", "10^3"] { expect_output("1e4 --from {first}", "1061\n") }
    expect_output(
      "30 --from 5 -p 1 -m 10",
      "0 0\n1 11\n2 0\n3 36\n4 0\n5 5\n6 0\n7 24\n8 0\n9 48\nall 124\n",
    )
    expect_output("100 --from 0 -m 4", "0 0\n1 11\n2 1\n3 13\nall 25\n")
  })
}

test "a range from 0, 1 or 2 is answered, refused and advised as if there were none"
    with scenarios {
  first = each(0, 1, 2)
  with_tool(() => {
    for arguments in [
      "100 -p 1",
      "1e6 --memory 16M",
      "1e12 -m 1009 --memory 1M",
      "1e8 -m 61 --memory 20M",
    ] {
      expect run_command("{arguments} --from {first}") == run_command(arguments)
    }
  })
}

test "--from has to be from 0 to the limit, and can't go with --quotients" with scenarios {
  with_tool(() => {
    for first in ["101", "-1", "1e3", "1e19", "1.5", "ten"] {
      expect_invalid("100 --from {first}", "--from has to be a whole number from 0 to 100 ")
    }

    expect_invalid("0 --from 1", "--from has to be a whole number from 0 to 0 ")
    for first in ["0", "10", "101", "ten"] {
      expect_invalid("100 --from {first} --quotients", "--from can't be used with --quotients")
    }
  })
}

test "a range is refused and advised with room for both its ends" with scenarios {
  with_tool(() => {
    expect_refusal("1e12 -r 1 -m 1009 --from 9e11", 53, 54, "")
    expect_refusal("1e12 -m 1009 --from 9e11", 53, 54, advice_line(335))

    // By itself, a list up to 10^11 has too many classes to go all at once, and so has one up
    // to 999.
    expect_refusal("1e12 -m 1009 --from 1e11", 1, 42, advice_line(335))
    expect_refusal("1e12 -m 1009 --from 1000", 1, 36, advice_line(207))

    at_once = run_command("1e8 -m 61 --from 9e7 --memory 25M")
    expect at_once.stderr == "" and at_once.stdout.ends_with("\nall 544501\n")
    expect run_command("1e8 -m 61 --from 9e7 --memory 24M")
      == CommandResult { ..at_once, stderr: advice_line(25) }
  })
}
