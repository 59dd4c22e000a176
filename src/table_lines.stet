// The numbers on a table's lines: runs the full sieve at the right width, and adds the primes that
// sieving leaves out.
import big
import ./full_sieve { FullSieve }
import ./request { Request, Table }
import ./totals
import ./width { Limit }

pub type Lines { pub readonly asked: Table, shown: List<ShownClass>, sieved: Sieved? }
  claim @shown.size == if @asked.remainder is none { @asked.modulus } else { 1 }

// What's worked out once for a class, and not again for each line.
type ShownClass {
  unsieved: Int,  // the one number that may be a prime of the class, but isn't sieved
  unsieved_total: big.Nat,
  odd_remainder: u64?,  // none if there's nothing to sieve
}

type Sieved =
  | bits64(FullSieve<1, 1>)
  | bits128(FullSieve<2, 1>)
  | bits192(FullSieve<3, 2>)
  | bits256(FullSieve<4, 2>)
  | bits384(FullSieve<6, 3>)
  | bits448(FullSieve<7, 4>)
  | bits512(FullSieve<8, 4>)
  | bits768(FullSieve<12, 6>)
  | bits1024(FullSieve<16, 8>)
  | bits1088(FullSieve<17, 8>)

pub fn work_out(asked: Table) -> Lines {
  claim result.asked == asked

  shown = if asked.remainder is none {
    List.filled_by(asked.modulus, remainder => show(asked.listing().of_class(remainder)))
  } else {
    List.filled(1, show(asked.last_request()))
  }

  Lines { asked, shown, sieved: if needs_sieve(asked) { some(sieve(asked)) } else { none } }
}

// The size of the tables that `work_out` would make.
pub fn bytes_needed(asked: Table) -> Int {
  if not needs_sieve(asked) { return 0 }
  full_sieve.bytes_needed(asked.limit, asked.power, even_modulus(asked))
}

fn needs_sieve(asked: Table) -> Bool { totals.needs_sieve(asked.last_request()) }

fn even_modulus(asked: Table) -> u64 { asked.listing().of_class(0).class.even_modulus() }

fn show(request: Request) -> ShownClass {
  is_sieved = totals.needs_sieve(request)
  unsieved = if is_sieved { 2 } else { request.class.common_factor() }
  ShownClass {
    unsieved,
    unsieved_total: totals.contribution(request, unsieved),
    odd_remainder: if is_sieved { some(request.class.odd_remainder()) } else { none },
  }
}

// One total for one class. Otherwise there's one for each, and they add up to the last number.
pub spec fn is_full_line(numbers: [big.Nat], asked: Table) -> Bool {
  if asked.remainder is not none { return numbers.size == 1 }
  numbers.size == asked.modulus + 1
    and numbers[asked.modulus].value() == numbers[..asked.modulus].sum(number => number.value())
}

// The numbers that follow a quotient on its line: one class's total, or each class's and their sum.
pub fn Lines.totals_at(self, quotient: Limit) -> List<big.Nat> {
  claim is_full_line(result, @asked)

  var line = @shown.map(class => @class_total(class, quotient))
  if @asked.remainder is none { line.push(add_up(line)) }
  line
}

fn add_up(numbers: [big.Nat]) -> big.Nat {
  claim result.value() == numbers.sum(number => number.value())

  var sum = big.Nat.zero()
  for number in numbers { sum = sum.add(number) }
  sum
}

fn Lines.class_total(self, class: ShownClass, quotient: Limit) -> big.Nat {
  odd_total = if class.odd_remainder is some(remainder) {
    sieved = @sieved else panic("a table with a class to sieve was sieved")
    sieved.odd_prime_total(quotient, remainder)
  } else {
    big.Nat.zero()
  }

  if class.unsieved <= quotient { odd_total.add(class.unsieved_total) } else { odd_total }
}

fn sieve(asked: Table) -> Sieved {
  (limit, power, modulus) = (asked.limit, asked.power, even_modulus(asked))
  match width.choose(limit, power, full_sieve.most_repeats) {
    :bits64 => :bits64(full_sieve.run<1, 1>(limit, power, modulus))
    :bits128 => :bits128(full_sieve.run<2, 1>(limit, power, modulus))
    :bits192 => :bits192(full_sieve.run<3, 2>(limit, power, modulus))
    :bits256 => :bits256(full_sieve.run<4, 2>(limit, power, modulus))
    :bits384 => :bits384(full_sieve.run<6, 3>(limit, power, modulus))
    :bits448 => :bits448(full_sieve.run<7, 4>(limit, power, modulus))
    :bits512 => :bits512(full_sieve.run<8, 4>(limit, power, modulus))
    :bits768 => :bits768(full_sieve.run<12, 6>(limit, power, modulus))
    :bits1024 => :bits1024(full_sieve.run<16, 8>(limit, power, modulus))
    :bits1088 => :bits1088(full_sieve.run<17, 8>(limit, power, modulus))
  }
}

fn Sieved.odd_prime_total(self, quotient: Limit, remainder: u64) -> big.Nat {
  match self {
    :bits64(sieved) => sieved.odd_prime_total(quotient, remainder)
    :bits128(sieved) => sieved.odd_prime_total(quotient, remainder)
    :bits192(sieved) => sieved.odd_prime_total(quotient, remainder)
    :bits256(sieved) => sieved.odd_prime_total(quotient, remainder)
    :bits384(sieved) => sieved.odd_prime_total(quotient, remainder)
    :bits448(sieved) => sieved.odd_prime_total(quotient, remainder)
    :bits512(sieved) => sieved.odd_prime_total(quotient, remainder)
    :bits768(sieved) => sieved.odd_prime_total(quotient, remainder)
    :bits1024(sieved) => sieved.odd_prime_total(quotient, remainder)
    :bits1088(sieved) => sieved.odd_prime_total(quotient, remainder)
  }
}
