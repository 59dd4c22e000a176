import ./wheel { WheelSize }

const largest = 14_000

fn prime_factors(number: Int) -> List<Int> {
  var found = List<Int>(), rest = number
  for factor in 2..=number.isqrt() {
    while rest % factor == 0 {
      found.push(factor)
      rest /= factor
    }
  }

  if rest > 1 { found.push(rest) }
  found
}

fn kind_of(found: [Int]) -> Kind {
  if Set.of(found).size < found.size {
    :repeated
  } else if found.size % 2 == 0 {
    :even
  } else {
    :odd
  }
}

fn made(size: WheelSize, modulus: u64, kept: Size) -> Factors {
  Factors(Wheel(size, batch_room / size.turn_places + 2), modulus, kept, largest)
}

test "a selection has the numbers of its kind that are prime or have no removed factor" {
  size = each(WheelSize.all)
  modulus: u64 = each(2, 2 * 3 * 17)
  factors = made(size, modulus, largest)
  removed = each(0, 2, 5000)
  bound = factors.primes.get(removed)?.divisor else largest
  left = List
    .filled_by(largest - 4, i => i + 5)
    .filter(n => n.gcd(size.turn * Int(modulus)) == 1)
    .map(n => (u32(n), prime_factors(n)))
    .filter(((_, found)) => found.size == 1 or found[0] >= bound)

  var batch = [u32(0); batch_room]
  for kind in Kind.all {
    var listed = List<u32>()
    factors.each_batch(survivors_of(kind, removed), 4, largest, edit batch, b => listed.extend(b))
    expect listed == left.filter(((_, found)) => kind_of(found) == kind).map(pair => pair.0)
  }

  var listed = List<u32>()
  factors.each_batch(all_survivors(removed), 4, largest, edit batch, b => listed.extend(b))
  expect listed == left.map(pair => pair.0)
}

test "the codes beyond those that are kept come out the same" {
  size = each(WheelSize.all)
  few = made(size, 34, largest / size.next_prime)
  all = made(size, 34, largest)
  turns = each(0, 1, largest / size.turn - 1)
  var sifted = Sifted(size.turn_places)
  sifted.fill(few, Segment { base: turns * size.turn, top: (turns + 1) * size.turn })
  expect sifted.codes[..size.turn_places] == all.codes.chunk(turns, size.turn_places)
}
