// Sorts the numbers up to the limit's square root by their least prime factor, which is the order
// in which the sieve removes them. What's still in play is then always the end of one list, and
// nothing has to be searched for or compacted.

// The places of the numbers whose least prime factor is `prime`.
pub data Layer { prime: u64, start: Size, end: Size }

// Only holds the numbers that share no factor with an even modulus.
pub type Layers {
  // One for each prime up to the square root of the largest number, in order.
  pub readonly layers: List<Layer>,
  // The numbers of each layer, then 1, and then the remaining primes in order.
  pub readonly numbers: List<u32>,
  // The index in `numbers` of each odd number, at half of that number.
  places: List<u32>,
}

const unplaced = u32.max_value()
const left_out = unplaced - 1

pub fn Layers.new(largest: u32, modulus: u64) -> Layers {
  require largest >= 1, modulus > 0, modulus % 2 == 0

  odd_count = (Int(largest) + 1) / 2
  var sorted = Layers { layers: [], numbers: [], places: List.filled(odd_count, unplaced) }
  factors = odd_prime_factors(modulus, largest)
  sorted.numbers.reserve(coprime_count(largest, factors))
  for factor in factors {
    for half in factor / 2..odd_count by factor { sorted.places[half] = left_out }
  }

  for prime in 3..=Int(largest).isqrt() by 2 {
    if sorted.places[prime / 2] != unplaced { continue }
    start = sorted.numbers.size
    sorted.place_multiples(prime)
    sorted.layers.push(Layer { prime: u64(prime), start, end: sorted.numbers.size })
  }

  sorted.place_multiples(1)
  sorted
}

// How many numbers `Layers.new` would hold, found without listing them.
pub fn count(largest: u32, modulus: u64) -> Size {
  coprime_count(largest, odd_prime_factors(modulus, largest))
}

// The bytes that `numbers` and `places` would take.
pub fn bytes_needed(largest: u32, count: Size) -> Int { 4 * count + 4 * ((Int(largest) + 1) / 2) }

// Leaves out those above `largest`.
fn odd_prime_factors(modulus: u64, largest: u32) -> List<Int> {
  var factors = List<Int>(), rest = Int(modulus >> modulus.trailing_zeros())
  for factor in 3..=Int(largest) by 2 {
    if factor * factor > rest { break }
    if rest % factor == 0 { factors.push(factor) }
    while rest % factor == 0 { rest /= factor }
  }

  if 1 < rest <= largest { factors.push(rest) }
  factors
}

// How many odd numbers up to `largest` none of these odd primes divides.
fn coprime_count(largest: Int, primes: [Int]) -> Size {
  claim result <= (largest + 1) / 2

  [prime, ..] = primes else return (largest + 1) / 2
  coprime_count(largest, primes[1..]) - coprime_count(largest / prime, primes[1..])
}

fn Layers.place_multiples(edit self, factor: Int) {
  for half in factor / 2..@places.size by factor {
    if @places[half] == unplaced {
      @places[half] = u32(@numbers.size)
      @numbers.push(u32(2 * half + 1))
    }
  }
}

pub fn Layers.place_of(self, number: u64) -> Size {
  require number % 2 == 1

  @places[Int(number / 2)]
}
