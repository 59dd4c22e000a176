// The numbers that none of the first few primes divides. They repeat with every turn of the wheel,
// so a table needs an entry only for each of them. Its index is the number's place, where 1 has
// place 0.
import ../reciprocal { Divider }

// A turn is the product of the primes below `next_prime`, and has `turn_places` of the numbers. Up
// to any limit, a square divides about `repeated_per_mille` of them or fewer.
pub table WheelSize | turn: Size | turn_places: Size | next_prime: Size | repeated_per_mille: Size {
  primes_to_11      | 2310       | 480               | 13               | 23
  primes_to_7       | 210        | 48                | 11               | 31
  primes_to_5       | 30         | 8                 | 7                | 52
  primes_to_3       | 6          | 2                 | 5                | 92
  primes_to_2       | 2          | 1                 | 3                | 203
}

pub fn WheelSize.primes(self) -> List<Int> { [2, 3, 5, 7, 11].filter(prime => prime < @next_prime) }

// The values above `base`, which is a multiple of the turn, and up to `top`.
pub data Segment { base: Size, top: Size }

pub fn Segment.has(self, value: Int) -> Bool { @base < value <= @top }

// The index of a value in `Wheel.places`.
pub inline fn Segment.half_of(self, value: Int) -> Int { (value - @base - 1) >> 1 }

pub type Wheel {
  pub readonly size: WheelSize,
  by_turn: Divider,
  by_turn_places: Divider,
  // The numbers of the first few turns. Adding any multiple of a turn gives those that follow it.
  pub readonly numbers: List<u32>,
  // For x in those turns, at (x - 1) / 2: the place of the last number up to x.
  pub readonly places: List<u16>,
}

pub fn bytes_needed(size: WheelSize, turns: Size) -> Int {
  turns * (4 * size.turn_places + size.turn)
}

pub fn Wheel.new(size: WheelSize, turns: Size) -> Wheel {
  require turns >= 1, turns * size.turn_places <= 1 << 16

  var numbers = List<u32>(), places = List<u16>()
  numbers.reserve_exact(turns * size.turn_places)
  places.reserve_exact(turns * size.turn / 2)
  primes = size.primes()
  for odd in 1..size.turn by 2 {
    if primes.all(prime => odd % prime != 0) { numbers.push(u32(odd)) }
    places.push(u16(numbers.size - 1))
  }

  for at in 0..(turns - 1) * size.turn_places { numbers.push(numbers[at] + u32(size.turn)) }
  for at in 0..(turns - 1) * size.turn / 2 { places.push(places[at] + u16(size.turn_places)) }

  // A Divider can't divide by 1, so this one is for twice the places.
  by_turn_places = Divider(u64(2 * size.turn_places))
  Wheel { size, by_turn: Divider(u64(size.turn)), by_turn_places, numbers, places }
}

// How many of the numbers are at most `value`, which is also the place of the next one.
pub inline fn Wheel.count_up_to(self, value: Size) -> Size {
  turns = Int(@by_turn.divide(u64(value)))
  rest = value - turns * Int(@by_turn.divisor)
  turns * @size.turn_places + (if rest == 0 { 0 } else { Int(@places[(rest - 1) >> 1]) + 1 })
}

// Returns a multiple of the turn, and the index in `numbers` of what to add to it.
pub inline fn Wheel.locate(self, place: Size) -> (u32, Size) {
  turns = Int(@by_turn_places.divide(u64(2 * place)))
  (u32(turns * Int(@by_turn.divisor)), place - turns * @size.turn_places)
}
