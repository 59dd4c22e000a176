// In most stages the only odd survivors are the primes, and most lookups are theirs. So all that a
// lookup needs of each prime is worked out once.
import ../width { Limit, Power }
import ./classes { Classes, Column, column_of_one }
import ./factors { Factors, batch_room }
import ./pieces { PieceBits, Powers, Weights }

pub type PrimeList {
  pub readonly quotients: List<F64>,   // of the limit
  pub readonly columns: List<Column>,  // empty if there's only one
  powers: Powers,
  power: Power,
  bits: PieceBits,
  // For each 64 numbers, a bit for each odd one that's in the list, below how many come before
  // them.
  index: List<u64>,
}

// Lists the primes above `low` and up to `high`.
pub fn PrimeList.new(
  limit: Limit,
  power: Power,
  bits: PieceBits,
  classes: Classes,
  known: Factors,
  low: Size,
  high: Size,
) -> PrimeList {
  var primes = List<u32>(), batch = [u32(0); batch_room]
  primes.reserve_exact(most_primes(high))
  selection = factors.survivors_of(:odd, known.primes.size)
  known.each_batch(selection, low, high, edit batch, found => primes.extend(found))

  var index = List.filled(high / 64 + 1, u64(0)), before: u64 = 0
  for prime in primes { index[prime >> 6] |= 1 << ((prime >> 1) & 31) }
  for edit entry in index {
    (entry, before) = (entry | (before << 32), before + u64(entry.count_ones()))
  }

  var columns = List.filled(if classes.count() == 1 { 0 } else { primes.size }, column_of_one)
  classes.columns_of(primes[..columns.size], edit columns)
  weighed = if power == 0 { primes[..0] } else { primes[..] }
  quotients = primes.map(prime => F64(limit / prime))
  powers = Powers.of(weighed, pieces.count(u32(high), power, bits), power, bits)
  PrimeList { quotients, columns, powers, power, bits, index }
}

// At least the number of primes up to `value`, by Dusart's bound.
pub fn most_primes(value: Size) -> Size {
  if value < 2 { return 0 }
  log = F64(value).ln()
  (F64(value) / log * (1.0 + 1.2762 / log)).ceil().to_int() else panic("it's a small number")
}

pub fn bytes_needed(high: Size, power: Power, bits: PieceBits) -> Int {
  count = most_primes(high)
  powers = if power == 0 {
    0
  } else {
    pieces.bytes_needed(count, pieces.count(u32(high), power, bits))
  }

  14 * count + powers + 8 * (high / 64 + 1)
}

// How many of the primes are at most `value`, which is also the index of the next one.
pub inline fn PrimeList.count_up_to(self, value: Size) -> Size {
  entry = @index[value >> 6]
  odd_numbers = ((value & 63) + 1) >> 1
  Int(entry >> 32) + (entry & ((1 << odd_numbers) - 1)).count_ones()
}

// The powers of the primes from index `first` on, as far as the value `largest`.
pub inline fn PrimeList.weights(self, first: Size, largest: Size) -> Weights {
  if @power == 0 { return @powers.weights(0, 0) }
  @powers.weights(first, pieces.count(u32(largest), @power, @bits))
}
