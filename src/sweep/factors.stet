// Says of each number on the wheel what its least prime factor is, which is when the sieve removes
// it, and whether it has an even or an odd number of prime factors, which is its sign.
import masks
import ../reciprocal { Divider }
import ./pieces { batch_size }
import ./wheel { Segment, Wheel }

// A number is `repeated` if a square divides it.
pub type Kind = even | odd | repeated

// A kind times 4096, plus a rank. A composite's rank is 1 more than its least prime's index in
// `Factors.primes`, and a number that shares a factor with the modulus has rank 0.
pub type Code = u16

const kind_shift = 12
const rank_mask: Code = (1 << kind_shift) - 1
const never_removed = rank_mask  // the rank of 1 and of the primes

const prime_code: Code = (1 << kind_shift) + never_removed
const one_code: Code = never_removed
pub const left_out: Code = 0
const first_repeated_code: Code = 2 << kind_shift

pub inline fn rank_of(code: Code) -> Size { code & rank_mask }

// The codes for which `code & mask` is one of the `span` values from `low`.
pub data Selection { mask: u16, low: u16, span: u16 }

pub inline fn Selection.has(self, code: Code) -> Bool { (code & @mask) -% @low < @span }

// The numbers of one kind, apart from 1, that are left once `removed` primes have been dealt with.
pub fn survivors_of(kind: Kind, removed: Size) -> Selection {
  claim every code: Code {
    result.has(code)
      == (code / 4096 == Int(kind)
        and if code % 4096 == never_removed { kind is :odd } else { code % 4096 > removed })
  }

  last = if kind is :odd { never_removed } else { never_removed - 1 }
  low = u16(min(removed + 1, never_removed))
  Selection { mask: u16.max_value(), low: u16(Int(kind) << kind_shift) + low, span: last + 1 - low }
}

pub fn all_survivors(removed: Size) -> Selection {
  claim every code: Code {
    result.has(code) == (code % 4096 == never_removed or code % 4096 > removed)
  }

  low = u16(min(removed + 1, never_removed))
  Selection { mask: rank_mask, low, span: never_removed + 1 - low }
}

// Codes are tested this many at a time, so a list of them ends with as many that mean nothing.
pub const padding = 64

// For each byte, the positions of its set bits, and then zeros.
const set_bits: List<[u32; 8]> = List.filled_by(256, byte => {
  var positions = [u32(0); 8], count = 0
  for bit in 0..8 {
    if (byte >> bit) & 1 == 0 { continue }
    positions[count] = u32(bit)
    count += 1
  }

  positions
})

// Stores base + number for each of the first `count` numbers whose code is selected, and returns
// how many there are. It packs eight at a time by a shuffle, which needs no branches.
pub simd fn select(
  selection: Selection,
  count: Size,
  codes: [Code],
  base: u32,
  numbers: [u32],
  edit selected: [u32],
) -> Size {
  require codes.size >= count + padding, numbers.size >= count + padding
  require selected.size >= count + padding

  var stored: Size = 0
  for at in 0..count by padding {
    group = codes[at..at + padding]
    var mask = masks.bitmask_x64(k => selection.has(group[k]))
    if count - at < padding { mask &= (u64(1) << (count - at)) - 1 }
    if mask == 0 { continue }
    edit room = selected[stored..stored + padding]
    var packed = 0
    for eighth in 0..8 {
      byte = (mask >> (8 * eighth)) & 255
      positions = set_bits[Int(byte)]
      var eight = [u32(0); 8], shuffled = [u32(0); 8]
      for k in 0..8 { eight[k] = numbers[at + 8 * eighth + k] }
      for k in 0..8 { shuffled[k] = eight[positions[k] & 7] }
      for k in 0..8 { room[packed + k] = shuffled[k] }
      packed += byte.count_ones()
    }

    stored += packed
  }

  for edit number in selected[..stored] { number += base }
  stored
}

// The room that `each_batch` needs.
pub const batch_room = batch_size + padding

pub type Factors {
  pub readonly wheel: Wheel,
  // Those beyond the wheel's that don't divide the modulus, up to the largest number's square root.
  pub readonly primes: List<Divider>,
  modulus_primes: List<Divider>,  // those beyond the wheel's that do
  codes: List<Code>,              // by place
}

// Keeps the codes up to `kept`, from which a `Sifted` works out any others up to `largest`.
// The wheel has to have a turn more than a batch does.
pub fn Factors.new(take wheel: Wheel, modulus: u64, kept: Size, largest: Size) -> Factors {
  require kept >= largest / wheel.size.next_prime
  require wheel.numbers.size >= wheel.size.turn_places + batch_room

  size = wheel.size
  var factors = Factors {
    wheel,
    primes: primes_between(size.next_prime, max(largest, size.turn).isqrt(), p => modulus % p != 0),
    modulus_primes: primes_between(size.next_prime, Int(modulus), p => modulus % p == 0),
    codes: [],
  }

  if factors.primes.size >= never_removed - 1 { panic("a code has room for every prime's rank") }
  turns = turns_kept(size, kept)
  var codes = List.filled(turns * size.turn_places + padding, left_out)

  // The first turn depends on itself. Taking it all for primes is right below the first prime's
  // square, and each round is right for that prime times as far.
  codes[..size.turn_places].fill(prime_code)
  for _ in 0..2 {
    guess = copy codes[..size.turn_places]
    factors.fill_from(guess, 0, edit codes[..size.turn_places])
  }

  var done = 1
  chunk_size = factors.wheel.numbers.size - size.turn_places
  while done < turns {
    next = min(done * size.next_prime, turns)
    codes[..next * size.turn_places].edit_split(
      done * size.turn_places,
      (edit known, edit rest) => {
        rest.parallel_chunks(chunk_size, (start, edit chunk) => {
          factors.fill_from(known, (done + start / size.turn_places) * size.turn, edit chunk)
        })
      },
    )

    done = next
  }

  factors.codes = codes
  factors
}

fn turns_kept(size: wheel.WheelSize, kept: Size) -> Size { kept / size.turn + 1 }

pub fn bytes_needed(size: wheel.WheelSize, kept: Size) -> Int {
  2 * (turns_kept(size, kept) * size.turn_places + padding)
}

fn primes_between(low: Size, high: Size, keep: fn(u64) -> Bool) -> List<Divider> {
  var is_composite = List.filled(high + 1, false), primes = List<Divider>()
  for number in 3..=high by 2 {
    if is_composite[number] { continue }
    if number >= low and keep(u64(number)) { primes.push(Divider(u64(number))) }
    for multiple in number * number..=high by 2 * number { is_composite[multiple] = true }
  }

  primes
}

// Works out the codes of the numbers that follow `base`, which is a multiple of the turn. The
// primes go from the largest down, so the last to write a number's code is its least factor.
simd fn Factors.fill_from(self, known: [Code], base: Size, edit codes: [Code]) {
  top = base + @wheel.numbers[codes.size - 1]
  places = @wheel.places[..]
  codes.fill(prime_code)
  for index in reverse 0..@primes.partition_point(p => p.divisor * p.divisor <= top) {
    by_prime = @primes[index]
    prime = Int(by_prime.divisor)
    first = @wheel.count_up_to(max(prime - 1, Int(by_prime.divide(u64(base)))))
    end = @wheel.count_up_to(Int(by_prime.divide(u64(top))))
    (turns, at) = @wheel.locate(first)
    cofactors = @wheel.numbers[at..at + end - first]
    start = prime * turns - base - 1
    rank = u16(index + 1)
    for i, cofactor in known[first..end] {
      // The cofactor's kind, flipped, unless it has this prime too.
      kind = if cofactor & rank_mask == rank { 2 } else { min((cofactor >> kind_shift) ^ 1, 2) }
      codes[places[(start + prime * cofactors[i]) >> 1]] = (kind << kind_shift) | rank
    }

    if prime * prime > base {
      codes[places[(prime * prime - base - 1) >> 1]] = first_repeated_code | rank
    }
  }

  for by_prime in @modulus_primes {
    prime = Int(by_prime.divisor)
    first = @wheel.count_up_to(base / prime)
    (turns, at) = @wheel.locate(first)
    for cofactor in @wheel.numbers[at..at + @wheel.count_up_to(top / prime) - first] {
      codes[places[(prime * (turns + cofactor) - base - 1) >> 1]] = left_out
    }
  }

  if base == 0 { codes[0] = one_code }
}

// Visits the selected numbers above `low` and up to `high`, in order and a batch at a time.
pub inline fn Factors.each_batch(
  self,
  selection: Selection,
  low: Size,
  high: Size,
  edit batch: [u32],
  visit: fn(edit [u32]),
) {
  if low >= high { return }
  end = @wheel.count_up_to(high)
  for first in @wheel.count_up_to(low)..end by batch_size {
    (base, at) = @wheel.locate(first)
    places = min(batch_size, end - first)
    count = select(selection, places, @codes[first..], base, @wheel.numbers[at..], edit batch)
    if count > 0 { visit(edit batch[..count]) }
  }
}

// The codes of one segment, and room for some of its numbers.
pub type Sifted {
  segment: Segment = Segment { base: 0, top: 0 },
  places: Size = 0,
  codes: List<Code>,
  selected: List<u32>,
  count: Size = 0,
}

pub fn Sifted.new(most_places: Size) -> Sifted {
  Sifted {
    codes: List.filled(most_places + padding, left_out),
    selected: List.filled(most_places + padding, u32(0)),
  }
}

pub fn Sifted.fill(edit self, factors: Factors, segment: Segment) {
  (@segment, @places) = (segment, factors.wheel.count_up_to(segment.top - segment.base))
  factors.fill_from(factors.codes, segment.base, edit @codes[..@places])
}

// Makes `members` the numbers of one kind that are left after `removed` primes.
pub fn Sifted.select(edit self, wheel: Wheel, kind: Kind, removed: Size) {
  @count = select(
    survivors_of(kind, removed),
    @places,
    @codes,
    u32(@segment.base),
    wheel.numbers,
    edit @selected,
  )
}

pub fn Sifted.members(self) -> [u32] { @selected[..@count] }

pub inline fn Sifted.code_of(self, wheel: Wheel, number: u32) -> Code {
  @codes[wheel.places[@segment.half_of(number)]]
}
