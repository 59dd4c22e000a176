// Powers of a batch of numbers, cut into pieces of a few bits. Carries are slow and can't be
// vectorized, but pieces leave so much of a word spare that they can be added up, and multiplied,
// with no carries until the end.
import ../wide { Wide }
import ../width { Power }

pub const batch_size = 1024
const lanes = 8

// A whole batch of products of a piece and half a word fits in a word.
const most_bits = 22
pub type PieceBits = Int where 1 <= it <= most_bits
pub type Piece = u32 where it < 1 << most_bits
type Carry = u64 where it < 1 << 63

// The widest pieces for which `terms` numbers of two pieces each add up within a word.
pub fn bits_for(terms: u32) -> PieceBits { min((64 - terms.bit_width()) / 2, most_bits) }

// How many pieces hold the power of any number up to `largest`.
pub inline fn count(largest: u32, power: Power, bits: PieceBits) -> Size {
  max((power * largest.bit_width()).ceil_div(bits), 1)
}

// Piece j of the power of number i is at j * stride + i. A row runs on for a vector past its
// numbers.
pub data Weights { pieces: [Piece], stride: Size, rows: Size, bits: PieceBits }

pub type Powers {
  power: Power,
  bits: PieceBits,
  stride: Size,
  pieces: List<Piece>,
  carries: List<Carry>,
}

fn stride_for(most_numbers: Size) -> Size { most_numbers.round_up(lanes) + 2 * lanes }

pub fn Powers.new(most_numbers: Size, most_rows: Size, power: Power, bits: PieceBits) -> Powers {
  stride = stride_for(most_numbers)
  Powers {
    power,
    bits,
    stride,
    pieces: List<Piece>.filled(most_rows * stride, 0),
    carries: List<Carry>.filled(most_numbers, 0),
  }
}

// The powers of ascending numbers, to be kept and not filled again.
pub fn Powers.of(numbers: [u32], rows: Size, power: Power, bits: PieceBits) -> Powers {
  var powers = Powers(numbers.size, rows, power, bits)
  powers.fill(numbers, rows)
  powers.carries = []
  powers
}

pub fn bytes_needed(most_numbers: Size, most_rows: Size) -> Int {
  4 * most_rows * stride_for(most_numbers) + 8 * most_numbers
}

// The first `rows` pieces of the numbers from index `first` on.
pub inline fn Powers.weights(self, first: Size, rows: Size) -> Weights {
  Weights { pieces: @pieces[first..], stride: @stride, rows, bits: @bits }
}

// Two rows of pieces, the lower first, for the first `size` numbers.
pub inline fn Powers.limb(self, limb: Size, size: Size) -> ([Piece], [Piece]) {
  (@pieces[2 * limb * @stride..][..size], @pieces[(2 * limb + 1) * @stride..][..size])
}

// Works out `rows` pieces of the powers of ascending numbers.
pub simd fn Powers.fill(edit self, numbers: [u32], rows: Size) {
  require rows >= count(numbers.last() else 0, @power, @bits)

  largest = numbers.last() else return
  (stride, bits, size) = (@stride, @bits, numbers.size)
  mask: Piece = (u32(1) << bits) - 1
  edit carries = @carries[..size]
  if @power == 0 {
    carries.fill(1)
  } else {
    for i in 0..size { carries[i] = numbers[i] }
  }

  // Each round multiplies by the numbers once more, and its last carries become new pieces.
  var in_use = 0
  for exponent in min(@power, 1)..=@power {
    for row in 0..in_use {
      edit pieces = @pieces[row * stride..row * stride + size]
      for i in 0..size {
        product = u64(pieces[i]) * numbers[i] + carries[i]
        (pieces[i], carries[i]) = (u32(product & mask), product >> bits)
      }
    }

    needed = if exponent == @power { rows } else { count(largest, exponent, bits) }
    for row in in_use..needed {
      edit pieces = @pieces[row * stride..row * stride + size]
      for i in 0..size {
        (pieces[i], carries[i]) = (u32(carries[i] & mask), carries[i] >> bits)
      }
    }

    in_use = needed
  }
}

// The length that `add_products` needs `values` to have. Those past a batch's end have to be 0.
pub inline fn padded(size: Size) -> Size { size.round_up(lanes) }

// For each row j of the weights, adds the sum of each piece times its value to sums[j].
pub simd fn add_products(weights: Weights, values: [u64], edit sums: [i128]) {
  require values.size <= batch_size, values.size % lanes == 0

  for row in 0..weights.rows {
    pieces = weights.pieces[row * weights.stride..row * weights.stride + values.size]
    var low: u64 = 0, high: u64 = 0
    for i in 0..values.size {
      invariant low <= u64(i) * 0x3f_ffff_ffff_ffff and high <= u64(i) * 0x3f_ffff_ffff_ffff

      low += (values[i] & 0xffff_ffff) * pieces[i]
      high += (values[i] >> 32) * pieces[i]
    }

    sums[row] += low + (i128(high) << 32)
  }
}

// The number that has these sums, a piece apart.
pub inline fn join<n>(sums: [i128], bits: PieceBits) -> Wide<n> {
  var total = wide.of<n>(0)
  for sum in reverse sums { total = total.times_plus(1 << bits, wide.of_i128<n>(sum)) }
  total
}
