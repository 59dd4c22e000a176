// Powers of a batch of numbers, cut into pieces of a few bits. Carries are slow and can't be
// vectorized, but pieces leave so much of a word spare that they can be added up, and multiplied,
// with no carries until the end.
part proofs/pieces

import ../wide { Wide }
import ../width { Power }

pub const batch_size = 1024
const lanes = 8

// A whole batch of products of a piece and half a word fits in a word.
const most_bits = 22
pub type PieceBits = Int where 1 <= it <= most_bits
pub type Piece = u32 where it < 1 << most_bits
type Carry = u64 where it < 1 << 63

// The widest pieces for which `terms` numbers of two pieces each add up within a word.
pub fn bits_for(terms: u32) -> PieceBits {
  claim terms * Int(2).power(2 * result) < 1 << 64

  bits = min((64 - terms.bit_width()) / 2, most_bits)
  bits
}

// How many pieces hold the power of any number up to `largest`.
pub inline fn count(largest: u32, power: Power, bits: PieceBits) -> Size {
  claim result >= 1 and Int(largest).power(power) < place(result, bits)

  needed = max((power * largest.bit_width()).ceil_div(bits), 1)
  proof power_has_few_bits(largest, power, bits * needed)
  needed
}

// The weight of the piece in a row, which is also the least number that so many pieces can't hold.
pub spec fn place(row: Int, bits: Int) -> Int { Int(2).power(bits * row) }

// What the first `rows` pieces of number i come to.
pub spec fn joined(pieces: [Piece], stride: Int, bits: Int, i: Int, rows: Int) -> Int {
  claim result >= 0

  if rows <= 0 { return 0 }
  joined(pieces, stride, bits, i, rows - 1)
    + place(rows - 1, bits) * (pieces.get((rows - 1) * stride + i) else 0)
}

// Piece j of the power of number i is at j * stride + i. A row runs on for a vector past its
// numbers.
pub data Weights { pieces: [Piece], stride: Size, rows: Size, bits: PieceBits }

pub type Powers {
  power: Power,
  bits: PieceBits,
  stride: Size,
  pieces: List<Piece>,
  carries: List<Carry>,
}
  claim @carries.size <= @stride and are_within(@pieces, @bits)

pub spec fn are_within(pieces: [Piece], bits: PieceBits) -> Bool {
  every piece in pieces { piece < 1 << bits }
}

fn stride_for(most_numbers: Size) -> Size { most_numbers.round_up(lanes) + 2 * lanes }

pub fn Powers.new(most_numbers: Size, most_rows: Size, power: Power, bits: PieceBits) -> Powers {
  stride = stride_for(most_numbers)
  Powers {
    power,
    bits,
    stride,
    pieces: List<Piece>.filled(most_rows * stride, 0),
    carries: List<Carry>.filled(most_numbers, 0),
  }
}

// The powers of ascending numbers, to be kept and not filled again.
pub fn Powers.of(numbers: [u32], rows: Size, power: Power, bits: PieceBits) -> Powers {
  var powers = Powers(numbers.size, rows, power, bits)
  powers.fill(numbers, rows)
  powers.carries = []
  powers
}

pub fn bytes_needed(most_numbers: Size, most_rows: Size) -> Int {
  4 * most_rows * stride_for(most_numbers) + 8 * most_numbers
}

// The first `rows` pieces of the numbers from index `first` on.
pub inline fn Powers.weights(self, first: Size, rows: Size) -> Weights {
  Weights { pieces: @pieces[first..], stride: @stride, rows, bits: @bits }
}

// Two rows of pieces, the lower first, for the first `size` numbers.
pub inline fn Powers.limb(self, limb: Size, size: Size) -> ([Piece], [Piece]) {
  claim every i in 0..size { result.0[i] + (result.1[i] << @bits) < place(2, @bits) }

  (@pieces[2 * limb * @stride..][..size], @pieces[(2 * limb + 1) * @stride..][..size])
}

// Works out `rows` pieces of the powers of ascending numbers.
pub simd fn Powers.fill(edit self, numbers: [u32], rows: Size) {
  require rows >= count(numbers.last() else 0, @power, @bits)
  claim @power == old @power and @bits == old @bits and @stride == old @stride
  claim every i, number in numbers {
    if number <= numbers[numbers.size - 1] {
      joined(@pieces, @stride, @bits, i, rows) == Int(number).power(@power)
    }
  }

  largest = numbers.last() else return
  (stride, bits, size) = (@stride, @bits, numbers.size)
  edit carries = @carries[..size]
  if @power == 0 {
    carries.fill(1)
  } else {
    for i in 0..size { carries[i] = numbers[i] }
  }

  // Each round multiplies by the numbers once more, and its last carries become new pieces.
  var in_use = 0
  for exponent in min(@power, 1)..=@power {
    invariant every i in 0..size {
      if exponent <= 1 {
        carries[i] == Int(numbers[i]).power(exponent)
      } else if numbers[i] <= largest {
        carries[i] == 0
          and joined(@pieces, stride, bits, i, in_use) == Int(numbers[i]).power(exponent - 1)
      } else {
        true
      }
    }

    multiply(edit @pieces, stride, bits, in_use, numbers, edit carries)

    needed = if exponent == @power { rows } else { count(largest, exponent, bits) }
    proof enough_rows(largest, exponent, bits, in_use, needed)
    spill(edit @pieces, stride, bits, in_use, needed, edit carries)
    prove every i in 0..size {
      if numbers[i] <= largest {
        carries[i] == 0
          and joined(@pieces, stride, bits, i, needed) == Int(numbers[i]).power(exponent)
      }
    } by {
      power_grows_with_base(numbers[i], largest, exponent)
    }

    in_use = needed
  }
}

spec fn with_carry(
  pieces: [Piece],
  stride: Int,
  bits: Int,
  i: Int,
  rows: Int,
  carries: [Carry],
) -> Int {
  joined(pieces, stride, bits, i, rows) + place(rows, bits) * (carries.get(i) else 0)
}

// Multiplies the first `rows` pieces by their numbers, and adds the carries.
inline fn multiply(
  edit pieces: [Piece],
  stride: Size,
  bits: PieceBits,
  rows: Size,
  numbers: [u32],
  edit carries: [Carry],
) {
  proved require carries.size == numbers.size <= stride, are_within(pieces, bits)
  claim are_within(pieces, bits)
  claim every i, number in numbers {
    with_carry(pieces, stride, bits, i, rows, carries)
      == joined(old pieces, stride, bits, i, rows) * number + (old carries)[i]
  }

  size = numbers.size
  for row in 0..rows {
    invariant every at in row * stride..pieces.size { pieces[at] == (old pieces)[at] }

    spec (before, carried) = (pieces, carries)
    multiply_row(edit pieces[row * stride..row * stride + size], bits, numbers, edit carries)
    prove every i, number in numbers {
      with_carry(pieces, stride, bits, i, row + 1, carries)
        == joined(old pieces, stride, bits, i, row + 1) * number + (old carries)[i]
    } by {
      row_written(
        before,
        pieces,
        stride,
        bits,
        i,
        row,
        carries[i],
        before[row * stride + i] * number + carried[i],
      )
    }
  }
}

inline fn multiply_row(
  edit pieces: [Piece],
  bits: PieceBits,
  numbers: [u32],
  edit carries: [Carry],
) {
  proved require pieces.size == numbers.size == carries.size
  claim are_within(pieces, bits)
  claim every i, number in numbers {
    pieces[i] + (1 << bits) * carries[i] == (old pieces)[i] * number + (old carries)[i]
  }

  for i in 0..numbers.size {
    (pieces[i], carries[i]) = cut(u64(pieces[i]) * numbers[i] + carries[i], bits)
  }
}

// Moves the carries into the rows from `first` up to `end`, as far as they fit.
inline fn spill(
  edit pieces: [Piece],
  stride: Size,
  bits: PieceBits,
  first: Size,
  end: Size,
  edit carries: [Carry],
) {
  proved require carries.size <= stride, first <= end, are_within(pieces, bits)
  claim are_within(pieces, bits)
  claim every i in 0..carries.size {
    with_carry(pieces, stride, bits, i, end, carries)
      == with_carry(old pieces, stride, bits, i, first, old carries)
  }

  size = carries.size
  for row in first..end {
    spec (before, carried) = (pieces, carries)
    spill_row(edit pieces[row * stride..row * stride + size], bits, edit carries)
    prove every i in 0..size {
      with_carry(pieces, stride, bits, i, row + 1, carries)
        == with_carry(before, stride, bits, i, row, carried)
    } by {
      row_written(before, pieces, stride, bits, i, row, carries[i], carried[i])
    }
  }
}

inline fn spill_row(edit pieces: [Piece], bits: PieceBits, edit carries: [Carry]) {
  proved require pieces.size == carries.size
  claim are_within(pieces, bits)
  claim every i in 0..carries.size { pieces[i] + (1 << bits) * carries[i] == (old carries)[i] }

  for i in 0..carries.size { (pieces[i], carries[i]) = cut(carries[i], bits) }
}

// Returns the lowest piece, and what's left to carry.
inline fn cut(value: u64, bits: PieceBits) -> (Piece, Carry) {
  claim result.0 + (1 << bits) * result.1 == value and result.0 < 1 << bits

  mask: Piece = (u32(1) << bits) - 1
  (u32(value & mask), value >> bits)
}

// The length that `add_products` needs `values` to have. Those past a batch's end have to be 0.
pub inline fn padded(size: Size) -> Size { size.round_up(lanes) }

// The sum of the first `size` values, each times its piece.
spec fn dot(pieces: [Piece], first: Int, values: [u64], size: Int) -> Int {
  require size <= values.size

  if size <= 0 { return 0 }
  dot(pieces, first, values, size - 1) + values[size - 1] * (pieces.get(first + size - 1) else 0)
}

// For each row j of the weights, adds the sum of each piece times its value to sums[j].
pub simd fn add_products(weights: Weights, values: [u64], edit sums: [i128]) {
  require values.size <= batch_size, values.size % lanes == 0
  claim sums.size == old sums.size and every row in 0..sums.size {
    sums[row]
      == (old sums)[row]
        + if row < weights.rows {
          dot(weights.pieces, row * weights.stride, values, values.size)
        } else {
          0
        }
  }

  for row in 0..weights.rows {
    sums[row] += sum_of_products(weights.pieces, row * weights.stride, values)
  }
}

inline fn sum_of_products(all: [Piece], first: Size, values: [u64]) -> i128 {
  require values.size <= batch_size, first + values.size <= all.size
  claim result == dot(all, first, values, values.size)
  claim never panics

  pieces = all[first..first + values.size]
  var low: u64 = 0, high: u64 = 0
  for i in 0..values.size {
    invariant low <= u64(i) * 0x3f_ffff_ffff_ffff and high <= u64(i) * 0x3f_ffff_ffff_ffff

    low += (values[i] & 0xffff_ffff) * pieces[i]
    high += (values[i] >> 32) * pieces[i]
  }

  low + (i128(high) << 32)
}

spec fn spaced(sums: [i128], bits: PieceBits) -> Int {
  if sums.size == 0 { 0 } else { sums[0] + (1 << bits) * spaced(sums[1..], bits) }
}

// The number that has these sums, a piece apart.
pub inline fn join<n>(sums: [i128], bits: PieceBits) -> Wide<n> {
  claim result.value() == spaced(sums, bits)

  var total = wide.of<n>(0)
  for sum in reverse sums { total = total.times_plus(1 << bits, wide.of_i128<n>(sum)) }

  total
}
