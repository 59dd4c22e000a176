// Why pieces hold a whole power, and leave room in a word.
part of pieces

proof fn below_bit_width(number: u32) { claim number < Int(2).power(number.bit_width()) }

proof fn power_has_few_bits(number: u32, power: Int, bits: Int) {
  require power >= 0, bits >= 1, power * number.bit_width() <= bits
  claim Int(number).power(power) < Int(2).power(bits)

  if power > 0 {
    below_bit_width(number)
    power_grows_strictly(number, Int(2).power(number.bit_width()), power)
    power_of_power(2, number.bit_width(), power)
  }
}

proof fn power_grows_strictly(low: Int, high: Int, exponent: Int) {
  require 0 <= low < high, exponent >= 1
  claim low.power(exponent) < high.power(exponent)
}

proof fn enough_rows(largest: u32, exponent: Power, bits: PieceBits, in_use: Int, needed: Int) {
  require in_use == (if exponent <= 1 { 0 } else { count(largest, exponent - 1, bits) })
  require needed >= count(largest, exponent, bits)
  claim in_use <= needed and Int(largest).power(exponent) < place(needed, bits)

  power_grows_with_exponent(2, bits * count(largest, exponent, bits), bits * needed)
}

proof fn same_joined(a: [Piece], b: [Piece], stride: Int, bits: Int, i: Int, rows: Int) {
  require 0 <= i < stride,
    a.size == b.size,
    every at in 0..min(rows * stride, a.size) { a[at] == b[at] }
  decreases rows
  claim joined(a, stride, bits, i, rows) == joined(b, stride, bits, i, rows)

  if rows > 0 { same_joined(a, b, stride, bits, i, rows - 1) }
}

proof fn row_written(
  before: [Piece],
  after: [Piece],
  stride: Int,
  bits: PieceBits,
  i: Int,
  row: Int,
  carry: Int,
  total: Int,
) {
  require 0 <= i < stride, row >= 0, row * stride + i < before.size == after.size
  require every at in 0..row * stride { after[at] == before[at] }
  require after[row * stride + i] + (1 << bits) * carry == total
  claim joined(after, stride, bits, i, row + 1) + place(row + 1, bits) * carry
    == joined(before, stride, bits, i, row) + place(row, bits) * total

  same_joined(before, after, stride, bits, i, row)
  power_of_sum(2, bits * row, bits)
  shift_is_power(bits)
}
