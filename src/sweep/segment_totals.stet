// A segment of the table of small quotients: for each value in it and each class, the total of the
// powers of one kind of survivor up to that value. A row has the classes of one place on the wheel.
//
// The rows are cut into blocks, and a total is kept in two parts, so that removing a number only
// changes the rest of its own block.
import ../wide { Wide }
import ../width { Power }
import ./classes { Classes, Column }
import ./ledger { Factor, Ledger }
import ./wheel { Wheel }

const block_shift = 5
const block_rows = 1 << block_shift

// The values above `base`, which is a multiple of the wheel's turn, and up to `top`.
pub data Segment { base: Size, top: Size }

pub fn Segment.has(self, value: Int) -> Bool { @base < value <= @top }

pub type SegmentTotals<h> {
  power: Power,
  columns: Size,
  base: Size = 0,
  blocks: Size = 0,
  is_flat: Bool = false,        // whether `within_block` has whole totals
  within_block: List<Wide<h>>,  // from the block's start through each row
  // The first is also each block's last row, but reading it from there would miss the cache.
  in_block: List<Wide<h>>,
  before_block: List<Wide<h>>,
}

pub fn SegmentTotals.new<h>(most_places: Size, columns: Size, power: Power) -> SegmentTotals<h> {
  blocks = most_places.ceil_div(block_rows)
  SegmentTotals {
    power,
    columns,
    within_block: List.filled(blocks * block_rows * columns, wide.of<h>(0)),
    in_block: List.filled(blocks * columns, wide.of<h>(0)),
    before_block: List.filled(blocks * columns, wide.of<h>(0)),
  }
}

pub fn bytes_needed(most_places: Size, columns: Size, words: Size) -> Int {
  8 * words * columns * most_places.ceil_div(block_rows) * (block_rows + 2)
}

inline fn SegmentTotals.place_of<h>(self, wheel: Wheel, value: Int) -> Size {
  wheel.places[(value - @base - 1) >> 1]
}

// Starts a segment with just these numbers. Call `add_up` before reading it.
pub simd fn SegmentTotals.start<h>(
  edit self,
  wheel: Wheel,
  classes: Classes,
  segment: Segment,
  numbers: [u32],
) {
  (@base, @is_flat) = (segment.base, false)
  @blocks = @place_of(wheel, segment.top) / block_rows + 1
  columns = @columns
  @within_block[..@blocks * block_rows * columns].fill(wide.of<h>(0))
  for number in numbers {
    at = @place_of(wheel, number) * columns + classes.column_of(number)
    @within_block[at] = wide.small_power<h>(number, @power)
  }

  for block in 0..@blocks {
    edit rows = @within_block.chunk(block, block_rows * columns)
    for at in columns..rows.size { rows[at] = rows[at].plus(rows[at - columns]) }
    @in_block.chunk(block, columns).copy_from(rows[rows.size - columns..])
  }
}

// Takes out `prime` times each cofactor. Call `add_up` before reading the totals again.
pub simd fn SegmentTotals.remove<h>(
  edit self,
  wheel: Wheel,
  classes: Classes,
  prime: u32,
  cofactors: [u32],
) {
  require not @is_flat

  columns = @columns
  for cofactor in cofactors {
    number = prime * cofactor
    place = @place_of(wheel, number)
    column = classes.column_of(number)
    block = place >> block_shift
    term = wide.small_power<h>(number, @power)
    for at in place * columns + column..(block + 1) * block_rows * columns by columns {
      @within_block[at] = @within_block[at].minus(term)
    }

    edit total = @in_block[block * columns + column]
    total = total.minus(term)
  }
}

// `carried` comes in as the totals up to the segment's base, and leaves as those up to its top.
pub simd fn SegmentTotals.add_up<h>(edit self, edit carried: [Wide<h>]) {
  require carried.size == @columns

  for block in 0..@blocks {
    @before_block.chunk(block, @columns).copy_from(carried)
    for column, total in @in_block.chunk(block, @columns) {
      carried[column] = carried[column].plus(total)
    }
  }
}

// Joins the two parts of each total, which makes reading quicker. Nothing can be removed after it.
pub simd fn SegmentTotals.flatten<h>(edit self) {
  require not @is_flat

  for place in 0..@blocks * block_rows {
    before = @before_block.chunk(place >> block_shift, @columns)
    for column, edit total in @within_block.chunk(place, @columns) {
      total = total.plus(before[column])
    }
  }

  @is_flat = true
}

inline fn SegmentTotals.at<h>(self, place: Size, column: Size) -> Wide<h> {
  within = @within_block[place * @columns + column]
  if @is_flat { return within }
  within.plus(@before_block[(place >> block_shift) * @columns + column])
}

// The total of each class, up to a value in the segment.
pub fn SegmentTotals.up_to<h>(self, wheel: Wheel, value: Size) -> List<Wide<h>> {
  place = @place_of(wheel, value)
  List.filled_by(@columns, column => @at(place, column))
}

// The hot loop. For each of `count` numbers, it enters the factor times that number's weight times
// the totals up to its value.
pub inline fn SegmentTotals.enter_lookups<h, n>(
  self,
  wheel: Wheel,
  classes: Classes,
  factor: Factor<h>,
  count: Size,
  value: fn(Int) -> Int,
  weight: fn(Int) -> Wide<h>,
  column: fn(Int) -> Column,
  edit ledger: Ledger<n>,
) {
  products = classes.products_of(factor.column)
  partners = classes.partners else {
    for i in 0..count {
      place = @place_of(wheel, value(i))
      both = wide.product<n, h, h>(factor.weight, weight(i))
      for at, edit sum in ledger.row(factor.sign, products[column(i)]) {
        sum = sum.plus_product(both, @at(place, at))
      }
    }

    return
  }

  var sum = wide.of<n>(0)
  for i in 0..count {
    total = @at(@place_of(wheel, value(i)), partners[products[column(i)]])
    sum = sum.plus_product(weight(i), total)
  }

  ledger.enter(factor.sign, wide.product<n, h, n>(factor.weight, sum))
}
