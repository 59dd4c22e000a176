// The totals for the small quotients, which are all the values up to the limit's square root.
//
// A total for a value and a class is a running total along that class, so one entry for each odd
// number serves every class, however many there are. Picture the odd numbers in a grid, with a
// column for each odd remainder. The rows are cut into blocks, and a total is kept in two parts, so
// that removing a number only changes the rest of its own block.
import ./reciprocal { Divider }
import ./wide { Wide }
import ./width { Power }

const block_rows = 32

pub type SmallTotals<n> {
  modulus: Divider,
  power: Power,
  columns: Size,
  // For the odd number x, at x / 2: the total of its column, from its block's start through x.
  within_block: List<Wide<n>>,
  // For each block and column: the total of that column in the blocks above.
  before_block: List<Wide<n>>,
}

data Shape { entries: Size, columns: Size, blocks: Size }

fn shape(largest: u32, modulus: u64) -> Shape {
  require largest >= 1, modulus >= 2

  entries = (Int(largest) + 1) / 2
  columns = min(entries, Int(modulus / 2))
  Shape { entries, columns, blocks: entries.ceil_div(columns * block_rows) }
}

// Starts with every odd number up to `largest`.
pub fn of_odd_numbers<n>(largest: u32, modulus: Divider, power: Power) -> SmallTotals<n> {
  require modulus.divisor % 2 == 0

  Shape { entries, columns, blocks } = shape(largest, modulus.divisor)
  var within_block = List.filled(entries, wide.of<n>(0))
  within_block.parallel_chunks(columns * block_rows, (start, edit block) => {
    for at in 0..block.size {
      term = wide.power<n>(u64(2 * (start + at) + 1), power)
      block[at] = if at < columns { term } else { block[at - columns].plus(term) }
    }
  })

  before_block = List.filled(blocks * columns, wide.of<n>(0))
  var totals = SmallTotals { modulus, power, columns, within_block, before_block }
  totals.add_up_blocks()
  totals
}

// Takes out odd numbers that are still in.
pub fn SmallTotals.remove<n>(edit self, numbers: [u32]) {
  for number in numbers {
    term = wide.power<n>(number, @power)
    block = Int(@modulus.divide(number)) / block_rows
    end = min((block + 1) * block_rows * @columns, @within_block.size)
    for at in Int(number / 2)..end by @columns { @within_block[at] = @within_block[at].minus(term) }
  }

  @add_up_blocks()
}

fn SmallTotals.add_up_blocks<n>(edit self) {
  for block in 1..@before_block.size / @columns {
    last_row = (block * block_rows - 1) * @columns
    for column in 0..@columns {
      at = block * @columns + column
      @before_block[at] = @before_block[at - @columns].plus(@within_block[last_row + column])
    }
  }
}

// The total of the numbers up to `value` that are still in and leave the odd `remainder`.
pub inline fn SmallTotals.up_to<n>(self, value: u64, remainder: u64) -> Wide<n> {
  if value < remainder { return wide.of<n>(0) }
  row = Int(@modulus.divide(value - remainder))
  column = Int(remainder / 2)
  @before_block[row / block_rows * @columns + column].plus(@within_block[row * @columns + column])
}
