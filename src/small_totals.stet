// The totals for the small quotients, which are all the values up to the limit's square root.
//
// A total for a value and a class is a running total along that class, so one entry for each odd
// number serves every class, however many there are. Picture the odd numbers in a grid, with a
// column for each odd remainder. The rows are cut into blocks, and a total is kept in two parts, so
// that removing a number only changes the rest of its own block.
import parallel
import ./reciprocal { Divider }
import ./wide { Wide }
import ./width { Power }

const block_rows = 32
const chunk_blocks = 256  // how many blocks a core takes at a time

pub type SmallTotals<n> {
  modulus: Divider,
  power: Power,
  columns: Size,
  // For the odd number x, at x / 2: the total of its column, from its block's start through x.
  within_block: List<Wide<n>>,
  // For each block and column: the total of that column in the block, and in the blocks above it.
  // The first is also the block's last row, but reading it from there would miss the cache.
  in_block: List<Wide<n>>,
  before_block: List<Wide<n>>,
}

data Shape { entries: Size, columns: Size, blocks: Size }

fn shape(largest: u32, modulus: u64) -> Shape {
  require largest >= 1, modulus >= 2

  entries = (Int(largest) + 1) / 2
  columns = min(entries, Int(modulus / 2))
  Shape { entries, columns, blocks: entries.ceil_div(columns * block_rows) }
}

pub fn bytes_needed(largest: u32, modulus: u64, words: Size) -> Int {
  claim result <= 20 * words * (largest + 1)

  Shape { entries, columns, blocks } = shape(largest, modulus)
  8 * words * (entries + 2 * blocks * columns)
}

// Starts with every odd number up to `largest`.
pub fn of_odd_numbers<n>(largest: u32, modulus: Divider, power: Power) -> SmallTotals<n> {
  require modulus.divisor % 2 == 0

  Shape { entries, columns, blocks } = shape(largest, modulus.divisor)
  var within_block = List.filled(entries, wide.of<n>(0))
  within_block.parallel_chunks(columns * block_rows, (start, edit block) => {
    for at in 0..block.size {
      term = wide.power<n>(u64(2 * (start + at) + 1), power)
      block[at] = if at < columns { term } else { block[at - columns].plus(term) }
    }
  })

  var in_block = List.filled(blocks * columns, wide.of<n>(0))
  for row in 0..entries.ceil_div(columns) {
    for column in 0..min(columns, entries - row * columns) {
      in_block[row / block_rows * columns + column] = within_block[row * columns + column]
    }
  }

  before_block = List.filled(blocks * columns, wide.of<n>(0))
  var totals = SmallTotals { modulus, power, columns, within_block, in_block, before_block }
  totals.add_up_blocks()
  totals
}

// Takes out odd numbers that are still in. They have to be in ascending order.
pub fn SmallTotals.remove<n>(edit self, numbers: [u32]) {
  (modulus, power, columns) = (@modulus, @power, @columns)
  chunk_size = chunk_blocks * block_rows * columns
  edit within_block = @within_block[..]
  edit in_block = @in_block[..]
  parallel.each_index(within_block.size.ceil_div(chunk_size), chunk => {
    edit entries = within_block.chunk_up_to(chunk, chunk_size)
    edit block_totals = in_block.chunk_up_to(chunk, chunk_blocks * columns)
    start = chunk * chunk_size
    for number in numbers[numbers.partition_point(x => Int(x / 2) < start)..] {
      first = Int(number / 2) - start
      if first >= entries.size { break }
      term = wide.power<n>(number, power)
      row = Int(modulus.divide(u64(2 * first)))
      block = row / block_rows
      for at in first..min((block + 1) * block_rows * columns, entries.size) by columns {
        entries[at] = entries[at].minus(term)
      }

      edit total = block_totals[block * columns + first - row * columns]
      total = total.minus(term)
    }
  })

  @add_up_blocks()
}

fn SmallTotals.add_up_blocks<n>(edit self) {
  for at in @columns..@before_block.size {
    @before_block[at] = @before_block[at - @columns].plus(@in_block[at - @columns])
  }
}

// The total of the numbers up to `value` that are still in and leave the odd `remainder`.
pub inline fn SmallTotals.up_to<n>(self, value: u64, remainder: u64) -> Wide<n> {
  if value < remainder { return wide.of<n>(0) }
  row = Int(@modulus.divide(value - remainder))
  column = Int(remainder / 2)
  @before_block[row / block_rows * @columns + column].plus(@within_block[row * @columns + column])
}

pub fn SmallTotals.has_one_class<n>(self) -> Bool { @modulus.divisor == 2 }

// The same as `up_to(value, 1)` where there's one class, with none of the work for classes.
pub inline fn SmallTotals.all_up_to<n>(self, value: u64) -> Wide<n> {
  row = Int((value - 1) / 2)
  @before_block[row / block_rows].plus(@within_block[row])
}
