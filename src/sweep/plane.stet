// Running totals that each fit in a word, with a row for each place in a segment and a column for
// each class. The rows are cut into blocks, and a total is kept in two parts, so that removing a
// number only changes the rest of its own block.
import ./classes { Column }
import ./pieces { batch_size }

const block_shift = 4
const block_rows = 1 << block_shift

pub type Plane {
  stride: Size,  // the length of a row
  blocks: Size = 0,
  is_flat: Bool = false,    // whether `within_block` has whole totals
  within_block: List<u64>,  // from the block's start through each row
  // The first is also each block's last row, but reading it from there would miss the cache.
  in_block: List<u64>,
  before_block: List<u64>,
  // Once `spread` is called: for each half, its count less the first's.
  by_half: List<u16> = [],
}

// A row of several columns is a whole number of vectors.
pub fn stride_for(columns: Size) -> Size {
  if columns == 1 { 1 } else if columns <= 4 { 4 } else { columns.round_up(8) }
}

pub fn Plane.new(most_places: Size, columns: Size) -> Plane {
  (blocks, stride) = (most_places.ceil_div(block_rows), stride_for(columns))
  Plane {
    stride,
    within_block: List.filled(blocks * block_rows * stride, u64(0)),
    in_block: List.filled(blocks * stride, u64(0)),
    before_block: List.filled(blocks * stride, u64(0)),
  }
}

// A flat plane that's only read, in which row i counts the first i of these columns.
pub fn Plane.of_running_counts(sequence: [Column], columns: Size) -> Plane {
  stride = stride_for(columns)
  var rows = List.filled((sequence.size + 1) * stride, u64(0))
  for i, column in sequence {
    rows.copy_items(i * stride, (i + 1) * stride, stride)
    rows[(i + 1) * stride + column] += 1
  }

  Plane { stride, is_flat: true, within_block: rows, in_block: [], before_block: [] }
}

pub fn bytes_needed(most_places: Size, columns: Size) -> Int {
  8 * stride_for(columns) * most_places.ceil_div(block_rows) * (block_rows + 2)
}

// To start a segment, clear the plane, put in each term, accumulate them and add up.
pub fn Plane.clear(edit self, places: Size) {
  (@blocks, @is_flat) = (places.ceil_div(block_rows), false)
  @within_block[..@blocks * block_rows * @stride].fill(0)
  @by_half.clear()
}

// The numbers that a batch is about. `places` has the place for each of `halves`, and `columns` is
// only read if there are several.
pub data Spots { places: [u16], halves: [i32], columns: [Column] }

pub inline fn Plane.put(edit self, spots: Spots, term: fn(Int) -> u64) {
  (places, stride) = (spots.places, @stride)
  edit rows = @within_block[..]
  if stride == 1 {
    for i, half in spots.halves { rows[places[half]] = term(i) }
  } else {
    for i, half in spots.halves { rows[places[half] * stride + spots.columns[i]] = term(i) }
  }
}

pub simd fn Plane.accumulate(edit self) {
  if @stride == 1 {
    for block in 0..@blocks {
      var total: u64 = 0
      edit rows = @within_block.chunk(block, block_rows)
      for row in 0..block_rows {
        total += rows[row]
        rows[row] = total
      }

      @in_block[block] = total
    }
  } else if @stride == 4 {
    @accumulate_by<4>()
  } else {
    @accumulate_by<8>()
  }
}

inline fn Plane.accumulate_by<lanes>(edit self) {
  stride = @stride
  for block in 0..@blocks {
    edit rows = @within_block.chunk(block, block_rows * stride)
    for first in 0..stride by lanes {
      var totals = [u64(0); lanes]
      for at in first..rows.size - (lanes - 1) by stride {
        for k in 0..lanes { totals[k] += rows[at + k] }
        for k in 0..lanes { rows[at + k] = totals[k] }
      }

      edit last = @in_block[block * stride + first..][..lanes]
      for k in 0..lanes { last[k] = totals[k] }
    }
  }
}

// Call `add_up` before reading the totals again.
pub inline fn Plane.take_out(edit self, spots: Spots, term: fn(Int) -> u64) {
  require not @is_flat

  (places, stride) = (spots.places, @stride)
  edit rows = @within_block[..]
  edit in_block = @in_block[..]
  if stride == 1 {
    for i, half in spots.halves {
      take_from_block<1>(edit rows, edit in_block, places[half], 0, term(i))
    }
  } else if stride == 4 {
    for i, half in spots.halves {
      take_from_block<4>(edit rows, edit in_block, places[half], spots.columns[i], term(i))
    }
  } else {
    for i, half in spots.halves {
      (place, column, amount) = (places[half], spots.columns[i], term(i))
      block = place >> block_shift
      for row in Int(place)..(Int(block) + 1) * block_rows { rows[row * stride + column] -= amount }
      in_block[block * stride + column] -= amount
    }
  }
}

// Where rows are short, it's quicker to go over the whole block with vectors than to branch.
inline fn take_from_block<stride>(
  edit rows: [u64],
  edit in_block: [u64],
  place: u16,
  column: Column,
  amount: u64,
) {
  block = Int(place >> block_shift)
  edit entries = rows.chunk(block, block_rows * stride)
  first = u64(place & (block_rows - 1)) * u64(stride)
  var amounts = [u64(0); 8]
  for k in 0..8 {
    amounts[k] = if u64(k % stride) == column { amount } else { 0 }
  }

  for group in 0..block_rows * stride / 8 {
    for k in 0..8 {
      entries[8 * group + k] -= if u64(8 * group + k) >= first { amounts[k] } else { 0 }
    }
  }

  in_block[block * stride + column] -= amount
}

// `carried` comes in as the totals before the segment, and leaves as those through its end.
pub simd fn Plane.add_up(edit self, edit carried: [u64]) {
  require carried.size == @stride

  if @stride == 1 {
    var total = carried[0]
    edit before_block = @before_block[..@blocks]
    for block, in_block in @in_block[..before_block.size] {
      before_block[block] = total
      total += in_block
    }

    carried[0] = total
  } else if @stride == 4 {
    @add_up_by<4>(edit carried)
  } else {
    @add_up_by<8>(edit carried)
  }
}

inline fn Plane.add_up_by<lanes>(edit self, edit carried: [u64]) {
  stride = @stride
  in_block = @in_block[..@blocks * stride]
  edit before_block = @before_block[..in_block.size]
  for first in 0..stride by lanes {
    var totals = [u64(0); lanes]
    for k in 0..lanes { totals[k] = carried[first + k] }
    for at in first..in_block.size - (lanes - 1) by stride {
      for k in 0..lanes { before_block[at + k] = totals[k] }
      for k in 0..lanes { totals[k] += in_block[at + k] }
    }

    for k in 0..lanes { carried[first + k] = totals[k] }
  }
}

// Joins the two parts of each total, which makes reading quicker. Nothing can be removed after it.
pub simd fn Plane.flatten(edit self) {
  require not @is_flat

  stride = @stride
  for block in 0..@blocks {
    edit rows = @within_block.chunk(block, block_rows * stride)
    before = @before_block.chunk(block, stride)
    if stride == 1 {
      for row in 0..block_rows { rows[row] += before[0] }
    } else if stride == 4 {
      add_to_each_row<4>(edit rows, before)
    } else {
      add_to_each_row<8>(edit rows, before)
    }
  }

  @is_flat = true
}

inline fn add_to_each_row<lanes>(edit rows: [u64], row: [u64]) {
  for first in 0..row.size - (lanes - 1) by lanes {
    var terms = [u64(0); lanes]
    for k in 0..lanes { terms[k] = row[first + k] }
    for at in first..rows.size - (lanes - 1) by row.size {
      for k in 0..lanes { rows[at + k] += terms[k] }
    }
  }
}

// Takes in a plane whose totals count 2^shift times as much, if the sums all fit in a word. Returns
// whether they did.
pub simd fn Plane.absorb(edit self, higher: Plane, shift: Int) -> Bool {
  require @is_flat, higher.is_flat, 0 < shift < 64

  edit rows = @within_block[..@blocks * block_rows * @stride]
  more = higher.within_block[..rows.size]

  // No total is above the last of its column.
  for at in rows.size - @stride..rows.size {
    if more[at] > (u64.max_value() - rows[at]) >> shift { return false }
  }

  for at in 0..rows.size { rows[at] += more[at] << shift }
  true
}

// Makes `sum` quicker for a flat plane of counts in one column, by saving it the read of `places`.
pub simd fn Plane.spread(edit self, places: [u16]) {
  require @is_flat, @stride == 1

  @by_half.reserve_exact(places.size)
  @by_half.grow_to(places.size, 0)
  edit by_half = @by_half[..places.size]
  counts = @within_block[..]
  first = counts[0]
  for half, place in places { by_half[half] = u16(counts[place] - first) }
}

pub fn Plane.at(self, place: Size, column: Size) -> u64 {
  within = @within_block[place * @stride + column]
  if @is_flat {
    within
  } else {
    within + @before_block[(place >> block_shift) * @stride + column]
  }
}

// The hot loop, in a version for each shape of plane. It reads each spot in its column's partner.
inline fn Plane.read_each(self, spots: Spots, partners: [Column], visit: fn(Int, u64)) {
  (places, halves) = (spots.places, spots.halves)
  (within, before, stride) = (@within_block[..], @before_block[..], u16(@stride))
  if stride == 1 and @is_flat {
    for i, half in halves { visit(i, within[places[half]]) }
  } else if stride == 1 {
    for i, half in halves {
      place = places[half]
      visit(i, within[place] + before[place >> block_shift])
    }
  } else if @is_flat {
    columns = spots.columns[..halves.size]
    for i, half in halves {
      visit(i, within[Int(places[half]) * stride + partners[columns[i]]])
    }
  } else {
    columns = spots.columns[..halves.size]
    for i, half in halves {
      (place, column) = (Int(places[half]), partners[columns[i]])
      visit(i, within[place * stride + column] + before[(place >> block_shift) * stride + column])
    }
  }
}

pub simd fn Plane.gather(self, spots: Spots, partners: [Column], edit values: [u64]) {
  require values.size == spots.halves.size

  @read_each(spots, partners, (i, value) => { values[i] = value })
}

pub simd fn Plane.sum(self, spots: Spots, partners: [Column]) -> u64 {
  require spots.halves.size <= batch_size

  var sum: u64 = 0
  if not @by_half.is_empty() {
    by_half = @by_half[..]
    for half in spots.halves { sum += by_half[half] }

    return sum + u64(spots.halves.size) * @within_block[0]
  }

  @read_each(spots, partners, (_, value) => { sum += value })
  sum
}

// Adds each spot's whole row to the row of `tallies` that `products` gives for its column.
pub simd fn Plane.tally(self, spots: Spots, products: [Column], edit tallies: [u64]) {
  require @stride % 8 == 0
  claim every at in 0..tallies.size {
    tallies[at] == (old tallies)[at] + @tallied(spots, products, spots.halves.size, at)
  }

  // Numbers below 2^62 can't overflow when three are added, so checking that of every part, once at
  // the end, is as good as checking each carry.
  var seen = [u64(0); 8]
  stride = @stride
  for i, half in spots.halves {
    invariant if are_safe(seen) {
      every at in 0..tallies.size {
        tallies[at] == (old tallies)[at] + @tallied(spots, products, i, at)
      }
    }

    place = spots.places[half]
    edit sums = tallies.chunk(products[spots.columns[i]], stride)
    within = @within_block.chunk(place, stride)
    if @is_flat {
      add_parts(edit sums, within, _ => 0, edit seen)
    } else {
      before = @before_block.chunk(place >> block_shift, stride)
      add_parts(edit sums, within, at => before[at], edit seen)
    }
  }

  var all_seen: u64 = 0
  for k in 0..8 { all_seen |= seen[k] }
  if all_seen >= 1 << 62 { panic("a tally came near to overflowing") }
}

spec fn are_safe(seen: [u64; 8]) -> Bool {
  every k in 0..8 { seen[k] < 1 << 62 }
}

// The exact total in a row and a column.
spec fn Plane.total(self, place: Int, column: Int) -> Int {
  before = if @is_flat {
    0
  } else {
    Int(@before_block.get(place / block_rows * @stride + column) else 0)
  }

  Int(@within_block.get(place * @stride + column) else 0) + before
}

// What the first `count` spots add to one tally.
spec fn Plane.tallied(self, spots: Spots, products: [Column], count: Int, at: Int) -> Int {
  if count <= 0 { return 0 }
  place = spots.places.get(spots.halves.get(count - 1) else 0) else 0
  column = at - (products.get(spots.columns.get(count - 1) else 0) else 0) * @stride
  @tallied(spots, products, count - 1, at)
    + if 0 <= column < @stride { @total(place, column) } else { 0 }
}

inline fn add_parts(
  edit sums: [u64],
  within: [u64],
  before: pure fn(Int) -> u64,
  edit seen: [u64; 8],
) {
  proved require sums.size % 8 == 0, within.size == sums.size
  claim if are_safe(seen) {
    are_safe(old seen)
      and every at in 0..sums.size { sums[at] == (old sums)[at] + within[at] + before(at) }
  }

  for group in 0..sums.size / 8 {
    invariant every at in 8 * group..sums.size { sums[at] == (old sums)[at] }

    first = 8 * group
    for k in 0..8 {
      seen[k] |= sums[first + k] | within[first + k] | before(first + k)
    }

    for k in 0..8 {
      sums[first + k] = sums[first + k] +% within[first + k] +% before(first + k)
    }
  }
}
