// A segment of the table of small quotients: for each value in it and each class, the total of the
// powers of one kind of survivor up to that value.
//
// A power is cut into limbs of two pieces, and each limb is totalled in a plane of its own. The
// limbs are short enough that no plane's total outgrows a word, so nothing has to be carried.
import ../wide { Wide }
import ../width { Power }
import ./classes { Classes, Column }
import ./ledger { Factor, Ledger }
import ./pieces { PieceBits, Powers, Weights, batch_size }
import ./plane { Plane, Spots }
import ./prime_list { PrimeList }
import ./quotients
import ./wheel { Segment, Wheel }

pub data Shape { most_places: Size, columns: Size, power: Power, bits: PieceBits, limbs: Size }
  where power > 0 or limbs == 1

pub fn Shape.row_size(self) -> Size { @limbs * plane.stride_for(@columns) }

pub fn Shape.bytes_needed(self) -> Int {
  @limbs * plane.bytes_needed(@most_places, @columns)
    + pieces.bytes_needed(batch_size, 2 * @limbs)
    + 14 * batch_size
    // under 2.5 halves for each
    + (if @power == 0 and @columns == 1 { 5 * @most_places } else { 0 })
}

// Where a limb of a column's total is, in a row that `add_up` takes.
pub inline fn Shape.offset(self, limb: Size, column: Size) -> Size {
  limb * plane.stride_for(@columns) + column
}

// Turns such rows into rows of whole totals.
pub fn Shape.join<h>(self, rows: [u64]) -> List<Wide<h>> {
  List.filled_by(rows.size / @row_size() * @columns, at => {
    row = rows.chunk(at / @columns, @row_size())
    @join_limbs<h>(limb => row[@offset(limb, at % @columns)])
  })
}

inline fn Shape.join_limbs<h>(self, limb_total: fn(Int) -> u64) -> Wide<h> {
  var total = wide.of<h>(0)
  for limb in reverse 0..@limbs {
    total = total.times_plus(1 << (2 * @bits), wide.of<h>(limb_total(limb)))
  }

  total
}

pub type SegmentTotals {
  pub readonly shape: Shape,
  pub readonly segment: Segment = Segment { base: 0, top: 0 },
  planes: List<Plane>,
  in_use: Size = 0,  // how many of them
  // The rest is room for a batch.
  powers: Powers,
  halves: List<i32>,
  columns: List<Column>,
  values: List<u64>,
  sums: List<i128>,
}

pub fn SegmentTotals.new(shape: Shape) -> SegmentTotals {
  SegmentTotals {
    shape,
    planes: List.filled_by(shape.limbs, _ => Plane(shape.most_places, shape.columns)),
    powers: Powers(batch_size, 2 * shape.limbs, shape.power, shape.bits),
    halves: List.filled(batch_size, i32(0)),
    columns: List.filled(batch_size, classes.column_of_one),
    values: List.filled(batch_size, u64(0)),
    sums: List.filled(4 * shape.limbs, i128(0)),
  }
}

// Finds the columns and the powers of a batch of ascending numbers.
inline fn SegmentTotals.weigh(edit self, classes: Classes, numbers: [u32], rows: Size) {
  if @shape.columns > 1 { classes.columns_of(numbers, edit @columns[..numbers.size]) }
  @powers.fill(numbers, rows)
}

inline fn SegmentTotals.locate(edit self, numbers: [u32]) {
  first = i32(@segment.base + 1)
  edit halves = @halves[..numbers.size]
  for i, number in numbers { halves[i] = (i32(number) - first) >> 1 }
}

// Starts a segment with just these ascending numbers. Call `add_up` before reading it.
pub simd fn SegmentTotals.start(
  edit self,
  wheel: Wheel,
  classes: Classes,
  segment: Segment,
  numbers: [u32],
) {
  (@segment, @in_use) = (segment, @planes.size)
  for edit one in @planes {
    one.clear(Int(wheel.places[segment.half_of(segment.top)]) + 1)
  }

  for batch in numbers.chunks(batch_size) {
    @locate(batch)
    @weigh(classes, batch, 2 * @planes.size)
    spots = Spots { places: wheel.places, halves: @halves[..batch.size], columns: @columns }
    for limb, edit one in @planes {
      (low, high) = @powers.limb(limb, batch.size)
      bits = @shape.bits
      one.put(spots, i => low[i] + (u64(high[i]) << bits))
    }
  }

  for edit one in @planes { one.accumulate() }
}

// Takes out a batch of ascending numbers. Call `add_up` before reading the totals again.
pub simd fn SegmentTotals.remove(edit self, wheel: Wheel, classes: Classes, batch: [u32]) {
  @locate(batch)
  @weigh(classes, batch, 2 * @planes.size)
  spots = Spots { places: wheel.places, halves: @halves[..batch.size], columns: @columns }
  for limb, edit one in @planes {
    (low, high) = @powers.limb(limb, batch.size)
    bits = @shape.bits
    one.take_out(spots, i => low[i] + (u64(high[i]) << bits))
  }
}

// `carried` comes in as the totals up to the segment's base, and leaves as those up to its top.
pub fn SegmentTotals.add_up(edit self, edit carried: [u64]) {
  stride = plane.stride_for(@shape.columns)
  for limb, edit one in @planes { one.add_up(edit carried.chunk(limb, stride)) }
}

// Makes reading quicker. Nothing can be removed after it. A segment `is_busy` if it will have more
// lookups than it has odd numbers.
pub fn SegmentTotals.flatten(edit self, wheel: Wheel, is_busy: Bool) {
  for edit one in @planes { one.flatten() }
  if is_busy and @shape.power == 0 and @shape.columns == 1 {
    @planes[0].spread(wheel.places[..@segment.half_of(@segment.top) + 1])
  }

  // The totals of low values need fewer planes than those of the root.
  shift = 2 * @shape.bits
  while @in_use > 1
      and @planes.edit_two(
        @in_use - 2,
        @in_use - 1,
        (edit lower, edit higher) => lower.absorb(higher, shift),
      ) {
    @in_use -= 1
  }
}

// The total of each class, up to a value in the segment.
pub fn SegmentTotals.up_to<h>(self, wheel: Wheel, value: Size) -> List<Wide<h>> {
  place = wheel.places[@segment.half_of(value)]
  List.filled_by(@shape.columns, column => @shape.join_limbs<h>(limb => if limb < @in_use {
    @planes[limb].at(place, column)
  } else {
    0
  }))
}

// For each of a batch of ascending numbers, enters the factor times the number's power times the
// totals up to a value. `find_halves` says where those values are.
pub inline fn SegmentTotals.look_up<n, h>(
  edit self,
  wheel: Wheel,
  classes: Classes,
  factor: Factor<h>,
  batch: [u32],
  edit ledger: Ledger<n>,
  find_halves: fn(edit [i32]),
) {
  find_halves(edit @halves[..batch.size])
  rows = pieces.count(batch.last() else 0, @shape.power, @shape.bits)
  if @shape.columns > 1 { classes.columns_of(batch, edit @columns[..batch.size]) }
  if @shape.power > 0 { @powers.fill(batch, rows) }
  spots = Spots { places: wheel.places, halves: @halves[..batch.size], columns: @columns }
  enter(
    @planes[..@in_use],
    @shape.power,
    classes,
    factor,
    spots,
    @powers.weights(0, rows),
    edit @values,
    edit @sums,
    edit ledger,
  )
}

// The same, for the listed primes above `low` and up to `high`. A prime's value is its quotient
// divided by `divisor`.
pub simd fn SegmentTotals.look_up_primes<n, h>(
  edit self,
  wheel: Wheel,
  classes: Classes,
  factor: Factor<h>,
  primes: PrimeList,
  low: Size,
  high: Size,
  divisor: Size,
  edit ledger: Ledger<n>,
) {
  end = primes.count_up_to(high)
  for first in primes.count_up_to(low)..end by batch_size {
    count = min(end - first, batch_size)
    quotients.divide_each(
      primes.quotients[first..first + count],
      divisor,
      @segment,
      edit @halves[..count],
    )
    columns = primes.columns[min(first, primes.columns.size)..]
    spots = Spots { places: wheel.places, halves: @halves[..count], columns }
    enter(
      @planes[..@in_use],
      @shape.power,
      classes,
      factor,
      spots,
      primes.weights(first, high),
      edit @values,
      edit @sums,
      edit ledger,
    )
  }
}

simd fn enter<n, h>(
  planes: [Plane],
  power: Power,
  classes: Classes,
  factor: Factor<h>,
  spots: Spots,
  weights: Weights,
  edit values: [u64],
  edit sums: [i128],
  edit ledger: Ledger<n>,
) {
  if power == 0 {
    ledger.enter_counts(classes, factor, planes[0], spots)
    return
  }

  count = spots.halves.size
  for at, wanted in classes.wanted {
    partners = classes.partners(wanted, factor.column)

    // The sums go up a piece at a time, and each plane is two pieces above the last.
    edit by_piece = sums[..2 * (planes.size - 1) + weights.rows]
    by_piece.fill(0)
    values[count..pieces.padded(count)].fill(0)
    for limb, one in planes {
      one.gather(spots, partners, edit values[..count])
      pieces.add_products(weights, values[..pieces.padded(count)], edit by_piece[2 * limb..])
    }

    ledger.enter(at, factor, pieces.join<n>(by_piece, weights.bits))
  }
}
