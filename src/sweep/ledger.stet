// Collects signed terms for the classes that are wanted. What's added and what's taken away are
// summed apart, so that every sum is of positive numbers and can check its carry.
import big
import ../wide { Wide }
import ../width { Power }
import ./classes { Classes, Column }
import ./plane { Plane, Spots }

pub type Sign = plus | minus

// A number that a run of terms is multiplied by: its signed power, and its class.
pub data Factor<h> { sign: Sign, weight: Wide<h>, column: Column }

pub fn Factor.unit<h>(sign: Sign) -> Factor<h> {
  Factor { sign, weight: wide.of<h>(1), column: classes.column_of_one }
}

pub fn Factor.negated<h>(self) -> Factor<h> {
  Factor { ..self, sign: if @sign is :plus { :minus } else { :plus } }
}

// It has a sum for each sign and each class that's wanted.
//
// Counts for many classes go to tallies first. Those have a row for each column that a row of
// counts can be multiplied by, so that the counts are added as they lie, and sorted out only at the
// end.
pub type Ledger<n> {
  pub readonly sums: List<Wide<n>>,
  tallies: List<u64>,  // for each sign, what counts once and then what counts twice
  stride: Size,
}

fn tally_size(wanted: Size, power: Power) -> Size {
  if power == 0 and wanted > 4 { wanted * plane.stride_for(wanted) } else { 0 }
}

pub fn Ledger.new<n>(classes: Classes, power: Power) -> Ledger<n> {
  wanted = classes.wanted.size
  Ledger {
    sums: List.filled(2 * wanted, wide.of<n>(0)),
    tallies: List.filled(4 * tally_size(wanted, power), u64(0)),
    stride: plane.stride_for(wanted),
  }
}

pub fn bytes_needed(wanted: Size, power: Power, words: Size) -> Int {
  16 * words * wanted + 32 * tally_size(wanted, power)
}

// `wanted` is an index in the classes' list of that name. The factor's column isn't looked at.
pub inline fn Ledger.enter<n, h>(edit self, wanted: Size, factor: Factor<h>, amount: Wide<n>) {
  at = 2 * wanted + Int(factor.sign)
  @sums[at] = @sums[at].plus_product(factor.weight, amount)
}

inline fn Ledger.has_tallies<n>(self) -> Bool { not @tallies.is_empty() }

// The tallies for a factor whose weight is 1 or 2.
inline fn Ledger.tallies<n, h>(self, factor: Factor<h>) -> edit [u64] {
  require 1 <= factor.weight.words[0] <= 2

  @tallies.chunk(2 * Int(factor.sign) + Int(factor.weight.to_word()) - 1, @tallies.size / 4)
}

// Enters the factor times the plane's counts at each spot.
pub inline fn Ledger.enter_counts<n, h>(
  edit self,
  classes: Classes,
  factor: Factor<h>,
  counts: Plane,
  spots: Spots,
) {
  if @has_tallies() {
    counts.tally(spots, classes.products_of(factor.column), edit @tallies(factor))
    return
  }

  for at, wanted in classes.wanted {
    @enter(at, factor, wide.of<n>(counts.sum(spots, classes.partners(wanted, factor.column))))
  }
}

// Enters the product of two rows of totals. It's quicker if `left` has many zeros.
pub simd fn Ledger.enter_product<n, h>(
  edit self,
  classes: Classes,
  factor: Factor<h>,
  left: [Wide<h>],
  right: [Wide<h>],
) {
  if @has_tallies() {
    products = classes.products_of(factor.column)
    counts = right.map(total => u32(total.to_word()))
    stride = @stride
    edit tallies = @tallies(factor)
    for column, total in left {
      times = u32(total.to_word())
      if times == 0 { continue }
      edit row = tallies.chunk(products[column], stride)[..counts.size]
      for at in 0..counts.size { row[at] += u64(times) * counts[at] }
    }

    return
  }

  for at, wanted in classes.wanted {
    partners = classes.partners(wanted, factor.column)
    var sum = wide.of<n>(0)
    for column, total in left {
      if total == wide.of<h>(0) { continue }
      sum = sum.plus_product(total, right[partners[column]])
    }

    @enter(at, factor, sum)
  }
}

// The balance of each class that's wanted.
pub fn Ledger.balances<n>(take self, classes: Classes) -> List<big.Integer> {
  if @has_tallies() {
    for sign in Sign.all {
      for times in u64(1)..=2 {
        factor = Factor { ..Factor.unit<1>(sign), weight: wide.of<1>(times) }
        for at, count in @by_product(classes, @tallies(factor)) {
          @enter(at, factor, wide.of<n>(count))
        }
      }
    }
  }

  @sums.chunks(2).map(pair => pair[0].to_nat().to_integer().sub(pair[1].to_nat().to_integer()))
}

fn Ledger.by_product<n>(self, classes: Classes, tallies: [u64]) -> List<u64> {
  var counts = List.filled(classes.count(), u64(0))
  for column in 0..counts.size {
    row = tallies.chunk(column, @stride)
    for at, product in classes.products_of(u16(column)) { counts[product] += row[at] }
  }

  counts
}

pub fn add_balances(edit totals: [big.Integer], more: [big.Integer]) {
  for at, edit total in totals { total = total.add(more[at]) }
}
