// Collects signed terms for the classes that are wanted. What's added and what's taken away are
// summed apart, so that every sum is of positive numbers and can check its carry.
import big
import ../wide { Wide }
import ./classes { Classes, Column }

pub type Sign = plus | minus

// A number that a run of terms is multiplied by: its signed power, and its class.
pub data Factor<h> { sign: Sign, weight: Wide<h>, column: Column }

pub fn Factor.unit<h>(sign: Sign) -> Factor<h> {
  Factor { sign, weight: wide.of<h>(1), column: classes.column_of_one }
}

pub fn Factor.negated<h>(self) -> Factor<h> {
  Factor { ..self, sign: if @sign is :plus { :minus } else { :plus } }
}

// For each sign it has one sum, if one class is wanted. Otherwise it has a sum for each pair of
// columns, which goes to their product only at the end. That lets a whole row of totals be added as
// it lies.
pub type Ledger<n> { sums: List<Wide<n>>, columns: Size }

pub fn Ledger.new<n>(classes: Classes) -> Ledger<n> {
  columns = if classes.partners is none { classes.count() } else { 1 }
  Ledger { sums: List.filled(2 * columns * columns, wide.of<n>(0)), columns }
}

pub fn bytes_needed(wanted_columns: Size, words: Size) -> Int {
  16 * words * wanted_columns * wanted_columns
}

// Where one class is wanted.
pub inline fn Ledger.enter<n>(edit self, sign: Sign, amount: Wide<n>) {
  @sums[Int(sign)] = @sums[Int(sign)].plus(amount)
}

// Where every class is wanted: the sums for a row of totals that's multiplied by `column`.
pub inline fn Ledger.row<n>(self, sign: Sign, column: Column) -> edit [Wide<n>] {
  @sums.chunk(Int(sign) * @columns + column, @columns)
}

// Enters the product of two rows of totals. It's quicker if `left` has many zeros.
pub simd fn Ledger.enter_product<n, h>(
  edit self,
  classes: Classes,
  factor: Factor<h>,
  left: [Wide<h>],
  right: [Wide<h>],
) {
  products = classes.products_of(factor.column)
  for column, total in left {
    if total == wide.of<h>(0) { continue }
    weight = wide.product<n, h, h>(factor.weight, total)
    if classes.partners is some(partners) {
      @enter(factor.sign, wide.product<n, h, n>(right[partners[products[column]]], weight))
    } else {
      for at, edit sum in @row(factor.sign, products[column]) {
        sum = sum.plus_product(weight, right[at])
      }
    }
  }
}

// The balance of each class that's wanted.
pub fn Ledger.balances<n>(self, classes: Classes) -> List<big.Integer> {
  added = @by_class(classes, :plus)
  taken = @by_class(classes, :minus)
  List.filled_by(
    @columns,
    at => added[at].to_nat().to_integer().sub(taken[at].to_nat().to_integer()),
  )
}

fn Ledger.by_class<n>(self, classes: Classes, sign: Sign) -> List<Wide<n>> {
  var totals = List.filled(@columns, wide.of<n>(0))
  for column in 0..@columns {
    products = classes.products_of(u16(column))
    for at, sum in @row(sign, u16(column)) { totals[products[at]] = totals[products[at]].plus(sum) }
  }

  totals
}

pub fn add_balances(edit totals: [big.Integer], more: [big.Integer]) {
  for at, edit total in totals { total = total.add(more[at]) }
}
