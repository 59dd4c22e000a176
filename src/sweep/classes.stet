// Gives a column to each class of an even modulus that shares no factor with it. Multiplying
// numbers multiplies their classes, so a table says where the product of two columns goes.
import ../reciprocal { Divider }

pub type Column = u16

// The column of the number 1.
pub const column_of_one: Column = 0

pub type Classes {
  modulus: Divider,
  pub readonly remainders: List<u64>,  // by column
  columns: List<Column>,               // at half of each odd remainder
  products: List<Column>,
  // If only one class is wanted, the column whose product with each column is that class.
  pub readonly partners: List<Column>?,
}

// The remainder of each column.
pub fn coprime_remainders(modulus: u64) -> List<u64> {
  List.filled_by(Int(modulus / 2), half => u64(2 * half + 1)).filter(odd => odd.gcd(modulus) == 1)
}

// With no `wanted` remainder, every class is.
pub fn Classes.new(modulus: u64, wanted: u64?) -> Classes {
  require modulus >= 2, modulus % 2 == 0

  var classes = Classes {
    modulus: Divider(modulus),
    remainders: coprime_remainders(modulus),
    columns: List.filled(Int(modulus / 2), column_of_one),
    products: [],
    partners: none,
  }

  for column, remainder in classes.remainders { classes.columns[Int(remainder / 2)] = u16(column) }

  var products = List<Column>()
  products.reserve_exact(classes.count() * classes.count())
  for left in classes.remainders {
    for right in classes.remainders { products.push(classes.column_of(left * right)) }
  }

  classes.products = products
  if wanted is some(remainder) {
    classes.partners = classes.remainders.map(
      left => classes.column_of(remainder * reciprocal.inverse(left, modulus))
    )
  }

  classes
}

pub inline fn Classes.count(self) -> Size { @remainders.size }

// The answer means nothing for a number that shares a factor with the modulus.
pub inline fn Classes.column_of(self, number: u64) -> Column {
  @columns[Int((number - @modulus.divide(number) * @modulus.divisor) >> 1)]
}

// The product of `column` with each column.
pub inline fn Classes.products_of(self, column: Column) -> [Column] {
  @products.chunk(column, @count())
}
