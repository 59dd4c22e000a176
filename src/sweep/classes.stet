// Gives a column to each class of an even modulus that shares no factor with it. Multiplying
// numbers multiplies their classes, so a table says where the product of two columns goes.
import ../reciprocal { Divider }

pub type Column = u16

// The column of the number 1.
pub const column_of_one: Column = 0

pub type Classes {
  modulus: Divider,
  pub readonly remainders: List<u64>,  // by column
  columns: List<Column>,               // at half of each odd remainder
  products: List<Column>,
  ratios: List<Column>,
  pub readonly wanted: List<Column>,
}

// The remainder of each column.
pub fn coprime_remainders(modulus: u64) -> List<u64> {
  List.filled_by(Int(modulus / 2), half => u64(2 * half + 1)).filter(odd => odd.gcd(modulus) == 1)
}

// How many of those there are, found without listing them.
pub fn column_count(modulus: Size) -> Size {
  claim result <= modulus

  var count = modulus, rest = modulus
  for factor in 2..=modulus.isqrt() {
    if rest % factor == 0 { count -= count / factor }
    while rest % factor == 0 { rest /= factor }
  }

  if rest > 1 { count - count / rest } else { count }
}

// With no `wanted` remainder, every class is.
pub fn Classes.new(modulus: u64, wanted: u64?) -> Classes {
  require modulus >= 2, modulus % 2 == 0

  var classes = Classes {
    modulus: Divider(modulus),
    remainders: coprime_remainders(modulus),
    columns: List.filled(Int(modulus / 2), column_of_one),
    products: [],
    ratios: [],
    wanted: [],
  }

  for column, remainder in classes.remainders { classes.columns[Int(remainder / 2)] = u16(column) }

  count = classes.count()
  var products = List.filled(count * count, column_of_one), ratios = copy products
  for left, remainder in classes.remainders {
    for right, other in classes.remainders {
      product = classes.column_of(remainder * other)
      products[left * count + right] = product
      ratios[product * count + left] = u16(right)
    }
  }

  (classes.products, classes.ratios) = (products, ratios)
  classes.wanted = if wanted is some(remainder) {
    [classes.column_of(remainder)]
  } else {
    List.filled_by(count, column => u16(column))
  }

  classes
}

pub inline fn Classes.count(self) -> Size { @remainders.size }

// The answer means nothing for a number that shares a factor with the modulus.
pub inline fn Classes.column_of(self, number: u64) -> Column {
  @columns[Int((number - @modulus.divide(number) * @modulus.divisor) >> 1)]
}

pub simd fn Classes.columns_of(self, numbers: [u32], edit columns: [Column]) {
  require columns.size == numbers.size

  for i, number in numbers { columns[i] = @column_of(number) }
}

// The product of `column` with each column.
pub inline fn Classes.products_of(self, column: Column) -> [Column] {
  @products.chunk(column, @count())
}

// What each column has to be multiplied by to give `column`.
pub inline fn Classes.ratios_of(self, column: Column) -> [Column] {
  @ratios.chunk(column, @count())
}

// What each column has to be multiplied by, besides `factor`, to give `wanted`.
pub inline fn Classes.partners(self, wanted: Column, factor: Column) -> [Column] {
  @ratios_of(@ratios_of(wanted)[factor])
}
