type HalfModulus = u64 where 1 <= it <= 40

test "columns multiply as their classes do" (half: HalfModulus, pick: u8) {
  modulus = 2 * half
  coprime = List.filled_by(Int(modulus), r => u64(r)).filter(r => r.gcd(modulus) == 1)
  wanted = coprime[pick % coprime.size]
  classes = Classes(modulus, wanted)
  expect classes.remainders == coprime and column_count(Int(modulus)) == coprime.size
  expect classes.wanted.map(column => coprime[column]) == [wanted]
  partners = classes.ratios_of(classes.wanted[0])
  for column, left in coprime {
    expect classes.column_of(left + 7 * modulus) == column
    expect left * coprime[partners[column]] % modulus == wanted
    products = classes.products_of(u16(column)).map(product => coprime[product])
    expect products == coprime.map(right => left * right % modulus)
  }
}

test "with no remainder, every class is wanted" { expect Classes(10, none).wanted == [0, 1, 2, 3] }
