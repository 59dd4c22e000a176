import ./wheel { Wheel }

test "it has each prime's quotient, column and power, and counts them" {
  classes = Classes(34, none)
  known = Factors(Wheel(:primes_to_5, 140), 34, 1000, 1000)
  list = PrimeList(1_000_000, 2, 22, classes, known, 7, 1000)
  primes = List
    .filled_by(993, i => i + 8)
    .filter(
      n => n != 17 and List.filled_by(n.isqrt() - 1, i => i + 2).all(factor => n % factor != 0)
    )

  expect list.quotients == primes.map(prime => F64(1_000_000 / prime))
  expect list.columns == primes.map(prime => classes.column_of(u64(prime)))
  for value in 0..=1000 {
    expect list.count_up_to(value) == primes.count(prime => prime <= value)
  }

  for i, prime in primes { expect list.weights(i, prime).pieces[0] == prime * prime }
}

test "the bound on the number of primes holds" {
  var count = 0
  for value in 2..3000 {
    if List.filled_by(value.isqrt() - 1, i => i + 2).all(factor => value % factor != 0) {
      count += 1
    }

    expect count <= most_primes(value)
  }
}
