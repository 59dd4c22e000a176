import ./wheel { Wheel }

// Returns the number's least prime factor, and its Möbius function.
fn least_factor_and_sign(number: Int) -> (Int, Int) {
  for factor in 2..=number.isqrt() {
    if number % factor != 0 { continue }
    rest = number / factor
    return (factor, if rest % factor == 0 { 0 } else { -least_factor_and_sign(rest).1 })
  }

  (number, if number == 1 { 1 } else { -1 })
}

test "the survey agrees with a plain look at each number" {
  limit = each(900, 70_000)
  planned = plan.make(limit, 1, 10, 7) else panic("four classes suit these limits")
  classes = Classes(10, 7)
  known = Factors(
    Wheel(planned.wheel, planned.wheel_turns()),
    10,
    planned.largest_cofactor(),
    planned.root,
  )
  spans = planned.spans()
  survey = run<2, 1>(planned, classes, known, spans)
  numbers = List.filled_by(limit, i => i + 1).filter(n => n.gcd(10 * planned.wheel.turn) == 1)
  small = numbers.filter(n => n <= planned.root)

  start = small.sum(d => {
    least_factor_and_sign(d).1
      * numbers.sum(n => if d * n <= limit and d * n % 10 == 7 { d * n } else { 0 })
  })

  expect survey.start == [big.Integer.from_int(start)]
  repeated = survey.repeated.numbers[..survey.repeated.numbers.size - padding]
  expect repeated == small.filter(n => least_factor_and_sign(n).1 == 0).map(n => u32(n))
  expect survey.up_to_root.even[..4].sum(total => total.words[0])
    == small.sum(n => if n > 1 and least_factor_and_sign(n).1 == 1 { n } else { 0 })
  for i, span in spans {
    primes = small.filter(n => 1 < n <= span.base and least_factor_and_sign(n).0 == n)
    expect planned.shape().join<1>(survey.before_span[i].odd)
        .last_items(4)
        .sum(total => total.words[0])
      == primes.sum()
  }

  for row, removed in survey.removed.chunks(4).list() {
    prime = Int(known.primes[row].divisor)
    multiples = small.filter(n => n > prime and least_factor_and_sign(n).0 == prime)
    expect removed.sum(total => total.words[0]) == multiples.sum()
    left = repeated.filter(n => least_factor_and_sign(n).0 > prime)
    expect survey.repeated_left.chunk(row, 4).sum(total => total.words[0]) == left.sum()
  }
}
