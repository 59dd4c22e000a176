import ./wheel { WheelSize }

// The sum of (d * x)^power over the odd d up to the root and the odd x up to limit / d.
fn all_pairs(limit: Int, power: Int) -> Int {
  var total = 0
  for d in 1..=limit.isqrt() by 2 {
    count = (limit / d + 1) / 2
    total += if power == 0 { count } else { d * count * count }
  }

  total
}

// pairs.stet proves that the width holds twice all the pairs. The smallest wheel has the most
// terms.
test "what the stages add, and what they take away, each come to at most twice all the pairs" {
  (limit, power) = (each(12, 1000, 13.pow(5), 30_000_000), each(0, 1))
  usual = plan.make(limit, power, 2, 1) else panic("one class suits these limits")
  planned = Plan { ..usual, wheel: each(usual.wheel, WheelSize.primes_to_2) }
  (sweep, before_span) = prepare<2, 1>(planned)
  var ledgers: List<Ledger<2>> = [sweep.outside_spans<2>()]
  for i, span in planned.spans() { ledgers.push(sweep.sieve_span<2>(span, before_span[i])) }
  for side in 0..2 {
    expect 0 < ledgers.sum(ledger => ledger.sums[side].to_word()) <= 2 * all_pairs(limit, power)
  }
}
