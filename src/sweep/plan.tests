test "the segments cover the small quotients once, from multiples of the turn" {
  limit = each(4, 1000, 2310 * 2310, 1_000_000_000_000)
  plan = make(limit, 0, 2, 1) else panic("one class suits any limit from 4")
  var covered = 0
  for span in plan.spans() {
    plan.each_segment(span, plan.segment_turns, segment => {
      expect segment.base == covered and segment.base % plan.wheel.turn == 0
      expect 0 < segment.top - segment.base <= plan.segment_turns * plan.wheel.turn
      covered = segment.top
    })
  }

  expect covered == limit.isqrt()
}

test "more classes take a smaller wheel, and too many have no plan" {
  limit = 1_000_000_000_000
  expect make(limit, 1, 10, 7)?.wheel == :primes_to_11
  expect make(limit, 0, 202, none)?.wheel == :primes_to_5
  expect make(limit, 0, 2018, none)?.wheel == :primes_to_2
  expect make(limit, 0, 2018, 1) is none
  expect make(1000, 0, 2018, none) is none
  expect make(limit, 0, 1_000_000_000_000_000_000, none) is none
}

type HalfModulus = u64 where 1 <= it <= 600

test "any plan's spans cover the small quotients once, from multiples of the turn" (
  limit: Limit,
  power: Power,
  half: HalfModulus,
) {
  plan = make(limit, power, 2 * half, none) else return
  var covered = 0
  for span in plan.spans() {
    expect span.base == covered and span.base % plan.wheel.turn == 0 and span.base < span.top
    covered = span.top
  }

  expect covered == limit.isqrt()
}

// Only the row count keeps the period short enough for `split_by_period`, and the largest limit
// leaves the most to that.
test "every modulus that has a plan has a period and columns that the sweep can index" {
  set_time_limit(120s)
  for modulus in 2..=largest_modulus by 2 {
    plan = make(width.max_limit, 0, u64(modulus), none) else continue
    expect wheel_sums.period(plan.wheel, modulus) < 1 << 23
    expect plane.stride_for(plan.columns) <= u16.max_value()
  }
}
