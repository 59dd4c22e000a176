import big
import ./plan

type SmallPower = Int where 0 <= it <= 3

const segment = Segment { base: 300, top: 893 }

fn totals_of(numbers: [u32], classes: Classes, power: Power, value: Int) -> List<Wide<1>> {
  classes.remainders.map(remainder => {
    members =
      numbers.filter(n => n <= value and classes.column_of(n) == classes.column_of(remainder))
    wide.of<1>(u64(1000 + members.sum(n => Int(n).pow(power))))
  })
}

test "each total is that of the numbers still in, and a lookup enters it" (power: SmallPower) {
  (modulus, wanted): (u64, u64?) =
    each((2, some(u64(1))), (10, some(u64(7))), (10, none), (22, none))
  wheel = Wheel(:primes_to_5, 20)
  classes = Classes(modulus, wanted)
  var left = wheel.numbers.map(n => n + 300).filter(n => n <= 893 and u64(n).gcd(modulus) == 1)
  shape = Shape {
    most_places: wheel.numbers.size,
    columns: classes.count(),
    power,
    bits: 5,
    limbs: power + 1,
  }

  var totals = SegmentTotals(shape)
  totals.start(wheel, classes, segment, left)
  for prime in [u32(7), 13] {
    totals.remove(wheel, classes, left.filter(n => n % prime == 0))
    left.retain(n => n % prime != 0)
  }

  var carried = List.filled(shape.row_size(), u64(0))
  carried[..classes.count()].fill(1000)
  totals.add_up(edit carried)
  expect shape.join<1>(carried) == totals_of(left, classes, power, segment.top)
  if each(false, true) { totals.flatten(wheel, is_busy: each(false, true)) }

  values = [301, 306, 307, 419, 420, 421, 600, 893]
  numbers: List<u32> = [7, 13, 17, 19, 23, 29, 31, 37]
  factor = Factor { sign: :minus, weight: wide.of<1>(2), column: classes.column_of(3) }
  var expected = Ledger<2>(classes, power), entered = Ledger<2>(classes, power)
  for i, value in values {
    expect totals.up_to<1>(wheel, value) == totals_of(left, classes, power, value)
    var alone = List.filled(classes.count(), wide.of<1>(0))
    alone[classes.column_of(numbers[i])] = wide.small_power<1>(numbers[i], power)
    expected.enter_product(classes, factor, alone, totals.up_to<1>(wheel, value))
  }

  totals.look_up(wheel, classes, factor, numbers, edit entered, (edit halves) => {
    for i, value in values { halves[i] = i32(segment.half_of(value)) }
  })

  expect entered.balances(classes) == expected.balances(classes)
}

test "planes are only merged while their totals fit in a word" {
  (wheel, classes) = (Wheel(:primes_to_5, 20), Classes(2, 1))
  shape = Shape { most_places: wheel.numbers.size, columns: 1, power: 2, bits: 22, limbs: 2 }
  (low, planes) = each((u64(1 << 44) - 50, 1), (u64(1 << 44) - 49, 2))
  var totals = SegmentTotals(shape), carried = [low, (1 << 20) - 1]
  totals.start(wheel, classes, Segment { base: 0, top: 30 }, [u32(7)])
  totals.add_up(edit carried)
  totals.flatten(wheel, is_busy: false)
  expect totals.in_use == planes
  expect totals.up_to<2>(wheel, 30) == shape.join<2>(carried)
}

// The last whole segment below the root, with every number of the wheel still in.
fn fullest_segment(planned: plan.Plan, wheel: Wheel) -> (Segment, List<u32>) {
  length = planned.segment_turns * wheel.size.turn
  base = (planned.root / length - 1) * length
  numbers = wheel.numbers[..planned.segment_places()].map(number => number + u32(base))
  (Segment { base, top: base + length }, numbers)
}

test "a busy segment counts every place of the longest segment" {
  usual = plan.make(width.max_limit, 0, 2, 1) else panic("one class suits this limit")
  planned = each(usual, plan.Plan { ..usual, wheel: :primes_to_2, segment_turns: 32 * 1024 })
  (wheel, classes) = (Wheel(planned.wheel, planned.wheel_turns()), Classes(2, 1))
  (last, numbers) = fullest_segment(planned, wheel)
  var totals = SegmentTotals(planned.shape()), carried = [u64(wheel.count_up_to(last.base))]
  totals.start(wheel, classes, last, numbers)
  totals.add_up(edit carried)
  totals.flatten(wheel, is_busy: true)

  var entered = Ledger<1>(classes, 0)
  batch = numbers[..batch_size]
  totals.look_up(wheel, classes, Factor.unit<1>(:plus), batch, edit entered, (edit halves) => {
    halves.fill(i32(last.half_of(last.top)))
  })

  expect entered.sums[0].to_word() == batch_size * wheel.count_up_to(last.top)
}

test "the planes hold a last segment, with the most that could be carried into it" {
  // Each is the last root before the pieces get smaller, or the largest of all.
  root = each(5_045_039, 20_184_779, 80_739_119, 322_961_099, 1_000_000_000)
  planned = plan.make(root * root, 16, 2, 1) else panic("one class suits these limits")
  shape = planned.shape()
  next = plan.make(min((root + 1) * (root + 1), width.max_limit), 16, 2, 1)
  expect root == 1_000_000_000 or next?.shape().bits == shape.bits - 1

  (wheel, classes) = (Wheel(planned.wheel, planned.wheel_turns()), Classes(2, 1))
  (last, numbers) = fullest_segment(planned, wheel)
  most = u64(wheel.count_up_to(last.base)) * ((u64(1) << (2 * shape.bits)) - 1)
  var totals = SegmentTotals(shape), carried = List.filled(shape.row_size(), most)
  var expected = shape.join<10>(carried)[0].to_nat()
  for number in numbers { expected = expected.add(big.Nat.from_u64(number).pow(16)) }

  totals.start(wheel, classes, last, numbers)
  totals.add_up(edit carried)
  totals.flatten(wheel, is_busy: true)
  expect totals.up_to<10>(wheel, last.top)[0].to_nat() == expected
}
