type SmallPower = Int where 0 <= it <= 3

const segment = Segment { base: 300, top: 893 }

fn totals_of(numbers: [u32], classes: Classes, power: Power, value: Int) -> List<Wide<1>> {
  classes.remainders.map(remainder => {
    members =
      numbers.filter(n => n <= value and classes.column_of(n) == classes.column_of(remainder))
    wide.of<1>(u64(1000 + members.sum(n => Int(n).pow(power))))
  })
}

test "each total is that of the numbers still in, and a lookup enters it" (power: SmallPower) {
  (modulus, wanted): (u64, u64?) =
    each((2, some(u64(1))), (10, some(u64(7))), (10, none), (22, none))
  wheel = Wheel(:primes_to_5, 20)
  classes = Classes(modulus, wanted)
  var left = wheel.numbers.map(n => n + 300).filter(n => n <= 893 and u64(n).gcd(modulus) == 1)
  shape = Shape {
    most_places: wheel.numbers.size,
    columns: classes.count(),
    power,
    bits: 5,
    limbs: power + 1,
  }

  var totals = SegmentTotals(shape)
  totals.start(wheel, classes, segment, left)
  for prime in [u32(7), 13] {
    totals.remove(wheel, classes, left.filter(n => n % prime == 0))
    left.retain(n => n % prime != 0)
  }

  var carried = List.filled(shape.row_size(), u64(0))
  carried[..classes.count()].fill(1000)
  totals.add_up(edit carried)
  expect shape.join<1>(carried) == totals_of(left, classes, power, segment.top)
  if each(false, true) { totals.flatten(wheel, is_busy: each(false, true)) }

  values = [301, 306, 307, 419, 420, 421, 600, 893]
  numbers: List<u32> = [7, 13, 17, 19, 23, 29, 31, 37]
  factor = Factor { sign: :minus, weight: wide.of<1>(2), column: classes.column_of(3) }
  var expected = Ledger<2>(classes, power), entered = Ledger<2>(classes, power)
  for i, value in values {
    expect totals.up_to<1>(wheel, value) == totals_of(left, classes, power, value)
    var alone = List.filled(classes.count(), wide.of<1>(0))
    alone[classes.column_of(numbers[i])] = wide.small_power<1>(numbers[i], power)
    expected.enter_product(classes, factor, alone, totals.up_to<1>(wheel, value))
  }

  totals.look_up(wheel, classes, factor, numbers, edit entered, (edit halves) => {
    for i, value in values { halves[i] = i32(segment.half_of(value)) }
  })

  expect entered.balances(classes) == expected.balances(classes)
}

test "planes are only merged while their totals fit in a word" {
  (wheel, classes) = (Wheel(:primes_to_5, 20), Classes(2, 1))
  shape = Shape { most_places: wheel.numbers.size, columns: 1, power: 2, bits: 22, limbs: 2 }
  (low, planes) = each((u64(1 << 44) - 50, 1), (u64(1 << 44) - 49, 2))
  var totals = SegmentTotals(shape), carried = [low, (1 << 20) - 1]
  totals.start(wheel, classes, Segment { base: 0, top: 30 }, [u32(7)])
  totals.add_up(edit carried)
  totals.flatten(wheel, is_busy: false)
  expect totals.in_use == planes
  expect totals.up_to<2>(wheel, 30) == shape.join<2>(carried)
}
