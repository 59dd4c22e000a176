test "places and counts agree with a plain list, well past the turns that are kept" {
  size = each(WheelSize.all)
  wheel = Wheel(size, 2)
  var count = 0
  for value in 0..=5000 {
    if value.gcd(size.turn) == 1 {
      (base, at) = wheel.locate(count)
      expect base + wheel.numbers[at] == value
      count += 1
    }

    expect wheel.count_up_to(value) == count
    if 1 <= value <= 2 * size.turn { expect wheel.places[(value - 1) / 2] == count - 1 }
  }

  expect wheel.numbers.size == 2 * size.turn_places
  expect wheel.numbers[1] == size.next_prime
}
