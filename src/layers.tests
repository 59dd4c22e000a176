type Largest = u32 where 1 <= it <= 400

fn least_factor(number: u32) -> u32 {
  for factor in 2..Int(number) {
    if Int(number) % factor == 0 { return u32(factor) }
  }

  number
}

test "the layers up to 27" {
  sorted = Layers(27, 2)
  expect sorted.numbers == [3, 9, 15, 21, 27, 5, 25, 1, 7, 11, 13, 17, 19, 23]
  expect sorted.layers
    == [Layer { prime: 3, start: 0, end: 5 }, Layer { prime: 5, start: 5, end: 7 }]
}

test "each number that's coprime to the modulus is in its layer" (largest: Largest, half: u16) {
  modulus = 2 * (u64(half) + 1)
  sorted = Layers(largest, modulus)
  coprime = List.filled_by(largest, i => u32(i + 1)).filter(n => u64(n).gcd(modulus) == 1)
  expect sorted.numbers.sorted() == coprime
  expect count(largest, modulus) == coprime.size
  for place, number in sorted.numbers {
    expect sorted.place_of(number) == place
    factor = least_factor(number)
    found = sorted.layers.first_where(layer => layer.start <= place < layer.end)?.prime
    expect found == if 1 < factor and factor * factor <= largest { u64(factor) } else { none }
  }
}
