// How a number's value follows from its words.
part of wide

proof fn same_low(a: [u64], b: [u64], count: Int) {
  require count <= a.size, count <= b.size, every k in 0..count { a[k] == b[k] }
  claim low(a, count) == low(b, count)
}

proof fn word_and_carry(index: Int, word: Int, carry: Int, total: Int) {
  require index >= 0, word + (1 << 64) * carry == total
  claim place(index) * word + place(index + 1) * carry == place(index) * total
}

proof fn one_word_changed(before: [u64], after: [u64], at: Int, count: Int) {
  require 0 <= at < count <= before.size, after == before.with_item_at(at, after[at])
  decreases count
  claim low(after, count) == low(before, count) + place(at) * (after[at] - before[at])

  if count > at + 1 {
    one_word_changed(before, after, at, count - 1)
  } else {
    same_low(before, after, at)
  }
}

proof fn places_multiply(i: Int, j: Int) {
  require i >= 0, j >= 0
  decreases j
  claim place(i + j) == place(i) * place(j)

  if j > 0 { places_multiply(i, j - 1) }
}

proof fn places_grow(i: Int, j: Int) {
  require i <= j
  claim place(i) <= place(j)
}

// The words from `count` to `end` add nothing, or at least the weight of the first.
proof fn rest_adds(words: [u64], count: Int, end: Int) {
  require 0 <= count <= end <= words.size
  decreases end
  claim low(words, end) >= low(words, count)
  claim if every k in count..end { words[k] == 0 } {
    low(words, end) == low(words, count)
  } else {
    low(words, end) >= low(words, count) + place(count)
  }

  if end > count {
    rest_adds(words, count, end - 1)
    places_grow(count, end - 1)
  }
}

// Either the words have the exact total, or something was lost and the total doesn't fit.
spec fn has_or_lost(value: Int, lost: u64, exact: Int, words: Int) -> Bool {
  if lost == 0 { value == exact } else { exact >= place(words) }
}

proof fn row_step(
  before: [u64],
  after: [u64],
  at: Int,
  j: Int,
  factor: u64,
  right: [u64],
  carried: u64,
  carry: u64,
) {
  require at >= 0,
    0 <= j < right.size,
    at + j < before.size,
    after == before.with_item_at(at + j, after[at + j])
  require after[at + j] + (1 << 64) * carry == factor * right[j] + before[at + j] + carried
  claim low(after, before.size) + place(at + j + 1) * carry - place(at) * factor * low(right, j + 1)
    == low(before, before.size) + place(at + j) * carried - place(at) * factor * low(right, j)

  one_word_changed(before, after, at + j, before.size)
  places_multiply(at, j)
}

proof fn row_added(
  left: [u64],
  right: [u64],
  i: Int,
  n: Int,
  start: Int,
  before: Int,
  was_lost: u64,
  after: Int,
  beyond: u64,
  lost: u64,
) {
  spec kept = (n - i).clamp(0, right.size)

  require 0 <= i < left.size, right.size <= n, i == 0 or left[i] != 0, after >= 0, start >= 0
  require has_or_lost(before, was_lost, start + low(left, i) * low(right, right.size), n)
  require after + place(n) * beyond == before + place(i) * left[i] * low(right, kept)
  require (lost == 0)
    == (was_lost == 0 and beyond == 0 and every j in kept..right.size { right[j] == 0 })

  claim has_or_lost(after, lost, start + low(left, i + 1) * low(right, right.size), n)

  left_out = low(right, right.size) - low(right, kept)
  rest_adds(right, kept, right.size)
  if left_out > 0 {
    places_multiply(i, kept)
    places_grow(n, i + kept)
  }
}

proof fn division_step(
  before: [u64],
  after: [u64],
  i: Int,
  n: Int,
  divisor: u64,
  carried: u64,
  carry: u64,
) {
  require 0 <= i < n <= before.size, after == before.with_item_at(i, after[i])
  require after[i] * divisor + carry == carried * (1 << 64) + before[i]
  claim (low(after, n) - low(after, i)) * divisor + place(i) * carry
    == (low(before, n) - low(before, i + 1)) * divisor
      + place(i + 1) * carried
      + place(i) * before[i]
}
