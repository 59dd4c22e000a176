import ./request { Class, unrestricted }
import ./width { max_limit, max_power }

fn table_bytes(limit: Int, power: Int, class: Class) -> Int {
  bytes_needed(Request { limit, power, class }) - overhead_bytes
}

test "a hundred times the limit takes ten times the memory" {
  small = table_bytes(10_000_000_000_000, 1, unrestricted)
  large = table_bytes(1_000_000_000_000_000, 1, unrestricted)
  expect 999 * small < 100 * large < 1001 * small
}

test "no modulus takes twice what the unrestricted total does" (modulus: request.Modulus) {
  limit = 100_000_000
  class = Class { remainder: 1 % modulus, modulus }
  expect table_bytes(limit, 3, class) < 2 * table_bytes(limit, 3, unrestricted)
}

test "a class with at most one prime needs no tables" {
  expect table_bytes(max_limit, max_power, Class { remainder: 2, modulus: 4 }) == 0
}

test "a request fits in just what it needs, and not in a byte less" {
  asked = Request { limit: max_limit, power: max_power, class: unrestricted }
  admit(asked, bytes_needed(asked))
  expect admit(asked, bytes_needed(asked) - 1) fails Refusal { .. }
}
