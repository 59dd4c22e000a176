test "each way to write a million" {
  expect parse(each("1000000", "1_000_000", "1e6", "100E4", "10^6", "1_000^2")) == 1_000_000
}

test "any number reads back" (number: Size) { expect parse("{number}") == number }

test "what isn't a whole number is refused" {
  text =
    each("", "-5", "+5", "1.5e3", "1e-3", "e5", "1e", "2^", "2^3^2", "_1", "1__0", " 1", "1,000")
  expect parse(text) is none
}

test "a number that's too large is refused, not wrapped" {
  expect parse(each("9223372036854775808", "1e19", "10e18", "2^63", "2^9999999999999")) is none
}

test "a huge exponent takes no time" { expect parse("1^9000000000000000000") == 1 }
