// Reads a whole number as a challenge would write it: 1000000, 1_000_000, 1e6 or 10^6.

// Returns none if it isn't such a number, or doesn't fit in an Int.
pub fn parse(text: Str) -> Int? {
  if text.cut('^') is (base, some(exponent)) {
    return (try digits(base)).checked_pow(try digits(exponent))
  }

  if text.lower_ascii().cut('e') is (factor, some(zeros)) {
    return (try digits(factor)).checked_mul(try Int(10).checked_pow(try digits(zeros)))
  }

  digits(text)
}

fn digits(text: Str) -> Int? {
  if text.split('_').any(group => group.is_empty()) { return none }
  Int.of(try text.replace("_", "").to_u64())
}
