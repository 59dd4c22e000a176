// Division by a number that's used many times, done by multiplying with its reciprocal.
part proofs/reciprocal

pub type Divisor = u64 where 2 <= it <= 1 << 62
type Shift = Int where 0 <= it < 62

// `multiplier` is 2^(64 + shift) / divisor, rounded up by too little to change any quotient.
pub type Divider { pub readonly divisor: Divisor, multiplier: u64, shift: Shift }
  claim 0 < @multiplier * @divisor - (1 << 64) * (1 << @shift) <= 2 * (1 << @shift)

pub fn Divider.new(divisor: Divisor) -> Divider {
  claim result.divisor == divisor

  shift = (divisor - 1).bit_width() - 1
  (rounded_down, _) = (u64(1) << shift).div_wide(0, divisor)
  Divider { divisor, multiplier: rounded_down + 1, shift }
}

pub inline fn Divider.divide(self, dividend: u64) -> u64 {
  require dividend < 1 << 63
  claim result == dividend / @divisor

  proof rounding_is_harmless(dividend, @divisor, @multiplier, 1 << @shift)
  dividend.mul_high(@multiplier) >> @shift
}

// Multiplies by `factor` and takes the remainder, with no division (Shoup's method).
pub type Multiplier {
  pub readonly factor: u64,
  pub readonly modulus: Divisor,
  ratio: u64,  // 2^64 * factor / modulus
}
  claim 0 <= (1 << 64) * @factor - @ratio * @modulus < @modulus

pub fn Multiplier.new(factor: u64, modulus: Divisor) -> Multiplier {
  require factor < modulus
  claim result.factor == factor and result.modulus == modulus

  Multiplier { factor, modulus, ratio: factor.div_wide(0, modulus).0 }
}

pub inline fn Multiplier.times(self, value: u64) -> u64 {
  claim result == value * @factor % @modulus

  // The estimated quotient is at most 1 too low, so the difference is right though its parts wrap.
  rest = value *% @factor -% value.mul_high(@ratio) *% @modulus
  spec estimate = value.mul_high(@ratio)
  proof estimate_is_close(value, @factor, @modulus, @ratio, estimate)
  prove rest == value * @factor - estimate * @modulus
  min(rest, rest -% @modulus)
}

// Returns the number below the modulus whose product with `value` leaves 1.
pub fn inverse(value: u64, modulus: Divisor) -> u64 {
  claim result < modulus and result * value % modulus == 1

  // Euclid's algorithm. Each remainder is `value` times its coefficient, modulo the modulus.
  var previous: u64 = modulus, remainder = value % modulus
  var previous_coefficient = 0, coefficient = 1
  spec var turns = (-1, Int(value / modulus))  // how many moduli each of the two leaves out
  while remainder != 1 {
    invariant previous == previous_coefficient * value - turns.0 * modulus
    invariant remainder == coefficient * value - turns.1 * modulus

    if remainder == 0 {
      panic("a value that shares a factor with the modulus has no inverse")
    }

    steps = Int(previous / remainder)
    spec turns = (turns.1, turns.0 - steps * turns.1)
    (previous, remainder) = (remainder, previous % remainder)
    (previous_coefficient, coefficient) = (coefficient, previous_coefficient - steps * coefficient)
  }

  proof remainder_is_unique(
    coefficient.floor_mod(Int(modulus)) * value,
    modulus,
    turns.1 - coefficient.floor_div(Int(modulus)) * value,
    1,
  )
  u64(coefficient.floor_mod(Int(modulus)))
}
