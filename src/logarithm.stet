// Natural logarithms to any precision. A float's 16 digits would do for drawing, but their rounding
// would decide whether a line just touches a bar or just misses it.
import big { Integer }
import ./fraction { Fraction }

// Each term of a series loses a few units in the last bit, and these spare bits absorb the loss.
const guard_bits = 48

// Returns ln(value) * scale, with an error of less than 1.
pub fn scaled_ln(value: Fraction, scale: Integer) -> Integer {
  require value.sign() > 0

  // Write the value as 2^doublings * top / bottom, where top / bottom is between 1/2 and 2.
  doublings = value.numerator.magnitude.bit_length() - value.denominator.magnitude.bit_length()
  top = value.numerator.shl(max(-doublings, 0))
  bottom = value.denominator.shl(max(doublings, 0))

  bits = scale.magnitude.bit_length() + guard_bits
  one = Integer.from_int(1)
  ln = ln_near_one(top, bottom, bits).add(ln_near_one(one.add(one), one, bits).mul_int(doublings))
  Fraction { numerator: ln.mul(scale), denominator: one.shl(bits) }.round(:half_even)
}

// Undoes `scaled_ln`: returns a value whose logarithm, times `scale`, is within 1 of `y`.
pub fn scaled_exp(y: Integer, scale: Integer) -> Fraction {
  require scale.sign() > 0

  // Write y / scale as doublings * ln(2) + rest, where rest is between 0 and ln(2).
  bits = scale.magnitude.bit_length() + guard_bits
  one = Integer.from_int(1)
  power = Fraction { numerator: y.shl(bits), denominator: scale }.round(:floor)
  split = power.div_rem_floor(ln_near_one(one.add(one), one, bits)) else panic("ln(2) isn't zero")
  doublings = split.quotient.to_int() else panic("the result fits in memory")

  // The series is 1 + rest + rest²/2! + rest³/3! + …
  var sum = Integer.from_int(0), term = one.shl(bits), divisor = 1
  while not term.is_zero() {
    sum = sum.add(term)
    term = term.mul(split.remainder).shr(bits).div_rounded(Integer.from_int(divisor), :down)
      else panic("the divisor starts at 1")
    divisor += 1
  }

  Fraction {
    numerator: sum.shl(max(doublings, 0)),
    denominator: one.shl(bits + max(-doublings, 0)),
  }
}

// Returns ln(top / bottom) * 2^bits, by the series 2 (z + z³/3 + z⁵/5 + …).
fn ln_near_one(top: Integer, bottom: Integer, bits: Size) -> Integer {
  difference = top.sub(bottom)
  z = Fraction { numerator: difference.abs().shl(bits), denominator: top.add(bottom) }.round(:down)
  z_squared = z.mul(z).shr(bits)

  var sum = Integer.from_int(0), power = z, divisor = 1
  while not power.is_zero() {
    term = power.div_rounded(Integer.from_int(divisor), :down) else panic("the divisor is odd")
    sum = sum.add(term)
    power = power.mul(z_squared).shr(bits)
    divisor += 2
  }

  sum.mul_int(2 * difference.sign())
}
