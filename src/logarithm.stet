// Natural logarithms to any precision. A float's 16 digits would do for drawing, but their rounding
// would decide whether a line just touches a bar or just misses it.
import big { Integer }
import ./fraction { Fraction }

// Each term of a series loses a few units in the last bit, and these spare bits absorb the loss.
const guard_bits = 48

// Returns ln(value) * scale, with an error of less than 1.
pub fn scaled_ln(value: Fraction, scale: Integer) -> Integer {
  require value.sign() > 0

  // Write the value as 2^doublings * top / bottom, where top / bottom is between 1/2 and 2.
  doublings = value.numerator.magnitude.bit_length() - value.denominator.magnitude.bit_length()
  top = value.numerator.shl(max(-doublings, 0))
  bottom = value.denominator.shl(max(doublings, 0))

  bits = scale.magnitude.bit_length() + guard_bits
  one = Integer.from_int(1)
  ln = ln_near_one(top, bottom, bits).add(ln_near_one(one.add(one), one, bits).mul_int(doublings))
  Fraction { numerator: ln.mul(scale), denominator: one.shl(bits) }.round(:half_even)
}

// Returns ln(top / bottom) * 2^bits, by the series 2 (z + z³/3 + z⁵/5 + …).
fn ln_near_one(top: Integer, bottom: Integer, bits: Size) -> Integer {
  difference = top.sub(bottom)
  z = Fraction { numerator: difference.abs().shl(bits), denominator: top.add(bottom) }.round(:down)
  z_squared = z.mul(z).shr(bits)

  var sum = Integer.from_int(0), power = z, divisor = 1
  while not power.is_zero() {
    term = power.div_rounded(Integer.from_int(divisor), :down) else panic("the divisor is odd")
    sum = sum.add(term)
    power = power.mul(z_squared).shr(bits)
    divisor += 2
  }

  sum.mul_int(2 * difference.sign())
}
