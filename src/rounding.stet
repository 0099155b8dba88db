// Rounds and prints numbers as a lab report does. A *place* is a power of ten, so -2 is hundredths.
import big { Integer }
import ./fraction { Fraction }

const superscript_digits: List<Text> = ["⁰", "¹", "²", "³", "⁴", "⁵", "⁶", "⁷", "⁸", "⁹"]

// Returns the place to round an uncertainty to. It keeps one significant figure, or two if the
// first is a 1, since rounding 0.14 to 0.1 would lose almost a third of it.
pub fn place_for(uncertainty: Fraction) -> Int {
  require uncertainty.sign() > 0

  uncertainty.half().leading_place()
}

// Prints a value and its uncertainty to the same place, as in 1.23 ± 0.04 or (1.23 ± 0.04) × 10⁻⁵.
pub fn with_uncertainty(value: Fraction, uncertainty: Fraction, place: Int) -> Text {
  exponent = exponent_for(value.abs().max(uncertainty), place)
  pair = "{digits(value, place, exponent)} ± {digits(uncertainty, place, exponent)}"
  if exponent == 0 { pair } else { "({pair}){times_ten_to(exponent)}" }
}

// Prints a number to a place, as in 1.23 or 1.23 × 10⁻⁵.
pub fn to_place(value: Fraction, place: Int) -> Text {
  exponent = exponent_for(value, place)
  "{digits(value, place, exponent)}{times_ten_to(exponent)}"
}

// Returns the power of ten to factor out of a number. That avoids a long run of leading zeros, and
// trailing zeros that would look significant, as in 1200 ± 300.
pub fn exponent_for(value: Fraction, place: Int) -> Int {
  leading = place + steps(value, place).abs().decimal().size - 1
  if place > 0 or leading < -4 { leading } else { 0 }
}

// Prints value / 10^exponent, with the value rounded to `place`.
pub fn digits(value: Fraction, place: Int, exponent: Int) -> Text {
  require place <= exponent

  count = steps(value, place)
  decimals = exponent - place
  padded = count.abs().decimal().pad_start(decimals + 1, '0')
  point = padded.size - decimals
  sign = if count.sign() < 0 { "−" } else { "" }
  if decimals == 0 { "{sign}{padded}" } else { "{sign}{padded[..point]}.{padded[point..]}" }
}

pub fn times_ten_to(exponent: Int) -> Text {
  if exponent == 0 { return "" }

  sign = if exponent < 0 { "⁻" } else { "" }
  raised = "{exponent.abs()}".bytes.map(digit => superscript_digits[digit - '0']).join("")
  " × 10{sign}{raised}"
}

// Returns the nearest whole number of 10^place. A tie goes away from zero.
fn steps(value: Fraction, place: Int) -> Integer {
  value.mul(Fraction.power_of_ten(-place)).round(:half_up)
}
