// Rounds and prints numbers as a lab report does. A *place* is a power of ten, so -2 is hundredths.
// A tie goes away from zero.
part proofs/rounding

import big { Integer }
import ./fraction { Fraction, Ratio }

const superscript_digits: List<Text> = ["⁰", "¹", "²", "³", "⁴", "⁵", "⁶", "⁷", "⁸", "⁹"]

// Returns the place to round an uncertainty to. It keeps one significant figure, or two if the
// first is a 1, since rounding 0.14 to 0.1 would lose almost a third of it.
pub fn place_for(uncertainty: Fraction) -> Int {
  require uncertainty.sign() > 0
  claim uncertainty.ratio().is_within(2, 20, result)

  uncertainty.half().leading_place()
}

// Prints a value and its uncertainty to the same place, as in 1.23 ± 0.04 or (1.23 ± 0.04) × 10⁻⁵.
pub fn with_uncertainty(value: Fraction, uncertainty: Fraction, place: Int) -> Text {
  claim quotes(result, value, uncertainty, place)

  exponent = exponent_for(value.abs().max(uncertainty), place)
  pair = "{digits(value, place, exponent)} ± {digits(uncertainty, place, exponent)}"
  if exponent == 0 { pair } else { "({pair}){times_ten_to(exponent)}" }
}

// Prints a number to a place, as in 1.23 or 1.23 × 10⁻⁵.
pub fn print_to_place(value: Fraction, place: Int) -> Text {
  exponent = exponent_for(value, place)
  "{digits(value, place, exponent)}{times_ten_to(exponent)}"
}

// Prints a number to this many significant figures, even where a carry makes 9.996 into 10.0.
pub fn print_to_figures(value: Fraction, figures: Int) -> Text {
  place = value.leading_place() + 1 - figures
  has_carry = steps(value, place).abs().decimal().size > figures
  print_to_place(value, if has_carry { place + 1 } else { place })
}

// Returns the power of ten to factor out of a number. That avoids a long run of leading zeros, and
// trailing zeros that would look significant, as in 1200 ± 300.
pub fn exponent_for(value: Fraction, place: Int) -> Int {
  leading = place + steps(value, place).abs().decimal().size - 1
  if place > 0 or leading < -4 { leading } else { 0 }
}

// Prints value / 10^exponent, with the value rounded to `place`.
pub fn digits(value: Fraction, place: Int, exponent: Int) -> Text {
  require place <= exponent
  claim is_rounded(result, value, place, exponent)

  count = steps(value, place)
  decimals = exponent - place
  padded = count.abs().decimal().pad_start(decimals + 1, '0')
  proof padding_keeps_value(count.magnitude.value(), decimals + 1, padded)
  point = padded.size - decimals
  sign = if count.sign() < 0 { "−" } else { "" }
  if decimals == 0 { "{sign}{padded}" } else { "{sign}{padded[..point]}.{padded[point..]}" }
}

pub fn times_ten_to(exponent: Int) -> Text {
  if exponent == 0 { return "" }

  sign = if exponent < 0 { "⁻" } else { "" }
  raised = "{exponent.abs()}".bytes.map(digit => superscript_digits[digit - '0']).join("")
  " × 10{sign}{raised}"
}

// Returns the nearest whole number of 10^place. A tie goes away from zero.
fn steps(value: Fraction, place: Int) -> Integer {
  claim is_nearest(result.value(), value.ratio().shifted(-place))

  value.mul(Fraction.power_of_ten(-place)).round(:half_up)
}

// The text is a value ± an uncertainty, with any power of ten that they share, and the last digit
// of each stands for 10^place.
pub spec fn quotes(text: [u8], value: Fraction, uncertainty: Fraction, place: Int) -> Bool {
  opaque
  any left: Text, right: Text, exponent: Int {
    pair = left + " ± " + right
    is_rounded(left, value, place, exponent)
      and is_rounded(right, uncertainty, place, exponent)
      and if exponent == 0 {
        text == pair
      } else {
        times_ten_to(exponent) returns _ and text == "(" + pair + ")" + times_ten_to(exponent)
      }
  }
}

// The text, times 10^exponent, is the value rounded to `place`.
spec fn is_rounded(text: [u8], value: Fraction, place: Int, exponent: Int) -> Bool {
  opaque
  any count: Integer {
    is_nearest(count.value(), value.ratio().shifted(-place))
      and if count.value() < 0 {
        text.starts_with("−") and reads_as(text["−".size..], -count.value(), exponent - place)
      } else {
        reads_as(text, count.value(), exponent - place)
      }
  }
}

// A tie goes away from zero.
spec fn is_nearest(n: Int, value: Ratio) -> Bool {
  error = 2 * (n * value.denominator - value.numerator)
  value.rounds_to(n)
    and error != if value.numerator < 0 { value.denominator } else { -value.denominator }
}

// The text has just this many decimals, and without its point it's the number `count`.
spec fn reads_as(text: [u8], count: Int, decimals: Int) -> Bool {
  if decimals == 0 { return is_numeral(text, count) }
  point = text.size - decimals - 1
  decimals > 0
    and point > 0
    and text[point] == '.'
    and is_numeral(text[..point] + text[point + 1..], count)
}

spec fn is_numeral(text: [u8], n: Int) -> Bool {
  text.size > 0 and (every byte in text { '0' <= byte <= '9' }) and value_of_digits(text, 10) == n
}
