// Exact fractions. They aren't kept in lowest terms, so compare them with `is_less` and not `==`.
part proofs/fraction

import big { Integer }

pub data Fraction { numerator: Integer, denominator: Integer } where denominator.sign() > 0

// A fraction for claims to calculate with, apart from the code that they check.
pub spec data Ratio { numerator: Int, denominator: Int }

pub spec fn Fraction.ratio(self) -> Ratio {
  Ratio { numerator: @numerator.value(), denominator: @denominator.value() }
}

pub spec fn Ratio.whole(n: Int) -> Ratio { Ratio { numerator: n, denominator: 1 } }

pub spec fn Ratio.plus(self, other: Ratio) -> Ratio {
  Ratio {
    numerator: @numerator * other.denominator + other.numerator * @denominator,
    denominator: @denominator * other.denominator,
  }
}

pub spec fn Ratio.minus(self, other: Ratio) -> Ratio { @plus(other.times(-1)) }

pub spec fn Ratio.times(self, factor: Int) -> Ratio {
  Ratio { numerator: @numerator * factor, denominator: @denominator }
}

pub spec fn Ratio.mul(self, other: Ratio) -> Ratio {
  Ratio { numerator: @numerator * other.numerator, denominator: @denominator * other.denominator }
}

pub spec fn Ratio.over(self, divisor: Int) -> Ratio {
  Ratio { numerator: @numerator, denominator: @denominator * divisor }
}

pub spec fn Ratio.abs(self) -> Ratio {
  if @numerator < 0 { @times(-1) } else { self }
}

// This times 10^exponent.
pub spec fn Ratio.shifted(self, exponent: Int) -> Ratio {
  Ratio {
    numerator: @numerator * 10.power(max(exponent, 0)),
    denominator: @denominator * 10.power(max(-exponent, 0)),
  }
}

pub spec fn Ratio.inverse(self) -> Ratio {
  if @numerator < 0 {
    Ratio { numerator: -@denominator, denominator: -@numerator }
  } else {
    Ratio { numerator: @denominator, denominator: @numerator }
  }
}

// This and the comparisons below need denominators that are above zero.
pub spec fn Ratio.is_at_most(self, other: Ratio) -> Bool {
  @numerator * other.denominator <= other.numerator * @denominator
}

pub spec fn Ratio.equals(self, n: Int) -> Bool { @numerator == n * @denominator }

// This is at least `low` times 10^place, and less than `high` times that.
pub spec fn Ratio.is_within(self, low: Int, high: Int, place: Int) -> Bool {
  steps = @shifted(-place)
  low * steps.denominator <= steps.numerator < high * steps.denominator
}

// No whole number is nearer than `n`.
pub spec fn Ratio.rounds_to(self, n: Int) -> Bool {
  -@denominator <= 2 * (@numerator - n * @denominator) <= @denominator
}

// Far enough for anything that a spreadsheet can hold, without letting 1e999999999 fill the memory.
const max_exponent = 324

pub fn Fraction.whole(n: Integer) -> Fraction {
  Fraction { numerator: n, denominator: Integer.from_int(1) }
}

pub fn Fraction.of(numerator: Int, denominator: Int = 1) -> Fraction {
  Fraction { numerator: Integer.from_int(numerator), denominator: Integer.from_int(denominator) }
}

pub fn Fraction.power_of_ten(exponent: Int) -> Fraction {
  claim result.ratio() == Ratio.whole(1).shifted(exponent)

  proof powers_agree(max(exponent, 0))   // For the numerator.
  proof powers_agree(max(-exponent, 0))  // For the denominator.
  ten = Integer.from_int(10)
  Fraction { numerator: ten.pow(max(exponent, 0)), denominator: ten.pow(max(-exponent, 0)) }
}

// Reads a decimal such as 12, -0.5 or 1.5e-3.
pub fn Fraction.parse(text: Str) -> Fraction? {
  lower = text.lower_ascii()
  (mantissa, exponent_text) = lower.cut('e')
  exponent = try (exponent_text else "0").to_int()
  if not (-max_exponent <= exponent <= max_exponent) { return none }

  (whole, after_point) = mantissa.cut('.')
  decimals = after_point else ""
  if not decimals.bytes.all(byte => byte.is_digit()) { return none }

  digits = try Integer.parse_decimal("{whole}{decimals}")
  Fraction.whole(digits).mul(Fraction.power_of_ten(exponent - decimals.size))
}

pub fn Fraction.sign(self) -> Int {
  claim result == if @numerator.value() < 0 { -1 } else if @numerator.value() > 0 { 1 } else { 0 }

  @numerator.sign()
}

pub fn Fraction.neg(self) -> Fraction { Fraction { ..self, numerator: @numerator.neg() } }

pub fn Fraction.abs(self) -> Fraction { Fraction { ..self, numerator: @numerator.abs() } }

pub fn Fraction.add(self, other: Fraction) -> Fraction {
  claim result.ratio() == @ratio().plus(other.ratio())

  Fraction {
    numerator: @numerator.mul(other.denominator).add(other.numerator.mul(@denominator)),
    denominator: @denominator.mul(other.denominator),
  }
}

pub fn Fraction.sub(self, other: Fraction) -> Fraction {
  claim result.ratio() == @ratio().minus(other.ratio())

  @add(other.neg())
}

pub fn Fraction.mul(self, other: Fraction) -> Fraction {
  Fraction {
    numerator: @numerator.mul(other.numerator),
    denominator: @denominator.mul(other.denominator),
  }
}

pub fn Fraction.div(self, divisor: Fraction) -> Fraction {
  require divisor.sign() != 0

  numerator = @numerator.mul(divisor.denominator)
  Fraction {
    numerator: if divisor.sign() < 0 { numerator.neg() } else { numerator },
    denominator: @denominator.mul(divisor.numerator.abs()),
  }
}

pub fn Fraction.inverse(self) -> Fraction {
  claim result.ratio() == @ratio().inverse()

  Fraction.of(1).div(self)
}

pub fn Fraction.half(self) -> Fraction { @mul(Fraction.of(1, 2)) }

pub fn Fraction.is_less(self, other: Fraction) -> Bool {
  @numerator.mul(other.denominator).compare(other.numerator.mul(@denominator)) < 0
}

pub fn Fraction.min(self, other: Fraction) -> Fraction {
  if other.is_less(self) { other } else { self }
}

pub fn Fraction.max(self, other: Fraction) -> Fraction {
  if @is_less(other) { other } else { self }
}

pub fn Fraction.round(self, rounding: Round) -> Integer {
  @numerator.div_rounded(@denominator, rounding) else panic("a denominator isn't zero")
}

// Returns the power of ten of the first significant digit, which is -2 for 0.034.
pub fn Fraction.leading_place(self) -> Int {
  require @sign() != 0
  claim @ratio().abs().is_within(1, 10, result)

  guess = @numerator.abs().decimal().size - @denominator.decimal().size
  proof quotient_is_below(@numerator.magnitude.value(), @denominator.value(), guess + 1)
  proof quotient_is_below(@denominator.value(), @numerator.magnitude.value(), 1 - guess)
  if @abs().is_less(Fraction.power_of_ten(guess)) { guess - 1 } else { guess }
}

// Rounds to this many significant figures. A tie goes to the even digit, which is for working
// values. What's printed is rounded by rounding.stet, where a tie goes away from zero.
pub fn Fraction.to_figures_half_even(self, figures: Int) -> Fraction {
  if @sign() == 0 { return self }

  @to_place_half_even(@leading_place() + 1 - figures)
}

// Rounds to a whole number of 10^place, and a tie to an even one.
pub fn Fraction.to_place_half_even(self, place: Int) -> Fraction {
  step = Fraction.power_of_ten(place)
  Fraction.whole(@div(step).round(:half_even)).mul(step)
}

pub fn Fraction.to_float(self) -> F64? { @numerator.divide_to_float(@denominator) }
