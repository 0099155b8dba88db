// Exact fractions. They aren't kept in lowest terms, so compare them with `is_less` and not `==`.
import big { Integer }

pub data Fraction { numerator: Integer, denominator: Integer } where denominator.sign() > 0

// Far enough for anything that a spreadsheet can hold, without letting 1e999999999 fill the memory.
const max_exponent = 324

pub fn Fraction.whole(n: Integer) -> Fraction {
  Fraction { numerator: n, denominator: Integer.from_int(1) }
}

pub fn Fraction.of(numerator: Int, denominator: Int = 1) -> Fraction {
  Fraction { numerator: Integer.from_int(numerator), denominator: Integer.from_int(denominator) }
}

pub fn Fraction.power_of_ten(exponent: Int) -> Fraction {
  ten = Integer.from_int(10)
  Fraction { numerator: ten.pow(max(exponent, 0)), denominator: ten.pow(max(-exponent, 0)) }
}

// Reads a decimal such as 12, -0.5 or 1.5e-3.
pub fn Fraction.parse(text: Str) -> Fraction? {
  lower = text.lower_ascii()
  (mantissa, exponent_text) = lower.cut('e')
  exponent = try (exponent_text else "0").to_int()
  if not (-max_exponent <= exponent <= max_exponent) { return none }

  (whole, after_point) = mantissa.cut('.')
  decimals = after_point else ""
  if not decimals.bytes.all(byte => byte.is_digit()) { return none }

  digits = try Integer.parse_decimal("{whole}{decimals}")
  Fraction.whole(digits).mul(Fraction.power_of_ten(exponent - decimals.size))
}

pub fn Fraction.sign(self) -> Int { @numerator.sign() }

pub fn Fraction.neg(self) -> Fraction { Fraction { ..self, numerator: @numerator.neg() } }

pub fn Fraction.abs(self) -> Fraction { Fraction { ..self, numerator: @numerator.abs() } }

pub fn Fraction.add(self, other: Fraction) -> Fraction {
  Fraction {
    numerator: @numerator.mul(other.denominator).add(other.numerator.mul(@denominator)),
    denominator: @denominator.mul(other.denominator),
  }
}

pub fn Fraction.sub(self, other: Fraction) -> Fraction { @add(other.neg()) }

pub fn Fraction.mul(self, other: Fraction) -> Fraction {
  Fraction {
    numerator: @numerator.mul(other.numerator),
    denominator: @denominator.mul(other.denominator),
  }
}

pub fn Fraction.div(self, divisor: Fraction) -> Fraction {
  require divisor.sign() != 0

  numerator = @numerator.mul(divisor.denominator)
  Fraction {
    numerator: if divisor.sign() < 0 { numerator.neg() } else { numerator },
    denominator: @denominator.mul(divisor.numerator.abs()),
  }
}

pub fn Fraction.half(self) -> Fraction { @mul(Fraction.of(1, 2)) }

pub fn Fraction.is_less(self, other: Fraction) -> Bool {
  @numerator.mul(other.denominator).compare(other.numerator.mul(@denominator)) < 0
}

pub fn Fraction.min(self, other: Fraction) -> Fraction {
  if other.is_less(self) { other } else { self }
}

pub fn Fraction.max(self, other: Fraction) -> Fraction {
  if @is_less(other) { other } else { self }
}

pub fn Fraction.round(self, rounding: Round) -> Integer {
  @numerator.div_rounded(@denominator, rounding) else panic("a denominator isn't zero")
}

// Returns the power of ten of the first significant digit, which is -2 for 0.034.
pub fn Fraction.leading_place(self) -> Int {
  require @sign() != 0

  guess = @numerator.abs().decimal().size - @denominator.decimal().size
  if @abs().is_less(Fraction.power_of_ten(guess)) { guess - 1 } else { guess }
}

pub fn Fraction.to_float(self) -> F64? { @numerator.divide_to_float(@denominator) }
