import ./helpers { exact, is_above_ln, is_below_ln }

type Positive = Int where 1 <= it <= 1_000_000
type Exponent = Int where -324 <= it <= 324
type Digits = Int where 0 <= it <= 120

fn is_within_a_unit(value: Fraction, scale: Integer) -> Bool {
  ln = scaled_ln(value, scale)
  is_below_ln(ln.sub_int(1), scale, value) and is_above_ln(ln.add_int(1), scale, value)
}

// The expected digits come from Python's decimal module.
test "logarithms are right to 40 places" {
  scale = Integer.from_int(10).pow(40)
  expect scaled_ln(exact("1"), scale).decimal() == "0"
  expect scaled_ln(exact("2"), scale).decimal() == "6931471805599453094172321214581765680755"
  expect scaled_ln(exact("0.731"), scale).decimal() == "-3133418192323585483315972328341190516560"
  expect scaled_ln(exact("1.0000000001"), scale).decimal() == "999999999950000000003333333333"
  expect scaled_ln(exact("6.022e23"), scale).decimal()
    == "547548765689225928200093073209710253944465"
  expect scaled_ln(exact("1e-300"), scale).decimal()
    == "-6907755278982137052053974364053092622803304"
}

test "logarithms agree with floating point" (top: Positive, bottom: Positive) {
  ln = scaled_ln(Fraction.of(top, bottom), Integer.from_int(1_000_000_000_000))
  expect ln.to_float() is some(scaled)
    and scaled.is_near((F64(top) / F64(bottom)).ln() * 1e12, 0.51)
}

// The proof that a bar covers its reading stops at this.
test "a logarithm is within a unit, at any size and on any grid" (
  top: Positive,
  bottom: Positive,
  exponent: Exponent,
  grid_digits: Digits,
) {
  value = Fraction.of(top, bottom).mul(Fraction.power_of_ten(exponent))
  expect is_within_a_unit(value, Integer.from_int(10).pow(grid_digits))
}

test "so it is next to a power of two, where the series is slowest or shortest" {
  power = each("0.25", "0.5", "1", "2", "1024")
  nudge = exact(each("-1e-60", "0", "1e-60"))
  expect is_within_a_unit(exact(power).add(nudge), Integer.from_int(10).pow(each(20, 90)))
}

test "so it is for the longest numbers that a table may have" {
  text = each("{"9".repeat(5000)}e324", ".{"0".repeat(4999)}7e-324")
  expect is_within_a_unit(exact(text), Integer.from_int(10).pow(400))
}

fn is_undone_within_a_unit(y: Integer, scale: Integer) -> Bool {
  value = scaled_exp(y, scale)
  is_below_ln(y.sub_int(1), scale, value) and is_above_ln(y.add_int(1), scale, value)
}

test "a power of e is within a unit, at any size and on any grid" (
  thousandths: Positive,
  is_negative: Bool,
  grid_digits: Digits,
) {
  scale = Integer.from_int(10).pow(grid_digits)
  y = scale.mul_int(if is_negative { -thousandths } else { thousandths })
  expect is_undone_within_a_unit(y, scale.mul_int(1000))
}

test "so it is next to a whole number of doublings, however many" {
  scale = Integer.from_int(10).pow(each(20, 90))
  value = exact(each("1", "2", "0.5", "1024", "{"9".repeat(5000)}e324"))
  expect is_undone_within_a_unit(scaled_ln(value, scale).add_int(each(-1, 0, 1)), scale)
}

test "the bounds that judge a logarithm tell one unit from the next" {
  (two, scale) = (exact("2"), Integer.from_int(1_000_000))
  (under, over) = (Integer.from_int(693_147), Integer.from_int(693_148))
  expect is_below_ln(under, scale, two) and not is_below_ln(over, scale, two)
  expect is_above_ln(over, scale, two) and not is_above_ln(under, scale, two)
}
