import ./helpers { exact }

type Positive = Int where 1 <= it <= 1_000_000

// The expected digits come from Python's decimal module.
test "logarithms are right to 40 places" {
  scale = Integer.from_int(10).pow(40)
  expect scaled_ln(exact("1"), scale).decimal() == "0"
  expect scaled_ln(exact("2"), scale).decimal() == "6931471805599453094172321214581765680755"
  expect scaled_ln(exact("0.731"), scale).decimal() == "-3133418192323585483315972328341190516560"
  expect scaled_ln(exact("1.0000000001"), scale).decimal() == "999999999950000000003333333333"
  expect scaled_ln(exact("6.022e23"), scale).decimal()
    == "547548765689225928200093073209710253944465"
  expect scaled_ln(exact("1e-300"), scale).decimal()
    == "-6907755278982137052053974364053092622803304"
}

test "logarithms agree with floating point" (top: Positive, bottom: Positive) {
  ln = scaled_ln(Fraction.of(top, bottom), Integer.from_int(1_000_000_000_000))
  expect ln.to_float() is some(scaled)
    and scaled.is_near((F64(top) / F64(bottom)).ln() * 1e12, 0.51)
}
