import ./helpers { exact, printed }

type Positive = Int where 1 <= it <= 99_999
type Exponent = Int where -12 <= it <= 8

fn quoted(value: Str, uncertainty: Str) -> Text {
  with_uncertainty(exact(value), exact(uncertainty), place_for(exact(uncertainty)))
}

test "an uncertainty keeps one figure, or two if the first is a 1" {
  expect quoted("1.23456", "0.0432") == "1.23 ± 0.04"
  expect quoted("1.23456", "0.0143") == "1.235 ± 0.014"
  expect quoted("-27.5", "2") == "−28 ± 2"
}

test "a carry doesn't move one number's place without the other's" {
  expect quoted("9.996", "0.0996") == "10.00 ± 0.10"
  expect quoted("9.9996e-6", "3e-8") == "(1.000 ± 0.003) × 10⁻⁵"
}

test "large and small numbers share a power of ten" {
  expect quoted("1234", "310") == "(1.2 ± 0.3) × 10³"
  expect quoted("4", "310") == "(0 ± 3) × 10²"
  expect quoted("-1.234e-12", "4e-14") == "(−1.23 ± 0.04) × 10⁻¹²"
}

test "three significant figures are three, after a carry too" {
  expect ["0.012345", "2.345", "9.996", "999.4", "999.5", "3e-7"].map(
    text => print_to_figures(exact(text), 3)
  ) == ["0.0123", "2.35", "10.0", "999", "1.00 × 10³", "3.00 × 10⁻⁷"]
}

test "a value that rounds to zero has no sign" { expect quoted("-0.004", "0.05") == "0.00 ± 0.05" }

test "the printed pair has one last place, and reads back to within half of it" (
  value_digits: i32,
  value_exponent: Exponent,
  uncertainty_digits: Positive,
  uncertainty_exponent: Exponent,
) {
  value = "{value_digits}e{value_exponent}"
  uncertainty = "{uncertainty_digits}e{uncertainty_exponent}"
  text = quoted(value, uncertainty)
  (_, some(after_sign)) = text.cut_text(" ± ") else panic("no ± in {text}")
  expect text.contains("×") == text.contains(") × 10")

  (left, step) = printed(text)
  (right, right_step) = printed(after_sign)
  expect right_step == step
  expect not step.half().is_less(left.sub(exact(value)).abs())
  expect not step.half().is_less(right.sub(exact(uncertainty)).abs())
  expect right.div(step).to_float() is some(figures) and 2.0 <= figures <= 20.0
}
