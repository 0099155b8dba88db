import ./helpers { exact }

type Denominator = Int where 1 <= it <= 1000

fn is_same(a: Fraction, b: Fraction) -> Bool { a.sub(b).sign() == 0 }

test "decimals are read exactly" {
  expect is_same(exact("0.1").add(exact("0.2")), exact("0.3"))
  expect is_same(exact("-1.5E-3"), Fraction.of(-3, 2000))
  expect is_same(exact("-.5"), Fraction.of(-1, 2))
  expect is_same(exact("+12.e2"), Fraction.of(1200))
}

test "other text isn't a number" {
  expect Fraction.parse(each("", ".", "-", "1.2.3", ".-5", "1e", "e5", "nan", "1 2", "1e325"))
    is none
}

test "arithmetic matches whole numbers" (a: i16, b: Denominator, c: i16, d: Denominator) {
  (left, right) = (Fraction.of(a, b), Fraction.of(c, d))
  expect is_same(left.add(right), Fraction.of(a * d + c * b, b * d))
  expect is_same(left.mul(right), Fraction.of(Int(a) * c, b * d))
  expect left.is_less(right) == (a * d < c * b)
  if c != 0 { expect is_same(left.div(right).mul(right), left) }
}

test "the leading place is that of the first significant digit" {
  places = ["0.034", "0.1", "0.0999", "-1", "9.99", "1000"].map(text => exact(text).leading_place())
  expect places == [-2, -1, -2, 0, 0, 3]
}

test "a number is rounded to significant figures" {
  (text, rounded) = each(("0.012349", "0.0123"), ("-98765", "-98800"), ("0.99999", "1"), ("0", "0"))
  expect is_same(exact(text).to_figures_half_even(3), exact(rounded))
}

test "a tie is rounded to the even digit" {
  (text, rounded) = each(("2.345", "2.34"), ("2.355", "2.36"), ("-2.345", "-2.34"))
  expect is_same(exact(text).to_figures_half_even(3), exact(rounded))
  expect is_same(exact(text).to_place_half_even(-2), exact(rounded))
}
