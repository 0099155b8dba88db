import ./helpers { exact, is_above_ln, is_below_ln, table_of }

type Hundredths = Int where 1 <= it <= 500
type SignedHundredths = Int where -500 <= it <= 500
type Exponent = Int where -300 <= it <= 300
type Share = Int where -10 <= it <= 10

// Returns the first row's bar, in true units.
fn ends(transformation: Transformation, row: Str) -> (F64?, F64?) {
  plot = Plot(transformation, table_of("{row}\n9,1,0.5").readings)
  bar = plot.bars[0]
  (bar.bottom?.divide_to_float(plot.y_scale), bar.top?.divide_to_float(plot.y_scale))
}

test "each end of a bar is transformed by itself" {
  expect ends(:plain, "0,3,1") == (2.0, 4.0)
  expect ends(:ln, "0,3,1") == (0.6931471805599453, 1.3862943611198906)
  expect ends(:reciprocal, "0,3,1") == (0.25, 0.5)
  expect ends(:reciprocal, "0,-3,1") == (-0.5, -0.25)
}

test "an end that reaches zero is open" {
  expect ends(:plain, "0,1,1") == (0.0, 2.0)
  expect ends(:ln, "0,1,1") == (none, 0.6931471805599453)
  expect ends(:reciprocal, "0,1,3") == (0.25, none)
  expect ends(:reciprocal, "0,-1,3") == (none, -0.25)
}

test "a reading with no logarithm or reciprocal is named" {
  rows = table_of("0,1,1\n1,-1,1\n2,0,1").readings
  expect Plot(:ln, rows) fails Undefined { index: 1 }
  expect Plot(:reciprocal, rows) fails Undefined { index: 2 }
}

test "a reading at or below zero keeps its bar, if the others are above zero at two x values" {
  zero = each("0,0,2", "0,-1,3")
  expect ends(:ln, "{zero}\n5,1,1") == (none, 0.6931471805599453)
  expect ends(:reciprocal, "{zero}\n5,1,1") == (0.5, none)
  expect ends(:ln, "{zero}\n9.0,2,1") fails Undefined { index: 0 }
  expect ends(:ln, "{zero}\n5,1,1\n7,-1,1") fails Undefined { index: 0 }
}

test "a bar covers every value that the reading allows" (
  transformation: Transformation,
  value: SignedHundredths,
  uncertainty: Hundredths,
  share: Share,
  has_two_others: Bool,
) {
  others = if has_two_others { "0.5,1,1\n1,1,1" } else { "0.5,1,1" }
  rows = table_of("0,{value}e-2,{uncertainty}e-2\n{others}").readings
  sign = if has_two_others and value + uncertainty > 0 { 1 } else { value.sign() }
  if transformation is :ln and sign <= 0 or transformation is :reciprocal and sign == 0 {
    expect Plot(transformation, rows) fails Undefined { index: 0 }
    return
  }

  plot = Plot(transformation, rows)
  (bar, scale) = (plot.bars[0], plot.y_scale)
  for tenths in [-10, share, 10] {
    allowed = Fraction.of(value * 10 + uncertainty * tenths, 1000)
    if transformation is not :plain and allowed.sign() != sign { continue }
    if transformation is :ln {
      if bar.bottom is some(y) { expect is_below_ln(y, scale, allowed) }
      if bar.top is some(y) { expect is_above_ln(y, scale, allowed) }
      continue
    }

    units = Fraction.whole(scale)
    image = if transformation is :plain { units.mul(allowed) } else { units.div(allowed) }
    if bar.bottom is some(y) { expect not image.is_less(Fraction.whole(y)) }
    if bar.top is some(y) { expect not Fraction.whole(y).is_less(image) }
  }
}

test "a negative reading's bar is the mirror image of a positive one's" (
  value: Hundredths,
  uncertainty: Hundredths,
) {
  rows = table_of("0,{value}e-2,{uncertainty}e-2\n1,-{value}e-2,{uncertainty}e-2").readings
  for transformation in [Transformation.plain, :reciprocal] {
    bars = Plot(transformation, rows).bars
    expect bars[1].bottom == bars[0].top?.neg() and bars[1].top == bars[0].bottom?.neg()
  }
}

// An end is at most two units out, so that's less than 10^-19 of the bar.
test "every bar is at least 10^20 units long" (
  transformation: Transformation,
  rows: [(Hundredths, Exponent, Hundredths, Exponent); 2],
) {
  text = rows.map(((value, power, uncertainty, other)) => "{value}e{power},{uncertainty}e{other}")
  for bar in Plot(transformation, table_of("0,{text[0]}\n1,{text[1]}").readings).bars {
    if bar.bottom is some(bottom) and bar.top is some(top) {
      expect top.sub(bottom).compare(Integer.from_int(10).pow(20)) >= 0
    }
  }
}

test "a slope converts back from the grid" {
  plot = Plot(:plain, table_of("0.25,1,0.1\n0.75,2.5,0.1").readings)
  line = lines.Line.joining(plot.dots()[0].point, plot.dots()[1].point)
  expect plot.true_slope(line.slope()).sub(exact("3")).sign() == 0
}
