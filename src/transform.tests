import ./helpers { exact }
import ./readings

type Hundredths = Int where 1 <= it <= 500
type Share = Int where -10 <= it <= 10

// Returns the first row's bar, in true units.
fn ends(transformation: Transformation, row: Str) -> (F64?, F64?) {
  plot = Plot(transformation, readings.parse("{row}\n9,1,0.5").readings)
  bar = plot.bars[0]
  (bar.bottom?.divide_to_float(plot.y_scale), bar.top?.divide_to_float(plot.y_scale))
}

test "each end of a bar is transformed by itself" {
  expect ends(:plain, "0,3,1") == (2.0, 4.0)
  expect ends(:ln, "0,3,1") == (0.6931471805599453, 1.3862943611198906)
  expect ends(:reciprocal, "0,3,1") == (0.25, 0.5)
  expect ends(:reciprocal, "0,-3,1") == (-0.5, -0.25)
}

test "an end that reaches zero is open" {
  expect ends(:plain, "0,1,1") == (0.0, 2.0)
  expect ends(:ln, "0,1,1") == (none, 0.6931471805599453)
  expect ends(:reciprocal, "0,1,3") == (0.25, none)
  expect ends(:reciprocal, "0,-1,3") == (none, -0.25)
}

test "a reading with no logarithm or reciprocal is named" {
  rows = readings.parse("0,1,1\n1,-1,1\n2,0,1").readings
  expect Plot(:ln, rows) fails Undefined { index: 1 }
  expect Plot(:reciprocal, rows) fails Undefined { index: 2 }
}

test "a bar covers every value that the reading allows" (
  transformation: Transformation,
  value: Hundredths,
  uncertainty: Hundredths,
  share: Share,
) {
  allowed = Fraction.of(value * 10 + uncertainty * share, 1000)
  if allowed.sign() <= 0 and transformation is not :plain { return }

  plot = Plot(transformation, readings.parse("0,{value}e-2,{uncertainty}e-2\n0.5,1,1").readings)
  scale = Fraction.whole(plot.y_scale)
  finer = Integer.from_int(1_000_000)
  image = match transformation {
    :plain => allowed.mul(scale)
    :ln => Fraction {
      numerator: logarithm.scaled_ln(allowed, plot.y_scale.mul(finer)),
      denominator: finer,
    }
    :reciprocal => scale.div(allowed)
  }

  if plot.bars[0].bottom is some(y) { expect not image.is_less(Fraction.whole(y)) }
  if plot.bars[0].top is some(y) { expect not Fraction.whole(y).is_less(image) }
}

test "a slope converts back from the grid" {
  plot = Plot(:plain, readings.parse("0.25,1,0.1\n0.75,2.5,0.1").readings)
  line = lines.Line.joining(plot.samples[0].point, plot.samples[1].point)
  expect plot.true_slope(line.slope()).sub(exact("3")).sign() == 0
}
