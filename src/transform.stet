// Carries readings and their error bars through a transformation, onto a grid of whole numbers.
import big { Integer }
import ./fraction { Fraction }
import ./lines { Bar, Point }
import ./logarithm
import ./readings { Reading }

// `slack` is how many grid units a bar is lengthened by at each end, to cover rounding. Rounding
// outward means that a reported conflict is always real.
pub table Transformation | title: Str     | slack: Int {
  plain                  | "plain values" | 0
  ln                     | "logarithms"   | 1
  reciprocal             | "reciprocals"  | 1
}

// A transformed reading, with the uncertainty that the usual propagation rule gives it.
pub data Sample { point: Point, spread: Fraction }

// The readings after one transformation. Coordinates are the true values times their scale.
pub data Plot {
  transformation: Transformation,
  x_scale: Integer,
  y_scale: Integer,
  samples: List<Sample>,
  bars: List<Bar>,
}

// The transformation has no value for the reading at this index.
pub data Undefined { index: Size }

// The grid is so fine that every bar is at least 10^20 units long.
const guard_digits = 20

pub fn Plot.new(transformation: Transformation, readings: [Reading]) -> Plot {
  require not readings.is_empty()

  if readings.find_where(reading => not transformation.accepts(reading.value)) is some(index) {
    fail Undefined { index }
  }

  x_scale = common_denominator(readings.map(reading => reading.x))
  y_scale = y_scale_for(transformation, readings, x_scale)
  var samples = List<Sample>(), bars = List<Bar>()
  for reading in readings {
    x = scaled(reading.x, x_scale)
    spread = reading.uncertainty.mul(transformation.stretch(reading.value.abs()))
    samples.push(Sample {
      point: Point { x, y: transformation.apply(reading.value, y_scale) },
      spread: spread.mul(Fraction.whole(y_scale)),
    })

    bars.push(transformation.carry_bar(reading, x, y_scale))
  }

  Plot { transformation, x_scale, y_scale, samples, bars }
}

// Converts a slope on the grid to the readings' own units.
pub fn Plot.true_slope(self, slope: Fraction) -> Fraction {
  slope.mul(Fraction { numerator: @x_scale, denominator: @y_scale })
}

// Returns the least and the greatest x.
pub fn Plot.x_range(self) -> (Integer, Integer) {
  var left = @bars[0].x, right = @bars[0].x
  for bar in @bars {
    if lines.is_less(bar.x, left) { left = bar.x }
    if lines.is_less(right, bar.x) { right = bar.x }
  }

  (left, right)
}

fn Transformation.accepts(self, value: Fraction) -> Bool {
  match self {
    :plain => true
    :ln => value.sign() > 0
    :reciprocal => value.sign() != 0
  }
}

// Returns the transformed value times `scale`, with an error of less than 1.
fn Transformation.apply(self, value: Fraction, scale: Integer) -> Integer {
  match self {
    :plain => scaled(value, scale)
    :ln => logarithm.scaled_ln(value, scale)
    :reciprocal => scaled(Fraction.of(1).div(value), scale)
  }
}

// Returns the factor by which a small error grows, near a value of this size.
fn Transformation.stretch(self, size: Fraction) -> Fraction {
  match self {
    :plain => Fraction.of(1)
    :ln => Fraction.of(1).div(size)
    :reciprocal => Fraction.of(1).div(size.mul(size))
  }
}

// Transforms each end by itself, so the bar may come out lopsided. Logarithms and reciprocals run
// off to infinity at zero, so an end that reaches zero is open.
fn Transformation.carry_bar(self, reading: Reading, x: Integer, scale: Integer) -> Bar {
  low = @carry_end(reading, reading.value.sub(reading.uncertainty), scale)
  high = @carry_end(reading, reading.value.add(reading.uncertainty), scale)
  (bottom, top) = match self {
    :plain | :ln => (low, high)
    :reciprocal => (high, low)
  }

  Bar { x, bottom: bottom.map(y => y.sub_int(@slack)), top: top.map(y => y.add_int(@slack)) }
}

fn Transformation.carry_end(self, reading: Reading, end: Fraction, scale: Integer) -> Integer? {
  if self is :plain or end.sign() == reading.value.sign() { @apply(end, scale) } else { none }
}

// Returns a scale that keeps plain values exact. It grows with the x values on their grid, so that
// rounding can't add up to a visible change in a slope.
fn y_scale_for(transformation: Transformation, readings: [Reading], x_scale: Integer) -> Integer {
  var digits = 0
  for reading in readings {
    // A bar is stretched least at the end that's farthest from zero.
    least_stretch = transformation.stretch(reading.value.abs().add(reading.uncertainty))
    digits = max(digits, -reading.uncertainty.mul(least_stretch).leading_place())
  }

  x_digits = readings.map(reading => scaled(reading.x, x_scale).decimal().size).max()
    else panic("there are readings")
  common_denominator(readings.flat_map(reading => [reading.value, reading.uncertainty]))
    .mul(Integer.from_int(10).pow(digits + x_digits + guard_digits))
}

fn common_denominator(values: [Fraction]) -> Integer {
  var common = Integer.from_int(1)
  for value in values {
    shared = common.magnitude.gcd(value.denominator.magnitude).to_integer()
    common = Fraction { numerator: common.mul(value.denominator), denominator: shared }.round(:down)
  }

  common
}

fn scaled(value: Fraction, scale: Integer) -> Integer {
  value.mul(Fraction.whole(scale)).round(:half_even)
}
