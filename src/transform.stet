// Carries readings and their error bars through a transformation, onto a grid of whole numbers.
part proofs/transform

import big { Integer }
import ./fraction { Fraction, Ratio }
import ./lines { Bar, Point }
import ./logarithm
import ./readings { Reading, are_above_zero, true_sign, true_signs }

// `slack` is how many grid units a bar is lengthened by at each end, to cover rounding. Rounding
// outward means that a reported conflict is always real.
pub table Transformation | title: Str     | slack: Int {
  plain                  | "plain values" | 0
  ln                     | "logarithms"   | 1
  reciprocal             | "reciprocals"  | 1
}

// A transformed reading, with the uncertainty that the usual propagation rule gives it.
pub data Sample { point: Point, spread: Fraction }

// The readings after one transformation. Coordinates are the values times their scale.
// Each reading has a bar, but no sample if its error took it to zero or across.
pub data Plot {
  transformation: Transformation,
  x_scale: Integer,
  y_scale: Integer,
  samples: List<Sample?>,
  bars: List<Bar>,
} where x_scale.sign() > 0 and y_scale.sign() > 0

// The transformation has no value for the reading at this index.
pub data Undefined { index: Size }

// The grid is so fine that every bar is at least 10^20 units long.
const guard_digits = 20

pub fn Plot.new(transformation: Transformation, readings: [Reading]) -> Plot {
  require not readings.is_empty()
  claim succeeds
    == every reading in readings { transformation.is_defined_for(true_sign(reading, readings)) }

  claim if are_above_zero(readings) { succeeds }
  claim if fails Undefined { index } {
    index < readings.size
      and not transformation.is_defined_for(true_sign(readings[index], readings))
  }

  claim if succeeds {
    result.transformation == transformation and result.carries(readings)
  }

  signs = true_signs(readings)
  if signs.find_where(sign => not transformation.accepts(sign)) is some(index) {
    fail Undefined { index }
  }

  x_scale = common_denominator(readings.map(reading => reading.x))
  y_scale = y_scale_for(transformation, readings, x_scale)
  var samples = List<Sample?>(), bars = List<Bar>()
  for index, reading in readings {
    invariant bars.size == index and samples.size == index
    invariant every at, done in readings[..index] {
      done.x.ratio().times(x_scale.value()).equals(bars[at].x.value())
        and transformation.is_bar_of(done, signs[at], bars[at], y_scale)
        and (samples[at] is not none) == transformation.keeps(done.value.ratio(), signs[at])
    }

    x = scaled(reading.x, x_scale)
    proof scaling_is_exact(reading.x, x_scale, x)
    samples.push(transformation.carry_sample(reading, signs[index], x, y_scale))
    bars.push(transformation.carry_bar(reading, signs[index], x, y_scale))
  }

  Plot { transformation, x_scale, y_scale, samples, bars }
}

// Converts a slope on the grid to the readings' own units.
pub fn Plot.true_slope(self, slope: Fraction) -> Fraction {
  slope.mul(Fraction { numerator: @x_scale, denominator: @y_scale })
}

// Returns the samples of the readings that have one. They have at least two different x values.
pub fn Plot.dots(self) -> List<Sample> { @samples.filter_map(sample => sample) }

// Returns where another reading's dot would be, off the grid, if it would have one. `sign` is the
// side of zero that its true value is on.
pub fn Plot.height_of(self, value: Fraction, sign: Int) -> Fraction? {
  if not @transformation.accepts(sign) { return none }

  Fraction { numerator: try @transformation.carry(value, sign, @y_scale), denominator: @y_scale }
}

// Returns the least and the greatest x.
pub fn Plot.x_range(self) -> (Integer, Integer) {
  var left = @bars[0].x, right = @bars[0].x
  for bar in @bars {
    if lines.is_less(bar.x, left) { left = bar.x }
    if lines.is_less(right, bar.x) { right = bar.x }
  }

  (left, right)
}

fn Transformation.accepts(self, sign: Int) -> Bool {
  match self {
    :plain => true
    :ln => sign > 0
    :reciprocal => sign != 0
  }
}

// Returns the transformed value times `scale`, with an error of less than 1.
fn Transformation.apply(self, value: Fraction, scale: Integer) -> Integer {
  claim @gives(value.ratio(), scale, result.value())

  match self {
    :plain => scaled(value, scale)
    :ln => logarithm.scaled_ln(value, scale)
    :reciprocal => scaled(Fraction.of(1).div(value), scale)
  }
}

// Returns the factor by which a small error grows, near a value of this size.
fn Transformation.stretch(self, size: Fraction) -> Fraction {
  match self {
    :plain => Fraction.of(1)
    :ln => Fraction.of(1).div(size)
    :reciprocal => Fraction.of(1).div(size.mul(size))
  }
}

fn Transformation.carry_sample(
  self,
  reading: Reading,
  sign: Int,
  x: Integer,
  scale: Integer,
) -> Sample? {
  claim (result is not none) == @keeps(reading.value.ratio(), sign)

  y = try @carry(reading.value, sign, scale)
  spread = reading.uncertainty.mul(@stretch(reading.value.abs()))
  Sample { point: Point { x, y }, spread: spread.mul(Fraction.whole(scale)) }
}

// Transforms each end by itself, so the bar may come out lopsided. Logarithms and reciprocals run
// off to infinity at zero, so an end that reaches zero is open.
fn Transformation.carry_bar(self, reading: Reading, sign: Int, x: Integer, scale: Integer) -> Bar {
  claim result.x == x
  claim if scale.value() > 0
      and is_on_grid(reading.value, scale)
      and is_on_grid(reading.uncertainty, scale) {
    @is_bar_of(reading, sign, result, scale)
  }

  low = @carry(reading.value.sub(reading.uncertainty), sign, scale)
  high = @carry(reading.value.add(reading.uncertainty), sign, scale)
  (bottom, top) = match self {
    :plain | :ln => (low, high)
    :reciprocal => (high, low)
  }

  proof plain_ends_are_exact(reading, scale)
  Bar { x, bottom: bottom.map(y => y.sub_int(@slack)), top: top.map(y => y.add_int(@slack)) }
}

// Returns none if the value has to be on the side of zero that `sign` gives, and isn't.
fn Transformation.carry(self, value: Fraction, sign: Int, scale: Integer) -> Integer? {
  claim (result is not none) == @keeps(value.ratio(), sign)
  claim if result is some(y) { @gives(value.ratio(), scale, y.value()) }

  if self is :plain or value.sign() == sign { @apply(value, scale) } else { none }
}

// Returns a scale that keeps plain values exact. It grows with the x values on their grid, so that
// rounding can't add up to a visible change in a slope.
fn y_scale_for(transformation: Transformation, readings: [Reading], x_scale: Integer) -> Integer {
  claim result.value() > 0
  claim every reading in readings {
    is_on_grid(reading.value, result) and is_on_grid(reading.uncertainty, result)
  }

  var digits = 0
  for reading in readings {
    // A bar is stretched least at the end that's farthest from zero.
    least_stretch = transformation.stretch(reading.value.abs().add(reading.uncertainty))
    digits = max(digits, -reading.uncertainty.mul(least_stretch).leading_place())
  }

  x_digits = readings.map(reading => scaled(reading.x, x_scale).decimal().size).max()
    else panic("there are readings")
  common = common_denominator(readings.flat_map(reading => [reading.value, reading.uncertainty]))
  refinement = Integer.from_int(10).pow(digits + x_digits + guard_digits)
  scale = common.mul(refinement)
  prove every reading in readings {
    is_on_grid(reading.value, scale) and is_on_grid(reading.uncertainty, scale)
  } by {
    finer_grid_keeps(reading.value, common, refinement.value(), scale)
    finer_grid_keeps(reading.uncertainty, common, refinement.value(), scale)
  }

  scale
}

// A table's denominators are powers of ten, so this is the largest of them.
fn common_denominator(values: [Fraction]) -> Integer {
  claim result.value() > 0 and every value in values { is_on_grid(value, result) }

  var common = Integer.from_int(1)
  for index, value in values {
    invariant common.value() > 0 and every done in values[..index] { is_on_grid(done, common) }

    if is_multiple(common, value.denominator) { continue }
    common = if is_multiple(value.denominator, common) {
      value.denominator
    } else {
      common.mul(value.denominator)
    }
  }

  common
}

fn is_multiple(n: Integer, divisor: Integer) -> Bool {
  claim if n.value() > 0 and divisor.value() > 0 { result == (n.value() % divisor.value() == 0) }

  n.magnitude.div_rem(divisor.magnitude) is some(division) and division.remainder.is_zero()
}

fn scaled(value: Fraction, scale: Integer) -> Integer {
  claim value.ratio().times(scale.value()).rounds_to(result.value())

  value.mul(Fraction.whole(scale)).round(:half_even)
}

// The plot has one bar for each reading, in the same order and at exactly the same x, and a sample
// for just those readings that the transformation keeps.
pub spec fn Plot.carries(self, readings: [Reading]) -> Bool {
  @bars.size == readings.size
    and @samples.size == readings.size
    and every index, reading in readings {
      spec sign = true_sign(reading, readings)
      reading.x.ratio().times(@x_scale.value()).equals(@bars[index].x.value())
        and @transformation.is_defined_for(sign)
        and @transformation.is_bar_of(reading, sign, @bars[index], @y_scale)
        and (@samples[index] is not none) == @transformation.keeps(reading.value.ratio(), sign)
    }
}

pub spec fn Transformation.is_defined_for(self, sign: Int) -> Bool {
  match self {
    :plain => true
    :ln => sign == 1
    :reciprocal => sign == 1 or sign == -1
  }
}

// Logarithms and reciprocals keep only the values on the true value's side of zero.
spec fn Transformation.keeps(self, value: Ratio, sign: Int) -> Bool {
  self is :plain or value.numerator.sign() == sign
}

// Each end of the bar is an end of the reading's range. Plain ones are exact.
spec fn Transformation.is_bar_of(
  self,
  reading: Reading,
  sign: Int,
  bar: Bar,
  scale: Integer,
) -> Bool {
  opaque
  (low, high) = (reading.lowest(), reading.highest())
  match self {
    :plain => is_exact(bar.bottom, low, scale) and is_exact(bar.top, high, scale)
    :ln => @is_end(bar.bottom, sign, low, scale, -1) and @is_end(bar.top, sign, high, scale, 1)
    :reciprocal =>
      @is_end(bar.bottom, sign, high, scale, -1) and @is_end(bar.top, sign, low, scale, 1)
  }
}

spec fn is_exact(end: Integer?, value: Ratio, scale: Integer) -> Bool {
  end is some(y) and value.times(scale.value()).equals(y.value())
}

// The end is open if `value` has reached zero. Otherwise it's one unit beyond the transformed
// value.
spec fn Transformation.is_end(
  self,
  end: Integer?,
  sign: Int,
  value: Ratio,
  scale: Integer,
  outward: Int,
) -> Bool {
  y = end else return not @keeps(value, sign)
  @keeps(value, sign) and @gives(value, scale, y.value() - outward)
}

// `y` is the transformed value times `scale`, rounded. This takes `scaled_ln` as it is, and only
// tests show that it's within a unit of the true logarithm.
spec fn Transformation.gives(self, value: Ratio, scale: Integer, y: Int) -> Bool {
  opaque
  match self {
    :plain => value.times(scale.value()).rounds_to(y)
    :ln => any given: Fraction {
      given.ratio() == value
        and logarithm.scaled_ln(given, scale) returns _
        and logarithm.scaled_ln(given, scale).value() == y
    }
    :reciprocal => value.inverse().times(scale.value()).rounds_to(y)
  }
}

spec fn covers(bar: Bar, height: Ratio) -> Bool {
  (if bar.bottom is some(y) { Ratio.whole(y.value()).is_at_most(height) })
    and (if bar.top is some(y) { height.is_at_most(Ratio.whole(y.value())) })
}

// No value that a reading allows falls outside its plain bar. Nor does the reciprocal of one that's
// on the true values' side of zero.
pub proof fn bars_cover_allowed_values(plot: Plot, readings: [Reading], index: Size, value: Ratio) {
  require plot.carries(readings), index < readings.size, readings[index].allows(value)
  claim if plot.transformation is :plain {
    covers(plot.bars[index], value.times(plot.y_scale.value()))
  }

  spec sign = true_sign(readings[index], readings)
  claim if plot.transformation is :reciprocal and value.numerator.sign() == sign {
    covers(plot.bars[index], value.inverse().times(plot.y_scale.value()))
  }

  if plot.transformation is :plain {
    plain_bar_covers(readings[index], sign, plot.bars[index], plot.y_scale, value)
  }

  if plot.transformation is :reciprocal and value.numerator.sign() == sign {
    reciprocal_bar_covers(readings[index], sign, plot.bars[index], plot.y_scale, value)
  }
}
