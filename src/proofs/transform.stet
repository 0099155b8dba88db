// Why plain values land exactly on the grid, and why a bar's ends enclose all that's between them.
part of transform

// The value times the scale is a whole number.
spec fn is_on_grid(value: Fraction, scale: Integer) -> Bool {
  scale.value() % value.denominator.value() == 0
}

proof fn finer_grid_keeps(value: Fraction, scale: Integer, factor: Int, finer: Integer) {
  require scale.value() > 0, factor > 0, finer.value() == scale.value() * factor
  require is_on_grid(value, scale)
  claim is_on_grid(value, finer)
}

spec fn grid_units(value: Fraction, scale: Integer) -> Int {
  claim if is_on_grid(value, scale) { value.ratio().times(scale.value()).equals(result) }

  value.numerator.value() * (scale.value() / value.denominator.value())
}

proof fn rounding_keeps_whole(value: Ratio, whole: Int) {
  require value.denominator > 0, value.equals(whole)
  claim every y: Integer {
    if value.rounds_to(y.value()) { value.equals(y.value()) }
  }
}

proof fn scaling_is_exact(value: Fraction, scale: Integer, y: Integer) {
  require is_on_grid(value, scale), value.ratio().times(scale.value()).rounds_to(y.value())
  claim value.ratio().times(scale.value()).equals(y.value())

  rounding_keeps_whole(value.ratio().times(scale.value()), grid_units(value, scale))
}

proof fn plain_ends_are_exact(reading: Reading, scale: Integer) {
  claim if is_on_grid(reading.value, scale) and is_on_grid(reading.uncertainty, scale) {
    every y: Integer {
      (if Transformation.plain.gives(reading.lowest(), scale, y.value()) {
        is_exact(y, reading.lowest(), scale)
      })
        and (if Transformation.plain.gives(reading.highest(), scale, y.value()) {
          is_exact(y, reading.highest(), scale)
        })
    }
  }

  if is_on_grid(reading.value, scale) and is_on_grid(reading.uncertainty, scale) {
    (value, uncertainty) =
      (grid_units(reading.value, scale), grid_units(reading.uncertainty, scale))
    rounding_keeps_whole(reading.lowest().times(scale.value()), value - uncertainty)
    rounding_keeps_whole(reading.highest().times(scale.value()), value + uncertainty)
  }
}

// A whole number that's under the lower of two scaled values is under the higher, and the reverse.
proof fn bounds_carry_over(low: Ratio, high: Ratio, scale: Int, y: Int) {
  require low.denominator > 0, high.denominator > 0, scale > 0, low.is_at_most(high)
  claim if Ratio.whole(y).is_at_most(low.times(scale)) {
    Ratio.whole(y).is_at_most(high.times(scale))
  }

  claim if high.times(scale).is_at_most(Ratio.whole(y)) {
    low.times(scale).is_at_most(Ratio.whole(y))
  }

  mul_monotonic(low.numerator * high.denominator, high.numerator * low.denominator, scale)
}

proof fn plain_bar_covers(reading: Reading, sign: Int, bar: Bar, scale: Integer, value: Ratio) {
  require scale.value() > 0,
    Transformation.plain.is_bar_of(reading, sign, bar, scale),
    reading.allows(value)
  claim covers(bar, value.times(scale.value()))

  if bar.bottom is some(y) {
    bounds_carry_over(reading.lowest(), value, scale.value(), y.value())
  }

  if bar.top is some(y) {
    bounds_carry_over(value, reading.highest(), scale.value(), y.value())
  }
}

// On either side of zero, taking reciprocals reverses the order.
proof fn reciprocal_bar_covers(
  reading: Reading,
  sign: Int,
  bar: Bar,
  scale: Integer,
  value: Ratio,
) {
  require scale.value() > 0, Transformation.reciprocal.is_bar_of(reading, sign, bar, scale)
  require reading.allows(value), sign != 0, value.numerator.sign() == sign
  claim covers(bar, value.inverse().times(scale.value()))

  if bar.bottom is some(y) {
    bounds_carry_over(reading.highest().inverse(), value.inverse(), scale.value(), y.value())
  }

  if bar.top is some(y) {
    bounds_carry_over(value.inverse(), reading.lowest().inverse(), scale.value(), y.value())
  }
}
