// A quantity that's worked out from the lines through every bar.
import big { Integer }
import ./fraction { Fraction, Ratio }
import ./logarithm
import ./rounding

// `best` is the best fit's value. If `is_one_value`, only rounding keeps `least` from `greatest`.
pub data Estimate { best: Fraction, least: Fraction, greatest: Fraction, is_one_value: Bool }

// An uncertainty of zero has no last place, so a range that's one value is given to this many.
const lone_figures = 3

// The grid's rounding shows in about the 20th figure, and mustn't be what settles a tie.
const trusted_figures = 12

pub spec fn Estimate.covers(self, value: Ratio) -> Bool {
  opaque
  value.denominator > 0 and @least.ratio().is_at_most(value) and value.is_at_most(@greatest.ratio())
}

// The range runs between the powers of e that are computed for two whole numbers, which are a unit
// or more to either side of `power`. This takes `scaled_exp` as it is, and only tests show that
// it's within a unit.
pub spec fn Estimate.covers_exp(self, power: Ratio, scale: Integer) -> Bool {
  opaque
  any low: Integer, high: Integer {
    logarithm.scaled_exp(low, scale) returns _
      and logarithm.scaled_exp(high, scale) returns _
      and @least == logarithm.scaled_exp(low, scale)
      and @greatest == logarithm.scaled_exp(high, scale)
      and Ratio.whole(low.value() + 1).is_at_most(power)
      and power.is_at_most(Ratio.whole(high.value() - 1))
  }
}

pub fn Estimate.scaled(self, factor: Fraction) -> Estimate {
  require factor.sign() > 0
  claim every value: Ratio {
    if @covers(value) { result.covers(value.mul(factor.ratio())) }
  } by {
    fraction.products_keep_order(@least.ratio(), value, factor.ratio(), factor.ratio())
    fraction.products_keep_order(value, @greatest.ratio(), factor.ratio(), factor.ratio())
  }

  Estimate {
    ..self,
    best: @best.mul(factor),
    least: @least.mul(factor),
    greatest: @greatest.mul(factor),
  }
}

// The range is no wider than it has to be only if the same line gives both of the least values, and
// likewise the greatest.
pub fn Estimate.mul(self, other: Estimate) -> Estimate {
  require @least.sign() > 0, other.least.sign() > 0
  claim every a: Ratio, b: Ratio {
    if @covers(a) and other.covers(b) { result.covers(a.mul(b)) }
  } by {
    prove a.numerator > 0 and b.numerator > 0 and @greatest.numerator.value() > 0
    fraction.products_keep_order(@least.ratio(), a, other.least.ratio(), b)
    fraction.products_keep_order(a, @greatest.ratio(), b, other.greatest.ratio())
  }

  Estimate {
    best: @best.mul(other.best),
    least: @least.mul(other.least),
    greatest: @greatest.mul(other.greatest),
    is_one_value: @is_one_value and other.is_one_value,
  }
}

pub fn Estimate.inverse(self) -> Estimate {
  require @least.sign() > 0
  claim every value: Ratio {
    if @covers(value) { result.covers(value.inverse()) }
  }

  Estimate { ..self, best: @best.inverse(), least: @greatest.inverse(), greatest: @least.inverse() }
}

// Raises e to this power, which is in units of 1 / scale. The range is rounded outward.
pub fn Estimate.exp(self, scale: Integer) -> Estimate {
  claim every power: Ratio {
    if @covers(power) { result.covers_exp(power, scale) }
  }

  (low, high) = (@least.round(:floor).sub_int(1), @greatest.round(:ceiling).add_int(1))
  prove every power: Ratio {
    if @covers(power) {
      Ratio.whole(low.value() + 1).is_at_most(power)
        and power.is_at_most(Ratio.whole(high.value() - 1))
    }
  } by {
    fraction.order_carries_over(Ratio.whole(low.value() + 1), @least.ratio(), power)
    fraction.order_carries_over(power, @greatest.ratio(), Ratio.whole(high.value() - 1))
  }

  Estimate {
    ..self,
    best: logarithm.scaled_exp(@best.round(:half_even), scale),
    least: logarithm.scaled_exp(low, scale),
    greatest: logarithm.scaled_exp(high, scale),
  }
}

// Drops the figures that come from the grid. A limit that's really 0.8245 is a hair less after a
// logarithm and back, and would be printed as 0.824.
pub fn Estimate.settled(self) -> Estimate {
  if @is_one_value { return self }

  place = rounding.place_for(@uncertainty()) - trusted_figures
  Estimate {
    ..self,
    best: @best.to_place_half_even(place),
    least: @least.to_place_half_even(place),
    greatest: @greatest.to_place_half_even(place),
  }
}

// Prints the value, its uncertainty, its unit and its range, as in 2.5 ± 0.3 s (2.16 to 2.81).
pub fn Estimate.text(self, unit_suffix: Str) -> Text {
  if @is_one_value {
    trusted = @best.to_figures_half_even(trusted_figures)
    return "{rounding.print_to_figures(trusted, lone_figures)}{unit_suffix}"
  }

  place = rounding.place_for(@uncertainty())
  from = rounding.print_to_place(@least, place - 1)
  to = rounding.print_to_place(@greatest, place - 1)
  "{rounding.with_uncertainty(@best, @uncertainty(), place)}{unit_suffix} ({from} to {to})"
}

fn Estimate.uncertainty(self) -> Fraction { @greatest.sub(@least).half() }
