// A quantity that's worked out from the lines through every bar.
import big { Integer }
import ./fraction { Fraction }
import ./logarithm
import ./rounding

// `best` is the best fit's value. If `is_one_value`, only rounding keeps `least` from `greatest`.
pub data Estimate { best: Fraction, least: Fraction, greatest: Fraction, is_one_value: Bool }

// An uncertainty of zero has no last place, so a range that's one value is given to this many.
const lone_figures = 3

// The grid's rounding shows in about the 20th figure, and mustn't be what settles a tie.
const trusted_figures = 12

pub fn Estimate.scaled(self, factor: Fraction) -> Estimate {
  require factor.sign() > 0

  Estimate {
    ..self,
    best: @best.mul(factor),
    least: @least.mul(factor),
    greatest: @greatest.mul(factor),
  }
}

// The range is no wider than it has to be only if the same line gives both of the least values, and
// likewise the greatest.
pub fn Estimate.mul(self, other: Estimate) -> Estimate {
  require @least.sign() > 0, other.least.sign() > 0

  Estimate {
    best: @best.mul(other.best),
    least: @least.mul(other.least),
    greatest: @greatest.mul(other.greatest),
    is_one_value: @is_one_value and other.is_one_value,
  }
}

pub fn Estimate.inverse(self) -> Estimate {
  require @least.sign() > 0

  Estimate { ..self, best: @best.inverse(), least: @greatest.inverse(), greatest: @least.inverse() }
}

// Raises e to this power, which is in units of 1 / scale. The range is rounded outward.
pub fn Estimate.exp(self, scale: Integer) -> Estimate {
  Estimate {
    ..self,
    best: logarithm.scaled_exp(@best.round(:half_even), scale),
    least: logarithm.scaled_exp(@least.round(:floor).sub_int(1), scale),
    greatest: logarithm.scaled_exp(@greatest.round(:ceiling).add_int(1), scale),
  }
}

// Drops the figures that come from the grid. A limit that's really 0.8245 is a hair less after a
// logarithm and back, and would be printed as 0.824.
pub fn Estimate.settled(self) -> Estimate {
  if @is_one_value { return self }

  place = rounding.place_for(@uncertainty()) - trusted_figures
  Estimate {
    ..self,
    best: @best.to_place(place),
    least: @least.to_place(place),
    greatest: @greatest.to_place(place),
  }
}

// Prints the value, its uncertainty, its unit and its range, as in 2.5 ± 0.3 s (2.16 to 2.81).
pub fn Estimate.text(self, unit_suffix: Str) -> Text {
  if @is_one_value {
    return "{rounding.to_figures(@best.to_figures(trusted_figures), lone_figures)}{unit_suffix}"
  }

  place = rounding.place_for(@uncertainty())
  range = "{rounding.to_place(@least, place - 1)} to {rounding.to_place(@greatest, place - 1)}"
  "{rounding.with_uncertainty(@best, @uncertainty(), place)}{unit_suffix} ({range})"
}

fn Estimate.uncertainty(self) -> Fraction { @greatest.sub(@least).half() }
