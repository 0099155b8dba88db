// A quantity that's worked out from the lines through every bar.
import ./fraction { Fraction }
import ./rounding

// `best` is the best fit's value. If `is_one_value`, only rounding keeps `least` from `greatest`.
pub data Estimate { best: Fraction, least: Fraction, greatest: Fraction, is_one_value: Bool }

// An uncertainty of zero has no last place, so a range that's one value is given to this many.
const lone_figures = 3

// The grid's rounding shows in about the 20th figure, and mustn't be what settles a tie.
const trusted_figures = 12

// Prints the value, its uncertainty, its unit and its range, as in 2.5 ± 0.3 s (2.16 to 2.81).
pub fn Estimate.text(self, unit_suffix: Str) -> Text {
  if @is_one_value {
    return "{rounding.to_figures(@best.to_figures(trusted_figures), lone_figures)}{unit_suffix}"
  }

  place = rounding.place_for(@uncertainty())
  range = "{rounding.to_place(@least, place - 1)} to {rounding.to_place(@greatest, place - 1)}"
  "{rounding.with_uncertainty(@best, @uncertainty(), place)}{unit_suffix} ({range})"
}

fn Estimate.uncertainty(self) -> Fraction { @greatest.sub(@least).half() }
