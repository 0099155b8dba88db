// Maps exact values to pixels, and chooses round numbers to label.
import ./fraction { Fraction }
import ./rounding

// `low` is drawn at the pixel `start`, and `high` at `end`.
pub data Axis { low: Fraction, high: Fraction, start: F64, end: F64 } where low.is_less(high)

pub data Tick { pixel: F64, label: Text }

// A step of 1, 2 or 5 times 10^place.
pub data Step { size: Fraction, place: Int }

// Returns an axis that covers the range, with a little room at each end.
pub fn Axis.around(low: Fraction, high: Fraction, start: F64, end: F64) -> Axis {
  margin = high.sub(low).mul(Fraction.of(6, 100))
  Axis { low: low.sub(margin), high: high.add(margin), start, end }
}

pub fn Axis.covers(self, value: Fraction) -> Bool {
  not value.is_less(@low) and not @high.is_less(value)
}

// Only the final ratio is a float, so values that differ in their 20th digit still land apart.
pub fn Axis.pixel(self, value: Fraction) -> F64 {
  require @covers(value)

  share = value.sub(@low).div(@high.sub(@low)).to_float() else panic("it's between 0 and 1")
  @start + share * (@end - @start)
}

// Returns round values that split the axis into at most `parts` steps.
pub fn Axis.ticks(self, parts: Int) -> List<Tick> {
  step = Step.at_least(@high.sub(@low).div(Fraction.of(parts)))
  leading = @low.abs().max(@high.abs()).leading_place()
  exponent = if -4 <= leading <= 9 { 0 } else { leading }

  var ticks = List<Tick>(), count = @low.div(step.size).round(:ceiling)
  loop {
    value = Fraction.whole(count).mul(step.size)
    if not @covers(value) { return ticks }

    digits = rounding.digits(value, min(step.place, exponent), exponent)
    label = if count.is_zero() { "0" } else { "{digits}{rounding.times_ten_to(exponent)}" }
    ticks.push(Tick { pixel: @pixel(value), label })
    count = count.add_int(1)
  }
}

pub fn Step.at_least(size: Fraction) -> Step {
  require size.sign() > 0

  place = size.leading_place()
  for multiple in [1, 2, 5] {
    candidate = Fraction.of(multiple).mul(Fraction.power_of_ten(place))
    if not candidate.is_less(size) { return Step { size: candidate, place } }
  }

  Step { size: Fraction.power_of_ten(place + 1), place: place + 1 }
}

pub fn Step.nearest(self, value: Fraction) -> Fraction {
  Fraction.whole(value.div(@size).round(:half_even)).mul(@size)
}
