// A table of readings, and which side of zero their true values are taken to be on.
import ./amounts { Final }
import ./fraction { Fraction, Ratio }
import ./quantity { Quantity }

// Readings are numbered from 1, in the order that they were written, and keep their numbers when
// others are set aside. A position in a list of them is an `index`, and is a Size.
pub type ReadingNumber = Int

// Only a reading that's set aside may have an uncertainty of zero.
pub data Reading {
  number: ReadingNumber,
  x_text: Text,
  x: Fraction,
  value: Fraction,
  uncertainty: Fraction,
} where uncertainty.sign() >= 0

// Nothing is worked out from the readings that are `set_aside`, which are only named and marked.
pub data Table {
  x: Quantity,
  y: Quantity,
  readings: List<Reading>,
  set_aside: List<Reading> = [],
  reaction: Reaction? = none,
}

// In a reaction's table, x is the time and each reading is the amount that's left. Either they were
// written so, or they were worked out from a final value and the readings that are kept.
pub type Reaction = as_written | from_final(final: Final, written: List<Reading>)

pub fn Table.final(self) -> Final? {
  if @reaction is some(:from_final(final, _)) { final } else { none }
}

pub spec fn Reading.lowest(self) -> Ratio { @value.ratio().minus(@uncertainty.ratio()) }

pub spec fn Reading.highest(self) -> Ratio { @value.ratio().plus(@uncertainty.ratio()) }

// The value is within the reading's uncertainty.
pub spec fn Reading.allows(self, value: Ratio) -> Bool {
  value.denominator > 0 and @lowest().is_at_most(value) and value.is_at_most(@highest())
}

spec fn Reading.has_x_of(self, other: Reading) -> Bool {
  @x.ratio().minus(other.x.ratio()).numerator == 0
}

// Every reading allows a value above zero, and those that are above zero have two x values.
pub spec fn are_above_zero(readings: [Reading]) -> Bool {
  (every reading in readings { reading.highest().numerator > 0 }) and any a in readings {
    any b in readings {
      a.value.numerator.value() > 0 and b.value.numerator.value() > 0 and not a.has_x_of(b)
    }
  }
}

// The side of zero that the true value behind one of these readings is taken to be on.
pub spec fn true_sign(reading: Reading, readings: [Reading]) -> Int {
  if are_above_zero(readings) { 1 } else { reading.value.numerator.value().sign() }
}

// A reaction that has finished can read zero or less, though a little of it is always left.
pub fn true_signs(readings: [Reading]) -> List<Int> {
  claim result.size == readings.size
    and every index, reading in readings { result[index] == true_sign(reading, readings) }

  true_signs_among(readings, readings)
}

// Returns the true sign that each of `others` would have, were it alone added to the `kept` ones.
pub fn true_signs_among(others: [Reading], kept: [Reading]) -> List<Int> {
  claim result.size == others.size
    and every index, other in others { result[index] == true_sign(other, kept + [other]) }

  is_positive = is_above_zero(kept)
  others.map(other => {
    sign = other.value.sign()
    if is_positive and sign <= 0 and other.may_be_above_zero() { 1 } else { sign }
  })
}

fn is_above_zero(readings: [Reading]) -> Bool {
  claim result == are_above_zero(readings)

  readings.all(reading => reading.may_be_above_zero())
    and has_two_x_values(readings.filter(reading => reading.value.sign() > 0))
}

pub fn Reading.may_be_above_zero(self) -> Bool { @value.add(@uncertainty).sign() > 0 }

pub fn has_two_x_values(readings: [Reading]) -> Bool {
  claim result == any a in readings {
    any b in readings { not a.has_x_of(b) }
  }

  prove every a in readings {
    every b in readings {
      if a.has_x_of(readings[0]) and b.has_x_of(readings[0]) { a.has_x_of(b) }
    }
  } by {
    fraction.equality_carries_over(a.x.ratio(), b.x.ratio(), readings[0].x.ratio())
  }

  readings.any(reading => reading.x.sub(readings[0].x).sign() != 0)
}
