// Finds the readings that are worth checking when no transformation fits.
import ./analysis { Analysis, Graph, Trial }
import ./lines
import ./omission
import ./readings { Reading, ReadingNumber, Table }
import ./transform { Plot, Transformation }

// Returns the numbers of the readings without any one of which some transformation would fit,
// lowest first. `trials` are the table's, and none of them fits.
//
// Setting a reading aside can move the other bars, so each suspect is tried afresh.
pub fn readings_to_check(table: Table, trials: [Trial]) -> List<ReadingNumber> {
  claim every number in result { helps_to_omit(table, number) }

  suspected = suspects(table.readings, trials)
  table.readings
    .map(reading => reading.number)
    .filter(number => suspected.has(number) and fits_without(table, number))
}

// Trying every reading would take hours on a data logger's table. One can only help if it alone
// spoils a graph, keeps the true values from being above zero, or has no reciprocal.
//
// Setting one aside can also turn `--final`'s subtraction around, or stop the true values from
// being above zero. But where a line then fits, the reading spoiled a graph too: the plain values
// in the first case, since the other bars all reach zero, and the reciprocals in the second.
fn suspects(readings: [Reading], trials: [Trial]) -> List<ReadingNumber> {
  var numbers = List<ReadingNumber>()
  for trial in trials {
    if trial.outcome is :graph(Graph { verdict: :conflicts(conflicts), .. }) {
      numbers.append(conflicts.spoilers.map(index => readings[index].number))
    }
  }

  if readings.filter(each => not each.may_be_above_zero()) is [only] { numbers.push(only.number) }
  if readings.filter(each => each.value.sign() == 0) is [only] { numbers.push(only.number) }
  numbers
}

fn fits_without(table: Table, number: ReadingNumber) -> Bool {
  claim if result { helps_to_omit(table, number) }

  rest = omission.readings_without(table, number) else return false
  fits(:plain, rest) or fits(:ln, rest) or fits(:reciprocal, rest)
}

fn fits(transformation: Transformation, readings: [Reading]) -> Bool {
  claim if result { has_line(transformation, readings) }

  plot = Plot(transformation, readings) catch _ { return false }
  lines.limits(plot.bars) is not :conflict(_)
}

pub spec fn helps_to_omit(table: Table, number: ReadingNumber) -> Bool {
  omission.readings_without(table, number) returns _
    and omission.readings_without(table, number) is some(rest)
    and (has_line(:plain, rest) or has_line(:ln, rest) or has_line(:reciprocal, rest))
}

pub spec fn has_line(transformation: Transformation, readings: [Reading]) -> Bool {
  not readings.is_empty()
    and Plot(transformation, readings) returns plot
    and lines.limits(plot.bars) returns _
    and lines.limits(plot.bars) is not :conflict(_)
}

// Wherever the rest of the readings are analyzed, something fits them.
pub proof fn advice_is_good(
  found: Analysis,
  number: ReadingNumber,
  table: Table,
  asked: Transformation?,
) {
  require found.to_check.has(number)
  claim if omission.readings_without(found.table, number) == table.readings
      and analysis.analyze(table, asked) returns after {
    after.fits(:plain) or after.fits(:ln) or after.fits(:reciprocal)
  }
}
