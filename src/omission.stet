// Sets readings aside by their numbers, before anything is worked out.
import ./amounts { Final }
import ./analysis
import ./kinetics
import ./parsing { Problem, TableError }
import ./readings { Reading, ReadingNumber, Table, has_two_x_values }
import ./transform { Transformation }

// The numbers of some readings, as in 7,4.
pub data Omitted { numbers: List<ReadingNumber> }

Omitted is Shown {
  fn text(self) -> Text { @numbers.map(number => "{number}").join(",") }
}

pub Omitted is FromText {
  misfit = "must be readings' numbers, such as 4 or 7,4"

  fn read(text: Str) -> Omitted? {
    var numbers = List<ReadingNumber>()
    for part in text.split(',') { numbers.push(try Int.of(try part.parse_digits(10))) }
    Omitted { numbers }
  }
}

pub data NoSuchReading { number: ReadingNumber }

// Reads a table, and sets aside the readings that have these numbers.
pub fn read_table(input: [u8], numbers: [ReadingNumber]) -> Table {
  claim if succeeds {
    read_every_row(input, numbers) returns written
      and set_aside(written, numbers) returns rest
      and result == rest
  }

  claim if succeeds {
    every reading in result.readings { reading.uncertainty.sign() > 0 }
  }

  set_aside(read_every_row(input, numbers), numbers)
}

// Only a reading that's going to be set aside may have an uncertainty of zero.
fn read_every_row(input: [u8], numbers: [ReadingNumber]) -> Table {
  claim if succeeds {
    every reading in result.readings {
      reading.uncertainty.sign() > 0 or numbers.has(reading.number)
    }
  }

  parsing.parse(input, reading => {
    if reading.uncertainty.sign() == 0 and not numbers.has(reading.number) {
      fail Problem.no_uncertainty
    }
  })
}

// The table has to be as it was read, with nothing set aside yet.
fn set_aside(table: Table, numbers: [ReadingNumber]) -> Table {
  claim if succeeds {
    result.readings == table.readings.filter(reading => not numbers.has(reading.number))
      and result.set_aside == table.readings.filter(reading => numbers.has(reading.number))
      and result == Table { ..table, readings: result.readings, set_aside: result.set_aside }
  }

  // No reading just vanishes, and none that I named is used.
  claim if succeeds {
    (every reading in table.readings {
      result.readings.has(reading) or result.set_aside.has(reading)
    }) and every reading in result.readings { not numbers.has(reading.number) }
  }

  claim (fails NoSuchReading(_)) == any number in numbers {
    every reading in table.readings { reading.number != number }
  }

  claim if fails TableError(_) {
    not has_two_x_values(table.readings.filter(reading => not numbers.has(reading.number)))
  }

  omitted = Set.of(numbers)
  Table {
    ..table,
    readings: all_but(table.readings, numbers),
    set_aside: table.readings.filter(reading => omitted.has(reading.number)),
  }
}

fn all_but(readings: [Reading], numbers: [ReadingNumber]) -> List<Reading> {
  claim if succeeds {
    result == readings.filter(reading => not numbers.has(reading.number))
  }

  known = Set.of(readings.map(reading => reading.number))
  for number in numbers {
    if not known.has(number) { fail NoSuchReading { number } }
  }

  omitted = Set.of(numbers)
  kept = readings.filter(reading => not omitted.has(reading.number))
  if not has_two_x_values(kept) { fail TableError.one_x_value }
  kept
}

// Returns what would be analyzed if this reading were set aside too, or none if that's refused.
pub fn readings_without(table: Table, number: ReadingNumber) -> List<Reading>? {
  {
    match table.reaction {
      // The subtraction may turn around, so the amounts have to be worked out and checked again.
      some(:from_final(final, written)) => amounts.left_of(all_but(written, [number]), final)

      // `--kinetics` judges each reading by itself, and has accepted all of these already.
      some(:as_written) | none => all_but(table.readings, [number])
    }
  } catch _ {
    none
  }
}

// Two tables that keep the same readings have the same amounts, whatever they set aside.
pub proof fn amounts_ignore_set_aside(a: Table, b: Table, final: Final?) {
  require a.readings == b.readings
  claim if amounts.of(a, final) returns one and amounts.of(b, final) returns other {
    one.readings == other.readings
  }
}

// They also have the same lines, the same charted graph and the same orders.
pub proof fn findings_ignore_set_aside(a: Table, b: Table, requested: Transformation?) {
  require a.readings == b.readings
  claim if analysis.analyze(a, requested) returns one
      and analysis.analyze(b, requested) returns other {
    one.trials == other.trials
      and one.charted == other.charted
      and kinetics.orders(one) == kinetics.orders(other)
  }
}

// `readings_without` gives just what a run would analyze if it added the number to `--omit`.
pub proof fn foresees_the_next_run(
  written: Table,
  numbers: [ReadingNumber],
  more: [ReadingNumber],
  number: ReadingNumber,
  final: Final?,
) {
  require written.final() is none, more == numbers + [number]
  claim if set_aside(written, numbers) returns kept and set_aside(written, more) returns next {
    if readings_without(kept, number) is some(rest) { rest == next.readings }
  }

  claim if set_aside(written, numbers) returns kept and set_aside(written, more) returns next {
    if amounts.of(kept, final) returns table
        and amounts.of(next, final) returns next_table
        and readings_without(table, number) is some(rest) {
      rest == next_table.readings
    }
  }

  filters_add_up(written.readings, numbers, more, number)
}

// So `readings_without` needn't check a reaction again unless it has a final value.
pub proof fn kinetics_accepts_the_rest(table: Table, number: ReadingNumber, next: Table) {
  claim if amounts.of(table, none) returns accepted
      and readings_without(accepted, number) == next.readings {
    not (amounts.of(next, none) fails _)
  }
}

proof fn filters_add_up(
  readings: [Reading],
  numbers: [ReadingNumber],
  more: [ReadingNumber],
  number: ReadingNumber,
) {
  require more == numbers + [number]
  claim readings.filter(reading => not more.has(reading.number))
    == readings
      .filter(reading => not numbers.has(reading.number))
      .filter(reading => not [number].has(reading.number))

  if not readings.is_empty() {
    filters_add_up(readings[..readings.size - 1], numbers, more, number)
  }
}
