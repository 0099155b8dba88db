// Takes a table as a reaction's, where x is the time and each reading gives the amount that's left.
import ./fraction { Fraction }
import ./quantity { Quantity }
import ./readings { Reading, Table }

// The reading at the reaction's end, with its two numbers as they were typed.
pub data Final { value: Fraction, uncertainty: Fraction, value_text: Text, uncertainty_text: Text }
  where uncertainty.sign() >= 0

Final is Shown {
  fn text(self) -> Text { "{@value_text}±{@uncertainty_text}" }
}

pub Final is FromText {
  misfit = "must be a value and its uncertainty, such as 48.0+-0.5"

  fn read(text: Str) -> Final? {
    unified = text.replace("±", "+-")
    (value_text, rest) = unified.cut_text("+-")
    uncertainty_text = try rest
    if uncertainty_text.starts_with("+") or uncertainty_text.starts_with("-") { return none }

    value = try Fraction.parse(value_text.replace("−", "-"))
    Final { value, uncertainty: try Fraction.parse(uncertainty_text), value_text, uncertainty_text }
  }
}

// Each case holds the index of a reading.
pub type Refusal = before_start(Size) | past_end(Size)

pub fn Refusal.message(self) -> Text {
  match self {
    :before_start(index) => "reading {index + 1} is before time zero"
    :past_end(index) => "reading {index + 1} is past the reaction's end"
  }
}

// Without a final value, the readings are the amounts.
pub fn of(written: Table, final: Final?) -> Table {
  table = if final is some(end) { measured_from(end, written) } else { written }
  for index, amount in table.readings {
    if amount.x.sign() < 0 { fail Refusal.before_start(index) }
    if amount.value.add(amount.uncertainty).sign() <= 0 { fail Refusal.past_end(index) }
  }

  Table { ..table, is_reaction: true }
}

fn measured_from(final: Final, table: Table) -> Table {
  is_rising = table.readings[earliest(table.readings)].value.is_less(final.value)
  column = table.y.operand()
  Table {
    ..table,
    y: Quantity {
      ..table.y,
      name: if is_rising { "final − {column}" } else { "{column} − final" },
    },
    readings: table.readings.map(reading => amount_left(reading, final, is_rising)),
    final: "{final.value_text} ± {final.uncertainty_text}",
  }
}

// Returns the index of the first reading that has the least time.
fn earliest(readings: [Reading]) -> Size {
  var first = 0
  for index, reading in readings {
    if reading.x.is_less(readings[first].x) { first = index }
  }

  first
}

fn amount_left(reading: Reading, final: Final, is_rising: Bool) -> Reading {
  Reading {
    ..reading,
    value: if is_rising { final.value.sub(reading.value) } else { reading.value.sub(final.value) },
    uncertainty: reading.uncertainty.add(final.uncertainty),
  }
}
