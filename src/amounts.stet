// Takes a table as a reaction's, where x is the time and each reading gives the amount that's left.
import ./fraction { Fraction, Ratio }
import ./quantity { Quantity }
import ./readings { Reading, ReadingNumber, Table }

// The reading at the reaction's end, with its two numbers as they were typed.
pub data Final { value: Fraction, uncertainty: Fraction, value_text: Text, uncertainty_text: Text }
  where uncertainty.sign() >= 0

Final is Shown {
  fn text(self) -> Text { "{@value_text}±{@uncertainty_text}" }
}

pub Final is FromText {
  misfit = "must be a value and its uncertainty, such as 48.0+-0.5"

  fn read(text: Str) -> Final? {
    unified = text.replace("±", "+-")
    (value_text, rest) = unified.cut_text("+-")
    uncertainty_text = try rest
    if uncertainty_text.starts_with("+") or uncertainty_text.starts_with("-") { return none }

    value = try Fraction.parse(value_text.replace("−", "-"))
    Final { value, uncertainty: try Fraction.parse(uncertainty_text), value_text, uncertainty_text }
  }
}

pub type Refusal = before_start(ReadingNumber) | past_end(ReadingNumber)

pub fn Refusal.message(self) -> Text {
  match self {
    :before_start(number) => "reading {number} is before time zero"
    :past_end(number) => "reading {number} is past the reaction's end"
  }
}

// Without a final value, the readings are the amounts.
pub fn of(written: Table, final: Final?) -> Table {
  claim if succeeds {
    result.reaction is not none and every amount in result.readings { is_usable(amount) }
  }

  claim if succeeds and final is none { result.readings == written.readings }
  claim if succeeds and final is some(end) { are_amounts(result.readings, written.readings, end) }
  claim if succeeds { are_named_alike(result.set_aside, written.set_aside) }
  claim succeeds == match final {
    some(end) => every amount in measured_from(end, written).readings { is_usable(amount) }
    none => every reading in written.readings { is_usable(reading) }
  }

  table = match final {
    some(end) => measured_from(end, written)
    none => Table { ..written, reaction: :as_written }
  }

  refuse_unusable(table.readings)
  table
}

// Gives just the amounts that `of` would for these readings and this final value, or its refusal.
pub fn left_of(readings: [Reading], final: Final) -> List<Reading> {
  is_rising = rises_to(final, readings)
  amounts = readings.map(reading => amount_left(reading, final, is_rising))
  refuse_unusable(amounts)
  amounts
}

fn refuse_unusable(amounts: [Reading]) {
  claim succeeds == every amount in amounts { is_usable(amount) }
  claim if fails Refusal.before_start(number) {
    any index, amount in amounts {
      amount.number == number
        and is_first_unusable(index, amounts)
        and amount.x.numerator.value() < 0
    }
  }

  claim if fails Refusal.past_end(number) {
    any index, amount in amounts {
      amount.number == number
        and is_first_unusable(index, amounts)
        and amount.highest().numerator <= 0
    }
  }

  for amount in amounts {
    if amount.x.sign() < 0 { fail Refusal.before_start(amount.number) }
    if amount.value.add(amount.uncertainty).sign() <= 0 { fail Refusal.past_end(amount.number) }
  }
}

fn measured_from(final: Final, table: Table) -> Table {
  claim are_amounts(result.readings, table.readings, final)
  claim are_named_alike(result.set_aside, table.set_aside)

  is_rising = rises_to(final, table.readings)
  column = table.y.operand()
  Table {
    ..table,
    y: Quantity {
      ..table.y,
      name: if is_rising { "final − {column}" } else { "{column} − final" },
    },
    readings: table.readings.map(reading => amount_left(reading, final, is_rising)),
    set_aside: table.set_aside.map(reading => amount_left(reading, final, is_rising)),
    reaction: :from_final(final, table.readings),
  }
}

fn rises_to(final: Final, readings: [Reading]) -> Bool {
  readings[earliest(readings)].value.is_less(final.value)
}

// Returns the index of the first reading that has the least time.
fn earliest(readings: [Reading]) -> Size {
  require not readings.is_empty()
  claim is_earliest(result, readings)

  var first = 0
  for index, reading in readings {
    invariant first < readings.size
      and (if index == 0 { first == 0 } else { is_earliest(first, readings[..index]) })

    if reading.x.is_less(readings[first].x) {
      prove every other in readings[..index] {
        not other.x.ratio().is_at_most(reading.x.ratio())
      } by {
        fraction.order_carries_over(readings[first].x.ratio(), other.x.ratio(), reading.x.ratio())
      }

      first = index
    }
  }

  first
}

fn amount_left(reading: Reading, final: Final, is_rising: Bool) -> Reading {
  claim is_amount(result, reading, final, is_rising)

  Reading {
    ..reading,
    value: if is_rising { final.value.sub(reading.value) } else { reading.value.sub(final.value) },
    uncertainty: reading.uncertainty.add(final.uncertainty),
  }
}

spec fn are_named_alike(amounts: [Reading], readings: [Reading]) -> Bool {
  amounts.size == readings.size and every index, reading in readings {
    amounts[index].number == reading.number and amounts[index].x_text == reading.x_text
  }
}

spec fn is_usable(amount: Reading) -> Bool {
  amount.x.numerator.value() >= 0 and amount.highest().numerator > 0
}

spec fn is_first_unusable(index: Size, amounts: [Reading]) -> Bool {
  index < amounts.size
    and not is_usable(amounts[index])
    and every amount in amounts[..index] { is_usable(amount) }
}

// No reading is earlier than this one, and those above it in the table are later.
spec fn is_earliest(first: Size, readings: [Reading]) -> Bool {
  first < readings.size and every index, reading in readings {
    if index < first {
      not reading.x.ratio().is_at_most(readings[first].x.ratio())
    } else {
      readings[first].x.ratio().is_at_most(reading.x.ratio())
    }
  }
}

// Each amount is its reading's distance from the final value, in the direction that the earliest
// reading gives.
spec fn are_amounts(amounts: [Reading], readings: [Reading], final: Final) -> Bool {
  amounts.size == readings.size and any first: Size {
    is_earliest(first, readings) and every index, reading in readings {
      spec is_rising = not final.value.ratio().is_at_most(readings[first].value.ratio())
      is_amount(amounts[index], reading, final, is_rising)
    }
  }
}

spec fn is_amount(amount: Reading, reading: Reading, final: Final, is_rising: Bool) -> Bool {
  amount.number == reading.number
    and amount.x_text == reading.x_text
    and amount.x == reading.x
    and amount.value.ratio() == distance(reading.value.ratio(), final.value.ratio(), is_rising)
    and amount.uncertainty.ratio() == reading.uncertainty.ratio().plus(final.uncertainty.ratio())
}

spec fn distance(value: Ratio, end: Ratio, is_rising: Bool) -> Ratio {
  if is_rising { end.minus(value) } else { value.minus(end) }
}

spec fn Final.lowest(self) -> Ratio { @value.ratio().minus(@uncertainty.ratio()) }

spec fn Final.highest(self) -> Ratio { @value.ratio().plus(@uncertainty.ratio()) }

// Wherever the true reading and the true final value are within their uncertainties, the true
// amount is within its own. `transform.bars_cover_allowed_values` takes that on to the bars.
pub proof fn amounts_allow_both_errors(
  amount: Reading,
  reading: Reading,
  final: Final,
  is_rising: Bool,
  value: Ratio,
  end: Ratio,
) {
  require is_amount(amount, reading, final, is_rising), reading.allows(value)
  require end.denominator > 0, final.lowest().is_at_most(end), end.is_at_most(final.highest())
  claim amount.allows(distance(value, end, is_rising))

  (read, read_error) = (reading.value.ratio(), reading.uncertainty.ratio())
  (typed, typed_error) = (final.value.ratio(), final.uncertainty.ratio())

  // A difference is least when its first part is least and its second greatest, and the reverse.
  if is_rising {
    fraction.errors_add_up(typed, typed_error, read, read_error)
    fraction.differences_keep_order(final.lowest(), end, value, reading.highest())
    fraction.differences_keep_order(end, final.highest(), reading.lowest(), value)
  } else {
    fraction.errors_add_up(read, read_error, typed, typed_error)
    fraction.differences_keep_order(reading.lowest(), value, end, final.highest())
    fraction.differences_keep_order(value, reading.highest(), final.lowest(), end)
  }
}
