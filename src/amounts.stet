// Takes a table as a reaction's, where x is the time and each reading gives the amount that's left.
import ./readings { Table }

// Each case holds the index of a reading.
pub type Refusal = before_start(Size) | past_end(Size)

pub fn Refusal.message(self) -> Text {
  match self {
    :before_start(index) => "reading {index + 1} is before time zero"
    :past_end(index) => "reading {index + 1} is past the reaction's end"
  }
}

pub fn of(table: Table) -> Table {
  for index, amount in table.readings {
    if amount.x.sign() < 0 { fail Refusal.before_start(index) }
    if amount.value.add(amount.uncertainty).sign() <= 0 { fail Refusal.past_end(index) }
  }

  Table { ..table, is_reaction: true }
}
