// What a column measures, and in what unit, as its heading tells it.

const digits = ascii_set("0123456789")

// A column's heading, such as "time (s)".
pub data Quantity { name: Text, unit: Text? = none }

// Splits a heading of the form "time (s)" or "time / s".
pub fn Quantity.parse(heading: Str, fallback: Str) -> Quantity {
  if heading.cut_text(" / ") is (name, some(unit)) { return Quantity { name, unit } }
  if heading.cut_text(" (") is (name, some(rest))
      and rest.strip_suffix(")") is some(unit)
      and not unit.contains(" (") {
    return Quantity { name, unit }
  }

  Quantity { name: if heading.is_empty() { fallback } else { heading } }
}

// A % that follows a number, as in "95% CI" or "5% acid", is part of the name and not its unit.
pub fn is_in_percent(heading: Str) -> Bool {
  text = heading.lower_ascii().replace("per cent", "%").replace("percent", "%")
  pieces = text.split_text("%")
  pieces[..pieces.size - 1].any(before => not ends_with_number(before.trim_end()))
}

// The 2 of H2O2 isn't a number by itself.
fn ends_with_number(text: Str) -> Bool {
  rest = text.trim_end_chars(digits)
  rest.size < text.size and not (rest.bytes.last()?.is_letter() else false)
}

pub fn Quantity.with_unit(self, amount: Str) -> Text {
  if @unit is some(unit) { "{amount} {unit}" } else { amount }
}

pub fn Quantity.heading(self) -> Text {
  if @unit is some(unit) { "{@name} ({unit})" } else { @name }
}
