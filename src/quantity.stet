// What a column measures, and in what unit, as its heading tells it.
import unicode
import ./fraction { Fraction }

const digits = ascii_set("0123456789")

// All from pico to giga but deca, which has two letters. Micro has three spellings: the micro sign,
// the Greek letter and u.
const prefixes = "pnµμumcdhkMG"

const relative_names: List<Text> = [
  "relative error",
  "relative uncertainty",
  "relative uncertainties",
]

// These brackets say that a substance is dissolved, or that a column has uncertainties.
const notes: List<Text> = ["aq", "±"]

// A column's heading, such as "time (s)".
pub data Quantity { name: Text, unit: Text? = none }

// What the uncertainties are measured in, compared with the readings.
pub type BarUnit =
  | same
  | percent
  | no_percent_sign  // A relative error with no %, so 0.02 could be 2% or 0.02%.
  | unclear_percent  // It hangs on a doubtful %, which may be only part of a name.
  | different(readings: Text, uncertainties: Text)

// Splits a heading of the form "time (s)" or "time / s".
pub fn Quantity.parse(heading: Str, fallback: Str) -> Quantity {
  (rest, note) = cut_note(heading)
  (name, unit) = split_at_bracket(heading)
    else split_at_slash(rest)
    else return Quantity { name: if heading.is_empty() { fallback } else { heading } }
  Quantity { name: "{name}{note}", unit: unit.replace(" / ", "/") }
}

// Cuts off a last bracket that's one of the `notes`, with the spaces before it.
fn cut_note(heading: Str) -> (Str, Str) {
  if cut_last_bracket(heading) is some((before, inside)) and is_note(inside) {
    rest = before.trim_end()
    return (rest, heading[rest.size..])
  }

  (heading, "")
}

fn is_note(inside: Str) -> Bool { notes.any(note => note == inside.trim()) }

// Without the space, as in c(HCl), the bracket is part of the name.
fn split_at_bracket(heading: Str) -> (Str, Str)? {
  (before, inside) = try cut_last_bracket(heading)
  name = try before.strip_suffix(" ")
  if name.ends_with("/") or is_note(inside) { none } else { (name, inside) }
}

// A slash in brackets, or after a number as in 1 / T, is part of the name.
fn split_at_slash(heading: Str) -> (Str, Str)? {
  var depth = 0
  for at, byte in heading.bytes {
    if byte == '(' { depth += 1 }
    if byte == ')' { depth -= 1 }
    if depth != 0 or byte != ' ' { continue }

    unit = heading[at..].strip_prefix(" / ") else continue
    name = heading[..at]
    if name.to_float() is not none { continue }
    return (name, if cut_last_bracket(unit) is some(("", inside)) { inside } else { unit })
  }

  none
}

// If the text ends with a bracket, returns what's before that bracket and what's in it.
fn cut_last_bracket(text: Str) -> (Str, Str)? {
  rest = try text.strip_suffix(")")
  var depth = 1
  for at, byte in reverse rest.bytes {
    if byte == ')' { depth += 1 }
    if byte == '(' { depth -= 1 }
    if depth == 0 { return (rest[..at], rest[at + 1..]) }
  }

  none
}

// Goes by the headings of the readings and of their uncertainties. A bare number is an uncertainty
// that has no % in its own cell.
pub fn BarUnit.of(readings: Str, uncertainties: Str, has_bare_numbers: Bool) -> BarUnit {
  is_relative = relative_names.any(name => uncertainties.lower_ascii().contains(name))
  match is_share(is_in_percent(uncertainties), is_in_percent(readings), is_relative) {
    :yes => return :percent
    :maybe => if has_bare_numbers { return :unclear_percent }
    :no => if is_relative and has_bare_numbers { return :no_percent_sign }
  }

  (unit, other) = different_units(readings, uncertainties) else return :same
  :different(unit, other)
}

type Answer = yes | no | maybe

// Says whether a bare uncertainty is a percentage of its reading. If the readings are in percent
// too, it's just an amount in their unit, unless it's called a relative error.
table is_share(bar_in_percent: Answer, value_in_percent: Answer, is_relative: Bool) -> Answer {
  :no  | _    | _     => :no
  _    | :yes | false => :no
  :yes | :no  | _     => :yes
  :yes | _    | true  => :yes
  _    | _    | _     => :maybe
}

fn different_units(readings: Str, uncertainties: Str) -> (Text, Text)? {
  (value, bar) = (Quantity.parse(readings, ""), Quantity.parse(uncertainties, ""))
  unit = try value.possible_unit()
  other = copy (try bar.possible_unit()).trim_prefix("±").trim()

  // What only may be a unit has to look like a multiple of the other one.
  is_certain = value.unit is not none and bar.unit is not none
  if unit != other and (is_certain or may_be_multiples(unit, other)) { (unit, other) } else { none }
}

// "c(M)", "c [M]", "c in M", "c, M" and "c/M" have units, but so seem "c(HCl)", "initial [HCl]",
// "c in water" and "A/A0". So these are good enough to check, but not to label an axis with.
fn Quantity.possible_unit(self) -> Text? {
  if @unit is some(unit) { return unit }

  rounded = @name.replace("[", "(").replace("]", ")")
  (name, _) = cut_note(rounded)
  ending = cut_last_bracket(name)?.1
    else name.cut_last_text(" in ").1
    else name.cut_last(',').1
    else name.cut('/').1
    else return none
  ending.trim()
}

fn may_be_multiples(unit: Str, other: Str) -> Bool {
  stems(unit).any(stem => stems(other).has(stem))
}

// "da" may be deca, as in daN, or deci and the start of a unit, as in datm. So both are tried.
fn stems(unit: Str) -> List<List<Char>> {
  [without_prefixes(unit), without_prefixes(unit.replace("da", "d"))]
}

// Drops each letter that could be a prefix, so mmol/L and mol/mL come out the same.
fn without_prefixes(unit: Str) -> List<Char> {
  chars = unit.char_list()
  var kept = List<Char>()
  for at, char in chars {
    is_before_letter = chars.get(at + 1) is some(next) and unicode.is_letter(next)
    if not (is_before_letter and prefixes.contains("{char}")) { kept.push(char) }
  }

  kept
}

// The answer is maybe if it hangs on a doubtful %.
fn is_in_percent(heading: Str) -> Answer {
  text = unicode.words(heading.lower_ascii()).join(" ").replace("per cent", "percent")
  var signs = List<Sign>()
  for (at, _) in unicode.char_indices(text) {
    (before, rest) = (text[..at], text[at..])
    if rest.starts_with("%") or rest.starts_with("percent") { signs.push(Sign.of(before, rest)) }
  }

  if signs.has(:counts) { return :yes }
  if signs.has(:doubtful) and Quantity.parse(heading, "").unit is none { :maybe } else { :no }
}

// A % or "percent" in a heading.
type Sign =
  | counts    // As in "% error" or "u (%)".
  | in_name   // As in "95% CI" or "5% acid".
  | doubtful  // "CI95%" and "Trial 1 % error" could be either.

// `rest` starts with the sign. Words have one plain space between them.
fn Sign.of(before: Str, rest: Str) -> Sign {
  if is_in_brackets(before, rest) {
    return if ends_with_number(before.trim_end()) { :in_name } else { :counts }
  }

  (earlier, start) = unicode.split_suffix_where(before, char => char != ' ')
  word = "{start}{rest.cut(' ').0}"
  if word.strip_suffix("%") is some(number)
      and Fraction.parse(number.replace(",", ".")) is not none {
    return :in_name
  }

  previous = earlier.words().last() else ""
  if "{previous} {word}".chars.any(char => unicode.is_digit(char)) { :doubtful } else { :counts }
}

fn is_in_brackets(before: Str, rest: Str) -> Bool {
  var depth = 0
  for byte in before.bytes {
    if byte is '(' | '[' { depth += 1 }
    if byte is ')' | ']' and depth > 0 { depth -= 1 }
  }

  depth > 0 and (rest.has(')') or rest.has(']'))
}

// The 2 of H2O2 isn't a number by itself.
fn ends_with_number(text: Str) -> Bool {
  rest = text.trim_end_chars(digits)
  rest.size < text.size and not (rest.bytes.last()?.is_letter() else false)
}

pub fn Quantity.with_unit(self, amount: Str) -> Text {
  if @unit is some(unit) { "{amount} {unit}" } else { amount }
}

pub fn Quantity.heading(self) -> Text {
  if @unit is some(unit) { "{@name} ({unit})" } else { @name }
}

// Returns the name for use in a formula, with brackets around it if it's a formula itself.
pub fn Quantity.operand(self) -> Text {
  if ["/", "−", " - ", " + "].any(sign => @name.contains(sign)) { "({@name})" } else { @name }
}
