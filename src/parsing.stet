// Reads a student's table, whose rows have an x value, a reading and its uncertainty.
import csv
import unicode
import ./fraction { Fraction }
import ./quantity { BarUnit, Quantity }
import ./readings { Reading, ReadingNumber, Table, has_two_x_values }

const separators = ascii_set(",;\t")
const digits = ascii_set("0123456789")
const before_digits = ascii_set("+-., ")

pub type TableError = not_text | one_x_value | on_line(line: Size, Problem)

pub type Problem =
  | bad_csv(Text)
  | cell_count(Size)
  | not_a_number(Text)
  | no_uncertainty
  | no_percent_sign
  | unclear_percent
  | different_units(Text, Text)
  | hidden_headings
  | two_decimal_marks

data Row { line: Size, cells: List<Text> }

// A table that's cut into cells, before its numbers are read. Missing headings are blank.
data Sheet { separator: csv.Separator, headings: Row, rows: List<Row> }

pub fn TableError.message(self) -> Text {
  match self {
    :not_text => "the table isn't UTF-8 text; save it as \"CSV UTF-8\""
    :one_x_value => "a slope needs readings at two or more different x values"
    :on_line(line, problem) => "line {line}: {problem.message()}"
  }
}

fn Problem.message(self) -> Text {
  match self {
    :bad_csv(reason) => reason
    :cell_count(count) => "expected 3 columns (x, reading, uncertainty), but found {count}"
    :not_a_number(cell) => "expected a number such as 0.25 or 2.5e-3, but found \"{cell}\""
    :no_uncertainty => "the uncertainty has to be above zero"
    :no_percent_sign => "a relative error needs a %, in its cell or its heading"
    :unclear_percent =>
      "a % in the headings is unclear; end its heading with a unit, such as (%) or (M)"
    :different_units(y, bar) => "the readings are in {y}, but their uncertainties are in {bar}; "
      + "a heading's last bracket is its unit"
    :two_decimal_marks =>
      "numbers have both commas and points; use one for decimals, and no thousands marks"
    :hidden_headings =>
      "this comment looks like the headings; remove its #, or put quotes around its first cell"
  }
}

// `vet` may refuse a reading for a reason of the caller's. It sees each one as soon as it's read,
// so that the mistake that's reported is the first in the table.
pub fn parse(input: [u8], vet: fn(Reading) fails Problem) -> Table {
  sheet = Sheet.of(input.utf8() else fail TableError.not_text)
  bar_unit = sheet.bar_unit()

  var readings = List<Reading>()
  for index, row in sheet.rows {
    {
      reading = parse_reading(index + 1, row.cells, sheet.separator, bar_unit)
      vet(reading)
      readings.push(reading)
    } catch problem {
      fail TableError.on_line(row.line, problem)
    }
  }

  refuse_two_decimal_marks(sheet.rows)
  if not has_two_x_values(readings) { fail TableError.one_x_value }

  headings = sheet.headings.cells
  Table { x: Quantity.parse(headings[0], "x"), y: Quantity.parse(headings[1], "y"), readings }
}

fn Sheet.of(written: Str) -> Sheet {
  lines = split_lines(written)
  text = without_comments(lines)
  separator = guess_separator(text)
  var rows = split_rows(text, separator)
  if rows.first() is some(first) and not is_meant_as_reading(first.cells, separator) {
    headings = rows.remove(0)
    return Sheet { separator, headings, rows }
  }

  if has_bare_numbers(rows) { refuse_hidden_headings(lines[..rows[0].line - 1], separator) }
  Sheet { separator, headings: Row { line: 0, cells: ["", "", ""] }, rows }
}

// Refuses headings that leave in doubt what the uncertainties are measured in.
fn Sheet.bar_unit(self) -> BarUnit {
  (line, cells) = (@headings.line, @headings.cells)
  bar_unit = BarUnit.of(cells[1], cells[2], has_bare_numbers(@rows))
  match bar_unit {
    :unclear_percent => fail TableError.on_line(line, :unclear_percent)
    :different(unit, other) => fail TableError.on_line(line, :different_units(unit, other))
    :same | :percent | :no_percent_sign => bar_unit
  }
}

// Old Macs end a line with CR, and Python on Windows with CR CR LF.
fn split_lines(text: Str) -> List<Text> {
  unified = text.replace("\r\r\n", "\n").replace("\r\n", "\n").replace("\r", "\n")
  unified.lines().map(line => copy line)
}

// Decimal commas and headings such as "t, s" can mislead the library's guess. But among numbers, a
// semicolon can only be a separator.
fn guess_separator(text: Str) -> csv.Separator {
  rows = text.lines().filter(line => starts_with_amount(line.trim().trim_prefix("\"")))
  if 2 * rows.count(row => row.has(';')) > rows.size { ';' } else { csv.guess_separator(text) }
}

// "# of drops,c (M),error (%)" could be a comment or the headings. Where that decides what the
// uncertainties mean, it isn't safe to guess.
fn refuse_hidden_headings(preamble: [Text], separator: csv.Separator) {
  for index, line in preamble {
    if line.trim_end_chars(separators).split(separator).list() is [_, value, bar]
        and BarUnit.of(value.trim(), bar.trim(), has_bare_numbers: true) is not :same {
      fail TableError.on_line(index + 1, :hidden_headings)
    }
  }
}

// Comments are blanked in place, so that the other lines keep their numbers.
fn without_comments(lines: [Text]) -> Text {
  lines.map(line => if is_comment(line.trim()) { "" } else { line }).join("\n")
}

fn is_comment(line: Str) -> Bool {
  (first_cell, rest) = line.cut_in(separators)
  line.starts_with("#") and not (rest is not none and is_spreadsheet_error(first_cell.trim()))
}

// A formula that went wrong leaves a word such as #N/A or #REF!, in the spreadsheet's language.
fn is_spreadsheet_error(cell: Str) -> Bool {
  word = cell.strip_prefix("#") else return false
  if word.ends_with("!") or word.ends_with("?") {
    not word.has(' ') and word == word.upper_ascii()
  } else {
    not word.is_empty() and word.chars.all(char => char == '/' or unicode.is_upper(char))
  }
}

// A first row with a slip in it has to be refused like any other, and not taken for the headings.
fn is_meant_as_reading(cells: [Text], separator: csv.Separator) -> Bool {
  cells.any(cell => number(cell, separator) is not none)
    or cells.all(cell => starts_with_amount(cell) or is_spreadsheet_error(cell))
}

// "0.8 M" starts with an amount, and "1 / T" doesn't.
fn starts_with_amount(cell: Str) -> Bool {
  unsigned = cell.trim_prefix("±").trim_prefix("−").trim_start_chars(before_digits)
  rest = unsigned.trim_start_chars(digits)
  rest.size < unsigned.size and not rest.trim_start().starts_with("/")
}

// Returns the rows that aren't blank, each with three cells.
fn split_rows(text: Str, separator: csv.Separator) -> List<Row> {
  repaired = csv.repair(text, separator, csv.Leniency { trim_around_quotes: true })
  var reader = csv.reader(repaired, separator), rows = List<Row>()
  loop {
    has_row = reader.next() catch e {
      fail TableError.on_line(e.line, :bad_csv("{e.kind.message()}"))
    }

    if not has_row { return rows }

    // A spreadsheet pads its rows with empty cells.
    last = reader.row.find_last_where(cell => not cell.is_blank()) else continue
    if last != 2 { fail TableError.on_line(reader.line, :cell_count(last + 1)) }
    rows.push(Row { line: reader.line, cells: reader.row[..3].map(cell => copy cell.trim()) })
  }
}

fn has_bare_numbers(rows: [Row]) -> Bool { rows.any(row => not row.cells[2].ends_with("%")) }

// Next to 0,8, the point in 1.200 marks thousands.
fn refuse_two_decimal_marks(rows: [Row]) {
  if first_line_with(rows, ',') is some(comma) and first_line_with(rows, '.') is some(point) {
    fail TableError.on_line(max(comma, point), :two_decimal_marks)
  }
}

fn first_line_with(rows: [Row], mark: u8) -> Size? {
  rows.first_where(row => row.cells.any(cell => cell.has(mark)))?.line
}

fn parse_reading(
  reading_number: ReadingNumber,
  cells: [Text],
  separator: csv.Separator,
  bar_unit: BarUnit,
) -> Reading {
  x = number(cells[0], separator) else fail Problem.not_a_number(cells[0])
  value = number(cells[1], separator) else fail Problem.not_a_number(cells[1])
  amount = number(cells[2].trim_prefix("±").trim_suffix("%").trim(), separator)
    else fail Problem.not_a_number(cells[2])
  uncertainty = if bar_unit is :percent or cells[2].ends_with("%") {
    value.abs().mul(amount).mul(Fraction.of(1, 100))
  } else if bar_unit is :no_percent_sign {
    fail Problem.no_percent_sign
  } else {
    amount
  }

  if amount.sign() < 0 { fail Problem.no_uncertainty }
  Reading { number: reading_number, x_text: cells[0], x, value, uncertainty }
}

// A comma is a decimal mark only between semicolons. Elsewhere, 1,200 could as well mean 1200.
fn number(cell: Str, separator: csv.Separator) -> Fraction? {
  signed = cell.replace("−", "-")
  Fraction.parse(if separator == ';' { signed.replace(",", ".") } else { signed })
}
