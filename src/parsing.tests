import server/scenarios
import ./helpers { complaint, numbers, numbers_unless_refused, table_of }
import ./main { expect_refusal, expect_report }
import ./quantity { BarHeading, RelativeHeading, ValueHeading, unit_hint }

test "the same table can be written in several ways" {
  text = each(
    "0,2,0.1\n1.5,-4,0.2",
    "t,c,u\n0, 2, ±0.1\n1.5, −4, ± 0.2\n",
    "\u{feff}# Ann's \"best\" run; 20 °C\r\nt,c,u,\r\n0,2,5%,\r\n,,,\r\n1.5,-4,5 %,\r\n",
    "t\tc\tu\n0\t2\t1e-1\n1.5\t-4\t.2",
    "t;c;u\n0;2;0,1\n1,5;-4;0,2",
    "0;2;0,1\n1,5;-4;0,2",
    "t,c (M),error (%)\n0,2,5\n1.5,-4,5",
    "t,yield (%),error (%)\n0,2,0.1\n1.5,-4,0.2",
  )
  expect numbers(text) == [(0.0, 2.0, 0.1), (1.5, -4.0, 0.2)]
}

test "a mistake is reported with its line" {
  expect complaint("# note\n\n0,1")
    == "line 3: expected 3 columns (x, reading, uncertainty), but found 2"
  expect complaint("0,1,1\n1,2,5,0,1").starts_with("line 2: expected 3 columns")
  expect complaint("O,1,1") == "line 1: expected a number such as 0.25 or 2.5e-3, but found \"O\""
  expect complaint("0\t1\t1\n1\t1,200\t1").ends_with("found \"1,200\"")
  expect complaint(each("0,1,0", "0,1,-1", "0,0,5%"))
    == "line 1: the uncertainty has to be above zero"
  expect complaint("0,1,1\n1,\"2").starts_with("line 2: ")
  expect complaint("t,c (M),u (mM)")
    == "line 1: the readings are in M, but their uncertainties are in mM; {unit_hint}"
}

test "a table needs two x values" {
  expect table_of(each("", "t,c,u", "1,2,1", "1,2,1\n1.0,3,1")) fails :one_x_value
}

test "bytes that aren't text are refused" { expect table_of([0xff]) fails :not_text }

test "a spoiled row isn't passed over as a comment, or as the headings" {
  expect complaint("0,0.8,0.01\n#REF!,0.9,0.01\n20,0.2,0.01")
    == "line 2: expected a number such as 0.25 or 2.5e-3, but found \"#REF!\""
  expect complaint("0 s,0.8 M,2%\n10,0.4,0.01\n20,0.2,0.01")
    == "line 1: expected a number such as 0.25 or 2.5e-3, but found \"0 s\""
}

test "a row whose time is a German spreadsheet's #NV is refused" with scenarios {
  input = """
    t (s);c (M);u
    0;0,80;0,02
    100;0,62;0,02
    #NV;0,49;0,02
    300;0,38;0,02
    """
  expect_refusal("", input, "line 4: expected a number such as 0.25 or 2.5e-3, but found \"#NV\"")
}

// Ways to write a cell that's meant as a number, but isn't one.
table Slip     | before: Str | after: Str | keeps_number: Bool {
  unit         | ""          | " mol/L"   | true
  joined_unit  | ""          | "s"        | true
  signed_unit  | "−"         | " mV"      | true
  plus_minus   | "±"         | " M"       | true
  reference    | "#REF!"     | ""         | false
  division     | "#DIV/0!"   | ""         | false
  missing      | "#N/A"      | ""         | false
  unknown_name | "#NAME?"    | ""         | false
  translated   | "#WERT!"    | ""         | false
  german       | "#NV"       | ""         | false
  spanish      | "#N/D"      | ""         | false
  dutch        | "#N/B"      | ""         | false
  russian      | "#Н/Д"      | ""         | false
  padded       | "#N/A"      | " "        | false
}

test "a row with slips in any of its cells is refused, wherever it is" {
  (slip, line, separator) = (each(Slip.all), each(1..=3), each(",", ";", "\t"))
  spoiled = each([0], [1], [2], [0, 1], [0, 2], [1, 2], [0, 1, 2])
  var rows: List<List<Text>> = [["0", "0.8", "0.01"], ["10", "0.4", "0.01"], ["20", "0.2", "0.01"]]
  for column in spoiled {
    edit cell = rows[line - 1][column]
    cell = "{slip.before}{if slip.keeps_number { cell } else { "" }}{slip.after}"
  }

  expect complaint(rows.map(row => row.join(separator)).join("\n"))
    .starts_with("line {line}: expected a number")
}

table Letter  | text: Str | fits_an_error: Bool {
  capital     | "N"       | true
  accented    | "Á"       | true
  greek       | "Δ"       | true
  slash       | "/"       | true
  small       | "v"       | false
  small_greek | "δ"       | false
  digit       | "2"       | false
  dash        | "-"       | false
}

test "a row is refused if its first cell is # and only capitals and slashes, and else is a comment" (
  first: Letter,
  others: List<Letter>,
) {
  letters = [first] + others
  cell = "#{letters.map(letter => copy letter.text).join("")}"
  text = "0,2,1\n{cell}{each("", " ")},3,1\n1,2,1".replace(",", each(",", ";", "\t"))
  expect complaint(text)
    == if letters.all(letter => letter.fits_an_error) {
      "line 2: expected a number such as 0.25 or 2.5e-3, but found \"{cell}\""
    } else {
      "none"
    }
}

test "comments and headings can look a little like readings" {
  first = each(
    "#5,0.6,0.01",
    "#200,0.49,0.02",
    "# CHECK THIS!",
    "# CHECK, please",
    "#WOW!",
    "#TODO",
    "#,,",
    "#Really?, yes",
    "1/[S],1 / v,95% CI",
  )
  expect numbers("{first}\n0,2,1\n1,2,1").size == 2
}

test "headings that start with # don't lose their percent sign unnoticed" {
  expect complaint("# of drops,c (M),error (%)\n0,0.80,2\n10,0.40,2")
    == "line 1: this comment looks like the headings; remove its #, or put quotes around its first cell"
  expect numbers("\"# of drops\",c (M),error (%)\n0,2,5\n1,4,5")
    == [(0.0, 2.0, 0.1), (1.0, 4.0, 0.2)]
}

test "a # before the headings never changes what the numbers mean" {
  value = each(ValueHeading.all).text
  bar = each(each(BarHeading.all).text, each(RelativeHeading.all).text, "u (M)", "u (mM)")
  table =
    "t,{value},{bar}{each("", ",,", "\n# run 2")}\n0,40,5\n1,40,5%".replace(",", each(",", ";"))
  (plain, commented) = (numbers_unless_refused(table), numbers_unless_refused("# {table}"))

  // It's refused only if the headings matter.
  expect commented == if plain == numbers("0,40,5\n1,40,5%") { plain } else { none }
}

test "a thousands mark isn't read as a decimal mark" {
  expect complaint("t;c;u\n0;0,8;0,01\n600;0,4;0,01\n1.200;0,2;0,01")
    == "line 4: numbers have both commas and points; use one for decimals, and no thousands marks"
}

test "a table has one decimal mark, whichever cells show it" {
  (decimal, thousands) = each((",", "."), (".", ","))
  (small, large) = (each(0..6), each(0..6))
  if small == large { return }

  var cells: List<Text> = ["0", "2", "1", "9", "2", "1"]
  cells[small] = "0{decimal}5"
  cells[large] = "1{thousands}200"
  text = "t;c, approx.;u\n{cells[..3].join(";")}\n{cells[3..].join(";")}"
  expect table_of(text) fails :on_line(_, _)
  expect numbers(text.replace("{thousands}200", "200")).size == 2
}

test "commas in the headings don't hide the semicolons" {
  expect numbers("t, s;c, M;u, M\n0;0,8;0,01\n10;0,4;0,01") == [(0.0, 0.8, 0.01), (10.0, 0.4, 0.01)]
}

test "a comment ends where its line does, in a file from an old Mac" {
  expect numbers("# run 1\rt,c,u\r0,0.8,0.01\r10,0.4,0.01\r")
    == [(0.0, 0.8, 0.01), (10.0, 0.4, 0.01)]
}

test "a table is read the same in every layout" {
  (separator, mark) = each((",", "."), ("\t", "."), (";", "."), (";", ","))
  headings = each(
    "",
    "t|c|u",
    if separator == "," { "\"t, s\"|\"c, M\"|\"u, M\"" } else { "t, s|c, M|u, M" },
    "\"t; run 1\"|c|u",
  )
  comment = each("", "# Ann, Bo; 20 °C")
  first = each("0_0|0_8|0_01", "0| 0_8| ±0_01||", "\"0\"|\"0_8\"|\"0_01\"")
  text = [comment, headings, first, comment, "-1_5|0_4|2_5%", ""].join(
    each("\n", "\r\n", "\r", "\r\r\n")
  )
    .replace("|", separator)
    .replace("_", mark)
  expect numbers(text) == [(0.0, 0.8, 0.01), (-1.5, 0.4, 0.01)]
  expect table_of("{text}1{separator}1{separator}0") fails :on_line(6, :no_uncertainty)
}

test "decimal commas and padding don't hide the semicolons" {
  expect numbers("t;c;u\n0,5;1;0,1\n4;0,5;±0,2;") == [(0.5, 1.0, 0.1), (4.0, 0.5, 0.2)]
}

test "semicolons are found whatever numbers are between them" (
  rows: List<([Cell; 3], Bool)>,
  has_headings: Bool,
) {
  lines = rows.map(
    ((cells, is_padded)) => cells.map(cell => copy cell.text).join(";")
      + if is_padded { ";" } else { "" }
  )
  text = "{if has_headings { "t, s;c, M;u, M\n" } else { "" }}{lines.join("\n")}\n7;1;1\n8;1;1"
  expect numbers(text).size == rows.size + 2
}

table Cell | text: Str {
  whole    | "1"
  decimal  | "0,5"
  bare     | ",5"
  spaced   | " 12,25"
}

test "readings are numbered from 1, without counting headings, comments or blank lines" {
  table = table_of("# run 2\nt,c,u\n5,1,1\n\n# topped up\n0,2,1\n9,3,1")
  expect table.readings.map(reading => (reading.number, reading.x_text))
    == [(1, "5"), (2, "0"), (3, "9")]
}

test "a German spreadsheet's table is read with its comment, units and percentages" with scenarios {
  input = "# Run 2, at 25 °C\r\nt / s;c / (mol/L);error (%)\r\n"
    + "0;8,0e-4;3\r\n600;6,9e-4;3\r\n;;\r\n1200;5,6e-4;3\r\n2400;3,2e-4;3\r\n"
  report = """
    The plain values give a straight line.

      plain values  a line touches every bar
      logarithms    readings 1, 3 and 4 conflict
      reciprocals   readings 1, 3 and 4 conflict

    c (mol/L) against t (s)
      slope = (−2.02 ± 0.13) × 10⁻⁷ mol/L per s
      steepest line    −2.140 × 10⁻⁷
      shallowest line  −1.887 × 10⁻⁷

    """
  expect_report("", input, report)
}
