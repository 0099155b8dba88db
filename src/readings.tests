const unit_hint = "a heading's last bracket is its unit"

const unclear_percent =
  "a % in the headings is unclear; end its heading with a unit, such as (%) or (M)"

fn numbers(text: Str) -> List<(F64?, F64?, F64?)> {
  parse(text).readings.map(r => (r.x.to_float(), r.value.to_float(), r.uncertainty.to_float()))
}

fn complaint(input: [u8]) -> Text {
  _ = parse(input) catch e { return e.message() }
  "none"
}

test "the same table can be written in several ways" {
  text = each(
    "0,2,0.1\n1.5,-4,0.2",
    "t,c,u\n0, 2, ±0.1\n1.5, −4, ± 0.2\n",
    "\u{feff}# Ann's \"best\" run; 20 °C\r\nt,c,u,\r\n0,2,5%,\r\n,,,\r\n1.5,-4,5 %,\r\n",
    "t\tc\tu\n0\t2\t1e-1\n1.5\t-4\t.2",
    "t;c;u\n0;2;0,1\n1,5;-4;0,2",
    "0;2;0,1\n1,5;-4;0,2",
    "t,c (M),error (%)\n0,2,5\n1.5,-4,5",
    "t,yield (%),error (%)\n0,2,0.1\n1.5,-4,0.2",
  )
  expect numbers(text) == [(0.0, 2.0, 0.1), (1.5, -4.0, 0.2)]
}

test "headings give names and units" {
  table = parse("time / s,c(HCl) (mol/L),error (± mol/L)\n0,2,1\n1,2,1")
  expect table.x == Quantity { name: "time", unit: "s" }
  expect table.y == Quantity { name: "c(HCl)", unit: "mol/L" }
  expect parse("0,2,1\n1,2,1").y == Quantity { name: "y" }
}

test "a mistake is reported with its line" {
  expect complaint("# note\n\n0,1")
    == "line 3: expected 3 columns (x, reading, uncertainty), but found 2"
  expect complaint("0,1,1\n1,2,5,0,1").starts_with("line 2: expected 3 columns")
  expect complaint("O,1,1") == "line 1: expected a number such as 0.25 or 2.5e-3, but found \"O\""
  expect complaint("0\t1\t1\n1\t1,200\t1").ends_with("found \"1,200\"")
  expect complaint(each("0,1,0", "0,1,-1", "0,0,5%"))
    == "line 1: the uncertainty has to be above zero"
  expect complaint("0,1,1\n1,\"2").starts_with("line 2: ")
  expect complaint("t,c (M),u (mM)")
    == "line 1: the readings are in M, but their uncertainties are in mM; {unit_hint}"
}

test "a table needs two x values" {
  expect parse(each("", "t,c,u", "1,2,1", "1,2,1\n1.0,3,1")) fails :one_x_value
}

test "bytes that aren't text are refused" { expect parse([0xff]) fails :not_text }

test "a percentage that's part of a heading's words isn't its unit" {
  expect numbers("t,c (M),95% CI (M)\n0,2,0.1\n1,4,0.2") == [(0.0, 2.0, 0.1), (1.0, 4.0, 0.2)]
  expect numbers("t,mass of 5% acid,error (%)\n0,2,5\n1,4,5") == [(0.0, 2.0, 0.1), (1.0, 4.0, 0.2)]
}

test "percent can be spelled out" {
  expect numbers("t,c (M),percent error\n0,2,5\n1,4,5") == [(0.0, 2.0, 0.1), (1.0, 4.0, 0.2)]
}

// What a person means by each of these headings, or none if they could mean either.
table ValueHeading | text: Str                     | is_percent: Bool? {
  blank            | ""                            | false
  molar            | "c (M)"                       | false
  solution         | "mass of 5% acid"             | false
  spaced           | "c in 0.9 % saline (M)"       | false
  spelled_out      | "c in 5 percent acid (M)"     | false
  yield            | "yield (%)"                   | true
  sign_first       | "%T"                          | true
  formula          | "H2O2 %"                      | none
  subscripts       | "H₂O₂ %"                      | true
  catalyst         | "c with 10 mol% catalyst (M)" | false
  by_weight        | "mass of 5 wt% HCl"           | none
  settled          | "H2O2 % (%)"                  | true
  word             | "Percentage yield"            | true
}

table BarHeading | text: Str                 | is_percent: Bool? {
  plain          | "uncertainty"             | false
  interval       | "95% CI"                  | false
  spaced         | "u at 99.7 %"             | none
  decimal        | "u at 99.7%"              | false
  joined         | "CI95%"                   | none
  trial          | "Trial 1 % error"         | none
  later          | "Trial 1 error %"         | true
  square         | "u1 [%]"                  | true
  listed         | "1) u1 (%)"               | true
  noted          | "u (95 % CI) in all"      | false
  no_break       | "u (95\u{a0}% CI) in all" | false
  sure_too       | "% error at 95 %"         | true
  worked_out     | "2% of reading"           | false
  sign_first     | "% error"                 | true
  sign_last      | "error%"                  | true
  bracketed      | "u (%)"                   | true
  slashed        | "u / %"                   | true
  both           | "95% CI (%)"              | true
  word           | "Percent error"           | true
  two_words      | "u in per cent"           | true
}

test "an uncertainty is a share of its reading just when it alone is in percent" {
  (value, bar) = (each(ValueHeading.all), each(BarHeading.all))
  text = "t,{value.text},{bar.text}\n0,40,5\n1,40,5"
  if bar.is_percent == false or value.is_percent == true {
    expect numbers(text)[0].2 == 5.0
  } else if bar.is_percent == true and value.is_percent == false {
    expect numbers(text)[0].2 == 2.0
  } else {
    expect complaint(text) == "line 1: {unclear_percent}"
  }

  // With a % in every cell, there's nothing for the headings to decide.
  expect numbers(text.replace(",40,5", ",40,5%"))[0].2 == 2.0
}

// Each _ is a space, and each @ is a % or the word for it.
fn each_doubtful_phrase() -> Text {
  each("CI95@", "95@CI", "95-@-KI", "95_@", "10_mol@", "Trial_1__@", "H2O2_@", "(a)_5_@", "(5_@")
    .replace("_", each(" ", "\u{a0}", "\u{202f}"))
    .replace("@", each("%", "Percent"))
}

test "a doubtful % never decides what the uncertainties mean" {
  (value, bar) = each(
    ("c (M)", "? u"),
    ("c (M)", "? relative error"),
    ("yield (%)", "? u"),
    ("? c", "u"),
    ("? c", "% error"),
    ("? c", "relative error (%)"),
  )
  text = "# run 2\nt,{value},{bar}\n0,40,5\n1,40,5%"
  (counted, ignored) = (text.replace("?", "%"), text.replace("?", "any"))
  doubtful = text.replace("?", each_doubtful_phrase())
  if numbers_unless_refused(counted) == numbers_unless_refused(ignored) {
    expect numbers(doubtful) == numbers(ignored)
  } else {
    expect complaint(doubtful) == "line 2: {unclear_percent}"
  }
}

test "a unit settles a heading that has a doubtful %" {
  (headings, uncertainty) =
    each(("c (M),? (M)", 5.0), ("c (M),? (%)", 2.0), ("? (M),% error", 2.0), ("? (%),% error", 5.0))
  expect numbers("t,{headings.replace("?", each_doubtful_phrase())}\n0,40,5\n1,40,5")[0].2
    == uncertainty
  expect numbers("t,c / M,CI95% / M\n0,40,5\n1,40,5")[0].2 == 5.0
}

test "a word that's just a number and % isn't doubtful, whatever spaces are around it" {
  bar = "run 1 {each("95", "99,7", ".5")}% CI".replace(" ", each(" ", "\u{a0}", "\u{2009}", "\n"))
  expect numbers("t,c (M),\"{bar}\"\n0,40,5\n1,40,5")[0].2 == 5.0
}

test "a heading's name or unit can have a slash or brackets in it" {
  table = parse("1 / T (1/K),c (mol / L),u\n0,2,1\n1,2,1")
  expect table.x == Quantity { name: "1 / T", unit: "1/K" }
  expect table.y == Quantity { name: "c", unit: "mol/L" }
  expect complaint(each("t,c (mol / L),u (mmol / L)", "t,Fe (III) (mol/L),u (mmol/L)"))
    == "line 1: the readings are in mol/L, but their uncertainties are in mmol/L; {unit_hint}"
}

test "units that differ are refused without a space before them too" {
  expect complaint("t(s),c(M),u(mM)\n0,0.80,2\n10,0.40,2")
    == "line 1: the readings are in M, but their uncertainties are in mM; {unit_hint}"
}

fn each_heading(name: Str, unit: Str) -> Text {
  each(
    "{name} ({unit})",
    "{name}({unit})",
    "{name} [{unit}]",
    "{name} / {unit}",
    "{name}/{unit}",
    "{name} in {unit}",
    "\"{name}, {unit}\"",
  )
}

test "a unit matches itself and not a multiple of itself, however each is written" {
  (unit, multiple) =
    each(("M", "mM"), ("mol/L", "µmol/L"), ("g/mL", "g/L"), ("cm³", "dm³"), ("kg", "g"))
  other = each(unit, multiple)
  expect complaint("t,{each_heading("c", unit)},{each_heading("u", other)}\n0,2,1\n1,2,1")
    == if other == unit {
      "none"
    } else {
      "line 1: the readings are in {unit}, but their uncertainties are in {other}; {unit_hint}"
    }
}

fn each_prefix() -> Text {
  each("", "p", "n", "µ", "μ", "u", "m", "c", "d", "da", "h", "k", "M", "G")
}

test "units are refused just when their prefixes differ, from pico to giga and before any letter" {
  base = each("Pa", "m", "M", "atm", "mol/L", "Ω", "\u{2126}", "Å")
  (unit, other) = ("{each_prefix()}{base}", "{each_prefix()}{base}")
  headings = each("p [{unit}],u [{other}]", "p/{unit},u/{other}")
  expect complaint("t,{headings}\n0,2,1\n1,2,1")
    == if other == unit {
      "none"
    } else {
      "line 1: the readings are in {unit}, but their uncertainties are in {other}; {unit_hint}"
    }
}

test "a formula or a symbol in a heading isn't taken for a unit that differs" {
  headings =
    each("c(HCl),u (M)", "initial [HCl],u / M", "d (cm),u(d)", "A/A0,u(A)", "c in water,u (M)")
  expect complaint("t,{headings}\n0,2,1\n1,2,1") == "none"
}

test "(aq) and (±) aren't units, and don't hide one that differs" {
  expect complaint("t,{each("c (M)", "HCl (aq)")},{each("uncertainty (±)", "u (M)")}\n0,2,1\n1,2,1")
    == "none"
  expect complaint("t,c (M),{each("u (mM)", "u [mM]", "u / mM", "u/mM")} (±)\n0,2,1\n1,2,1")
    == "line 1: the readings are in M, but their uncertainties are in mM; {unit_hint}"
  expect complaint("t,c (M),CI95% (±)\n0,2,1\n1,2,1") == "line 1: {unclear_percent}"
}

test "a spoiled row isn't passed over as a comment, or as the headings" {
  expect complaint("0,0.8,0.01\n#REF!,0.9,0.01\n20,0.2,0.01")
    == "line 2: expected a number such as 0.25 or 2.5e-3, but found \"#REF!\""
  expect complaint("0 s,0.8 M,2%\n10,0.4,0.01\n20,0.2,0.01")
    == "line 1: expected a number such as 0.25 or 2.5e-3, but found \"0 s\""
}

// Ways to write a cell that's meant as a number, but isn't one.
table Slip     | before: Str | after: Str | keeps_number: Bool {
  unit         | ""          | " mol/L"   | true
  joined_unit  | ""          | "s"        | true
  signed_unit  | "−"         | " mV"      | true
  plus_minus   | "±"         | " M"       | true
  reference    | "#REF!"     | ""         | false
  division     | "#DIV/0!"   | ""         | false
  missing      | "#N/A"      | ""         | false
  unknown_name | "#NAME?"    | ""         | false
  translated   | "#WERT!"    | ""         | false
  german       | "#NV"       | ""         | false
  spanish      | "#N/D"      | ""         | false
  dutch        | "#N/B"      | ""         | false
  russian      | "#Н/Д"      | ""         | false
  padded       | "#N/A"      | " "        | false
}

test "a row with slips in any of its cells is refused, wherever it is" {
  (slip, line, separator) = (each(Slip.all), each(1..=3), each(",", ";", "\t"))
  spoiled = each([0], [1], [2], [0, 1], [0, 2], [1, 2], [0, 1, 2])
  var rows: List<List<Text>> = [["0", "0.8", "0.01"], ["10", "0.4", "0.01"], ["20", "0.2", "0.01"]]
  for column in spoiled {
    edit cell = rows[line - 1][column]
    cell = "{slip.before}{if slip.keeps_number { cell } else { "" }}{slip.after}"
  }

  expect complaint(rows.map(row => row.join(separator)).join("\n"))
    .starts_with("line {line}: expected a number")
}

table Letter  | text: Str | fits_an_error: Bool {
  capital     | "N"       | true
  accented    | "Á"       | true
  greek       | "Δ"       | true
  slash       | "/"       | true
  small       | "v"       | false
  small_greek | "δ"       | false
  digit       | "2"       | false
  dash        | "-"       | false
}

test "a row is refused if its first cell is # and only capitals and slashes, and else is a comment" (
  first: Letter,
  others: List<Letter>,
) {
  letters = [first] + others
  cell = "#{letters.map(letter => copy letter.text).join("")}"
  text = "0,2,1\n{cell}{each("", " ")},3,1\n1,2,1".replace(",", each(",", ";", "\t"))
  expect complaint(text)
    == if letters.all(letter => letter.fits_an_error) {
      "line 2: expected a number such as 0.25 or 2.5e-3, but found \"{cell}\""
    } else {
      "none"
    }
}

test "comments and headings can look a little like readings" {
  first = each(
    "#5,0.6,0.01",
    "#200,0.49,0.02",
    "# CHECK THIS!",
    "# CHECK, please",
    "#WOW!",
    "#TODO",
    "#,,",
    "#Really?, yes",
    "1/[S],1 / v,95% CI",
  )
  expect numbers("{first}\n0,2,1\n1,2,1").size == 2
}

test "headings that start with # don't lose their percent sign unnoticed" {
  expect complaint("# of drops,c (M),error (%)\n0,0.80,2\n10,0.40,2")
    == "line 1: this comment looks like the headings; remove its #, or put quotes around its first cell"
  expect numbers("\"# of drops\",c (M),error (%)\n0,2,5\n1,4,5")
    == [(0.0, 2.0, 0.1), (1.0, 4.0, 0.2)]
}

fn numbers_unless_refused(text: Str) -> List<(F64?, F64?, F64?)>? {
  numbers(text) catch _ { return none }
}

test "a # before the headings never changes what the numbers mean" {
  value = each(ValueHeading.all).text
  bar = each(each(BarHeading.all).text, each(RelativeHeading.all).text, "u (M)", "u (mM)")
  table =
    "t,{value},{bar}{each("", ",,", "\n# run 2")}\n0,40,5\n1,40,5%".replace(",", each(",", ";"))
  (plain, commented) = (numbers_unless_refused(table), numbers_unless_refused("# {table}"))

  // It's refused only if the headings matter.
  expect commented == if plain == numbers("0,40,5\n1,40,5%") { plain } else { none }
}

test "a thousands mark isn't read as a decimal mark" {
  expect complaint("t;c;u\n0;0,8;0,01\n600;0,4;0,01\n1.200;0,2;0,01")
    == "line 4: numbers have both commas and points; use one for decimals, and no thousands marks"
}

test "a table has one decimal mark, whichever cells show it" {
  (decimal, thousands) = each((",", "."), (".", ","))
  (small, large) = (each(0..6), each(0..6))
  if small == large { return }

  var cells: List<Text> = ["0", "2", "1", "9", "2", "1"]
  cells[small] = "0{decimal}5"
  cells[large] = "1{thousands}200"
  text = "t;c, approx.;u\n{cells[..3].join(";")}\n{cells[3..].join(";")}"
  expect parse(text) fails :on_line(_, _)
  expect numbers(text.replace("{thousands}200", "200")).size == 2
}

test "commas in the headings don't hide the semicolons" {
  expect numbers("t, s;c, M;u, M\n0;0,8;0,01\n10;0,4;0,01") == [(0.0, 0.8, 0.01), (10.0, 0.4, 0.01)]
}

test "a comment ends where its line does, in a file from an old Mac" {
  expect numbers("# run 1\rt,c,u\r0,0.8,0.01\r10,0.4,0.01\r")
    == [(0.0, 0.8, 0.01), (10.0, 0.4, 0.01)]
}

test "a table is read the same in every layout" {
  (separator, mark) = each((",", "."), ("\t", "."), (";", "."), (";", ","))
  headings = each(
    "",
    "t|c|u",
    if separator == "," { "\"t, s\"|\"c, M\"|\"u, M\"" } else { "t, s|c, M|u, M" },
    "\"t; run 1\"|c|u",
  )
  comment = each("", "# Ann, Bo; 20 °C")
  first = each("0_0|0_8|0_01", "0| 0_8| ±0_01||", "\"0\"|\"0_8\"|\"0_01\"")
  text = [comment, headings, first, comment, "-1_5|0_4|2_5%", ""].join(
    each("\n", "\r\n", "\r", "\r\r\n")
  )
    .replace("|", separator)
    .replace("_", mark)
  expect numbers(text) == [(0.0, 0.8, 0.01), (-1.5, 0.4, 0.01)]
  expect parse("{text}1{separator}1{separator}0") fails :on_line(6, :no_uncertainty)
}

test "decimal commas and padding don't hide the semicolons" {
  expect numbers("t;c;u\n0,5;1;0,1\n4;0,5;±0,2;") == [(0.5, 1.0, 0.1), (4.0, 0.5, 0.2)]
}

test "semicolons are found whatever numbers are between them" (
  rows: List<([Cell; 3], Bool)>,
  has_headings: Bool,
) {
  lines = rows.map(
    ((cells, is_padded)) => cells.map(cell => copy cell.text).join(";")
      + if is_padded { ";" } else { "" }
  )
  text = "{if has_headings { "t, s;c, M;u, M\n" } else { "" }}{lines.join("\n")}\n7;1;1\n8;1;1"
  expect numbers(text).size == rows.size + 2
}

table Cell | text: Str {
  whole    | "1"
  decimal  | "0,5"
  bare     | ",5"
  spaced   | " 12,25"
}

test "a relative error in % is a share of its reading, even if that's in % too" {
  expect numbers("t (s),yield (%),Relative error (%)\n0,80,2\n10,40,2\n20,20,2")
    == [(0.0, 80.0, 1.6), (10.0, 40.0, 0.8), (20.0, 20.0, 0.4)]
}

test "a relative error with no % is refused" {
  expect complaint("t (s),c (M),relative error\n0,8.0,2%\n10,4.0,0.02\n20,2.0,0.02")
    == "line 3: a relative error needs a %, in its cell or its heading"
}

table RelativeHeading | text: Str                          | is_percent: Bool {
  error               | "relative error"                   | false
  uncertainty         | "Relative Uncertainty"             | false
  plural              | "relative uncertainties"           | false
  interval            | "relative error at 95% confidence" | false
  molar               | "relative error (M)"               | false
  bracketed           | "relative error (%)"               | true
  sign_first          | "% relative uncertainty in c"      | true
  capitals            | "RELATIVE ERROR / %"               | true
  word                | "relative uncertainty (percent)"   | true
}

test "a relative error is a share of its reading or is refused, and is never an amount" {
  (value, bar) = (each(ValueHeading.all), each(RelativeHeading.all))
  cell = each("5", "±5", "5%")
  text = "t,{value.text},{bar.text}\n0,40,5%\n1,-40,{cell}"
  if not bar.is_percent and cell != "5%" {
    expect complaint(text) == "line 3: a relative error needs a %, in its cell or its heading"
  } else if value is :yield | :settled and bar is :molar {
    expect parse(text) fails :on_line(1, :different_units("%", "M"))
  } else {
    expect numbers(text) == [(0.0, 40.0, 2.0), (1.0, -40.0, 2.0)]
  }
}

test "an error is still an amount when it's the readings that are relative" {
  headings = each("relative error,u", "relative rate,error in relative rate")
  expect numbers("t,{headings}\n0,40,5\n1,40,5")[0].2 == 5.0
}

test "a refusal of error (SD) says why SD was taken for a unit" {
  expect complaint("t (s),c (M),error (SD)\n0,2,0.1\n1,4,0.2")
    == "line 1: the readings are in M, but their uncertainties are in SD; a heading's last bracket is its unit"
}

test "a note that's taken for a unit gets a hint, and following the hint works" {
  (note, other_note) = (each("SD", "95% confidence", "n = 3", "± 2 s"), each("", " (HCl)"))
  unit = each("M", "mol/L", "J/(g K)")
  rows = "0,2,0.1\n1,4,0.2"
  expect complaint("t,c ({unit}),error ({note})\n{rows}").ends_with("; {unit_hint}")
  expect numbers("t,c{other_note} ({unit}),error ({note}) ({unit})\n{rows}") == numbers(rows)
}

test "readings are numbered from 1, without counting headings, comments or blank lines" {
  table = parse("# run 2\nt,c,u\n5,1,1\n\n# topped up\n0,2,1\n9,3,1")
  expect table.readings.map(reading => (reading.number, reading.x_text))
    == [(1, "5"), (2, "0"), (3, "9")]
}
