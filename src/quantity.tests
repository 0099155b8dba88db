import server/scenarios
import ./helpers { complaint, numbers, numbers_unless_refused, table_of }
import ./main { expect_refusal, expect_report }

pub const unit_hint = "a heading's last bracket is its unit"

const unclear_percent =
  "a % in the headings is unclear; end its heading with a unit, such as (%) or (M)"

test "any name and any unit are read back, in each way of writing them" {
  name = each("c", "c(HCl)", "[H₂O₂]", "Fe (III)", "1 / T", "1000 / T", "V∞ − V", "ln(c / M)")
  (written, unit) = each(
    ("s", "s"),
    ("1/K", "1/K"),
    ("mol dm⁻³", "mol dm⁻³"),
    ("mol / L", "mol/L"),
    ("L/(mol s)", "L/(mol s)"),
    ("J / (g K)", "J/(g K)"),
    ("(mol/L)/(g/L)", "(mol/L)/(g/L)"),
  )
  heading = each("{name} ({written})", "{name} / {written}", "{name} / ({written})")
  expect Quantity.parse(heading, "y") == Quantity { name, unit }
}

test "a last bracket with just aq or ± in it is part of the name" {
  note = each("(aq)", "(±)", "( aq )")
  name = each("HCl {note}", "HCl{note}", "Fe (III) {note}", "c / {note}")
  expect Quantity.parse(name, "y") == Quantity { name }
  expect Quantity.parse("HCl {note} (M)", "y") == Quantity { name: "HCl {note}", unit: "M" }
  expect Quantity.parse("HCl / M {note}", "y") == Quantity { name: "HCl {note}", unit: "M" }
  expect Quantity.parse("u (± M)", "y").unit == "± M"
}

test "any text is a heading, and one with no unit is kept whole" (pieces: List<Piece>) {
  heading = pieces.map(piece => copy piece.text).join("")
  quantity = Quantity.parse(heading, "")
  expect if quantity.unit is none {
    quantity.name == heading
  } else {
    heading.starts_with(quantity.name)
  }
}

table Piece | text: Str {
  open      | "("
  close     | ")"
  slash     | " / "
  space     | " "
  one       | "1"
  letter    | "µ"
}

test "headings give names and units" {
  table = table_of("time / s,c(HCl) (mol/L),error (± mol/L)\n0,2,1\n1,2,1")
  expect table.x == Quantity { name: "time", unit: "s" }
  expect table.y == Quantity { name: "c(HCl)", unit: "mol/L" }
  expect table_of("0,2,1\n1,2,1").y == Quantity { name: "y" }
}

test "a heading's name or unit can have a slash or brackets in it" {
  table = table_of("1 / T (1/K),c (mol / L),u\n0,2,1\n1,2,1")
  expect table.x == Quantity { name: "1 / T", unit: "1/K" }
  expect table.y == Quantity { name: "c", unit: "mol/L" }
  expect complaint(each("t,c (mol / L),u (mmol / L)", "t,Fe (III) (mol/L),u (mmol/L)"))
    == "line 1: the readings are in mol/L, but their uncertainties are in mmol/L; {unit_hint}"
}

test "units that differ are refused without a space before them too" {
  expect complaint("t(s),c(M),u(mM)\n0,0.80,2\n10,0.40,2")
    == "line 1: the readings are in M, but their uncertainties are in mM; {unit_hint}"
}

test "readings in hPa with uncertainties in Pa are refused" with scenarios {
  input = """
    t (s),p [hPa],u [Pa]
    0,800,2000
    100,620,2000
    200,490,2000
    300,380,2000
    400,290,2000
    600,180,2000
    """
  expect_refusal(
    "",
    input,
    "line 1: the readings are in hPa, but their uncertainties are in Pa; a heading's last bracket is its unit",
  )
}

fn each_heading(name: Str, unit: Str) -> Text {
  each(
    "{name} ({unit})",
    "{name}({unit})",
    "{name} [{unit}]",
    "{name} / {unit}",
    "{name}/{unit}",
    "{name} in {unit}",
    "\"{name}, {unit}\"",
  )
}

test "a unit matches itself and not a multiple of itself, however each is written" {
  (unit, multiple) =
    each(("M", "mM"), ("mol/L", "µmol/L"), ("g/mL", "g/L"), ("cm³", "dm³"), ("kg", "g"))
  other = each(unit, multiple)
  expect complaint("t,{each_heading("c", unit)},{each_heading("u", other)}\n0,2,1\n1,2,1")
    == if other == unit {
      "none"
    } else {
      "line 1: the readings are in {unit}, but their uncertainties are in {other}; {unit_hint}"
    }
}

fn each_prefix() -> Text {
  each("", "p", "n", "µ", "μ", "u", "m", "c", "d", "da", "h", "k", "M", "G")
}

test "units are refused just when their prefixes differ, from pico to giga and before any letter" {
  base = each("Pa", "m", "M", "atm", "mol/L", "Ω", "\u{2126}", "Å")
  (unit, other) = ("{each_prefix()}{base}", "{each_prefix()}{base}")
  headings = each("p [{unit}],u [{other}]", "p/{unit},u/{other}")
  expect complaint("t,{headings}\n0,2,1\n1,2,1")
    == if other == unit {
      "none"
    } else {
      "line 1: the readings are in {unit}, but their uncertainties are in {other}; {unit_hint}"
    }
}

test "a formula or a symbol in a heading isn't taken for a unit that differs" {
  headings =
    each("c(HCl),u (M)", "initial [HCl],u / M", "d (cm),u(d)", "A/A0,u(A)", "c in water,u (M)")
  expect complaint("t,{headings}\n0,2,1\n1,2,1") == "none"
}

test "(aq) and (±) aren't units, and don't hide one that differs" {
  expect complaint("t,{each("c (M)", "HCl (aq)")},{each("uncertainty (±)", "u (M)")}\n0,2,1\n1,2,1")
    == "none"
  expect complaint("t,c (M),{each("u (mM)", "u [mM]", "u / mM", "u/mM")} (±)\n0,2,1\n1,2,1")
    == "line 1: the readings are in M, but their uncertainties are in mM; {unit_hint}"
  expect complaint("t,c (M),CI95% (±)\n0,2,1\n1,2,1") == "line 1: {unclear_percent}"
}

test "a refusal of error (SD) says why SD was taken for a unit" {
  expect complaint("t (s),c (M),error (SD)\n0,2,0.1\n1,4,0.2")
    == "line 1: the readings are in M, but their uncertainties are in SD; a heading's last bracket is its unit"
}

test "a note that's taken for a unit gets a hint, and following the hint works" {
  (note, other_note) = (each("SD", "95% confidence", "n = 3", "± 2 s"), each("", " (HCl)"))
  unit = each("M", "mol/L", "J/(g K)")
  rows = "0,2,0.1\n1,4,0.2"
  expect complaint("t,c ({unit}),error ({note})\n{rows}").ends_with("; {unit_hint}")
  expect numbers("t,c{other_note} ({unit}),error ({note}) ({unit})\n{rows}") == numbers(rows)
}

test "a percentage that's part of a heading's words isn't its unit" {
  expect numbers("t,c (M),95% CI (M)\n0,2,0.1\n1,4,0.2") == [(0.0, 2.0, 0.1), (1.0, 4.0, 0.2)]
  expect numbers("t,mass of 5% acid,error (%)\n0,2,5\n1,4,5") == [(0.0, 2.0, 0.1), (1.0, 4.0, 0.2)]
}

test "percent can be spelled out" {
  expect numbers("t,c (M),percent error\n0,2,5\n1,4,5") == [(0.0, 2.0, 0.1), (1.0, 4.0, 0.2)]
}

test "a catalyst's mol% doesn't put the readings in percent" with scenarios {
  input = """
    t (s),c with 10 mol% catalyst (M),% error
    0,0.80,2
    100,0.62,2
    200,0.49,2
    300,0.38,2
    400,0.29,2
    600,0.18,2
    """
  report = """
    The logarithms give a straight line.

      plain values  readings 4, 5 and 6 conflict
      logarithms    a line touches every bar
      reciprocals   readings 4, 5 and 6 conflict

    ln(c with 10 mol% catalyst / M) against t (s)
      slope = −0.00250 ± 0.00006 per s
      steepest line    −0.002553
      shallowest line  −0.002437

    """
  expect_report("", input, report)
}

test "a % that may or may not be the uncertainties' unit is refused" with scenarios {
  input = """
    t (s),c (M),CI95%
    0,0.80,0.02
    100,0.62,0.02
    200,0.49,0.02
    300,0.38,0.02
    400,0.29,0.02
    600,0.18,0.02
    """
  expect_refusal(
    "",
    input,
    "line 1: a % in the headings is unclear; end its heading with a unit, such as (%) or (M)",
  )
}

// What a person means by each of these headings, or none if they could mean either.
pub table ValueHeading | text: Str                     | is_percent: Bool? {
  blank                | ""                            | false
  molar                | "c (M)"                       | false
  solution             | "mass of 5% acid"             | false
  spaced               | "c in 0.9 % saline (M)"       | false
  spelled_out          | "c in 5 percent acid (M)"     | false
  yield                | "yield (%)"                   | true
  sign_first           | "%T"                          | true
  formula              | "H2O2 %"                      | none
  subscripts           | "H₂O₂ %"                      | true
  catalyst             | "c with 10 mol% catalyst (M)" | false
  by_weight            | "mass of 5 wt% HCl"           | none
  settled              | "H2O2 % (%)"                  | true
  word                 | "Percentage yield"            | true
}

pub table BarHeading | text: Str                 | is_percent: Bool? {
  plain              | "uncertainty"             | false
  interval           | "95% CI"                  | false
  spaced             | "u at 99.7 %"             | none
  decimal            | "u at 99.7%"              | false
  joined             | "CI95%"                   | none
  trial              | "Trial 1 % error"         | none
  later              | "Trial 1 error %"         | true
  square             | "u1 [%]"                  | true
  listed             | "1) u1 (%)"               | true
  noted              | "u (95 % CI) in all"      | false
  no_break           | "u (95\u{a0}% CI) in all" | false
  sure_too           | "% error at 95 %"         | true
  worked_out         | "2% of reading"           | false
  sign_first         | "% error"                 | true
  sign_last          | "error%"                  | true
  bracketed          | "u (%)"                   | true
  slashed            | "u / %"                   | true
  both               | "95% CI (%)"              | true
  word               | "Percent error"           | true
  two_words          | "u in per cent"           | true
}

test "an uncertainty is a share of its reading just when it alone is in percent" {
  (value, bar) = (each(ValueHeading.all), each(BarHeading.all))
  text = "t,{value.text},{bar.text}\n0,40,5\n1,40,5"
  if bar.is_percent == false or value.is_percent == true {
    expect numbers(text)[0].2 == 5.0
  } else if bar.is_percent == true and value.is_percent == false {
    expect numbers(text)[0].2 == 2.0
  } else {
    expect complaint(text) == "line 1: {unclear_percent}"
  }

  // With a % in every cell, there's nothing for the headings to decide.
  expect numbers(text.replace(",40,5", ",40,5%"))[0].2 == 2.0
}

// Each _ is a space, and each @ is a % or the word for it.
fn each_doubtful_phrase() -> Text {
  each("CI95@", "95@CI", "95-@-KI", "95_@", "10_mol@", "Trial_1__@", "H2O2_@", "(a)_5_@", "(5_@")
    .replace("_", each(" ", "\u{a0}", "\u{202f}"))
    .replace("@", each("%", "Percent"))
}

test "a doubtful % never decides what the uncertainties mean" {
  (value, bar) = each(
    ("c (M)", "? u"),
    ("c (M)", "? relative error"),
    ("yield (%)", "? u"),
    ("? c", "u"),
    ("? c", "% error"),
    ("? c", "relative error (%)"),
  )
  text = "# run 2\nt,{value},{bar}\n0,40,5\n1,40,5%"
  (counted, ignored) = (text.replace("?", "%"), text.replace("?", "any"))
  doubtful = text.replace("?", each_doubtful_phrase())
  if numbers_unless_refused(counted) == numbers_unless_refused(ignored) {
    expect numbers(doubtful) == numbers(ignored)
  } else {
    expect complaint(doubtful) == "line 2: {unclear_percent}"
  }
}

test "a unit settles a heading that has a doubtful %" {
  (headings, uncertainty) =
    each(("c (M),? (M)", 5.0), ("c (M),? (%)", 2.0), ("? (M),% error", 2.0), ("? (%),% error", 5.0))
  expect numbers("t,{headings.replace("?", each_doubtful_phrase())}\n0,40,5\n1,40,5")[0].2
    == uncertainty
  expect numbers("t,c / M,CI95% / M\n0,40,5\n1,40,5")[0].2 == 5.0
}

test "a word that's just a number and % isn't doubtful, whatever spaces are around it" {
  bar = "run 1 {each("95", "99,7", ".5")}% CI".replace(" ", each(" ", "\u{a0}", "\u{2009}", "\n"))
  expect numbers("t,c (M),\"{bar}\"\n0,40,5\n1,40,5")[0].2 == 5.0
}

test "a relative error in % is a share of its reading, even if that's in % too" {
  expect numbers("t (s),yield (%),Relative error (%)\n0,80,2\n10,40,2\n20,20,2")
    == [(0.0, 80.0, 1.6), (10.0, 40.0, 0.8), (20.0, 20.0, 0.4)]
}

test "a relative error with no % is refused" {
  expect complaint("t (s),c (M),relative error\n0,8.0,2%\n10,4.0,0.02\n20,2.0,0.02")
    == "line 3: a relative error needs a %, in its cell or its heading"
}

pub table RelativeHeading | text: Str                          | is_percent: Bool {
  error                   | "relative error"                   | false
  uncertainty             | "Relative Uncertainty"             | false
  plural                  | "relative uncertainties"           | false
  interval                | "relative error at 95% confidence" | false
  molar                   | "relative error (M)"               | false
  bracketed               | "relative error (%)"               | true
  sign_first              | "% relative uncertainty in c"      | true
  capitals                | "RELATIVE ERROR / %"               | true
  word                    | "relative uncertainty (percent)"   | true
}

test "a relative error is a share of its reading or is refused, and is never an amount" {
  (value, bar) = (each(ValueHeading.all), each(RelativeHeading.all))
  cell = each("5", "±5", "5%")
  text = "t,{value.text},{bar.text}\n0,40,5%\n1,-40,{cell}"
  if not bar.is_percent and cell != "5%" {
    expect complaint(text) == "line 3: a relative error needs a %, in its cell or its heading"
  } else if value is :yield | :settled and bar is :molar {
    expect table_of(text) fails :on_line(1, :different_units("%", "M"))
  } else {
    expect numbers(text) == [(0.0, 40.0, 2.0), (1.0, -40.0, 2.0)]
  }
}

test "an error is still an amount when it's the readings that are relative" {
  headings = each("relative error,u", "relative rate,error in relative rate")
  expect numbers("t,{headings}\n0,40,5\n1,40,5")[0].2 == 5.0
}
