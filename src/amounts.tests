import server/scenarios { run_command }
import ./chart
import ./helpers { reaction }
import ./main { expect_refusal, expect_report, with_tool }
import ./wording

type Time = Int where 0 <= it <= 9
type Amount = Int where 0 <= it <= 60
type Uncertainty = Int where 1 <= it <= 9
type FinalUncertainty = Int where 0 <= it <= 9

fn complaint(text: Str, final: Str? = none) -> Text {
  _ = reaction(text, final) catch Refusal(refusal) { return refusal.message() }
  "none"
}

test "the first reading that's before time zero or past the end is refused" {
  expect complaint("0,1,0.1\n-1e-9,1,0.1\n2,-1,0.1") == "reading 2 is before time zero"
  expect complaint("0,1,0.1\n2,-0.1,0.1\n-1,1,0.1") == "reading 2 is past the reaction's end"
  expect complaint("-1,-1,0.1\n2,1,0.1") == "reading 1 is before time zero"
  expect complaint("-0,1,0.1\n2,-0.099,0.1") == "none"
}

test "a reading is past the end only if both uncertainties can't bring it back" {
  expect complaint("0,0,1\n1,5,1\n2,11.5,1", "10+-0.5") == "reading 3 is past the reaction's end"
  expect complaint("0,0,1\n1,5,1\n2,11.4,1", "10+-0.5") == "none"
}

fn numbers(final: Str) -> (F64?, F64?)? {
  Final.read(final).map(end => (end.value.to_float(), end.uncertainty.to_float()))
}

test "a final value is two numbers, of which the first may be negative and the second zero" {
  expect numbers(each("48.0+-0.5", "48±.5", "4.8e+1+-5e-1")) == (48.0, 0.5)
  expect numbers(each("-3+-0", "−3±0.0")) == (-3.0, 0.0)
}

test "any other form of final value is refused" {
  expect numbers(
    each(
      "",
      "48",
      "48+-",
      "+-1",
      "48+--1",
      "48±−1",
      "48+-+1",
      "48+-1%",
      "48+-1+-1",
      "48 ± 1",
      "48+/-1",
      "48,0+-1",
      "48+-1mL",
    )
  ) is none
}

test "the earliest reading decides which way to subtract, and the table's first on a tie" {
  (text, name) = each(
    ("5,11,9\n0,9,9", "final − y"),
    ("5,9,9\n0,11,9", "y − final"),
    ("5,9,9\n0,10,9", "y − final"),
    ("5,11,9\n0,9,9\n0.0,11,9", "final − y"),
    ("5,9,9\n0,11,9\n0.0,9,9", "y − final"),
  )
  expect reaction(text, "10+-0").table.y.name == name
}

test "a column that's a formula is subtracted whole" {
  expect reaction("t,a − b (g),u\n0,1,1\n1,2,1", "9+-0").table.y.heading() == "final − (a − b) (g)"
}

test "a percentage is of the reading as written, and the final value's uncertainty is added" {
  amounts = reaction("0,10,5%\n1,40,5%", "50+-0.25").table.readings
  expect amounts.map(amount => (amount.value.to_float(), amount.uncertainty.to_float()))
    == [(40.0, 0.75), (10.0, 2.25)]
}

test "the final value is the first sentence under the headline, as it was typed" {
  analysis = reaction("t,V (mL),u\n0,1,1\n1,9,1", "4.80e1±.50")
  expect wording.remarks(analysis)[..2]
    == ["The final value is 4.80e1 ± .50 mL.", "These error bars can't tell them apart."]
  expect chart.draw(analysis)
    .split_text("<text")[2]
    .contains(">The final value is 4.80e1 ± .50 mL.<")
}

fn without_advice(report: Str) -> Text {
  report.lines().filter(line => not line.starts_with("Check")).join("\n")
}

test "all else goes as for a table of the amounts" (
  rows: List<(Time, Amount, Uncertainty)>,
  final: (i8, FinalUncertainty),
  is_rising: Bool,
) {
  (end, doubt) = (Int(final.0), final.1)
  (sign, name) = if is_rising { (-1, "final − V") } else { (1, "V − final") }
  var written = "t,V,u", worked_out = "t,{name},u"
  for (time, amount, uncertainty) in [(0, 60, 3), (9, 0, 3)] + rows {
    written.add("\n{time},{end + sign * amount},{uncertainty}")
    worked_out.add("\n{time},{amount},{uncertainty + doubt}")
  }

  report = wording.report(reaction(written, "{end}+-{doubt}"))
    .replace("The final value is {end} ± {doubt}.\n", "")
  expected = wording.report(reaction(worked_out))

  // If the next earliest reading is at the final value, setting the first aside turns the
  // subtraction around. The advice allows for that, and a table of amounts has no such thing.
  if is_rising and ([(9, 0, 3)] + rows).min_by(row => row.0) is some((_, 0, _)) {
    expect without_advice(report) == without_advice(expected)
  } else {
    expect report == expected
  }
}

test "a run that collects gas is charted by what's still to come" with scenarios {
  input =
    "t (s),V (mL),uncertainty\n0,0.0,0.5\n30,21.5,0.5\n60,33.5,2%\n120,43.5,2%\n400,48.3,0.5\n"
  report = """
    The logarithms give a straight line.
    The final value is 48.0 ± 0.5 mL.
    Readings at or below zero have a bar but no dot.

      plain values  readings 1, 4 and 5 conflict
      logarithms    a line touches every bar
      reciprocals   readings 1, 3 and 5 conflict

    ln((final − V) / mL) against t (s)
      slope = −0.0199 ± 0.0017 per s
      steepest line    −0.02170
      shallowest line  −0.01831

    First order
      k = 0.0199 ± 0.0017 per s (0.01831 to 0.02170)
      starting value = 48.0 ± 1.0 mL (47.00 to 49.00)
      half-life = 35 ± 3 s (31.9 to 37.9)

    """
  expect_report("--final 48.0+-0.5", input, report)
}

test "a flask's mass is charted by what it has still to lose" with scenarios {
  input =
    "t (s),m (g),uncertainty\n60,151.60,0.01\n0,152.40,0.01\n15,151.90,0.01\n135,151.50,0.01\n"
  report = """
    The reciprocals give a straight line.
    The final value is 151.40 ± 0 g.

      plain values  readings 1, 3 and 4 conflict
      logarithms    readings 1, 2 and 4 conflict
      reciprocals   a line touches every bar

    1 / (m − final) (g⁻¹) against t (s)
      slope = 0.067 ± 0.003 g⁻¹ per s
      steepest line    0.0700
      shallowest line  0.0634

    Second order
      k = 0.067 ± 0.003 g⁻¹ per s (0.0634 to 0.0700)
      starting value = 1.000 ± 0.010 g (0.9900 to 1.0100)
      first half-life = 15.0 ± 0.9 s (14.13 to 15.94)

    """
  expect_report("--final 151.40±0", input, report)
}

test "a reading beyond the final value is refused" with scenarios {
  input =
    "t (s),V (mL),uncertainty\n0,0.0,0.5\n30,21.5,0.5\n60,33.5,0.5\n120,43.5,0.5\n400,48.3,0.5\n"
  expect_refusal("--final 42.5+-0.5", input, "reading 4 is past the reaction's end")
}

test "--final takes a negative value, and exits with 2 for another form" with scenarios {
  with_tool(() => {
    expect run_command("in.csv --final -0.1+-0").stderr.contains("The final value is -0.1 ± 0 M.\n")
    expect run_command("in.csv --final {each("0.1", "0.1+-2%", "0.1+--1", "")}").exit_code == 2
  })
}
