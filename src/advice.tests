import server/scenarios
import ./amounts { Final }
import ./helpers { analyzed }
import ./main { expect_report, report_of }
import ./wording

type Time = Int where 0 <= it <= 4
type Value = Int where -4 <= it <= 12
type Tenths = Int where 1 <= it <= 15

test "when any of several readings could be the wrong one, none is singled out" {
  expect wording.remarks(analyzed("0,1,0.1\n1,5,0.1\n2,1,0.1")).last()
    == "Check readings 1, 2 and 3: without any one of them, a line fits the rest."
}

test "no reading is to be checked when the logarithms and reciprocals fit" {
  text = "t (s),c (M),uncertainty\n0,1.00,0.02\n10,0.03,0.03\n20,0.01,0.03"
  expect wording.report(analyzed(text)) == """
    Several transformations fit: logarithms and reciprocals.
    These error bars can't tell them apart.
    The logarithms and reciprocals can't be charted, as too many bars reach zero.
    The chart shows the plain values.
    No line touches the bars of readings 1, 2 and 3 (t = 0, 10 and 20 s).

      plain values  readings 1, 2 and 3 conflict
      logarithms    skipped, as too many bars reach zero
      reciprocals   skipped, as too many bars reach zero

    """
  expect not wording.report(analyzed("{text}\n30,0.01,0.03")).contains("Check reading")
}

test "asking for the wrong transformation names the conflict, but no reading to check" {
  expect wording.remarks(analyzed(helpers.first_order, :plain)) == [
    "The chart shows the plain values, as you asked.",
    "No line touches the bars of readings 2, 3 and 4 (t = 10, 20 and 30 s).",
  ]
  expect not wording.report(analyzed("0,0.8,0.01\n10,0.4,0.01\n20,0.2,0.01", :plain))
    .contains("Check")
}

test "the advice names a reading that spoils a graph which isn't charted" with scenarios {
  input = """
    time (s),c (M),uncertainty
    0,0.89,0.02
    60,0.52,0.02
    120,0.42,0.02
    180,0.29,0.02
    240,0.20,0.02
    """
  report = """
    No straight line passes through every error bar.
    The chart shows the reciprocals, which come closest to a line.
    No line touches the bars of readings 1, 3 and 5 (time = 0, 120 and 240 s).
    Check readings 1, 2 and 3: without any one of them, a line fits the rest.

      plain values  readings 1, 2 and 5 conflict
      logarithms    readings 1, 2 and 4 conflict
      reciprocals   readings 1, 3 and 5 conflict

    """
  expect_report("", input, report)
}

test "the advice names a reading that has no logarithm, if the rest fit" with scenarios {
  input = """
    time (s),c (M),uncertainty
    0,0.80,0.02
    100,0.62,0.02
    200,0.49,0.02
    300,-0.38,0.02
    400,0.29,0.02
    600,0.18,0.02
    """
  report = """
    No straight line passes through every error bar.
    The chart shows the plain values, as you asked.
    No line touches the bars of readings 1, 4 and 6 (time = 0, 300 and 600 s).
    Check reading 4: without it, a line fits the rest.

      plain values  readings 1, 4 and 6 conflict
      logarithms    skipped, as reading 4 has no logarithm
      reciprocals   readings 1, 4 and 6 conflict

    """
  expect_report("--transform plain", input, report)
}

test "the advice names no reading that the logarithms can't do without" with scenarios {
  input = """
    time (s),c (M),uncertainty
    0,1.00,0.02
    30,0.51,0.02
    60,0.00,0.02
    90,0.00,0.02
    120,0.00,0.02
    """
  report = """
    No straight line passes through every error bar.
    The chart shows the logarithms, which come closest to a line.
    No line touches the bars of readings 1, 2 and 3 (time = 0, 30 and 60 s).
    Readings at or below zero have a bar but no dot.

      plain values  readings 1, 3 and 5 conflict
      logarithms    readings 1, 2 and 3 conflict
      reciprocals   readings 1, 2 and 3 conflict

    """
  expect_report("", input, report)
}

// Checks the advice by following it, and by setting aside each reading that it doesn't name.
fn expect_good_advice(
  input: Str,
  transform: Transformation?,
  kinetics: Bool,
  final: Final?,
  omitted: [Int],
) {
  report = report_of(input, transform, kinetics, final, omitted) else return
  advice = report.first_where(line => line.starts_with("Check")) else ""
  named = advice.replace(",", "").replace(":", "").words().filter_map(word => word.to_int())

  var helpful = List<Int>()
  for number in 1..=input.lines().size {
    after = report_of(input, none, kinetics, final, omitted + [number]) else continue
    if report[0].starts_with("No ") and not after[0].starts_with("No ") { helpful.push(number) }
  }

  expect named == helpful
}

test "a reading is to be checked just when nothing fits, and setting it aside lets something fit" (
  rows: [(Time, Value, Tenths); 6],
  transform: Transformation?,
  kinetics: Bool,
  end: Value?,
  is_one_aside: Bool,
) {
  input = rows[..each(3..=6)].map(((x, y, u)) => "{x},{y},{u}e-1").join("\n")
  final = if end is some(value) { Final.read("{value}+-2") } else { none }
  omitted: List<Int> = if is_one_aside { [2] } else { [] }
  expect_good_advice(input, transform, kinetics, final, omitted)
}

test "the advice allows for all else that changes when a reading is set aside" {
  (rows, end) = each(
    ("0,-4,1 4,-1,2 3,10,1 1,1,2", ""),      // Without reading 1, the true values are above zero.
    ("0,0,2 2,2,1 0,-2,1 3,7,1", ""),        // And here, without reading 3.
    ("0,-4,5 4,6,2 3,9,2 2,0,1", ""),        // Without reading 2, they no longer are.
    ("0,-2,2 1,8,1 3,2,5 1,0,2", ""),        // Without reading 4, there are reciprocals.
    ("0,-3,1 2,4,5 3,-3,1", "0+-0"),         // Without reading 1, reading 3 is past the end.
    ("0,-60,3 9,0,3 0,0,1 0,-1,1", "0+-0"),  // And here, reading 4.
  )
  (input, final) = (rows.replace(" ", "\n"), Final.read(end))
  expect report_of(input, none, kinetics: false, final: final, omitted: []) is some([headline, ..])
    and headline.starts_with("No ")
  expect_good_advice(input, none, kinetics: false, final: final, omitted: [])
}

test "the advice leaves out a reading without which --final would refuse the table" with scenarios {
  input = "time (s),c (M),uncertainty\n4,14,4\n1,16,1\n2,11,1\n2,14,1\n1,5,1\n"
  report = """
    No straight line passes through every error bar.
    The final value is 7 ± 4 M.
    The chart shows the reciprocals, which come closest to a line.
    No line touches the bars of readings 2 and 5 (time = 1 and 1 s).
    Check reading 5: without it, a line fits the rest.
    Readings at or below zero have a bar but no dot.

      plain values  readings 2 and 5 conflict
      logarithms    readings 2 and 5 conflict
      reciprocals   readings 2 and 5 conflict

    No order can be given.

    """
  expect_report("--final 7+-4", input, report)
}
