import server/scenarios { CommandResult, run_command }
import ./helpers { reaction }
import ./main { expect_report, with_tool }
import ./wording

fn blocks(text: Str) -> List<(Text, List<Text>)> {
  wording.order_blocks(reaction(text)).map(block => (block.heading, block.lines))
}

// Returns the lines under the heading that ends with this order.
fn lines_of(order: Str, text: Str) -> List<Text> {
  blocks(text).first_where(block => block.0.lower_ascii().ends_with("{order} order"))?.1
    else panic("{order} order doesn't fit")
}

test "each order has its own name, and k has the slope's unit" {
  expect lines_of("zero", helpers.zero_order)[0] == "k = 0.0200 ± 0.0007 (0.01933 to 0.02067)"
  expect lines_of("first", helpers.first_order)[0] == "k = 0.069 ± 0.003 per s (0.0662 to 0.0725)"
  expect lines_of("second", helpers.second_order)[0]
    == "k = 0.100 ± 0.005 M⁻¹ per s (0.0951 to 0.1051)"
}

test "an order is stated without If only when no other fits" {
  expect blocks(helpers.first_order).map(block => block.0) == ["First order"]
  expect blocks(helpers.short_run).map(block => block.0)
    == ["If zero order", "If first order", "If second order"]
  expect blocks(helpers.one_outlier) == [("No order can be given.", [])]
}

test "an order whose slope is unlimited still puts If before the others" {
  expect blocks("0,1,0.1\n1,0.2,0.3").map(block => block.0)
    == ["If zero order", "If first order", "If second order"]
  expect lines_of(each("first", "second"), each("0,1,0.1\n1,0.2,0.3", "0,0.2,0.3\n1,1,0.1"))
    == ["no rate constant, as too many bars reach zero"]
}

test "there's no rate constant if the amount could be level or rising" {
  text = each("0,1,0.1\n1,2,0.1", "0,1,0.1\n1,0.9,0.1", "0,1,0.1\n1,0.8,0.1")
  expect lines_of(each("zero", "first", "second"), text)
    == ["no rate constant, as the amount may not be falling"]
}

test "the slightest sure fall has a rate constant" {
  expect lines_of(each("zero", "first", "second"), "0,1,0.1\n1,0.799999999999,0.1")[0]
    .starts_with("k = ")
}

test "when only one line fits, each value is given alone" {
  expect lines_of("zero", "t (s),c (M),u\n0,3,0.1\n1,2.2,0.1\n2,1,0.1")
    == ["k = 1.00 M per s", "starting value = 3.10 M", "first half-life = 1.55 s"]
  expect lines_of("first", "7,0.8,0.1\n9,0.4,0.1\n11,0.09,0.01")
    == ["k = 0.549", "starting value = 42.1", "half-life = 1.26"]
  expect lines_of("second", "0,0.5,0.1\n1,0.4,0.1\n2,0.1,0.1")
    == ["k = 1.67", "starting value = 0.600", "first half-life = 1.00"]
}

test "a bar at time zero can be the whole range of the starting value" {
  expect lines_of(each("zero", "first", "second"), "t,c (M),u\n0,0.80,0.02\n5,0.5,0.02")[1]
    == "starting value = 0.80 ± 0.02 M (0.780 to 0.820)"
}

test "a tie in a starting value rounds away from zero, after any transformation" {
  order = each("zero", "first", "second")
  expect lines_of(order, "0,0.85,3%\n5,0.5,3%")[1]
    == "starting value = 0.85 ± 0.03 (0.825 to 0.876)"
  expect lines_of(order, "0,0.85,0.25\n5,0.2,3%")[1] == "starting value = 0.9 ± 0.3 (0.60 to 1.10)"
}

test "two bars that just meet at time zero give one starting value, though k has a range" {
  lines = lines_of(each("zero", "first", "second"), "0,1.135,0.1\n0,1.335,0.1\n5,0.5,0.1")
  expect lines[0].contains("±") and lines[1] == "starting value = 1.24"
}

// In each table, the steepest line starts at just 1,000 times the first amount.
test "a starting value may be 1,000 times the largest amount, and no more" {
  (order, rows) = each(
    ("zero", "1248.5,1,0.2\n1249.5,0.5,0.1"),
    ("first", "4,1.25,0.75\n5,0.42,0.02"),
    ("second", "799,0.8,0.2\n1599,0.52,0.02"),
  )
  expect lines_of(order, rows)[1].starts_with("starting value = ")
  expect lines_of(order, "{rows}000000001")[1]
    == "no starting value, as the readings begin too late"
}

test "a second-order line that may start from a reciprocal of zero has no starting value" {
  expect lines_of("second", "1,0.9,0.1\n2,{each("0.55", "0.54")},0.05")[1]
    == "no starting value, as the readings begin too late"
}

test "readings that begin ages late don't need an enormous power of e" {
  expect lines_of("first", "1e300,8,1\n1{"0".repeat(299)}1,2,1")[1]
    == "no starting value, as the readings begin too late"
}

test "with no starting value, only first order has a half-life" {
  text = "10000,0.8,0.01\n10001,0.4,0.01"
  expect lines_of(each("zero", "second"), text).size == 2
  expect lines_of("first", text)[1..] == [
    "no starting value, as the readings begin too late",
    "half-life = 1.00 ± 0.05 (0.948 to 1.057)",
  ]
}

test "--kinetics adds its blocks to the same report, or refuses the table" with scenarios {
  with_tool(() => {
    report = run_command("in.csv").stderr
    expect run_command("in.csv --kinetics").stderr.starts_with("{report}\nFirst order\n  k = ")
    expect run_command("", input: "-1,2,1\n1,1,1").exit_code == 0
    expect run_command("--kinetics", input: "-1,2,1\n1,1,1")
      == CommandResult { exit_code: 1, stderr: "labgraph: reading 1 is before time zero\n" }
  })
}

test "a first-order decay has its rate constant, starting value and half-life" with scenarios {
  input = "t (s),c (M),uncertainty\n0,0.80,0.03\n200,0.49,0.03\n400,0.30,0.03\n700,0.14,0.03\n"
  report = """
    The logarithms give a straight line.

      plain values  readings 1, 2 and 4 conflict
      logarithms    a line touches every bar
      reciprocals   readings 1, 2 and 4 conflict

    ln(c / M) against t (s)
      slope = −0.0025 ± 0.0003 per s
      steepest line    −0.00281
      shallowest line  −0.00216

    First order
      k = 0.0025 ± 0.0003 per s (0.00216 to 0.00281)
      starting value = 0.80 ± 0.03 M (0.770 to 0.830)
      half-life = (2.8 ± 0.4) × 10² s (247 to 321)

    """
  expect_report("--kinetics", input, report)
}

test "a zero-order run that reaches zero has a first half-life" with scenarios {
  input = "t (s),c (M),uncertainty\n0,1.0,0.2\n10,0.52,0.05\n16,0.20,0.05\n20,0.00,0.04\n"
  report = """
    The plain values give a straight line.

      plain values  a line touches every bar
      logarithms    readings 1, 3 and 4 conflict
      reciprocals   readings 1, 3 and 4 conflict

    c (M) against t (s)
      slope = −0.052 ± 0.009 M per s
      steepest line    −0.0610
      shallowest line  −0.0430

    Zero order
      k = 0.052 ± 0.009 M per s (0.0430 to 0.0610)
      starting value = 1.03 ± 0.14 M (0.900 to 1.180)
      first half-life = 10.0 ± 0.4 s (9.61 to 10.47)

    """
  expect_report("--kinetics", input, report)
}

test "every order that fits is given, whichever is charted" with scenarios {
  input = "t (s),c (M),uncertainty\n100,0.50,0.03\n110,0.40,0.03\n120,0.33,0.03\n"
  report = """
    Several transformations fit: plain values, logarithms and reciprocals.
    These error bars can't tell them apart.
    The chart shows the plain values, as you asked.

      plain values  a line touches every bar
      logarithms    a line touches every bar
      reciprocals   a line touches every bar

    c (M) against t (s)
      slope = −0.009 ± 0.003 M per s
      steepest line    −0.0115
      shallowest line  −0.0055

    If zero order
      k = 0.009 ± 0.003 M per s (0.0055 to 0.0115)
      starting value = 1.3 ± 0.3 M (1.02 to 1.68)
      first half-life = 79 ± 10 s (73.0 to 92.7)

    If first order
      k = 0.021 ± 0.008 per s (0.0133 to 0.0285)
      starting value = 4 ± 4 M (1.8 to 9.1)
      half-life = 33 ± 14 s (24.4 to 52.0)

    If second order
      k = 0.051 ± 0.020 M⁻¹ per s (0.0325 to 0.0723)
      no starting value, as the readings begin too late

    """
  expect_report("--kinetics --transform plain", input, report)
}

test "an order has its If when another transformation is skipped" with scenarios {
  input = """
    time (s),c (M),uncertainty
    0,1.00,0.02
    10,0.00,0.02
    """
  report = """
    The plain values give a straight line.

      plain values  a line touches every bar
      logarithms    skipped, as reading 2 has no logarithm
      reciprocals   skipped, as reading 2 has no reciprocal

    c (M) against time (s)
      slope = −0.100 ± 0.004 M per s
      steepest line    −0.1040
      shallowest line  −0.0960

    If zero order
      k = 0.100 ± 0.004 M per s (0.0960 to 0.1040)
      starting value = 1.00 ± 0.02 M (0.980 to 1.020)
      first half-life = 5.00 ± 0.10 s (4.900 to 5.104)

    """
  expect_report("--kinetics", input, report)
}

test "a rising reading has no rate constant" with scenarios {
  input = "t (s),V (mL),uncertainty\n0,0.0,0.5\n10,5.1,0.5\n20,9.9,0.5\n"
  report = """
    The plain values give a straight line.

      plain values  a line touches every bar
      logarithms    readings 1, 2 and 3 conflict
      reciprocals   readings 1, 2 and 3 conflict

    V (mL) against t (s)
      slope = 0.50 ± 0.05 mL per s
      steepest line    0.545
      shallowest line  0.445

    Zero order
      no rate constant, as the amount may not be falling

    """
  expect_report("--kinetics", input, report)
}

test "a reaction that's over at once has no rate constant" with scenarios {
  input = "t (s),c (M),uncertainty\n0,1.00,0.02\n10,0.03,0.03\n20,0.01,0.03\n"
  report = """
    Several transformations fit: logarithms and reciprocals.
    These error bars can't tell them apart.
    The logarithms and reciprocals can't be charted, as too many bars reach zero.
    The chart shows the plain values.
    No line touches the bars of readings 1, 2 and 3 (t = 0, 10 and 20 s).

      plain values  readings 1, 2 and 3 conflict
      logarithms    skipped, as too many bars reach zero
      reciprocals   skipped, as too many bars reach zero

    If first order
      no rate constant, as too many bars reach zero

    If second order
      no rate constant, as too many bars reach zero

    """
  expect_report("--kinetics", input, report)
}

test "when only one line fits, the report warns of it and gives no ranges" with scenarios {
  input = "time (s),c (M),uncertainty\n0,0.90,0.01\n10,0.62,0.01\n20,0.30,0.01\n"
  report = """
    The plain values give a straight line.
    Only one line touches every bar, so the uncertainties are probably too small.

      plain values  a line touches every bar
      logarithms    readings 1, 2 and 3 conflict
      reciprocals   readings 1, 2 and 3 conflict

    c (M) against time (s)
      slope = −0.0300 ± 0.0000 M per s
      steepest line    −0.03000
      shallowest line  −0.03000

    Zero order
      k = 0.0300 M per s
      starting value = 0.910 M
      first half-life = 15.2 s

    """
  expect_report("--kinetics", input, report)
}
