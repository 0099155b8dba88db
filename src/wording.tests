import server/scenarios
import ./helpers { analyzed, table_of }
import ./main { expect_report }

test "the report gives each transformation's verdict, and the slope" {
  expect report(analyzed(helpers.first_order)) == """
    The logarithms give a straight line.

      plain values  readings 2, 3 and 4 conflict
      logarithms    a line touches every bar
      reciprocals   readings 2, 3 and 4 conflict

    ln(c / M) against t (s)
      slope = −0.069 ± 0.003 per s
      steepest line    −0.0725
      shallowest line  −0.0662

    """
}

test "several transformations that fit are all named, whichever is charted" {
  expect headline(analyzed(helpers.short_run, each(none, :plain, :reciprocal)))
    == "Several transformations fit: plain values, logarithms and reciprocals"
}

test "a conflict is named by number and position, and no slope is given" {
  analysis = analyzed(helpers.one_outlier)
  expect headline(analysis) == "No straight line passes through every error bar"
  expect remarks(analysis) == [
    "The chart shows the logarithms, which come closest to a line.",
    "No line touches the bars of readings 1, 3 and 5 (t = 0, 20 and 40 s).",
    "Check reading 3: without it, a line fits the rest.",
  ]
  expect not report(analysis).contains("slope")
}

test "asking for the wrong transformation points to the right one" {
  expect headline(analyzed(helpers.first_order, :plain))
    == "The plain values don't give a straight line, but the logarithms do"
}

test "the slope's unit follows the transformation" {
  text = "t (min),c (mol/L),u\n0,1,0.1\n1,0.5,0.1"
  expect report(analyzed(text, :plain)).contains("−0.5 ± 0.2 mol/L per min\n")
  expect report(analyzed(text, :reciprocal)).contains("1.0 ± 0.5 L/mol per min\n")
  expect inverse("mol dm⁻³") == "(mol dm⁻³)⁻¹"
}

test "a heading can't send commands to the terminal" {
  expect not report(analyzed("t,\u{1b}[2J,u\n0,1,0.1\n1,2,0.1")).contains("\u{1b}")
}

test "a skipped transformation says why" {
  text = report(analyzed("0,1,0.1\n1,-1,0.1\n2,0,0.1"))
  expect text.contains("logarithms    skipped, as reading 2 has no logarithm\n")
  expect text.contains("reciprocals   skipped, as reading 3 has no reciprocal\n")
}

// The reaction is over by the second reading, so an exponential passes through every bar.
test "a transformation whose slope is unlimited still fits" {
  expect headline(analyzed("0,1.00,0.05\n10,0.04,0.05\n20,0.01,0.05\n30,0.01,0.05"))
    == "Several transformations fit: logarithms and reciprocals"
  expect headline(analyzed("0,1,0.1\n1,0.5,0.6"))
    == "Several transformations fit: plain values, logarithms and reciprocals"
}

test "the remarks say why a transformation that fits isn't charted" {
  expect remarks(analyzed("0,1,0.1\n1,0.5,0.6"))[..3] == [
    "These error bars can't tell them apart.",
    "The logarithms and reciprocals can't be charted, as too many bars reach zero.",
    "The chart shows the plain values.",
  ]
}

test "a name that's a formula is transformed as a whole" {
  table = table_of("t,V∞ − V (mL),u\n0,2,1\n1,2,1")
  expect y_heading(table, :reciprocal) == "1 / (V∞ − V) (mL⁻¹)"
  expect y_heading(table, :ln) == "ln((V∞ − V) / mL)"
}

test "a first-order reaction that runs to zero gets its slope" {
  (rows, slope, steepest, shallowest) = each(
    ("0,1.00,0.01\n10,0.37,0.01\n60,0.00,0.01", "−0.099 ± 0.004", "−0.1032", "−0.0958"),
    ("0,1.00,0.05\n10,0.40,0.05\n30,0.00,0.05", "−0.100 ± 0.006", "−0.1099", "−0.0981"),
  )
  expect report(analyzed("t (s),c (M),uncertainty\n{rows}")) == """
    The logarithms give a straight line.
    Readings at or below zero have a bar but no dot.

      plain values  readings 1, 2 and 3 conflict
      logarithms    a line touches every bar
      reciprocals   readings 1, 2 and 3 conflict

    ln(c / M) against t (s)
      slope = {slope} per s
      steepest line    {steepest}
      shallowest line  {shallowest}

    """
}

test "a second-order reaction whose last reading is below zero gets its slope" {
  rows = "0,1.00,0.01\n10,0.09,0.01\n20,0.05,0.01\n200,-0.002,0.01"
  expect report(analyzed("t (s),c (M),uncertainty\n{rows}")) == """
    The reciprocals give a straight line.
    Readings at or below zero have a bar but no dot.

      plain values  readings 2, 3 and 4 conflict
      logarithms    readings 1, 2 and 3 conflict
      reciprocals   a line touches every bar

    1 / c (M⁻¹) against t (s)
      slope = 0.99 ± 0.13 M⁻¹ per s
      steepest line    1.151
      shallowest line  0.899

    """
}

test "a zero-order reaction that runs to zero keeps all of its dots" {
  expect report(analyzed("t (s),c (M),uncertainty\n0,1.00,0.02\n10,0.50,0.02\n20,0.00,0.02")) == """
    The plain values give a straight line.

      plain values  a line touches every bar
      logarithms    readings 1, 2 and 3 conflict
      reciprocals   readings 1, 2 and 3 conflict

    c (M) against t (s)
      slope = −0.050 ± 0.002 M per s
      steepest line    −0.0520
      shallowest line  −0.0480

    """
}

test "a reading whose bar doesn't rise above zero keeps its own sign" {
  expect report(analyzed("t (s),c (M),uncertainty\n0,1.00,0.01\n10,0.37,0.01\n60,-0.01,0.01"))
    == """
      No straight line passes through every error bar.
      The chart shows the reciprocals, which come closest to a line.
      No line touches the bars of readings 1, 2 and 3 (t = 0, 10 and 60 s).
      Check readings 1, 2 and 3: without any one of them, a line fits the rest.

        plain values  readings 1, 2 and 3 conflict
        logarithms    skipped, as reading 3 has no logarithm
        reciprocals   readings 1, 2 and 3 conflict

      """
}

test "a yield with a relative error gets the slope that its shorter bars allow" {
  expect report(analyzed("t (s),yield (%),Relative error (%)\n0,80,2\n10,40,2\n20,20,2")) == """
    The logarithms give a straight line.

      plain values  readings 1, 2 and 3 conflict
      logarithms    a line touches every bar
      reciprocals   readings 1, 2 and 3 conflict

    ln(yield / (%)) against t (s)
      slope = −0.069 ± 0.002 per s
      steepest line    −0.0713
      shallowest line  −0.0673

    """
}

test "a transformation that's asked for and doesn't fit has its conflict named" with scenarios {
  input = "time (s),c (M),uncertainty\n0,0.80,0.02\n100,0.40,0.02\n200,0.20,0.02\n"
  report = """
    The plain values don't give a straight line, but the logarithms do.
    The chart shows the plain values, as you asked.
    No line touches the bars of readings 1, 2 and 3 (time = 0, 100 and 200 s).

      plain values  readings 1, 2 and 3 conflict
      logarithms    a line touches every bar
      reciprocals   readings 1, 2 and 3 conflict

    """
  expect_report("--transform plain", input, report)
}

test "the report says when the slope may be zero" with scenarios {
  input = "time (s),c (M),uncertainty\n0,0.50,0.02\n60,0.49,0.02\n120,0.48,0.02\n"
  report = """
    Several transformations fit: plain values, logarithms and reciprocals.
    These error bars can't tell them apart.
    The chart shows the plain values, as you asked.
    A flat line touches every bar, so the slope may be zero.

      plain values  a line touches every bar
      logarithms    a line touches every bar
      reciprocals   a line touches every bar

    c (M) against time (s)
      slope = −0.0002 ± 0.0003 M per s
      steepest line    −0.00050
      shallowest line  0.00017

    """
  expect_report("--transform plain", input, report)
}

test "three conflicts are named, and the report says that there are more" with scenarios {
  input = """
    time (s),c (M),uncertainty
    0,0.80,0.01
    0,0.90,0.01
    60,0.60,0.01
    60,0.69,0.01
    120,0.40,0.01
    120,0.48,0.01
    180,0.20,0.01
    180,0.27,0.01
    """
  report = """
    No straight line passes through every error bar.
    The chart shows the plain values, as you asked.
    No line touches the bars of readings 1 and 2 (time = 0 and 0 s).
    No line touches the bars of readings 3 and 4 (time = 60 and 60 s).
    No line touches the bars of readings 7 and 8 (time = 180 and 180 s).
    Other readings conflict too.

      plain values  readings 1 and 2 conflict, as do others
      logarithms    readings 1, 6 and 7 conflict, as do others
      reciprocals   readings 7 and 8 conflict, as do others

    """
  expect_report("--transform plain", input, report)
}
