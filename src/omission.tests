import server/scenarios { CommandResult, read_file, run_command }
import ./chart
import ./helpers { omitting }
import ./main { expect_refusal, expect_report, with_tool }
import ./wording

test "readings are given by their numbers, with commas between" {
  expect Omitted.read("4")?.numbers == [4]
  expect Omitted.read("7,04,7")?.numbers == [7, 4, 7]
  expect Omitted.read(
    each(
      "",
      ",",
      "4,",
      ",4",
      "4,,7",
      "4, 7",
      " 4",
      "1-2",
      "-1",
      "+4",
      "4.0",
      "4e0",
      "1_0",
      "4;7",
      "four",
      "99999999999999999999",
    )
  ) is none
}

test "a number that no reading has is refused" {
  number = each(0, 5, Int.max_value())
  expect omitting(helpers.first_order, [1, number]) fails NoSuchReading(unknown)
    and unknown.number == number
}

test "what's left needs two different x values" {
  numbers: List<Int> = each([3], [1, 2], [1, 2, 3])
  expect omitting("0,1,1\n0,2,1\n1,3,1", numbers) fails TableError.one_x_value
}

test "the chart and the report name the readings first, lowest number first" {
  text = "t (s),c (M),u\n40,1,1\n30,2,1\n2e1,3,1\n10,4,1\n0,5,1"
  (numbers, sentence): (List<Int>, Text) = each(
    ([3, 3], "Reading 3 is set aside (t = 2e1 s)."),
    ([5, 1], "Readings 1 and 5 are set aside (t = 40 and 0 s)."),
    ([4, 1, 2, 4], "Readings 1, 2 and 4 are set aside (t = 40, 30 and 10 s)."),
  )
  analysis = omitting(text, numbers)
  expect wording.report(analysis).lines()[1] == sentence
  expect chart.draw(analysis).split_text("<text")[2].contains(">{sentence}<")
}

test "a miscopied reading is set aside, and the rest give a slope" with scenarios {
  input = """
    time (s),c (M),uncertainty
    0,0.80,0.02
    100,0.62,0.02
    200,0.49,0.02
    300,0.38,0.02
    400,0.29,0.02
    600,0.18,0.02
    800,0.31,0.02
    """
  report = """
    The logarithms give a straight line.
    Reading 7 is set aside (time = 800 s).

      plain values  readings 3, 5 and 6 conflict
      logarithms    a line touches every bar
      reciprocals   readings 1, 3 and 6 conflict

    ln(c / M) against time (s)
      slope = −0.0025 ± 0.0002 per s
      steepest line    −0.00272
      shallowest line  −0.00231

    """
  expect_report("--omit 7", input, report)
}

test "a conflict among the rest is still named" with scenarios {
  input = """
    time (s),c (M),uncertainty
    0,1.00,0.02
    10,0.90,0.02
    20,0.68,0.02
    30,0.70,0.02
    40,0.60,0.02
    50,0.05,0.02
    """
  report = """
    No straight line passes through every error bar.
    Reading 6 is set aside (time = 50 s).
    The chart shows the logarithms, which come closest to a line.
    No line touches the bars of readings 3, 4 and 5 (time = 20, 30 and 40 s).
    Check reading 3: without it, a line fits the rest.

      plain values  readings 1, 3 and 5 conflict
      logarithms    readings 3, 4 and 5 conflict
      reciprocals   readings 2, 3 and 5 conflict

    """
  expect_report("--omit 6", input, report)
}

test "a reading that's set aside has no part in any order" with scenarios {
  input = """
    time (min),c (M),uncertainty
    0,0.50,0.02
    5,0.45,0.02
    10,0.14,0.02
    15,0.36,0.02
    20,0.32,0.02
    """
  report = """
    Several transformations fit: plain values, logarithms and reciprocals.
    Reading 3 is set aside (time = 10 min).
    These error bars can't tell them apart.
    The chart shows the logarithms, which come closest to a line.

      plain values  a line touches every bar
      logarithms    a line touches every bar
      reciprocals   a line touches every bar

    ln(c / M) against time (min)
      slope = −0.022 ± 0.005 per min
      steepest line    −0.0275
      shallowest line  −0.0172

    If zero order
      k = 0.009 ± 0.002 M per min (0.0070 to 0.0110)
      starting value = 0.50 ± 0.02 M (0.480 to 0.520)
      first half-life = 28 ± 5 min (23.6 to 34.3)

    If first order
      k = 0.022 ± 0.005 per min (0.0172 to 0.0275)
      starting value = 0.50 ± 0.02 M (0.480 to 0.520)
      half-life = 31 ± 7 min (25.2 to 40.2)

    If second order
      k = 0.054 ± 0.012 M⁻¹ per min (0.0429 to 0.0679)
      starting value = 0.50 ± 0.02 M (0.480 to 0.520)
      first half-life = 36 ± 10 min (28.3 to 48.6)

    """
  expect_report("--omit 3 --kinetics", input, report)
}

test "readings that are set aside come after the final value, and may be past the end"
    with scenarios {
  input = """
    time (s),V (mL),uncertainty
    0,0.0,0.5
    15,12.5,0.5
    30,21.5,0.5
    45,28.5,0.5
    60,33.5,0.5
    90,40.0,0.5
    120,34.5,0.5
    150,54.5,0.5
    """
  report = """
    The logarithms give a straight line.
    The final value is 48.0 ± 0.5 mL.
    Readings 7 and 8 are set aside (time = 120 and 150 s).

      plain values  readings 3, 4 and 6 conflict, as do others
      logarithms    a line touches every bar
      reciprocals   readings 1, 4 and 6 conflict, as do others

    ln((final − V) / mL) against time (s)
      slope = −0.0199 ± 0.0015 per s
      steepest line    −0.02149
      shallowest line  −0.01849

    First order
      k = 0.0199 ± 0.0015 per s (0.01849 to 0.02149)
      starting value = 48.0 ± 1.0 mL (47.00 to 49.00)
      half-life = 35 ± 3 s (32.3 to 37.5)

    """
  expect_report("--omit 8,7,8 --final 48.0+-0.5", input, report)
}

test "a reading that's set aside isn't refused, and doesn't decide the subtraction" with scenarios {
  with_tool(() => {
    report = run_command("--final 9+-0 --omit 1", input: "-1,20,1\n1,2,1\n2,5,1").stderr
    expect report.contains("\nfinal − y against x\n")
  })
}

test "a refusal gives a reading's own number, whatever is set aside before it" with scenarios {
  with_tool(() => {
    input = "0,5,1\n1,4,1\n2,-3,1\n3,1,1"
    expect run_command("--omit 1 --kinetics", input: input).stderr
      == "labgraph: reading 3 is past the reaction's end\n"
    expect run_command("--omit 1 -t ln", input: input).stderr
      == "labgraph: can't chart the logarithms, as reading 3 has no logarithm\n"
  })
}

test "--omit needs readings that exist, and has to leave two x values" with scenarios {
  with_tool(() => {
    input = "time (s),c (M),uncertainty\n0,0.80,0.02\n100,0.62,0.02\n200,0.49,0.02\n"
    expect run_command("--omit 2,3 --out chart.svg", input: input) == CommandResult {
      exit_code: 1,
      stderr: "labgraph: a slope needs readings at two or more different x values\n",
    }

    expect run_command("--omit 4 --out chart.svg", input: input)
      == CommandResult { exit_code: 2, stderr: "labgraph: there's no reading 4 to set aside\n" }

    refused = run_command("--omit 1-2 --out chart.svg", input: input)
    expect refused.exit_code == 2 and refused.stdout == ""
    expect read_file("chart.svg") is none
  })
}

test "a second --omit adds to the first" with scenarios {
  with_tool(() => {
    expect run_command("in.csv --omit 3 --omit 1") == run_command("in.csv --omit 1,3")
  })
}

test "a row that's set aside still has to be well formed" with scenarios {
  with_tool(() => {
    input = "{each("0,O.5,1", "0,5", "0,5,-1", "0,0.0,-2%")}\n1,4,1\n2,3,1"
    refused = run_command("--final 9+-1", input: input)
    expect refused.exit_code == 1 and refused.stderr.starts_with("labgraph: line 1: ")
    expect run_command("--final 9+-1 --omit 1", input: input) == refused
  })
}

test "a reading with no uncertainty may be set aside" with scenarios {
  input = """
    t (s),HCl (aq),uncertainty (±)
    0,0.0,2%
    10,5.1,2%
    20,9.9,2%
    30,15.0,2%
    40,20.1,2%
    """
  report = """
    The plain values give a straight line.
    Reading 1 is set aside (t = 0 s).

      plain values  a line touches every bar
      logarithms    readings 2, 3 and 5 conflict
      reciprocals   readings 3, 4 and 5 conflict

    HCl (aq) against t (s)
      slope = 0.495 ± 0.013 per s
      steepest line    0.5100
      shallowest line  0.4832

    """
  expect_report("--omit 1", input, report)
}

test "an uncertainty of zero is refused unless its own reading is set aside" with scenarios {
  with_tool(() => {
    input = "1,4,1\n{each("0,0.0,2%", "0,5,0", "0,5,0%")}\n2,3,1\n3,2,1"
    options = each("", "-t ln", "-t reciprocal", "--kinetics", "--final 9+-1", "--final 9+-0")
    expect run_command("{options} {each("", "--omit 1", "--omit 9")}", input: input)
      == CommandResult {
        exit_code: 1,
        stderr: "labgraph: line 2: the uncertainty has to be above zero\n",
      }

    result = run_command("{options} --omit 2", input: input)
    expect result.stdout.contains("<g class=\"set-aside\">")
    expect result.stderr
      == run_command("{options} --omit 2", input: "1,4,1\n0,5,1\n2,3,1\n3,2,1").stderr
  })
}

test "an uncertainty of zero is refused before a later mistake, or a wrong number" with scenarios {
  input = "time (s),c (M),uncertainty\n0,0.0,2%\n10,5.1,0\n20,9.9,2%\n30,n/a,2%\n"
  expect_refusal("--omit 1,9", input, "line 3: the uncertainty has to be above zero")
}
