// These tests run the real main on a simulated machine. Other modules' tests borrow the helpers.
import server/scenarios { CommandResult, read_file, run_command }
import ./helpers

pub fn with_tool(scene: fn()) {
  scenarios.run(main, autostart: false, files: [("in.csv", helpers.first_order)], scene)
}

// Checks that the command saves a chart of this table, and prints just this report.
pub fn expect_report(options: Str, input: Str, report: Str) {
  with_tool(() => {
    expect run_command("{options} --out chart.svg", input: input)
      == CommandResult { stdout: report }
  })
}

// Checks that the command stops with just this message, and saves no chart.
pub fn expect_refusal(options: Str, input: Str, message: Str, exit_code: u8 = 1) {
  with_tool(() => {
    expect run_command("{options} --out chart.svg", input: input)
      == CommandResult { exit_code, stderr: "labgraph: {message}\n" }
    expect read_file("chart.svg") is none
  })
}

// Returns the report's lines, or none if the command would refuse. It needs no simulated machine,
// so it's quick enough for random tables.
pub fn report_of(
  input: Str,
  transform: Transformation?,
  kinetics: Bool,
  final: Final?,
  omitted: [Int],
) -> List<Text>? {
  omit = omitted.map(number => Omitted { numbers: [number] })
  options = Options { file: none, out: none, transform, kinetics, final, omit }
  findings = findings_of(input, options) catch _ { return none }
  wording.report(findings).lines().map(line => copy line)
}

test "a table comes from a file or from standard input" with scenarios {
  with_tool(() => {
    result = run_command("in.csv")
    expect result.exit_code == 0 and result.stderr.contains("slope = −0.069 ± 0.003 per s")
    expect run_command("", input: helpers.first_order) == result
    expect run_command("-", input: helpers.first_order) == result
  })
}

test "a transformation can be asked for" with scenarios {
  with_tool(() => {
    expect run_command("in.csv --transform plain").stderr.contains("plain values, as you asked")
    expect run_command("in.csv -t cubes").exit_code == 2
    expect run_command("-t ln", input: "0,1,1\n1,0,1") == CommandResult {
      exit_code: 1,
      stderr: "labgraph: can't chart the logarithms, as reading 2 has no logarithm\n",
    }
  })
}

test "a bad table and a missing file have their own exit codes" with scenarios {
  with_tool(() => {
    expect run_command("", input: "0,1,0") == CommandResult {
      exit_code: 1,
      stderr: "labgraph: line 1: the uncertainty has to be above zero\n",
    }

    expect run_command("x")
      == CommandResult { exit_code: 2, stderr: "labgraph: \"x\": no such file or folder\n" }
  })
}

test "the chart is printed or saved, and the report stays out of it" with scenarios {
  with_tool(() => {
    printed = run_command("in.csv")
    expect printed.stdout.starts_with("<svg ") and printed.stdout.ends_with("</svg>\n")
    expect run_command("in.csv -o chart.svg") == CommandResult { stdout: printed.stderr }
    expect read_file("chart.svg") == printed.stdout
    expect run_command("in.csv -o missing/chart.svg").exit_code == 3
  })
}

test "the chart never replaces the table" with scenarios {
  with_tool(() => {
    expect run_command("in.csv -o ./in.csv")
      == CommandResult { exit_code: 2, stderr: "labgraph: the chart would replace the table\n" }
    expect read_file("in.csv") == helpers.first_order
  })
}

// The bytes that are most likely to turn one table into another that still parses.
table Damage | byte: u8 {
  zero       | '0'
  nine       | '9'
  minus      | '-'
  point      | '.'
  exponent   | 'e'
  percent    | '%'
  comma      | ','
  semicolon  | ';'
  quote      | '"'
  newline    | '\n'
  comment    | '#'
  not_utf8   | 0xff
}

test "a damaged table is charted or refused, and never crashes" (changes: [(u8, Damage); 2]) {
  var input = copy "t (s),c / M,u\n0,0.80,0.01\n10,0.40,5%\n10,0.41,0.02\n30,1e-1,0.20".bytes
  for (position, damage) in changes { input[Int(position) % input.size] = damage.byte }

  table = readings.parse(input) catch _ { return }
  findings = analysis.analyze(table, none)
  expect chart.draw(findings).contains("<g class=\"leftovers\">")
  expect wording.report(findings).contains("plain values")
}

test "a miscopied reading is set aside, and the rest give a slope" with scenarios {
  input = """
    time (s),c (M),uncertainty
    0,0.80,0.02
    100,0.62,0.02
    200,0.49,0.02
    300,0.38,0.02
    400,0.29,0.02
    600,0.18,0.02
    800,0.31,0.02
    """
  report = """
    The logarithms give a straight line.
    Reading 7 is set aside (time = 800 s).

      plain values  readings 3, 5 and 6 conflict
      logarithms    a line touches every bar
      reciprocals   readings 1, 3 and 6 conflict

    ln(c / M) against time (s)
      slope = −0.0025 ± 0.0002 per s
      steepest line    −0.00272
      shallowest line  −0.00231

    """
  expect_report("--omit 7", input, report)
}

test "a reading that's set aside has no part in any order" with scenarios {
  input = """
    time (min),c (M),uncertainty
    0,0.50,0.02
    5,0.45,0.02
    10,0.14,0.02
    15,0.36,0.02
    20,0.32,0.02
    """
  report = """
    Several transformations fit: plain values, logarithms and reciprocals.
    Reading 3 is set aside (time = 10 min).
    These error bars can't tell them apart.
    The chart shows the logarithms, which come closest to a line.

      plain values  a line touches every bar
      logarithms    a line touches every bar
      reciprocals   a line touches every bar

    ln(c / M) against time (min)
      slope = −0.022 ± 0.005 per min
      steepest line    −0.0275
      shallowest line  −0.0172

    If zero order
      k = 0.009 ± 0.002 M per min (0.0070 to 0.0110)
      starting value = 0.50 ± 0.02 M (0.480 to 0.520)
      first half-life = 28 ± 5 min (23.6 to 34.3)

    If first order
      k = 0.022 ± 0.005 per min (0.0172 to 0.0275)
      starting value = 0.50 ± 0.02 M (0.480 to 0.520)
      half-life = 31 ± 7 min (25.2 to 40.2)

    If second order
      k = 0.054 ± 0.012 M⁻¹ per min (0.0429 to 0.0679)
      starting value = 0.50 ± 0.02 M (0.480 to 0.520)
      first half-life = 36 ± 10 min (28.3 to 48.6)

    """
  expect_report("--omit 3 --kinetics", input, report)
}

test "readings that are set aside come after the final value, and may be past the end"
    with scenarios {
  input = """
    time (s),V (mL),uncertainty
    0,0.0,0.5
    15,12.5,0.5
    30,21.5,0.5
    45,28.5,0.5
    60,33.5,0.5
    90,40.0,0.5
    120,34.5,0.5
    150,54.5,0.5
    """
  report = """
    The logarithms give a straight line.
    The final value is 48.0 ± 0.5 mL.
    Readings 7 and 8 are set aside (time = 120 and 150 s).

      plain values  readings 3, 4 and 6 conflict, as do others
      logarithms    a line touches every bar
      reciprocals   readings 1, 4 and 6 conflict, as do others

    ln((final − V) / mL) against time (s)
      slope = −0.0199 ± 0.0015 per s
      steepest line    −0.02149
      shallowest line  −0.01849

    First order
      k = 0.0199 ± 0.0015 per s (0.01849 to 0.02149)
      starting value = 48.0 ± 1.0 mL (47.00 to 49.00)
      half-life = 35 ± 3 s (32.3 to 37.5)

    """
  expect_report("--omit 8,7,8 --final 48.0+-0.5", input, report)
}

test "a conflict among the rest is still named" with scenarios {
  input = """
    time (s),c (M),uncertainty
    0,1.00,0.02
    10,0.90,0.02
    20,0.68,0.02
    30,0.70,0.02
    40,0.60,0.02
    50,0.05,0.02
    """
  report = """
    No straight line passes through every error bar.
    Reading 6 is set aside (time = 50 s).
    The chart shows the logarithms, which come closest to a line.
    No line touches the bars of readings 3, 4 and 5 (time = 20, 30 and 40 s).
    Check reading 3: without it, a line fits the rest.

      plain values  readings 1, 3 and 5 conflict
      logarithms    readings 3, 4 and 5 conflict
      reciprocals   readings 2, 3 and 5 conflict

    """
  expect_report("--omit 6", input, report)
}

test "--omit needs readings that exist, and has to leave two x values" with scenarios {
  with_tool(() => {
    input = "time (s),c (M),uncertainty\n0,0.80,0.02\n100,0.62,0.02\n200,0.49,0.02\n"
    expect run_command("--omit 2,3 --out chart.svg", input: input) == CommandResult {
      exit_code: 1,
      stderr: "labgraph: a slope needs readings at two or more different x values\n",
    }

    expect run_command("--omit 4 --out chart.svg", input: input)
      == CommandResult { exit_code: 2, stderr: "labgraph: there's no reading 4 to set aside\n" }

    refused = run_command("--omit 1-2 --out chart.svg", input: input)
    expect refused.exit_code == 2 and refused.stdout == ""
    expect read_file("chart.svg") is none
  })
}

test "a second --omit adds to the first" with scenarios {
  with_tool(() => {
    expect run_command("in.csv --omit 3 --omit 1") == run_command("in.csv --omit 1,3")
  })
}

test "a row that's set aside still has to be well formed" with scenarios {
  with_tool(() => {
    input = "{each("0,O.5,1", "0,5", "0,5,-1", "0,0.0,-2%")}\n1,4,1\n2,3,1"
    refused = run_command("--final 9+-1", input: input)
    expect refused.exit_code == 1 and refused.stderr.starts_with("labgraph: line 1: ")
    expect run_command("--final 9+-1 --omit 1", input: input) == refused
  })
}

test "a reading that's set aside isn't refused, and doesn't decide the subtraction" with scenarios {
  with_tool(() => {
    report = run_command("--final 9+-0 --omit 1", input: "-1,20,1\n1,2,1\n2,5,1").stderr
    expect report.contains("\nfinal − y against x\n")
  })
}

test "a refusal gives a reading's own number, whatever is set aside before it" with scenarios {
  with_tool(() => {
    input = "0,5,1\n1,4,1\n2,-3,1\n3,1,1"
    expect run_command("--omit 1 --kinetics", input: input).stderr
      == "labgraph: reading 3 is past the reaction's end\n"
    expect run_command("--omit 1 -t ln", input: input).stderr
      == "labgraph: can't chart the logarithms, as reading 3 has no logarithm\n"
  })
}

test "a catalyst's mol% doesn't put the readings in percent" with scenarios {
  input = """
    t (s),c with 10 mol% catalyst (M),% error
    0,0.80,2
    100,0.62,2
    200,0.49,2
    300,0.38,2
    400,0.29,2
    600,0.18,2
    """
  report = """
    The logarithms give a straight line.

      plain values  readings 4, 5 and 6 conflict
      logarithms    a line touches every bar
      reciprocals   readings 4, 5 and 6 conflict

    ln(c with 10 mol% catalyst / M) against t (s)
      slope = −0.00250 ± 0.00006 per s
      steepest line    −0.002553
      shallowest line  −0.002437

    """
  expect_report("", input, report)
}

test "a % that may or may not be the uncertainties' unit is refused" with scenarios {
  input = """
    t (s),c (M),CI95%
    0,0.80,0.02
    100,0.62,0.02
    200,0.49,0.02
    300,0.38,0.02
    400,0.29,0.02
    600,0.18,0.02
    """
  expect_refusal(
    "",
    input,
    "line 1: a % in the headings is unclear; end its heading with a unit, such as (%) or (M)",
  )
}

test "a row whose time is a German spreadsheet's #NV is refused" with scenarios {
  input = """
    t (s);c (M);u
    0;0,80;0,02
    100;0,62;0,02
    #NV;0,49;0,02
    300;0,38;0,02
    """
  expect_refusal("", input, "line 4: expected a number such as 0.25 or 2.5e-3, but found \"#NV\"")
}

test "readings in hPa with uncertainties in Pa are refused" with scenarios {
  input = """
    t (s),p [hPa],u [Pa]
    0,800,2000
    100,620,2000
    200,490,2000
    300,380,2000
    400,290,2000
    600,180,2000
    """
  expect_refusal(
    "",
    input,
    "line 1: the readings are in hPa, but their uncertainties are in Pa; a heading's last bracket is its unit",
  )
}

test "a reading with no uncertainty may be set aside" with scenarios {
  input = """
    t (s),HCl (aq),uncertainty (±)
    0,0.0,2%
    10,5.1,2%
    20,9.9,2%
    30,15.0,2%
    40,20.1,2%
    """
  report = """
    The plain values give a straight line.
    Reading 1 is set aside (t = 0 s).

      plain values  a line touches every bar
      logarithms    readings 2, 3 and 5 conflict
      reciprocals   readings 3, 4 and 5 conflict

    HCl (aq) against t (s)
      slope = 0.495 ± 0.013 per s
      steepest line    0.5100
      shallowest line  0.4832

    """
  expect_report("--omit 1", input, report)
}

test "an uncertainty of zero is refused unless its own reading is set aside" with scenarios {
  with_tool(() => {
    input = "1,4,1\n{each("0,0.0,2%", "0,5,0", "0,5,0%")}\n2,3,1\n3,2,1"
    options = each("", "-t ln", "-t reciprocal", "--kinetics", "--final 9+-1", "--final 9+-0")
    expect run_command("{options} {each("", "--omit 1", "--omit 9")}", input: input)
      == CommandResult {
        exit_code: 1,
        stderr: "labgraph: line 2: the uncertainty has to be above zero\n",
      }

    result = run_command("{options} --omit 2", input: input)
    expect result.stdout.contains("<g class=\"set-aside\">")
    expect result.stderr
      == run_command("{options} --omit 2", input: "1,4,1\n0,5,1\n2,3,1\n3,2,1").stderr
  })
}
