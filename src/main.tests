// These tests run the real main on a simulated machine. Other modules' tests borrow the helpers.
import server/scenarios { CommandResult, read_file, run_command }
import ./helpers

pub fn with_tool(scene: fn()) {
  scenarios.run(main, autostart: false, files: [("in.csv", helpers.first_order)], scene)
}

// Checks that the command saves a chart of this table, and prints just this report.
pub fn expect_report(options: Str, input: Str, report: Str) {
  with_tool(() => {
    expect run_command("{options} --out chart.svg", input: input)
      == CommandResult { stdout: report }
  })
}

// Checks that the command stops with just this message, and saves no chart.
pub fn expect_refusal(options: Str, input: Str, message: Str, exit_code: u8 = 1) {
  with_tool(() => {
    expect run_command("{options} --out chart.svg", input: input)
      == CommandResult { exit_code, stderr: "labgraph: {message}\n" }
    expect read_file("chart.svg") is none
  })
}

// Returns the report's lines, or none if the command would refuse. It needs no simulated machine,
// so it's quick enough for random tables.
pub fn report_of(
  input: Str,
  transform: Transformation?,
  kinetics: Bool,
  final: Final?,
  omitted: [Int],
) -> List<Text>? {
  omit = omitted.map(number => Omitted { numbers: [number] })
  options = Options { file: none, out: none, transform, kinetics, final, omit }
  findings = findings_of(input, options) catch _ { return none }
  wording.report(findings).lines().map(line => copy line)
}

test "a table comes from a file or from standard input" with scenarios {
  with_tool(() => {
    result = run_command("in.csv")
    expect result.exit_code == 0 and result.stderr.contains("slope = −0.069 ± 0.003 per s")
    expect run_command("", input: helpers.first_order) == result
    expect run_command("-", input: helpers.first_order) == result
  })
}

test "a transformation can be asked for" with scenarios {
  with_tool(() => {
    expect run_command("in.csv --transform plain").stderr.contains("plain values, as you asked")
    expect run_command("in.csv -t cubes").exit_code == 2
    expect run_command("-t ln", input: "0,1,1\n1,0,1") == CommandResult {
      exit_code: 1,
      stderr: "labgraph: can't chart the logarithms, as reading 2 has no logarithm\n",
    }
  })
}

test "a bad table and a missing file have their own exit codes" with scenarios {
  with_tool(() => {
    expect run_command("", input: "0,1,0") == CommandResult {
      exit_code: 1,
      stderr: "labgraph: line 1: the uncertainty has to be above zero\n",
    }

    expect run_command("x")
      == CommandResult { exit_code: 2, stderr: "labgraph: \"x\": no such file or folder\n" }
  })
}

test "the chart is printed or saved, and the report stays out of it" with scenarios {
  with_tool(() => {
    printed = run_command("in.csv")
    expect printed.stdout.starts_with("<svg ") and printed.stdout.ends_with("</svg>\n")
    expect run_command("in.csv -o chart.svg") == CommandResult { stdout: printed.stderr }
    expect read_file("chart.svg") == printed.stdout
    expect run_command("in.csv -o missing/chart.svg").exit_code == 3
  })
}

test "the chart never replaces the table" with scenarios {
  with_tool(() => {
    expect run_command("in.csv -o ./in.csv")
      == CommandResult { exit_code: 2, stderr: "labgraph: the chart would replace the table\n" }
    expect read_file("in.csv") == helpers.first_order
  })
}

// The bytes that are most likely to turn one table into another that still parses.
table Damage | byte: u8 {
  zero       | '0'
  nine       | '9'
  minus      | '-'
  point      | '.'
  exponent   | 'e'
  percent    | '%'
  comma      | ','
  semicolon  | ';'
  quote      | '"'
  newline    | '\n'
  comment    | '#'
  not_utf8   | 0xff
}

test "a damaged table is charted or refused, and never crashes" (changes: [(u8, Damage); 2]) {
  var input = copy "t (s),c / M,u\n0,0.80,0.01\n10,0.40,5%\n10,0.41,0.02\n30,1e-1,0.20".bytes
  for (position, damage) in changes { input[Int(position) % input.size] = damage.byte }

  table = helpers.table_of(input) catch _ { return }
  findings = analysis.analyze(table, none)
  expect chart.draw(findings).contains("<g class=\"leftovers\">")
  expect wording.report(findings).contains("plain values")
}
