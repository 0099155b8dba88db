// labgraph [FILE] [--transform plain|ln|reciprocal]
import cli
import io
import system
import ./analysis { Unavailable }
import ./readings
import ./transform { Transformation }
import ./wording

// Finds which transformation straightens some lab readings, and the steepest and shallowest lines
// that their error bars allow. Each row of FILE has an x value, a reading and its uncertainty, as
// in 60,0.70,0.03 or 60,0.70,4%.
data Options {
  file: cli.FileOrDash?,       // a CSV table, or standard input if there's none
  transform: Transformation?,  // chart this one, and not the straightest
}

Options is cli.Cli { file as "FILE", transform as "-t --transform" }

table Trouble | exit_code: u8 {
  bad_table   | 1
  bad_request | 2
  lost_output | 3
}

data Failure { trouble: Trouble, message: Text }

fn run(options: Options) {
  input = io.reader_or_stdin(options.file?.path()).read_all() catch e {
    fail Failure { trouble: :bad_request, message: "{e}" }
  }

  table = readings.parse(input) catch e {
    fail Failure { trouble: :bad_table, message: e.message() }
  }

  findings = analysis.analyze(
    table, options.transform,
  ) catch Unavailable { transformation, reason } {
    why = wording.skip_reason(transformation, reason)
    fail Failure {
      trouble: :bad_table,
      message: "can't chart the {transformation.title}, as {why}",
    }
  }

  io.write_stdout(wording.report(findings)) catch e {
    fail Failure { trouble: :lost_output, message: "{e}" }
  }
}

fn main() -> u8 {
  options = cli.read<Options>("labgraph") catch e { return cli.report(e) }
  run(options) catch failure {
    return io.report(failure.trouble.exit_code, "labgraph: {system.unquoted_line(failure.message)}")
  }

  0
}
