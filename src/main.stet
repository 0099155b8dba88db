// labgraph [FILE] [--out CHART.svg] [--transform plain|ln|reciprocal] [--kinetics] [--final V+-U]
//   [--omit N,N]
import cli
import io
import system
import ./amounts { Final }
import ./analysis { Analysis, Unavailable }
import ./chart
import ./omission { NoSuchReading, Omitted }
import ./parsing { TableError }
import ./readings { ReadingNumber, Table }
import ./transform { Transformation }
import ./wording

// Finds which transformation straightens some lab readings, and charts the steepest and shallowest
// lines that their error bars allow. Each row of FILE has an x value, a reading and its
// uncertainty, as in 60,0.70,0.03 or 60,0.70,4%.
data Options {
  file: cli.FileOrDash?,       // a CSV table, or standard input if there's none
  out: cli.File?,              // save the SVG here, and don't print it
  transform: Transformation?,  // chart this one, and not the straightest
  kinetics: Bool,              // take x as time, and give the order, k and half-life
  final: Final?,               // the reading at the end, as in 48.0+-0.5; turns on --kinetics
  omit: List<Omitted>,         // set these readings aside, as in 4 or 7,4
}

Options is cli.Cli {
  file as "FILE", out as "-o --out", transform as "-t --transform"
}

fn Options.omitted(self) -> List<ReadingNumber> { @omit.flat_map(each => each.numbers) }

table Trouble | exit_code: u8 {
  bad_table   | 1
  bad_request | 2
  lost_output | 3
}

data Failure { trouble: Trouble, message: Text }

fn read_input(file: Path?, out: Path?) -> List<u8> {
  if file is some(path) {
    refuse_to_replace(io.stat(path), out)
    return io.reader(path).read_all()
  }

  // After `< table.csv`, standard input is a file too.
  redirected = io.open_stdin() else return io.read_stdin()
  refuse_to_replace(redirected.stat(), out)
  redirected.read_all()
}

fn refuse_to_replace(table: io.Stat?, out: Path?) {
  if table is some(source)
      and out is some(path)
      and io.stat(path) is some(target)
      and source.is_same_file(target) {
    fail Failure { trouble: :bad_request, message: "the chart would replace the table" }
  }
}

// The report goes to standard error if the chart is using standard output.
fn write_output(out: Path?, drawing: Str, report: Str) {
  io.save_or_print(out, add => add(drawing))
  if out is none { io.print_error(report.trim_end()) } else { io.write_stdout(report) }
}

fn as_asked(table: Table, options: Options) -> Table {
  claim if options.kinetics or options.final is not none {
    if succeeds {
      amounts.of(table, options.final) returns found and result == found
    }
  } else {
    succeeds and result == table
  }

  if options.kinetics or options.final is not none {
    amounts.of(table, options.final)
  } else {
    table
  }
}

fn findings_of(input: [u8], options: Options) -> Analysis {
  claim if succeeds {
    omission.read_table(input, options.omitted()) returns rest
      and (every reading in rest.readings { reading.uncertainty.sign() > 0 })
      and as_asked(rest, options) returns asked
      and analysis.analyze(asked, options.transform) returns found
      and result == found
  }

  kept = omission.read_table(input, options.omitted()) catch e {
    fail match e {
      NoSuchReading { number } => Failure {
        trouble: :bad_request,
        message: "there's no reading {number} to set aside",
      }
      TableError(error) => Failure { trouble: :bad_table, message: error.message() }
    }
  }

  table = as_asked(kept, options) catch e {
    fail Failure { trouble: :bad_table, message: e.message() }
  }

  analysis.analyze(table, options.transform) catch Unavailable { transformation, reason } {
    why = wording.skip_reason(table, transformation, reason)
    fail Failure {
      trouble: :bad_table,
      message: "can't chart the {transformation.title}, as {why}",
    }
  }
}

fn run(options: Options) {
  // The chart and the report are of one analysis, of the table that was read, as it was asked for.
  claim before write_output(_, drawing, report) {
    any read_input returned contents {
      findings_of(contents, options) returns found
        and drawing == chart.draw(found)
        and report == wording.report(found)
    }
  }

  claim if succeeds { write_output returned _ }

  out = options.out?.path()
  input = read_input(options.file?.path(), out) catch io.Error(e) {
    fail Failure { trouble: :bad_request, message: "{e}" }
  }

  findings = findings_of(input, options)
  prove findings_of(input, options) returns found and identical(found, findings)
  write_output(out, chart.draw(findings), wording.report(findings)) catch e {
    fail Failure { trouble: :lost_output, message: "{e}" }
  }
}

fn main() -> u8 {
  options = cli.read<Options>("labgraph") catch e { return cli.report(e) }
  run(options) catch failure {
    return io.report(failure.trouble.exit_code, "labgraph: {system.unquoted_line(failure.message)}")
  }

  0
}
