// certify [--json | --ledger] SCHEME SEASON
//
// Reads the two files, has the library assess them, and prints its report or its ledger.
import certification
import cli
import io
import json { Json }
import system
import certification/scheme { Scheme }
import certification/season { Season }
import ./printout
import ./sheet

// Decides whether a growers' group keeps its certificate.
data Options {
  scheme: cli.File,  // the scheme's rules, in JSON
  season: cli.File,  // the group's records, in JSON
  is_json: Bool,     // print the report as JSON
  is_ledger: Bool,   // print each farm's leaf by day as CSV, in place of the report
} where not (is_json and is_ledger), "--ledger can't be used with --json"

Options is cli.Cli {
  scheme as "SCHEME", season as "SEASON", is_json as "--json", is_ledger as "--ledger"
}

// Each one holds the message for the user.
type Failure = refused(Text) | read_failed(Text) | write_failed(Text)

// An unknown field is refused, so that a misspelled rule isn't silently left out.
fn load<T: Json + Owned>(file: cli.File, role: Str) -> T {
  contents = io.read(file.path()) catch e { fail Failure.read_failed("{e}") }
  json.decode_strict<T>(contents) catch e { fail Failure.refused("in the {role}: {e}") }
}

fn run(options: Options) {
  rules = load<Scheme>(options.scheme, "scheme")
  records = load<Season>(options.season, "season")
  if options.is_ledger { return print_ledger(rules, records) }

  report = certification.assess(rules, records) catch e { fail Failure.refused("{e}") }
  output = if options.is_json {
    json.pretty(json.encode(report)) + "\n"
  } else {
    printout.text(report)
  }

  io.with_stdout(add => add(output)) catch e {
    fail Failure.write_failed("the report is incomplete: {e.text()}")
  }
}

fn print_ledger(rules: Scheme, records: Season) {
  rows = certification.ledger_rows(rules, records) catch e { fail Failure.refused("{e}") }
  io.with_stdout(add => {
    add(sheet.header)
    for row in rows { add(sheet.line(row)) }
  }) catch e {
    fail Failure.write_failed("the ledger is incomplete: {e.text()}")
  }
}

fn report_error(exit_code: u8, message: Str) -> u8 {
  io.report(exit_code, "certify: {system.unquoted_line(message)}")
}

fn main() -> u8 {
  options = cli.read<Options>("certify") catch e { return cli.report(e) }
  run(options) catch failure {
    return match failure {
      :refused(message) => report_error(1, message)
      :read_failed(message) => report_error(2, message)
      :write_failed(message) => report_error(3, message)
    }
  }

  0
}
