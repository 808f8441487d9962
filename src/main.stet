// guarantees [FILE] --as-of DATE [--json]
//
// Reads a history as JSON, and prints where its fees and guarantees stand at the end of that day.
import cli
import io
import json
import system
import time { Date }
import ./history { History }
import ./report
import ./tables

// Reports the recruiting fees, refunds, credits and deadlines in a history of hires.
data Options {
  file: cli.File?,  // the history as JSON, or else standard input
  as_of: Date,      // the day to report on
  is_json: Bool,    // print JSON instead of tables
}

Options is cli.Cli { file as "FILE", as_of as "--as-of DATE", is_json as "--json" }

fn read_input(file: cli.File?) -> List<u8> {
  reader = io.reader_or_stdin(file?.path())
  reader.read_all()
}

fn report_error(exit_code: u8, message: Str) -> u8 {
  io.report(exit_code, "guarantees: {system.unquoted_line(message)}")
}

fn main() -> u8 {
  options = cli.read<Options>("guarantees") catch e { return cli.report(e) }
  source = read_input(options.file) catch e { return report_error(2, "{e}") }
  given = History.from_json(source) catch e { return report_error(1, "{e}") }
  reviewed = report.review(given, options.as_of) catch e { return report_error(1, "{e}") }

  output = if options.is_json {
    json.pretty(json.encode(reviewed)) + "\n"
  } else {
    tables.render(reviewed)
  }

  io.with_stdout(print => print(output)) catch e {
    return report_error(3, "the output is incomplete: {e.text()}")
  }

  0
}
