// daycare-fees CENTER FAMILY [--json]
import cli
import daycare_fees { Center, Family }
import io
import json { Json }
import system
import ./printing

// Prints a family's daycare statement, from two JSON files.
data Options {
  center: cli.File,  // the center's sessions and prices
  family: cli.File,  // the family's children, bookings and funding
  as_json: Bool,     // print JSON
}

Options is cli.Cli { center as "CENTER", family as "FAMILY", as_json as "--json" }

type Failure = bad_input(Text) | read_failed(Text) | write_failed(Text)

// Unknown fields are refused, since a misspelled one could drop some of a family's funding.
fn load<T: Json + Owned>(file: cli.File) -> T {
  contents = io.read(file.path()) catch e { fail Failure.read_failed("{e}") }
  json.decode_strict<T>(contents) catch e { fail Failure.bad_input("{file.path()}: {e}") }
}

fn run(options: Options) {
  center = load<Center>(options.center)
  family = load<Family>(options.family)
  statement = daycare_fees.bill(center, family) catch refusal {
    fail Failure.bad_input("{refusal}")
  }

  output = if options.as_json {
    json.pretty(json.encode(statement)) + "\n"
  } else {
    printing.statement_text(statement)
  }

  io.with_stdout(add => add(output)) catch e {
    fail Failure.write_failed("the output is incomplete: {e}")
  }
}

fn report_error(exit_code: u8, message: Str) -> u8 {
  io.report(exit_code, "daycare-fees: {system.unquoted_line(message)}")
}

fn main() -> u8 {
  options = cli.read<Options>("daycare-fees") catch e { return cli.report(e) }
  run(options) catch failure {
    return match failure {
      :bad_input(message) => report_error(1, message)
      :read_failed(message) => report_error(2, message)
      :write_failed(message) => report_error(3, message)
    }
  }

  0
}
