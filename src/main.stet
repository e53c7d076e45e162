// The escort-trail command. Only this module touches files.
import cli
import io
import system
import ./escort
import ./inputs
import ./report

// Lists the doors that visitors crossed with no escort.
data Options {
  log: cli.File,            // the door-reader log: CSV with the columns time, badge and door
  pairings: cli.File,       // who escorts whom: CSV with the columns visitor and escort
  seconds: escort.Seconds,  // how long before or after a visitor's read an escort's may come
}

Options is cli.Cli { seconds as "--seconds N" }

type Failure = bad_input(Text) | read_failed(Text) | write_failed(Text)

fn read_csv<T: Owned>(path: Path, parse: fn(Str) -> T fails inputs.BadRow) -> T {
  bytes = io.read(path) catch e { fail Failure.read_failed(e.unquoted()) }
  text = bytes.utf8() else fail Failure.bad_input("{path}: the file isn't UTF-8 text")
  parse(text) catch e { fail Failure.bad_input("{path}: line {e.line}: {e.problem}") }
}

fn run(options: Options) {
  log = read_csv(options.log.path(), inputs.parse_log)
  pairings = read_csv(options.pairings.path(), inputs.parse_pairings)

  crossings = escort.judge(log, pairings, options.seconds)
  io.write_stdout(report.incident_table(crossings, pairings, options.seconds)) catch e {
    fail Failure.write_failed("the report is incomplete: {e.unquoted()}")
  }
}

fn report_error(exit_code: u8, message: Str) -> u8 {
  io.report(exit_code, "escort-trail: {system.unquoted_line(message)}")
}

fn main() -> u8 {
  options = cli.read<Options>("escort-trail") catch e { return cli.report(e) }
  run(options) catch failure {
    return match failure {
      :bad_input(message) => report_error(1, message)
      :read_failed(message) => report_error(2, message)
      :write_failed(message) => report_error(3, message)
    }
  }

  0
}
