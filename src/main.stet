// The escort-trail command. Only this module touches files.
import cli
import io
import system
import ./doors { Doors }
import ./escort
import ./inputs
import ./picture { Picture }
import ./ppm
import ./report

// Lists the doors that visitors crossed with no escort.
data Options {
  log: cli.File,            // the door-reader log: CSV with the columns time, badge and door
  plan: cli.File,           // the floor plan: a PPM picture
  doors: cli.File,          // each door's pixel on the plan: CSV with the columns door, x and y
  pairings: cli.File,       // who escorts whom: CSV with the columns visitor and escort
  seconds: escort.Seconds,  // how long before or after a visitor's read an escort's may come
}

Options is cli.Cli { seconds as "--seconds N" }

type Failure = bad_input(Text) | read_failed(Text) | write_failed(Text)

fn read_bytes(path: Path) -> List<u8> {
  io.read(path) catch e { fail Failure.read_failed(e.unquoted()) }
}

fn read_plan(path: Path) -> Picture {
  bytes = read_bytes(path)
  ppm.decode(bytes) catch problem { fail Failure.bad_input("{path}: {problem.message}") }
}

fn read_csv<T: Owned>(path: Path, parse: fn(Str) -> T fails inputs.BadRow) -> T {
  bytes = read_bytes(path)
  text = bytes.utf8() else fail Failure.bad_input("{path}: the file isn't UTF-8 text")
  parse(text) catch e { fail Failure.bad_input("{path}: line {e.line}: {e.problem}") }
}

fn run(options: Options) {
  log = read_csv(options.log.path(), inputs.parse_log)
  plan = read_plan(options.plan.path())
  positions = read_csv(options.doors.path(), inputs.parse_positions)
  pairings = read_csv(options.pairings.path(), inputs.parse_pairings)

  site = Doors { positions, plan_width: plan.width, plan_height: plan.height }
  crossings = escort.judge(log, pairings, options.seconds)
  tables = [
    report.incident_table(crossings, pairings, options.seconds),
    report.unplaced_table(crossings, site),
  ]
  io.write_stdout(tables.join("\n")) catch e {
    fail Failure.write_failed("the report is incomplete: {e.unquoted()}")
  }
}

fn report_error(exit_code: u8, message: Str) -> u8 {
  io.report(exit_code, "escort-trail: {system.unquoted_line(message)}")
}

fn main() -> u8 {
  options = cli.read<Options>("escort-trail") catch e { return cli.report(e) }
  run(options) catch failure {
    return match failure {
      :bad_input(message) => report_error(1, message)
      :read_failed(message) => report_error(2, message)
      :write_failed(message) => report_error(3, message)
    }
  }

  0
}
