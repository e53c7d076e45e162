// The escort-trail command. Only this module touches files.
import cli
import file_details
import io
import system
import ./doors { Doors, Point }
import ./escort { BadgeRead, Pairing }
import ./floor_map { Day }
import ./inputs
import ./palette { Ink }
import ./periods
import ./picture { Picture }
import ./ppm
import ./report
import ./rows
import ./sheets { Sheet }
import ./twins

// Draws visitors' trails on a floor plan, and lists the doors that they crossed with no escort.
data Options {
  log: cli.File,  // the door-reader log: CSV with the columns time, badge and door
  plan: cli.File,  // the floor plan: a PPM picture
  doors: cli.File,  // each door's pixel on the plan: CSV with the columns door, x and y
  pairings: cli.File,  // who escorts whom: CSV with the columns visitor and escort
  seconds: escort.Seconds,  // how long before or after a visitor's read an escort's may come
  out: cli.File,  // where to save the picture, as PPM
  sheets: cli.File?,  // also print each visitor's itinerary, and save their picture in this folder
  from: Text?,  // report only on crossings at this time or later, written as in the log
  until: Text?,  // report only on crossings before this time
}

Options is cli.Cli {
  seconds as "--seconds N",
  sheets as "--sheets FOLDER",
  from as "--from TIME",
  until as "--until TIME"
}

// These are the claims that an officer relies on directly.

// Nothing is saved but pictures, and only where no input is.
claim before io.save(path, _) { is_an_input(out: path) returned false }
claim never uses files except [files.read, io.save, io.make_folders]
claim never uses io.save except [save_picture, save_sheet]

// Nothing is saved, and no folder is made, while a visitor's reads may be under a twin badge.
claim before io.save(_, _) {
  any escort.judge(log, pairings, _) returned _ {
    every pairing in pairings { not twins.is_mistyped(pairing.visitor, log) }
  }
}

claim before io.make_folders(_, _) { twins.find returned none }

// Nor until the period has been checked against the log.
claim before io.save(_, _) { periods.Period.check_form returned _ }
claim before io.make_folders(_, _) { periods.Period.check_form returned _ }

// Every picture that's saved has the plan's own size.
claim before io.save(_, bytes) {
  any read_plan(_) returned plan {
    any ppm.encode(image) returned encoded {
      bytes == encoded and image.width == plan.width and image.height == plan.height
    }
  }
}

// No report is printed without its pictures, so none is printed after any of those refusals.
claim before io.write_stdout(_) { io.save returned _ and save_picture returned _ }

claim before io.write_stdout(_) {
  any cli.read<Options> returned options {
    if options.sheets is some(folder) {
      any sheets.deal returned all { save_sheets(all, folder: folder.path()) returned _ }
    }
  }
}

type Failure =
  | bad_input(Text)
  | bad_period(Text)
  | read_failed(Text)
  | path_is_taken(Text)
  | write_failed(Text)

fn read_bytes(path: Path) -> List<u8> {
  io.read(path) catch e { fail Failure.read_failed(e.unquoted()) }
}

fn read_plan(path: Path) -> Picture {
  bytes = read_bytes(path)
  ppm.decode(bytes) catch problem { fail Failure.bad_input("{path}: {problem.message}") }
}

fn read_csv<T: Owned>(path: Path, parse: fn(Str) -> T fails rows.BadRow) -> T {
  bytes = read_bytes(path)
  text = bytes.utf8() else fail Failure.bad_input("{path}: the file isn't UTF-8 text")
  parse(text) catch e { fail Failure.bad_input("{path}: line {e.line}: {e.problem}") }
}

fn is_an_input(out: Path, options: Options) -> Bool {
  claim if succeeds and not result {
    every input in [options.log, options.plan, options.doors, options.pairings] {
      any io.is_same_file(first, second) returned false { first == out and second == input.path() }
    }
  }

  io.is_same_file(out, options.log.path())
    or io.is_same_file(out, options.plan.path())
    or io.is_same_file(out, options.doors.path())
    or io.is_same_file(out, options.pairings.path())
}

fn check_out_path(options: Options) {
  if is_an_input(options.out.path(), options) {
    fail Failure.path_is_taken("--out is one of the input files")
  }
}

// Neither picture has to exist yet, and --out may be a link to where the sheet is going to be.
fn is_the_days_picture(path: Path, options: Options) -> Bool {
  claim if succeeds and not result { io.is_same_file(path, options.out.path()) returned false }

  out = file_details.resolve_link(options.out.path())
  io.is_same_file(path, options.out.path()) or (io.is_within(path, out) and io.is_within(out, path))
}

fn check_sheet_path(path: Path, options: Options) {
  // The program's limits don't let it follow a link out of the folder, to see where that leads.
  if io.stat_no_follow(path) is some(stat) and stat.kind == :link {
    fail Failure.path_is_taken("{path} is a link, which may lead to an input or another picture")
  }

  if is_an_input(path, options) {
    fail Failure.path_is_taken("{path} is one of the input files")
  }

  if is_the_days_picture(path, options) {
    fail Failure.path_is_taken("{path} is the --out picture")
  }
}

fn sheet_path(folder: Path, sheet: Sheet) -> Path { "{folder}/{sheet.picture_name()}" }

fn check_paths(folder: Path, all: [Sheet], options: Options) {
  check_out_path(options)
  for sheet in all { check_sheet_path(sheet_path(folder, sheet), options) }
}

// Makes the folder, and refuses any picture's path that's taken before the first one is saved.
fn prepare_folder(folder: Path, all: [Sheet], options: Options) {
  // Checking first leaves no empty folder behind. But a path that goes through the folder, as
  // sheets/../map.ppm does, can only be followed once it's there.
  check_paths(folder, all, options) catch io.Error(_) {}
  io.make_folders(folder)
  check_paths(folder, all, options)
}

fn save_picture(image: Picture, options: Options) {
  claim before io.save(path, bytes) {
    path == options.out.path() and ppm.encode(image) returned bytes
  }

  check_out_path(options)
  io.save(options.out.path(), ppm.encode(image))
}

fn save_sheet(image: Picture, path: Path, options: Options) {
  claim before io.save(saved, bytes) {
    saved == path and is_the_days_picture(path) returned false and ppm.encode(image) returned bytes
  }

  // On a disk that ignores case, two names only turn out to be one file once it's been saved.
  check_sheet_path(path, options)
  io.save(path, ppm.encode(image))
}

// The sheet's picture has been drawn from its own crossings, with numbers, and saved by its name.
spec fn is_saved(sheet: Sheet, folder: Path) -> Bool {
  any floor_map.draw(_, crossings, _, _, _, is_numbered) returned image {
    is_numbered
      and crossings == sheet.crossings()
      and save_sheet(image, sheet_path(folder, sheet)) returned _
  }
}

// Each is drawn on a copy of the plan, which is dropped before the next is made.
fn save_sheets(
  all: [Sheet],
  plan: Picture,
  site: Doors,
  inks: Map<Text, Ink>,
  day: Day,
  folder: Path,
  options: Options,
) {
  proved require site.plan_width == plan.width and site.plan_height == plan.height
  claim if succeeds { save_sheet.calls.size == all.size }
  claim if succeeds {
    every sheet in all { is_saved(sheet, folder) }
  }

  for at, sheet in all {
    invariant every earlier in all[..at] { is_saved(earlier, folder) }

    image = floor_map.draw(copy plan, sheet.crossings(), site, inks, day, is_numbered: true)
    save_sheet(image, sheet_path(folder, sheet), options)
  }
}

fn run(options: Options) {
  // The other claims about a run are at the top of this file, and at its end.
  claim if succeeds { io.write_stdout returned _ }

  period = periods.parse(options.from, options.until) catch e { fail Failure.bad_period(e.problem) }
  log = read_csv(options.log.path(), inputs.parse_log)
  period.check_form(log) catch e { fail Failure.bad_period(e.problem) }
  plan = read_plan(options.plan.path())
  positions = read_csv(options.doors.path(), inputs.parse_positions)
  pairings = read_csv(options.pairings.path(), inputs.parse_pairings)
  if twins.find(log, pairings) is some(twin) {
    problem = "the visitor {twin.pairing.visitor} has no read, but the log has {twin.logged}"
    fail Failure.bad_input("{options.pairings.path()}: line {twin.pairing.line}: {problem}")
  }

  site = Doors { positions, plan_width: plan.width, plan_height: plan.height }
  judged = escort.judge(log, pairings, options.seconds)
  total = judged.size
  crossings = period.select(judged)
  inks = palette.assign(pairings)
  visitor_sheets: List<Sheet> = if options.sheets is none {
    []
  } else {
    sheets.deal(escort.cite(crossings, log, pairings), inks.keys())
  }

  day = Day.of(log, period)
  {
    if options.sheets is some(folder) {
      prepare_folder(folder.path(), visitor_sheets, options)
      save_picture(floor_map.draw(plan, crossings, site, inks, day), options)
      save_sheets(visitor_sheets, plan, site, inks, day, folder.path(), options)
    } else {
      // With no sheets to follow, the plan needn't be copied.
      save_picture(floor_map.draw(plan, crossings, site, inks, day), options)
    }
  } catch io.Error(e) {
    fail Failure.write_failed(e.unquoted())
  }

  heading = report.period_heading(period, total - crossings.size)
  incidents = report.incident_table(crossings, pairings, options.seconds)
  unplaced = report.unplaced_table(crossings, site)
  key = report.visitor_table(crossings, inks)
  itineraries = report.itineraries(visitor_sheets, site)
  io.write_stdout("{heading}{incidents}\n{unplaced}\n{key}{itineraries}") catch e {
    fail Failure.write_failed("the report is incomplete: {e.unquoted()}")
  }
}

fn report_error(exit_code: u8, message: Str) -> u8 {
  io.report(exit_code, "escort-trail: {system.unquoted_line(message)}")
}

fn main() -> u8 {
  options = cli.read<Options>("escort-trail", reject_repeats: true) catch e { return cli.report(e) }
  run(options) catch failure {
    return match failure {
      :bad_input(message) => report_error(1, message)
      :bad_period(message) => report_error(2, message)
      :read_failed(message) => report_error(2, message)
      :path_is_taken(message) => report_error(2, message)
      :write_failed(message) => report_error(3, message)
    }
  }

  0
}

// The rest of this file claims that `run` hands each step what the steps before it made. The rules
// are proved in their own modules, and these carry them through to what's saved and printed.
// They're by subject, in the order of a run, and matter when you change how the steps are joined.

// --- The verdicts

// The whole log is judged, by all of the pairings and the seconds that were asked for.
claim before escort.judge(log, pairings, allowed) {
  any cli.read<Options> returned options {
    allowed == options.seconds
      and read_csv<List<BadgeRead>>(path: options.log.path()) returned log
      and read_csv<List<Pairing>>(path: options.pairings.path()) returned pairings
  }
}

// --- The period

// It's checked against that same log.
claim before periods.Period.check_form(period, log) {
  any cli.read<Options> returned options {
    periods.parse returned period
      and read_csv<List<BadgeRead>>(path: options.log.path()) returned log
  }
}

// The verdicts are narrowed to the period that was asked for.
claim before periods.Period.select(period, judged) {
  any cli.read<Options> returned options {
    periods.parse(options.from, options.until) returned period and escort.judge returned judged
  }
}

// --- The sheets

// They have the period's verdicts, and cite the whole log and pairings that those were judged by.
claim before escort.cite(crossings, log, pairings) {
  escort.judge(log, pairings) returned _ and periods.Period.select returned crossings
}

claim before sheets.deal(citations, visitors) {
  escort.cite returned citations and any palette.assign returned inks { visitors == inks.keys() }
}

// --- The pictures

// The day's is drawn from the period's verdicts, and a sheet's from its own.
claim before floor_map.draw(_, crossings, _, _, _, is_numbered) {
  if is_numbered {
    any sheets.deal returned all {
      any sheet in all { crossings == sheet.crossings() }
    }
  } else {
    periods.Period.select returned crossings
  }
}

// Doors are placed by the file of positions, and on the plan that was read.
claim before floor_map.draw(plan, _, site, _, _) {
  any cli.read<Options> returned options {
    read_plan(path: options.plan.path()) returned plan
      and read_csv<Map<Text, Point?>>(path: options.doors.path()) returned site.positions
  }
}

// Every picture fades over the period's reads.
claim before Day.of(log, period) { periods.Period.check_form(period, log) returned _ }
claim before floor_map.draw(_, _, _, _, day, _) { Day.of returned day }

// What's saved is what was drawn.
claim before ppm.encode(image) { floor_map.draw returned image }
claim before save_picture(image, _) { floor_map.draw(is_numbered: false) returned image }

// The day's picture exists by the time that a sheet's path is last compared with it.
claim before save_sheet(_, _, _) { save_picture returned _ }

// --- The report

// The heading counts the crossings that were left out.
claim before report.period_heading(period, outside) {
  any periods.Period.select(selected, judged) returned kept {
    selected == period and outside == judged.size - kept.size
  }
}

// The tables have the period's verdicts, and place the doors as the pictures do.
claim before report.incident_table(crossings, _, _) { periods.Period.select returned crossings }
claim before report.visitor_table(crossings, _) { periods.Period.select returned crossings }

claim before report.unplaced_table(crossings, site) {
  periods.Period.select returned crossings and floor_map.draw(site: site) returned _
}

// So do the itineraries, of which there's one for each sheet.
claim before report.itineraries(all, site) {
  floor_map.draw(site: site) returned _ and any cli.read<Options> returned options {
    if options.sheets is none { all.is_empty() } else { sheets.deal returned all }
  }
}

// What's printed is any heading, all three tables and those itineraries.
claim before io.write_stdout(printed) {
  any report.incident_table returned first {
    any report.unplaced_table returned second {
      any report.visitor_table returned third {
        any report.itineraries returned rest {
          any report.period_heading returned heading {
            printed == "{heading}{first}\n{second}\n{third}{rest}".bytes
          }
        }
      }
    }
  }
}
