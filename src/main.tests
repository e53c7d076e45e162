// Runs the real main on a simulated machine. The helpers here are shared by the tests of each
// subject, which are in the .tests file of that name. Those below are of the command line itself.
import server/scenarios { CommandResult, main_host, read_file_bytes, run_command, write_file }

pub const sample_log = """
  time,badge,door
  09:30:00,V1,Lab
  08:00:00,V1,Lobby
  08:00:10,E1,Lobby
  09:30:00,E1,Lobby
  09:00:00,V2,Roof
  09:30:11,E2,Lab
  12:00:00,S9,Yard
  10:00:00,V1,Yard
  10:00:00,E2,Yard
  """

pub const sample_pairings = "visitor,escort\nV1,E1\nV1,E2\nV1,E1\nV2,\n"
const sample_doors = "door,x,y\nLobby,20,20\nLab,100,20\nRoof,120,5\n"
pub const sample_plan = concat(["P6 120 80 255\n", List.filled(120 * 80 * 3, u8(255))])
pub const inputs_named = "--log log --plan plan --doors doors --pairings pairings --out map"
pub const command = "{inputs_named} --seconds 10"

pub fn with_sample(scene: fn()) {
  scenarios.run(
    main,
    autostart: false,
    files: [
      ("log", sample_log),
      ("plan", sample_plan),
      ("doors", sample_doors),
      ("pairings", sample_pairings),
    ],
    scene,
  )
}

pub fn refusal(exit_code: u8, message: Str) -> CommandResult {
  CommandResult { exit_code, stderr: "escort-trail: {message}\n" }
}

pub fn saved_map(path: Str = "map") -> Picture {
  ppm.decode(read_file_bytes(path) else panic("the map was saved"))
}

pub fn white_plan(width: Int, height: Int) -> List<u8> {
  concat(["P6 {width} {height} 255\n", List.filled(width * height * 3, u8(255))])
}

// The words on each row of the report's table that starts with this heading.
pub fn table_rows(report: Str, heading: Str) -> List<List<Text>> {
  table = report.split_text("\n\n").first_where(part => part.starts_with(heading))
    else panic("the report has that table")
  table.lines()
    .last_items(max(table.lines().size - 2, 0))
    .map(row => row.words().map(word => "{word}"))
}

// The time, the visitor, the door and the log line of each row.
pub fn listed_reads(report: Str, heading: Str) -> List<Text> {
  table_rows(report, heading)
    .map(words => "{words[0]} {words[1]} {words[2]} {words[words.size - 1]}")
}

pub const lab_and_store = "door,x,y\nLab,0,0\nStore,3,2\n"
pub const one_visitor = "visitor,escort\nV-1,E-7\n"

// Puts a day's files in place of the sample's, with a plan of 4 by 3 and an old picture.
pub fn write_day(log: Str, pairings: Str, doors: Str = lab_and_store) {
  write_file("plan", "P3\n4 3\n255\n" + "255 255 255\n".repeat(12))
  write_file("doors", doors)
  write_file("log", log)
  write_file("pairings", pairings)
  write_file("map", "yesterday's")
}

// Runs the command on that day, with 30 allowed seconds and any other `options`.
pub fn run_day(
  log: Str,
  pairings: Str,
  options: Str = "",
  doors: Str = lab_and_store,
) -> CommandResult {
  write_day(log, pairings, doors)
  run_command("{inputs_named} --seconds 30 {options}")
}

pub fn expect_report(log: Str, pairings: Str, report: Str, options: Str = "") {
  with_sample(() => {
    expect run_day(log, pairings, options) == CommandResult { stdout: report }
  })
}

pub fn has_folder(path: Str) -> Bool { main_host().edit_disk(disk => disk.folders.has(path)) }

// With sheets or without, the day is refused, the old picture stays, and no folder is made.
pub fn expect_refusal(log: Str, pairings: Str, expected: CommandResult, options: Str = "") {
  with_sample(() => {
    for sheets_option in ["", "--sheets sheets"] {
      expect run_day(log, pairings, "{options} {sheets_option}") == expected
      expect read_file_bytes("map") == copy "yesterday's".bytes
      expect not has_folder("sheets")
    }
  })
}

// Runs a day of V-1, who's blue, and V-2, who's green, on a white plan of 1000 by 700.
pub fn draw_day(doors: Str, reads: Str) -> Picture {
  write_day("time,badge,door\n{reads}", "visitor,escort\nV-1,E-7\nV-2,E-7\n", "door,x,y\n{doors}")
  write_file("plan", white_plan(1000, 700))
  expect run_command("{inputs_named} --seconds 30").exit_code == 0
  saved_map()
}

test "bad input is refused, and nothing is reported" with scenarios {
  with_sample(() => {
    write_file("pairings", "visitor,escort\nV1,V1\n")
    expect run_command(command)
      == refusal(1, "pairings: line 2: a visitor can't be their own escort")
    write_file("doors", "door,x\n")
    expect run_command(command) == refusal(1, "doors: line 1: the header has no column named y")
    write_file("plan", "GIF89a")
    expect run_command(command) == refusal(1, "plan: the file isn't a PPM picture (P3 or P6)")
    write_file("log", [0xff, 0xfe])
    expect run_command(command) == refusal(1, "log: the file isn't UTF-8 text")
    expect read_file_bytes("map") is none
  })
}

test "a wrong command line is refused" with scenarios {
  with_sample(() => {
    expect run_command(command.replace("--log log", "--log gone"))
      == refusal(2, "gone: no such file or folder")
    expect run_command(inputs_named + each("", " --seconds -1", " --seconds soon")).exit_code == 2
  })
}

test "a second file for one option is refused, so that the first isn't dropped" with scenarios {
  with_sample(() => {
    option = each("log", "pairings", "doors", "plan")
    write_file("more", read_file_bytes(option) else panic("the sample has that file"))
    result = run_command("{command} --{option} more")
    expect result.exit_code == 2 and result.stderr.contains("--{option} was given twice")
    expect result.stdout == "" and read_file_bytes("map") is none
  })
}
