// These tests run the real main on a simulated machine.
import server/scenarios {
  CommandResult, check_all_or_nothing, read_file_bytes, run_command, start_command, write_file,
}

const sample_log = """
  time,badge,door
  09:30:00,V1,Lab
  08:00:00,V1,Lobby
  08:00:10,E1,Lobby
  09:30:00,E1,Lobby
  09:00:00,V2,Roof
  09:30:11,E2,Lab
  12:00:00,S9,Yard
  10:00:00,V1,Yard
  10:00:00,E2,Yard
  """

const sample_pairings = "visitor,escort\nV1,E1\nV1,E2\nV1,E1\nV2,\n"
const sample_doors = "door,x,y\nLobby,20,20\nLab,100,20\nRoof,120,5\n"
const sample_plan = concat(["P6 120 80 255\n", List.filled(120 * 80 * 3, u8(255))])
const inputs_named = "--log log --plan plan --doors doors --pairings pairings --out map"
const command = "{inputs_named} --seconds 10"

fn with_sample(scene: fn()) {
  scenarios.run(
    main,
    autostart: false,
    files: [
      ("log", sample_log),
      ("plan", sample_plan),
      ("doors", sample_doors),
      ("pairings", sample_pairings),
    ],
    scene,
  )
}

fn refusal(exit_code: u8, message: Str) -> CommandResult {
  CommandResult { exit_code, stderr: "escort-trail: {message}\n" }
}

test "the report for a sample day" with scenarios {
  expected = """
    Unescorted crossings: 2 of 4 (no escort read within 10 s)
    Time      Visitor  Door  Assigned escorts  Log line
    09:00:00  V2       Roof  (none)            6
    09:30:00  V1       Lab   E1, E2            2

    Unplaced reads: 2
    Time      Visitor  Door  Not drawn because          Log line
    09:00:00  V2       Roof  120,5 is outside the plan  6
    10:00:00  V1       Yard  no position                9

    Visitors: 2
    Visitor  Trail  Crossings  Unescorted
    V1       blue   3          1
    V2       green  1          1

    """
  with_sample(() => {
    expect run_command(command) == CommandResult { stdout: expected }
  })
}

fn saved_map() -> Picture {
  ppm.decode(read_file_bytes("map") else panic("the map was saved"))
}

fn is_red(pixel: [u8; 3]) -> Bool { pixel[0] > 190 and pixel[1] < 45 and pixel[2] < 45 }

test "the picture for a sample day" with scenarios {
  with_sample(() => {
    expect run_command(command).exit_code == 0
    map = saved_map()
    expect map.width == 120 and map.height == 80

    // The lobby is circled in V1's blue, and so is the lab, which is red too.
    expect map.pixel(20, 12) == [0x12, 0x57, 0xc9] and map.pixel(20, 20) == [255, 255, 255]
    expect map.pixel(100, 12) == [0x12, 0x57, 0xc9] and map.pixel(100, 20) == [234, 38, 38]

    // The trail between them starts in full blue at 08:00, and has paled by 09:30.
    reds = List.filled_by(8, i => map.pixel(32 + 8 * i, 20)[0])
    expect reds.is_sorted() and reds[0] < 30 and 60 < reds[7] < 80

    // The roof is a pixel outside the plan, and no part of its circle shows.
    expect map.pixel(each(110..120), 5) == [255, 255, 255]
  })
}

test "the picture is never saved over an input" with scenarios {
  with_sample(() => {
    input = each("log", "plan", "doors", "pairings")
    before = read_file_bytes(input)
    expect run_command(command.replace("--out map", "--out ./{input}"))
      == refusal(2, "--out is one of the input files")
    expect read_file_bytes(input) == before
  })
}

test "whatever fails, the picture is the old one or the new one" with scenarios {
  with_sample(() => {
    write_file("map", "yesterday's")
    check_all_or_nothing(command)
  })
}

test "a picture that can't be saved is a failure" with scenarios {
  with_sample(() => {
    expect run_command(command.replace("--out map", "--out gone/map"))
      == refusal(3, "gone/map: no such file or folder")
  })
}

test "a day with no reads" with scenarios {
  expected = """
    Unescorted crossings: 0 of 0 (no escort read within 10 s)

    Unplaced reads: 0

    Visitors: 2
    Visitor  Trail  Crossings  Unescorted
    V1       blue   0          0
    V2       green  0          0

    """
  with_sample(() => {
    write_file("log", "time,badge,door\n")
    expect run_command(command) == CommandResult { stdout: expected }

    expect saved_map() == ppm.decode(sample_plan)
  })
}

test "a name can't forge a row or send the terminal an escape" with scenarios {
  with_sample(() => {
    write_file("log", "time,badge,door\n08:00:00,V1,\"a\nb\u{1b}[2J\"\n")
    expect run_command(command).stdout.contains("a\u{fffd}b\u{fffd}[2J")
  })
}

test "bad input is refused, and nothing is reported" with scenarios {
  with_sample(() => {
    write_file("pairings", "visitor,escort\nV1,V1\n")
    expect run_command(command)
      == refusal(1, "pairings: line 2: a visitor can't be their own escort")
    write_file("doors", "door,x\n")
    expect run_command(command) == refusal(1, "doors: line 1: the header has no column named y")
    write_file("plan", "GIF89a")
    expect run_command(command) == refusal(1, "plan: the file isn't a PPM picture (P3 or P6)")
    write_file("log", [0xff, 0xfe])
    expect run_command(command) == refusal(1, "log: the file isn't UTF-8 text")
    expect read_file_bytes("map") is none
  })
}

test "a wrong command line is refused" with scenarios {
  with_sample(() => {
    expect run_command(command.replace("--log log", "--log gone"))
      == refusal(2, "gone: no such file or folder")
    expect run_command(inputs_named + each("", " --seconds -1", " --seconds soon")).exit_code == 2
  })
}

test "a report that can't be printed is a failure" with scenarios {
  with_sample(() => {
    process = start_command(command)
    process.close_output()
    expect process.wait_for_exit(1m) == 3
  })
}

// A small world, in which reads often tie and fall on the edge of the allowance.
type Person = ann | bo | cy | di
type Second = Int where 0 <= it <= 9

table Door | x: Int? {
  west     | 20
  middle   | 60
  east     | 100
  roof     | none
}

data Row { second: Second, person: Person, door: Door }

// The words on each row of the report's table that starts with this heading.
fn table_rows(report: Str, heading: Str) -> List<List<Text>> {
  table = report.split_text("\n\n").first_where(part => part.starts_with(heading))
    else panic("the report has that table")
  table.lines()
    .last_items(max(table.lines().size - 2, 0))
    .map(row => row.words().map(word => "{word}"))
}

// The time, the visitor, the door and the log line of each row.
fn listed_reads(report: Str, heading: Str) -> List<Text> {
  table_rows(report, heading)
    .map(words => "{words[0]} {words[1]} {words[2]} {words[words.size - 1]}")
}

test "the tables and the circles match a plain reading of the spec" (
  rows: List<Row>,
  drawn_pairs: List<(Person, Person)>,
  allowed: Second,
) with scenarios {
  pairs = drawn_pairs.filter(((visitor, guide)) => visitor != guide)  // The others are refused.
  var unescorted = List<Text>(), unplaced = List<Text>(), crossed = Set<Door>(), red = Set<Door>()
  for second in 0..=9 {
    for index, row in rows {
      if row.second != second or not pairs.any(pair => pair.0 == row.person) { continue }
      listed = "08:00:0{second} {row.person} {row.door} {index + 2}"
      crossed.add(row.door)
      if row.door.x is none { unplaced.push(listed) }
      if not rows.any(
        other => pairs.has((row.person, other.person))
          and other.door == row.door
          and (other.second - second).abs() <= allowed
      ) {
        unescorted.push(listed)
        red.add(row.door)
      }
    }
  }

  with_sample(() => {
    write_file(
      "log",
      "time,badge,door\n"
        + rows.map(row => "08:00:0{row.second},{row.person},{row.door}\n").join(""),
    )
    write_file("pairings", "visitor,escort\n" + pairs.map(pair => "{pair.0},{pair.1}\n").join(""))
    write_file("doors", "door,x,y\nwest,20,40\nmiddle,60,40\neast,100,40\n")
    result = run_command("{inputs_named} --seconds {allowed}")
    expect result.exit_code == 0
    expect listed_reads(result.stdout, "Unescorted") == unescorted
    expect listed_reads(result.stdout, "Unplaced") == unplaced

    map = saved_map()
    for door in Door.all {
      x = door.x else continue
      expect is_red(map.pixel(x, 40)) == red.has(door)
      if crossed.has(door) { expect map.pixel(x, 32) != [255, 255, 255] }
    }

    if crossed.all(door => door.x is none) { expect map == ppm.decode(sample_plan) }
  })
}

test "a read at an unplaced door leaves the picture as it was" with scenarios {
  with_sample(() => {
    expect run_command(command).exit_code == 0
    before = saved_map()
    write_file("log", "{sample_log}\n09:00:00,V1,{each("Roof", "Yard")}")
    expect run_command(command).stdout.contains("Unplaced reads: 3")
    expect saved_map() == before
  })
}

test "of two doors whose circles overlap, only the unescorted one is red" with scenarios {
  with_sample(() => {
    lobby_x = each(93, 99, 101, 104)
    write_file("doors", "door,x,y\nLobby,{lobby_x},20\nLab,100,20\n")
    expect run_command(command).exit_code == 0
    map = saved_map()
    expect is_red(map.pixel(100, 20)) and not is_red(map.pixel(lobby_x, 20))
  })
}
