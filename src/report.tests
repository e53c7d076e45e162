// Tests the verdicts and the tables that the command prints.
import server/scenarios { CommandResult, run_command, write_file }
import ./main {
  command, expect_report, inputs_named, listed_reads, one_visitor, refusal, run_day, sample_plan,
  saved_map, table_rows, with_sample, write_day,
}
import ./ppm
import ./read_map { is_red, paper }
import ./small_world { Door, Person, Row, Second, Shift, shift_between, write_small_world }

test "the report for a sample day" with scenarios {
  expected = """
    Unescorted crossings: 2 of 4 (no escort read within 10 s)
    Time      Visitor  Door  Assigned escorts  Log line
    09:00:00  V2       Roof  (none)            6
    09:30:00  V1       Lab   E1, E2            2

    Unplaced reads: 2
    Time      Visitor  Door  Not drawn because          Log line
    09:00:00  V2       Roof  120,5 is outside the plan  6
    10:00:00  V1       Yard  no position                9

    Visitors: 2
    Visitor  Trail  Crossings  Unescorted
    V1       blue   3          1
    V2       green  1          1

    """
  with_sample(() => {
    expect run_command(command) == CommandResult { stdout: expected }
  })
}

test "a day with no reads" with scenarios {
  expected = """
    Unescorted crossings: 0 of 0 (no escort read within 10 s)

    Unplaced reads: 0

    Visitors: 2
    Visitor  Trail  Crossings  Unescorted
    V1       blue   0          0
    V2       green  0          0

    """
  with_sample(() => {
    write_file("log", "time,badge,door\n")
    expect run_command(command) == CommandResult { stdout: expected }

    expect saved_map() == ppm.decode(sample_plan)
  })
}

test "one escort's read covers several visitors, and the ninth gets the first color again"
    with scenarios {
  log = """
    time,badge,door
    09:00:00,E-7,Lab
    09:00:03,V-1,Lab
    09:00:30,V-9,Lab
    09:00:05,V-2,Lab
    09:00:31,V-3,Lab
    """
  expected = """
    Unescorted crossings: 2 of 4 (no escort read within 30 s)
    Time      Visitor  Door  Assigned escorts  Log line
    09:00:05  V-2      Lab   (none)            5
    09:00:31  V-3      Lab   E-7               6

    Unplaced reads: 0

    Visitors: 9
    Visitor  Trail   Crossings  Unescorted
    V-1      blue    1          0
    V-2      green   1          1
    V-3      purple  1          1
    V-4      gold    0          0
    V-5      teal    0          0
    V-6      black   0          0
    V-7      lime    0          0
    V-8      brown   0          0
    V-9      blue    1          0

    """
  pairings = "visitor,escort\nV-1,E-7\nV-2,\nV-3,E-7\nV-3,E-7\nV-4,E-7\nV-5,E-7\nV-6,E-7\nV-7,E-7\n"
    + "V-8,E-7\nV-9,E-7\n"
  expect_report(log, pairings, expected)
}

test "with no seconds allowed, a microsecond is too late, and ties are in log order"
    with scenarios {
  log = """
    time,badge,door
    10:00:00,V-1,Store
    10:00:00,V-1,Lab
    09:00:00,V-1,Lab
    09:00:00.000,E-7,Lab
    10:00:00.000001,E-7,Lab
    """
  expected = """
    Unescorted crossings: 2 of 3 (no escort read within 0 s)
    Time      Visitor  Door   Assigned escorts  Log line
    10:00:00  V-1      Store  E-7               2
    10:00:00  V-1      Lab    E-7               3

    Unplaced reads: 0

    Visitors: 1
    Visitor  Trail  Crossings  Unescorted
    V-1      blue   3          2

    """
  with_sample(() => {
    write_day(log, one_visitor)
    expect run_command("{inputs_named} --seconds 0") == CommandResult { stdout: expected }
  })
}

test "only visitors' reads are listed as unplaced, and they're still judged" with scenarios {
  log = """
    time,badge,door
    09:00:00,V-1,Yard
    09:00:02,E-7,Yard
    09:10:00,V-1,Gate
    09:20:00,V-1,Dock
    09:30:00,V-1,Lab
    09:40:00,S-1,Roof
    """
  expected = """
    Unescorted crossings: 3 of 4 (no escort read within 30 s)
    Time      Visitor  Door  Assigned escorts  Log line
    09:10:00  V-1      Gate  E-7               4
    09:20:00  V-1      Dock  E-7               5
    09:30:00  V-1      Lab   E-7               6

    Unplaced reads: 3
    Time      Visitor  Door  Not drawn because         Log line
    09:00:00  V-1      Yard  no position               2
    09:10:00  V-1      Gate  -1,0 is outside the plan  4
    09:20:00  V-1      Dock  0,3 is outside the plan   5

    Visitors: 1
    Visitor  Trail  Crossings  Unescorted
    V-1      blue   4          3

    """
  doors = "door,x,y\nLab,3,2\nYard,,\nGate,-1,0\nDock,0,3\nLab,3,2\n"
  with_sample(() => {
    expect run_day(log, one_visitor, doors: doors) == CommandResult { stdout: expected }
  })
}

test "a name can't forge a row or send the terminal an escape" with scenarios {
  with_sample(() => {
    write_file("log", "time,badge,door\n08:00:00,V1,\"a\u{b}b\u{1b}[2J\"\n")
    expect run_command(command).stdout.contains("a\u{fffd}b\u{fffd}[2J")
    write_file("log", "time,badge,door\n08:00:00,V1,\"a{each("\n", "\r")}b\u{1b}[2J\"\n")
    expect run_command(command)
      == refusal(1, "log: line 2: the door has a line break in it, or a stray quote")
  })
}

// A visitor's escorts, once each, as the words of their cell.
fn escort_words(visitor: Person, pairs: [(Person, Person)]) -> Text {
  var escorts = List<Text>()
  for (paired, guide) in pairs {
    if paired == visitor { escorts.push_unique("{guide}") }
  }

  escorts.join(", ")
}

// The line that a period's report begins with. A report of the whole log has none.
fn Shift.headings(self, outside: Int) -> List<Text> {
  if self == Shift {} { return [] }
  from = @from.map(second => "08:00:0{second}") else "start"
  until = @until.map(second => "08:00:0{second}") else "end"
  ["Period: {from} until {until}, crossings outside it: {outside}"]
}

fn expect_tables(rows: [Row], drawn_pairs: [(Person, Person)], allowed: Second, shift: Shift) {
  pairs = drawn_pairs.filter(((visitor, guide)) => visitor != guide)  // The others are refused.
  var unescorted = List<Text>(), unplaced = List<Text>(), crossed = Set<Door>(), red = Set<Door>()
  var escort_cells = List<Text>(), crossers = List<Person>(), strays = List<Person>()
  for second in shift.seconds() {
    for index, row in rows {
      if row.second != second or not pairs.any(pair => pair.0 == row.person) { continue }
      listed = "08:00:0{second} {row.person} {row.door} {index + 2}"
      crossed.add(row.door)
      crossers.push(row.person)
      if row.door.x is none { unplaced.push(listed) }
      if not rows.any(
        other => pairs.has((row.person, other.person))
          and other.door == row.door
          and (other.second - second).abs() <= allowed
      ) {
        unescorted.push(listed)
        escort_cells.push(escort_words(row.person, pairs))
        strays.push(row.person)
        red.add(row.door)
      }
    }
  }

  var visitors = List<Person>(), key = List<Text>()
  for (visitor, _) in pairs { visitors.push_unique(visitor) }
  for at, visitor in visitors {
    ink = ["blue", "green", "purple", "gold"][at]
    crossings = crossers.count(person => person == visitor)
    key.push("{visitor} {ink} {crossings} {strays.count(person => person == visitor)}")
  }

  outside = rows.count(row => visitors.has(row.person) and not shift.seconds().has(row.second))
  headings = shift.headings(outside) + [
    "Unescorted crossings: {strays.size} of {crossers.size} (no escort read within {allowed} s)",
    "Unplaced reads: {unplaced.size}",
    "Visitors: {visitors.size}",
  ]

  with_sample(() => {
    write_small_world(rows, pairs)
    result = run_command("{inputs_named} --seconds {allowed}{shift.options()}")
    expect result.exit_code == 0
    expect listed_reads(result.stdout, "Unescorted") == unescorted
    expect listed_reads(result.stdout, "Unplaced") == unplaced
    expect table_rows(result.stdout, "Unescorted").map(words => words[3..words.size - 1].join(" "))
      == escort_cells
    expect table_rows(result.stdout, "Visitors").map(words => words.join(" ")) == key
    expect result.stdout.split_text("\n\n").map(part => "{part.lines()[0]}") == headings

    map = saved_map()
    for door in Door.all {
      x = door.x else continue
      expect is_red(map.pixel(x, 40)) == red.has(door)
      if crossed.has(door) { expect map.pixel(x, 32) != paper }
    }

    if crossed.all(door => door.x is none) { expect map == ppm.decode(sample_plan) }
  })
}

test "the tables and the circles match a plain reading of the spec" (
  rows: List<Row>,
  drawn_pairs: List<(Person, Person)>,
  allowed: Second,
) with scenarios {
  expect_tables(rows, drawn_pairs, allowed, Shift {})
}

test "a period's tables and circles match a plain reading of the rules" (
  rows: List<Row>,
  drawn_pairs: List<(Person, Person)>,
  allowed: Second,
  from: Second?,
  until: Second?,
) with scenarios {
  expect_tables(rows, drawn_pairs, allowed, shift_between(from, until))
}

test "a night shift is judged across midnight, a clock change and a long allowance" with scenarios {
  // By the clock on the wall, the escort's read at the lab is the same second as the visitor's.
  night = """
    time,badge,door
    2027-10-31T02:30:00+01:00,V1,Lab
    2027-10-31T02:30:00+02:00,E1,Lab
    2027-10-31T00:00:05+02:00,E1,Lobby
    2027-10-30T23:59:55+02:00,V1,Lobby
    """
  with_sample(() => {
    write_file("log", night)
    (allowed, lines) = each((9, "5 2"), (10, "2"), (3599, "2"), (3600, ""))
    report = run_command("{inputs_named} --seconds {allowed}").stdout
    expect table_rows(report, "Unescorted").map(words => words[words.size - 1]).join(" ") == lines
  })
}

expect gap(7, 7) == "0 s"
expect gap(0, 1) == "0.000001 s before"
expect gap(100_000_000, 0) == "100 s after"
expect gap(-1_050_000, 9_000_000) == "10.05 s before"
expect gap(1 << 60, -(1 << 60)) == "2305843009213.693952 s after"
