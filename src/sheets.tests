// Tests the visitors' itineraries and their pictures. labels.tests reads the numbers in a crowd.
import shading { vec2 }
import server/scenarios { CommandResult, run_command, write_file }
import ./main {
  command, inputs_named, lab_and_store, listed_reads, run_day, sample_log, sample_plan, saved_map,
  table_rows, with_sample, write_day,
}
import ./ppm
import ./read_map { blue_ink, green_ink, is_red, paper }
import ./small_world { Door, Person, Row, Second, Shift, shift_between, write_small_world }

fn name_for(visitor: Str) -> Text { Sheet { number: 12, visitor, citations: [] }.picture_name() }

expect name_for("azAZ09-_./\\:\u{1f600}") == "12-azAZ09-______.ppm"
expect name_for("\u{e9}".repeat(39) + "ab") == "12-{"_".repeat(39)}a.ppm"

const with_sheets = "{inputs_named} --seconds 30 --sheets sheets"

// With sheets, the command prints the report that it does without them, and then the itineraries.
fn expect_itineraries(log: Str, pairings: Str, doors: Str, itineraries: Str) {
  with_sample(() => {
    report = run_day(log, pairings, doors: doors).stdout
    map = saved_map()
    expect run_command(with_sheets) == CommandResult { stdout: "{report}\n{itineraries}" }
    expect saved_map() == map
  })
}

test "an itinerary says who escorted a crossing, or how late they were" with scenarios {
  log = """
    time,badge,door
    08:59:56,E-7,Lab
    09:00:00,V-1,Lab
    09:20:00,V-1,Store
    09:20:35,E-7,Store
    """
  expected = """
    Sheet 1: V-1, 1 unescorted of 2, picture 1-V-1.ppm
    Time      Door   Circle  Escorted  Log line  Nearest escort  Gap         Escort line
    09:00:00  Lab    1       yes       3         E-7             4 s before  2
    09:20:00  Store  2       NO        4         E-7             35 s after  5

    """
  expect_itineraries(log, "visitor,escort\nV-1,E-7\n", lab_and_store, expected)
}

test "an itinerary cites the nearest read by the visitor's own escorts at that door"
    with scenarios {
  log = """
    time,badge,door
    09:00:10,E-7,Lab
    09:00:00,V-1,Lab
    08:59:50,E-9,Lab
    08:59:50,E-7,Lab
    09:00:01,E-4,Lab
    12:00:00,V-1,Store
    12:00:00,E-7,Lab
    12:00:02,E-4,Store
    15:00:00,V-1,Lab
    """
  expected = """
    Sheet 1: V-1, 2 unescorted of 3, picture 1-V-1.ppm
    Time      Door   Circle  Escorted  Log line  Nearest escort  Gap             Escort line
    09:00:00  Lab    1       yes       3         E-9             10 s before     4
    12:00:00  Store  2       NO        7         -               -               -
    15:00:00  Lab    1       NO        10        E-7             10800 s before  8

    """
  expect_itineraries(log, "visitor,escort\nV-1,E-7\nV-1,E-9\n", lab_and_store, expected)
}

test "each sheet numbers its circles as they're reached, and skips unplaced reads" with scenarios {
  log = """
    time,badge,door
    10:00:00,V-1,Roof
    10:00:00,E-7,Roof
    10:30:00,V-1,Lab out
    10:05:00,V-1,Store
    10:10:00,V-1,Lab in
    10:30:00,V-1,Store
    10:10:30,E-7,Lab in
    10:40:00,V-1,Yard
    10:09:00,V-2,Lab in
    10:12:00,V-2,Store
    """
  expected = """
    Sheet 1: V-2, 2 unescorted of 2, picture 1-V-2.ppm
    Time      Door    Circle  Escorted  Log line  Nearest escort  Gap           Escort line
    10:09:00  Lab in  1       NO        10        V-1             60 s after    6
    10:12:00  Store   2       NO        11        V-1             420 s before  5

    Sheet 2: V-1, 4 unescorted of 6, picture 2-V-1.ppm
    Time      Door     Circle  Escorted  Log line  Nearest escort  Gap         Escort line
    10:00:00  Roof     -       yes       2         E-7             0 s         3
    10:05:00  Store    1       NO        5         -               -           -
    10:10:00  Lab in   2       yes       6         E-7             30 s after  8
    10:30:00  Lab out  2       NO        4         -               -           -
    10:30:00  Store    1       NO        7         -               -           -
    10:40:00  Yard     -       NO        9         -               -           -

    """
  doors = "door,x,y\nLab in,0,0\nLab out,0,0\nStore,3,2\nYard,4,0\n"
  expect_itineraries(log, "visitor,escort\nV-2,V-1\nV-1,E-7\n", doors, expected)
}

test "a gap is exact, across midnight and offsets" with scenarios {
  log = """
    time,badge,door
    2027-01-07T23:59:59.5+01:00,E-7,Lab
    2027-01-07T23:00:00Z,V-1,Lab
    2027-01-08T00:10:00+01:00,V-1,Store
    2027-01-08T00:10:30.000001+01:00,E-7,Store
    """
  expected = """
    Sheet 1: V-1, 1 unescorted of 2, picture 1-V-1.ppm
    Time                       Door   Circle  Escorted  Log line  Nearest escort  Gap                Escort line
    2027-01-07T23:00:00Z       Lab    1       yes       3         E-7             0.5 s before       2
    2027-01-08T00:10:00+01:00  Store  2       NO        4         E-7             30.000001 s after  5

    """
  expect_itineraries(log, "visitor,escort\nV-1,E-7\n", lab_and_store, expected)
}

test "a visitor with no read gets a heading, and any badge gets a safe name" with scenarios {
  log = """
    time,badge,door
    09:00:00,../Zoë 2,Lab
    09:00:05,E-7,Lab
    """
  expected = """
    Sheet 1: V-9, 0 unescorted of 0, picture 1-V-9.ppm

    Sheet 2: ../Zoë 2, 1 unescorted of 1, picture 2-___Zo__2.ppm
    Time      Door  Circle  Escorted  Log line  Nearest escort  Gap  Escort line
    09:00:00  Lab   1       NO        2         -               -    -

    Sheet 3: Contractor-0123456789-0123456789-0123456789, 0 unescorted of 0, picture 3-Contractor-0123456789-0123456789-0123456.ppm

    """
  pairings = "visitor,escort\nV-9,E-7\n../Zoë 2,\nContractor-0123456789-0123456789-0123456789,E-7\n"
  expect_itineraries(log, pairings, lab_and_store, expected)
}

test "a badge in a sheet's heading can't send the terminal an escape" with scenarios {
  with_sample(() => {
    write_file("pairings", "visitor,escort\n\"a\u{b}b\u{1b}[2J\",E1\n")
    expect run_command(with_sheets).stdout
      .ends_with("\nSheet 1: a\u{fffd}b\u{fffd}[2J, 0 unescorted of 0, picture 1-a_b__2J.ppm\n")
  })
}

// The last three cells for the read at position `at`. The search goes outward in time, tries before
// ahead of after, and takes the first in the log.
fn nearest_cells(rows: [Row], at: Int, pairs: [(Person, Person)]) -> (Int?, Text) {
  row = rows[at]
  for gap in 0..=9 {
    for (second, side) in [(row.second - gap, " before"), (row.second + gap, " after")] {
      found = rows.find_where(other => {
        other.second == second and other.door == row.door and pairs.has((row.person, other.person))
      }) else continue

      return (gap, "{rows[found].person} {gap} s{if gap == 0 { "" } else { side }} {found + 2}")
    }
  }

  (none, "- - -")
}

fn expect_sheets(rows: [Row], drawn_pairs: [(Person, Person)], allowed: Second, shift: Shift) {
  pairs = drawn_pairs.filter(((visitor, guide)) => visitor != guide)  // The others are refused.
  with_sample(() => {
    write_small_world(rows, pairs)
    report =
      run_command("{inputs_named} --seconds {allowed} --sheets sheets{shift.options()}").stdout
    visitors = Set.of(pairs.map(pair => pair.0)).keys()
    headings = report.split_text("\n\n").map(part => "{part.lines()[0]}")
    first_sheet = if shift == Shift {} { 3 } else { 4 }
    expect headings.size == first_sheet + visitors.size
    for index, visitor in visitors {
      var expected = List<Text>(), missed = List<Text>(), reached = List<Door>()
      for second in shift.seconds() {
        for at, row in rows {
          if row.second != second or row.person != visitor { continue }
          if row.door != :roof { reached.push_unique(row.door) }
          circle = reached.find(row.door).map(place => "{place + 1}") else "-"
          (gap, cells) = nearest_cells(rows, at, pairs)
          verdict = if gap is some(seconds) and seconds <= allowed { "yes" } else { "NO" }
          expected.push("08:00:0{second} {row.door} {circle} {verdict} {at + 2} {cells}")
          if verdict == "NO" { missed.push("08:00:0{second} {visitor} {row.door} {at + 2}") }
        }
      }

      number = index + 1
      counts = "{missed.size} unescorted of {expected.size}"
      expect headings[first_sheet + index]
        == "Sheet {number}: {visitor}, {counts}, picture {number}-{visitor}.ppm"
      expect table_rows(report, "Sheet {number}:").map(words => words.join(" ")) == expected
      expect listed_reads(report, "Unescorted").filter(line => line.contains(" {visitor} "))
        == missed
    }
  })
}

test "the itineraries match a plain reading of the rules, and the incident table" (
  rows: List<Row>,
  drawn_pairs: List<(Person, Person)>,
  allowed: Second,
) with scenarios {
  expect_sheets(rows, drawn_pairs, allowed, Shift {})
}

test "a period's itineraries list only its crossings, and cite the whole log" (
  rows: List<Row>,
  drawn_pairs: List<(Person, Person)>,
  allowed: Second,
  from: Second?,
  until: Second?,
) with scenarios {
  expect_sheets(rows, drawn_pairs, allowed, shift_between(from, until))
}

test "a sheet's picture has one visitor's trail, in their color and the whole log's fade"
    with scenarios {
  with_sample(() => {
    write_file("doors", "door,x,y\nLobby,20,20\nLab,100,20\nRoof,20,60\n")
    write_file("log", "{sample_log}\n09:30:00,V2,Lobby")
    write_file("pairings", "visitor,escort\nV1,E1\nV2,\nV3,\n")
    expect run_command("{command} --sheets sheets").exit_code == 0
    (day, first) = (saved_map(), saved_map("sheets/1-V1.ppm"))
    second = saved_map("sheets/2-V2.ppm")
    expect first.pixel(20, 12) == blue_ink and second.pixel(20, 12) == green_ink
    expect first.pixel(40, 20) == day.pixel(40, 20) and first.pixel(40, 20) != paper
    expect second.pixel(20, 33) == day.pixel(20, 33) and second.pixel(20, 33) != paper
    expect first.pixel(20, each(31..80)) == paper and second.pixel(each(90..120), 20) == paper

    // Only V2 crossed the lobby with no escort.
    expect first.pixel(20, 15) == paper and is_red(second.pixel(20, 15))
    expect saved_map("sheets/3-V3.ppm") == ppm.decode(sample_plan)
  })
}

test "a sheet's picture has the numbers and the verdicts of its itinerary" (rows: List<Row>)
    with scenarios {
  with_sample(() => {
    write_small_world(rows, [(:bo, :ann), (:ann, :cy), (:cy, :di)])
    report = run_command("{inputs_named} --seconds 2 --sheets sheets").stdout
    for index, visitor in ["bo", "ann", "cy"] {
      map = saved_map("sheets/{index + 1}-{visitor}.ppm")
      itinerary = table_rows(report, "Sheet {index + 1}:")
      for door in Door.all {
        x = door.x else continue
        here = itinerary.filter(words => words[1] == door.name)
        if here.is_empty() { expect map.pixel(x, 32) == paper }
        is_missed = here.any(words => words[3] == "NO")
        for words in here {
          number = words[2].to_int() else panic("a placed read has a number")
          expect read_map.find_number(map, vec2(F32(x), 40), 1, number, is_missed) is not none
        }
      }
    }
  })
}

test "on a plan that's too small for the numbers, only the unescorted door is red" with scenarios {
  with_sample(() => {
    write_day(
      "time,badge,door\n09:00:00,V,Lab\n09:00:00,E,Lab\n09:20:00,V,Store\n",
      "visitor,escort\nV,E\n",
    )
    expect run_command(with_sheets).exit_code == 0
    map = saved_map("sheets/1-V.ppm")
    expect map.width == 4 and map.height == 3
    expect not is_red(map.pixel(0, 0)) and is_red(map.pixel(3, 2))
  })
}

test "two badges that come out alike in a name still get a picture each" with scenarios {
  with_sample(() => {
    write_file("log", "time,badge,door\n08:00:00,a/b,Lobby\n08:00:00,a.b,Lab\n")
    write_file("pairings", "visitor,escort\na/b,\na.b,\n")
    expect run_command(with_sheets).exit_code == 0
    (first, second) = (saved_map("sheets/1-a_b.ppm"), saved_map("sheets/2-a_b.ppm"))
    expect is_red(first.pixel(20, 15)) and first.pixel(100, 15) == paper
    expect is_red(second.pixel(100, 15)) and second.pixel(20, 15) == paper
  })
}
