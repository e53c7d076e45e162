// Tests --from and --until. The models in report.tests, sheets.tests and trails.tests are run on
// periods too.
import server/scenarios { run_command }
import ./main {
  expect_refusal, expect_report, inputs_named, one_visitor, refusal, saved_map, table_rows,
  with_sample,
}
import ./small_world { Person, Row, Second, shift_between, write_small_world }

const unreadable = "expected a time such as 08:15:00 or 2027-01-07 08:15:00"

// A time in each form. Each is later than the one before, if they're wrongly compared.
const morning: List<Text> = ["06:00:00", "2027-01-07 06:00:00", "2027-01-08T06:00:00Z"]
const evening: List<Text> = ["18:00:00", "2027-01-07T18:00:00", "2027-01-08T18:00:00+01:00"]

// Why the options are refused for a log with these times, or "" if they aren't.
fn problem(from: Text?, until: Text?, times: [Text] = []) -> Text {
  log = times.map(time => BadgeRead { time: 0, badge: "vic", door: "lab", written_time: time })
  parse(from, until).check_form(log) catch e { return e.problem }
  ""
}

expect parse(none, none) == Period {}

test "an edge is read as a time in the log is, and keeps its spelling" {
  edge = Edge { time: 1_500_000, form: :clock, written: "00:00:01.50" }
  given = each("00:00:01.50", " 00:00:01.50\n")
  expect parse(given, none) == Period { from: edge }
  expect parse(none, given) == Period { until: edge }
}

test "an unreadable time is refused by its option's name" {
  bad = each("", "start", "06:00", "24:00:00", "2027-01-07", "2027-02-30 06:00:00")
  expect problem(bad, none) == "--from: {unreadable}"
  expect problem(bad, "14:00:00") == "--from: {unreadable}"
  expect problem(none, bad) == "--until: {unreadable}"
  expect problem("06:00:00", bad) == "--until: {unreadable}"
  expect problem(bad, bad) == "--from and --until: {unreadable}"
}

test "a period has to last at least a microsecond" {
  (from, until) = each(
    ("22:00:00", "06:00:00"),
    ("06:00:00", "06:00:00.000"),
    ("06:00:00", "06:00:00.0000009"),
    ("2027-01-07T06:00:00Z", "2027-01-07T07:00:00+01:00"),
  )

  expect problem(from, until) == "--until has to be later than --from"
  expect problem("06:00:00", "06:00:00.000001") == ""
}

test "only the options that lack the log's form are named" {
  (logged, first, second) = (each(0..3), each(0..3), each(0..3))
  expected = "expected {Form.all[logged].description}, as in the log"
  from_alone = if first == logged { "" } else { "--from: {expected}" }
  until_alone = if second == logged { "" } else { "--until: {expected}" }
  expect problem(morning[first], none, [morning[logged]]) == from_alone
  expect problem(none, evening[second], [morning[logged]]) == until_alone
  expect problem(morning[first], evening[second], [morning[logged]])
    == if first != logged and second != logged {
      "--from and {until_alone}"
    } else {
      from_alone + until_alone
    }
}

test "with no reads, the times need only share a form" {
  (first, second) = (each(0..3), each(0..3))
  expect problem(morning[first], none) == "" and problem(none, evening[second]) == ""
  expect problem(morning[first], evening[second])
    == if first == second {
      ""
    } else {
      "--until: expected {Form.all[first].description}, like --from"
    }
}

const two_visitors = "visitor,escort\nV-2,E-4\nV-1,E-7\n"

test "a shift's report keeps the file's log lines, and every visitor's row" with scenarios {
  log = """
    time,badge,door
    05:10:00,V-1,Store
    07:00:00,E-7,Lab
    07:00:04,V-1,Lab
    09:30:00,V-1,Store
    11:00:00,V-1,Roof
    15:00:00,V-2,Lab
    16:00:00,V-2,Roof
    17:00:00,S-9,Lab
    """
  expected = """
    Period: 06:00:00 until 14:00:00, crossings outside it: 3

    Unescorted crossings: 2 of 3 (no escort read within 30 s)
    Time      Visitor  Door   Assigned escorts  Log line
    09:30:00  V-1      Store  E-7               5
    11:00:00  V-1      Roof   E-7               6

    Unplaced reads: 1
    Time      Visitor  Door  Not drawn because  Log line
    11:00:00  V-1      Roof  no position        6

    Visitors: 2
    Visitor  Trail  Crossings  Unescorted
    V-2      blue   0          0
    V-1      green  3          2

    """
  options = "--from 06:00:00 --until 14:00:00"
  expect_report(log, two_visitors, expected, options)
}

const change_of_shift = """
  time,badge,door
  14:00:00,V-1,Store
  13:59:59.999999,V-1,Lab
  08:00:00,V-1,Lab
  08:00:10,E-7,Lab
  18:00:00,V-1,Store
  18:00:30,E-7,Store
  """

test "a period stops just short of --until" with scenarios {
  expected = """
    Period: start until 14:00:00, crossings outside it: 2

    Unescorted crossings: 1 of 2 (no escort read within 30 s)
    Time             Visitor  Door  Assigned escorts  Log line
    13:59:59.999999  V-1      Lab   E-7               3

    Unplaced reads: 0

    Visitors: 1
    Visitor  Trail  Crossings  Unescorted
    V-1      blue   2          1

    """
  options = "--until 14:00:00"
  expect_report(change_of_shift, one_visitor, expected, options)
}

test "a period includes the moment of --from, which is shown as it was given" with scenarios {
  expected = """
    Period: 14:00:00.000 until end, crossings outside it: 2

    Unescorted crossings: 1 of 2 (no escort read within 30 s)
    Time      Visitor  Door   Assigned escorts  Log line
    14:00:00  V-1      Store  E-7               2

    Unplaced reads: 0

    Visitors: 1
    Visitor  Trail  Crossings  Unescorted
    V-1      blue   2          1

    """
  options = "--from 14:00:00.000"
  expect_report(change_of_shift, one_visitor, expected, options)
}

test "a night shift's sheets have only its crossings" with scenarios {
  log = """
    time,badge,door
    2027-01-07 15:00:00,V-1,Lab
    2027-01-07 15:30:00,V-2,Store
    2027-01-07 23:59:50,E-7,Store
    2027-01-08 00:00:05,V-1,Store
    2027-01-08 02:00:00,V-1,Lab
    2027-01-08 02:00:45,E-7,Lab
    2027-01-08 23:00:00,V-1,Store
    """
  expected = """
    Period: 2027-01-07 22:00:00 until 2027-01-08T06:00:00, crossings outside it: 3

    Unescorted crossings: 1 of 2 (no escort read within 30 s)
    Time                 Visitor  Door  Assigned escorts  Log line
    2027-01-08 02:00:00  V-1      Lab   E-7               6

    Unplaced reads: 0

    Visitors: 2
    Visitor  Trail  Crossings  Unescorted
    V-2      blue   0          0
    V-1      green  2          1

    Sheet 1: V-2, 0 unescorted of 0, picture 1-V-2.ppm

    Sheet 2: V-1, 1 unescorted of 2, picture 2-V-1.ppm
    Time                 Door   Circle  Escorted  Log line  Nearest escort  Gap          Escort line
    2027-01-08 00:00:05  Store  1       yes       5         E-7             15 s before  4
    2027-01-08 02:00:00  Lab    2       NO        6         E-7             45 s after   7

    """
  options = "--sheets sheets --from '2027-01-07 22:00:00' --until 2027-01-08T06:00:00"
  expect_report(log, two_visitors, expected, options)
}

test "a period's times may have other offsets than the log's" with scenarios {
  log = """
    time,badge,door
    2027-01-07T08:30:00+01:00,V-1,Lab
    2027-01-07T09:00:00+01:00,V-1,Store
    2027-01-07T10:59:59+01:00,V-1,Lab
    2027-01-07T10:00:00Z,V-1,Store
    """
  expected = """
    Period: 2027-01-07T08:00:00Z until 2027-01-07T05:00:00-05:00, crossings outside it: 2

    Unescorted crossings: 2 of 2 (no escort read within 30 s)
    Time                       Visitor  Door   Assigned escorts  Log line
    2027-01-07T09:00:00+01:00  V-1      Store  E-7               3
    2027-01-07T10:59:59+01:00  V-1      Lab    E-7               4

    Unplaced reads: 0

    Visitors: 1
    Visitor  Trail  Crossings  Unescorted
    V-1      blue   2          2

    """
  options = "--from 2027-01-07T08:00:00Z --until 2027-01-07T05:00:00-05:00"
  expect_report(log, one_visitor, expected, options)
}

test "a time that lacks the log's form is refused, and nothing is saved" with scenarios {
  expect_refusal(
    "time,badge,door\n2027-01-07 09:00:00,V-1,Lab\n",
    one_visitor,
    refusal(2, "--from: expected a date and a time, as in the log"),
    "--from 06:00:00",
  )
}

test "a time of day doesn't wrap around midnight" with scenarios {
  expect_refusal(
    "time,badge,door\n09:00:00,V-1,Lab\n",
    one_visitor,
    refusal(2, "--until has to be later than --from"),
    "--from 22:00:00 --until 06:00:00",
  )
}

test "an unreadable time is refused, and nothing is saved" with scenarios {
  expect_refusal(
    "time,badge,door\n",
    one_visitor,
    refusal(2, "--until: expected a time such as 08:15:00 or 2027-01-07 08:15:00"),
    "--from 06:00:00 --until 14:00",
  )
}

test "a bad row outside the period still stops the run" with scenarios {
  expect_refusal(
    "time,badge,door\n09:00:00,V-1,Lab\n20:00:00,S-9,\n",
    one_visitor,
    refusal(1, "log: line 3: the door is blank"),
    "--from 06:00:00 --until 14:00:00",
  )
}

test "an escort's read just outside the period still counts, and is cited" with scenarios {
  log = """
    time,badge,door
    05:59:50,E-7,Lab
    06:00:00,V-1,Lab
    13:59:55,V-1,Store
    14:00:05,E-7,Store
    """
  expected = """
    Period: 06:00:00 until 14:00:00, crossings outside it: 0

    Unescorted crossings: 0 of 2 (no escort read within 30 s)

    Unplaced reads: 0

    Visitors: 1
    Visitor  Trail  Crossings  Unescorted
    V-1      blue   2          0

    Sheet 1: V-1, 0 unescorted of 2, picture 1-V-1.ppm
    Time      Door   Circle  Escorted  Log line  Nearest escort  Gap          Escort line
    06:00:00  Lab    1       yes       3         E-7             10 s before  2
    13:59:55  Store  2       yes       4         E-7             10 s after   5

    """
  options = "--from 06:00:00 --until 14:00:00 --sheets sheets"
  expect_report(log, one_visitor, expected, options)
}

test "a period's pictures, even on sheets, are those of a log that's cut down by hand" (
  rows: List<Row>,
  from: Second?,
  until: Second?,
) with scenarios {
  // With no seconds allowed, cutting the log changes no verdict.
  arguments = "{inputs_named} --seconds 0 --sheets"
  shift = shift_between(from, until)
  pairs: List<(Person, Person)> = [(:bo, :ann), (:ann, :cy)]
  with_sample(() => {
    write_small_world(rows.filter(row => shift.seconds().has(row.second)), pairs)
    expect run_command("{arguments} cut").exit_code == 0
    by_hand = saved_map()
    write_small_world(rows, pairs)
    expect run_command("{arguments} sheets{shift.options()}").exit_code == 0
    expect saved_map() == by_hand
    for name in ["1-bo.ppm", "2-ann.ppm"] {
      expect saved_map("sheets/{name}") == saved_map("cut/{name}")
    }
  })
}

test "the reports before and after a change of shift add up to the whole log's" (
  rows: List<Row>,
  change: Second,
) with scenarios {
  with_sample(() => {
    write_small_world(rows, [(:bo, :ann), (:ann, :cy)])
    arguments = "{inputs_named} --seconds 2"
    whole = run_command(arguments).stdout
    early = run_command("{arguments} --until 08:00:0{change}").stdout
    late = run_command("{arguments} --from 08:00:0{change}.000").stdout
    for heading in ["Unescorted", "Unplaced"] {
      expect table_rows(early, heading) + table_rows(late, heading) == table_rows(whole, heading)
    }
  })
}
