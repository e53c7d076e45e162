const unreadable = "expected a time such as 08:15:00 or 2027-01-07 08:15:00"

// A time in each form. Each is later than the one before, if they're wrongly compared.
const morning: List<Text> = ["06:00:00", "2027-01-07 06:00:00", "2027-01-08T06:00:00Z"]
const evening: List<Text> = ["18:00:00", "2027-01-07T18:00:00", "2027-01-08T18:00:00+01:00"]

// Why the options are refused for a log with these times, or "" if they aren't.
fn problem(from: Text?, until: Text?, times: [Text] = []) -> Text {
  log = times.map(time => BadgeRead { time: 0, badge: "vic", door: "lab", written_time: time })
  parse(from, until).check_form(log) catch e { return e.problem }
  ""
}

expect parse(none, none) == Period {}

test "an edge is read as a time in the log is, and keeps its spelling" {
  edge = Edge { time: 1_500_000, form: :clock, written: "00:00:01.50" }
  given = each("00:00:01.50", " 00:00:01.50\n")
  expect parse(given, none) == Period { from: edge }
  expect parse(none, given) == Period { until: edge }
}

test "an unreadable time is refused by its option's name" {
  bad = each("", "start", "06:00", "24:00:00", "2027-01-07", "2027-02-30 06:00:00")
  expect problem(bad, none) == "--from: {unreadable}"
  expect problem(bad, "14:00:00") == "--from: {unreadable}"
  expect problem(none, bad) == "--until: {unreadable}"
  expect problem("06:00:00", bad) == "--until: {unreadable}"
  expect problem(bad, bad) == "--from and --until: {unreadable}"
}

test "a period has to last at least a microsecond" {
  (from, until) = each(
    ("22:00:00", "06:00:00"),
    ("06:00:00", "06:00:00.000"),
    ("06:00:00", "06:00:00.0000009"),
    ("2027-01-07T06:00:00Z", "2027-01-07T07:00:00+01:00"),
  )

  expect problem(from, until) == "--until has to be later than --from"
  expect problem("06:00:00", "06:00:00.000001") == ""
}

test "only the options that lack the log's form are named" {
  (logged, first, second) = (each(0..3), each(0..3), each(0..3))
  expected = "expected {Form.all[logged].description}, as in the log"
  from_alone = if first == logged { "" } else { "--from: {expected}" }
  until_alone = if second == logged { "" } else { "--until: {expected}" }
  expect problem(morning[first], none, [morning[logged]]) == from_alone
  expect problem(none, evening[second], [morning[logged]]) == until_alone
  expect problem(morning[first], evening[second], [morning[logged]])
    == if first != logged and second != logged {
      "--from and {until_alone}"
    } else {
      from_alone + until_alone
    }
}

test "with no reads, the times need only share a form" {
  (first, second) = (each(0..3), each(0..3))
  expect problem(morning[first], none) == "" and problem(none, evening[second]) == ""
  expect problem(morning[first], evening[second])
    == if first == second {
      ""
    } else {
      "--until: expected {Form.all[first].description}, like --from"
    }
}
