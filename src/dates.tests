// Tests the refusal of a log whose dates are in a column of their own.
import server/scenarios { CommandResult }
import ./main { expect_refusal, expect_report, one_visitor, refusal, run_day, with_sample }
import ./small_world { Row, Second }

fn second_date(line: Int) -> CommandResult {
  problem = "this row's date differs from an earlier one, so put the dates in the time column"
  refusal(1, "log: line {line}: {problem}")
}

test "yesterday's escort doesn't clear today's visitor" with scenarios {
  log = "date,time,badge,door\n2027-01-06,09:00:00,E-7,Lab\n2027-01-07,09:00:05,V-1,Lab\n"
  expect_refusal(log, one_visitor, second_date(3))
}

test "a second date is refused even outside the period, at the first row that has it"
    with scenarios {
  log = """
    time,badge,door,DATE
    08:00:00,V-1,Store,
    09:00:00,V-1,Lab,7 Jan
    09:00:05,E-7,Lab,7 Jan
    15:00:00,S-1,Lab,8 Jan
    16:00:00,S-1,Lab,9 Jan
    """
  expect_refusal(log, one_visitor, second_date(5), "--until 12:00:00")
}

test "a log's one date is ignored, and so are the dates in the pairings" with scenarios {
  log = "Date,time,badge,door\r\n07/01/2027,09:00:00,E-7,\"Lab\"\r\n,09:00:05,V-1,\"Lab\"\r\n"
    + " 07/01/2027 ,10:00:00,V-1,\"Store\"\r\n"
  expected = """
    Unescorted crossings: 1 of 2 (no escort read within 30 s)
    Time      Visitor  Door   Assigned escorts  Log line
    10:00:00  V-1      Store  E-7               4

    Unplaced reads: 0

    Visitors: 2
    Visitor  Trail  Crossings  Unescorted
    V-1      blue   2          1
    V-2      green  0          0

    """
  expect_report(log, "date,visitor,escort\n2027-01-06,V-1,E-7\n2027-01-07,V-2,E-7\n", expected)
}

test "the date column is ignored where the times have dates" with scenarios {
  log = """
    date,time,badge,door
    2027-01-06,2027-01-06 09:00:00,E-7,Lab
    2027-01-07,2027-01-07 09:00:05,V-1,Lab
    """
  expected = """
    Unescorted crossings: 1 of 1 (no escort read within 30 s)
    Time                 Visitor  Door  Assigned escorts  Log line
    2027-01-07 09:00:05  V-1      Lab   E-7               3

    Unplaced reads: 0

    Visitors: 1
    Visitor  Trail  Crossings  Unescorted
    V-1      blue   1          1

    """
  expect_report(log, one_visitor, expected)
}

// What's in a date column, and the day that it stands for. Dates are only compared as text.
table DateCell | written: Str       | day: Int? {
  sixth        | "2027-01-06"       | 6
  padded       | " 2027-01-06\t"    | 6
  pasted       | "\u{a0}2027-01-06" | 6
  quoted       | "\"2027-01-06\""   | 6
  seventh      | "2027-01-07"       | 7
  worded       | "6 Jan"            | 8
  shouted      | "6 JAN"            | 9
  empty        | ""                 | none
  spaces       | " \u{a0}"          | none
}

table Title | written: Str | is_date: Bool {
  lower     | "date"       | true
  upper     | " DATE "     | true
  other     | "date due"   | false
}

table TimeForm | before: Str   | after: Str {
  clock        | ""            | ""
  local        | "2027-01-07 " | ""
  zoned        | "2027-01-07T" | "+01:00"
}

test "a log is refused exactly when its times have no dates, and a date column has two" (
  titles: [Title; 2],
  rows: List<(Row, [DateCell; 2])>,
  form: TimeForm,
  until: Second?,
) with scenarios {
  var log = "{titles[0].written},time,badge,{titles[1].written},door\n"
  var days = [Set<Int>(), Set<Int>()], refused_line: Int? = none
  for at, (row, dates) in rows {
    time = "{form.before}08:00:0{row.second}{form.after}"
    log.add("{dates[0].written},{time},{row.person},{dates[1].written},{row.door}\n")
    for column in 0..2 {
      if titles[column].is_date and dates[column].day is some(day) { days[column].add(day) }
    }

    if form == :clock and days.any(seen => seen.size > 1) {
      refused_line = refused_line else at + 2
    }
  }

  period = until.map(second => "--until '{form.before}08:00:0{second}{form.after}'") else ""
  if refused_line is some(line) {
    expect_refusal(log, one_visitor, second_date(line), period)
  } else {
    with_sample(() => {
      pairings = "visitor,escort\nann,bo\n"
      result = run_day(log, pairings, period)
      without_dates = log.replace("date", "note").replace("DATE", "note")
      expect result.exit_code == 0 and result == run_day(without_dates, pairings, period)
    })
  }
}
