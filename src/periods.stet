// The part of the log that a report covers, such as one officer's shift.
import unicode
import ./escort { BadgeRead, Crossing, Time }
import ./log_time { Form }

// One end of a period. `written` is the time as it was given, for the report.
pub data Edge { time: Time, form: Form, written: Text }

// With neither edge, it's the whole log.
pub data Period { from: Edge? = none, until: Edge? = none }

// The problem names each option that's at fault.
pub data BadPeriod { problem: Text }

// A period includes the moment of --from, and stops just short of --until.
pub spec fn is_during(time: Int, period: Period) -> Bool {
  (if period.from is some(start) { start.time <= time })
    and (if period.until is some(end) { time < end.time })
}

// Whether the edge is the time that was given, as the log's would be read, or both are missing.
spec fn is_as_given(edge: Edge?, given: Text?) -> Bool {
  match (edge, given) {
    (some(found), some(text)) => found.written == unicode.trim(text)
      and log_time.parse(found.written) is some(parsed)
      and parsed.time == found.time
      and parsed.form == found.form
    (none, none) => true
    else => false
  }
}

fn parse_edge(text: Str) -> Edge? {
  written = unicode.trim(text)
  parsed = try log_time.parse(written)
  Edge { time: parsed.time, form: parsed.form, written }
}

fn blame(is_from_bad: Bool, is_until_bad: Bool, expected: Str) {
  if is_from_bad and is_until_bad {
    fail BadPeriod { problem: "--from and --until: expected {expected}" }
  }

  if is_from_bad { fail BadPeriod { problem: "--from: expected {expected}" } }
  if is_until_bad { fail BadPeriod { problem: "--until: expected {expected}" } }
}

// Edges in different forms are left to `check_form`, since only the log can say which is wrong.
pub fn parse(from: Text?, until: Text?) -> Period {
  claim if succeeds {
    is_as_given(result.from, from) and is_as_given(result.until, until)
  }

  claim if succeeds and result.from is some(first) and result.until is some(last) {
    first.form != last.form or first.time < last.time
  }

  start = if from is some(text) { parse_edge(text) } else { none }
  end = if until is some(text) { parse_edge(text) } else { none }
  blame(
    from is not none and start is none,
    until is not none and end is none,
    "a time such as 08:15:00 or 2027-01-07 08:15:00",
  )

  if (start, end) is (some(first), some(last))
      and first.form == last.form
      and last.time <= first.time {
    fail BadPeriod { problem: "--until has to be later than --from" }
  }

  Period { from: start, until: end }
}

// Refuses edges that can't be compared with the log's times, or with each other.
pub fn Period.check_form(self, log: [BadgeRead]) {
  claim if succeeds and @from is some(start) and @until is some(end) { start.form == end.form }

  if log.first() is some(entry) {
    // Every row has the form of the first.
    form = log_time.parse(entry.written_time)?.form else panic("the log's times have been read")
    blame(
      @from is some(start) and start.form != form,
      @until is some(end) and end.form != form,
      "{form.description}, as in the log",
    )
  } else if @from is some(start) and @until is some(end) and start.form != end.form {
    fail BadPeriod { problem: "--until: expected {start.form.description}, like --from" }
  }
}

pub fn Period.has(self, time: Time) -> Bool {
  claim result == is_during(time, self)

  not (@from is some(start) and time < start.time)
    and not (@until is some(end) and time >= end.time)
}

// Keeps the crossings that are in the period. They've been judged by the whole log, since an escort
// may have read the door just outside it.
pub fn Period.select(self, take crossings: List<Crossing>) -> List<Crossing> {
  // Each of the period's crossings is kept once, in order and with its verdict, and no other is.
  claim result == (old crossings).filter(crossing => is_during(crossing.entry.time, self))

  // Without the options, nothing changes.
  claim if @from is none and @until is none { result == old crossings }

  crossings.retain(crossing => @has(crossing.entry.time))
  crossings
}

// When one period ends where the next begins, their reports share no crossing and lose none.
pub proof fn shifts_add_up(early: Period, late: Period, crossings: List<Crossing>) {
  require early.until is some(end)
    and late.from is some(start)
    and end.time == start.time
    and (if early.from is some(first) { first.time < end.time })
    and (if late.until is some(last) { start.time < last.time })

  spec both = Period { from: early.from, until: late.until }
  claim every crossing in early.select(crossings) { not late.select(crossings).has(crossing) }
  claim is_permutation(early.select(crossings) + late.select(crossings), both.select(crossings))
}
