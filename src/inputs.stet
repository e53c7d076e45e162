// Reads the command's CSV files. A row that can't be read stops the run, since a report that
// skipped it could clear a visitor who had no escort.
import ./doors { Point }
import ./escort { BadgeRead, Pairing }
import ./log_time
import ./names
import ./rows { BadRow }

fn optional_name(cell: Str) -> Text? {
  name = names.as_seen(cell)
  if name.is_empty() { none } else { name }
}

fn required_name(cell: Str, column: Str, line: Int) -> Text {
  optional_name(cell) else fail BadRow { line, problem: "the {column} is blank" }
}

// A column named `date`, and the first value that it has had.
data DateColumn { position: Int, first: Text? = none }

// Times of day are all taken for one day's, so one day's escort could clear another day's visitor.
fn DateColumn.refuse_second_date(edit self, date: Str, line: Int) {
  if date.is_empty() { return }
  if @first is none { @first = date }
  if @first != date {
    problem = "this row's date differs from an earlier one, so put the dates in the time column"
    fail BadRow { line, problem }
  }
}

pub fn parse_log(text: Str) -> List<BadgeRead> {
  var file = rows.open(text, ["time", "badge", "door"])
  var dates = file.positions_of("date").map(position => DateColumn { position })
  var log = List<BadgeRead>(), first_form: log_time.Form? = none
  while file.read_next() {
    ([time, badge, door], line) = (file.cells(), file.line())
    parsed = log_time.parse(time)
      else fail BadRow { line, problem: "expected a time such as 08:15:00 or 2027-01-07 08:15:00" }

    form = first_form else parsed.form
    if parsed.form != form {
      fail BadRow { line, problem: "expected {form.description}, as in the first row" }
    }

    first_form = form
    if form == :clock {
      for edit column in dates {
        column.refuse_second_date(file.cell_at(column.position), line)
      }
    }

    log.push(BadgeRead {
      time: parsed.time,
      badge: required_name(badge, "badge", line),
      door: required_name(door, "door", line),
      written_time: time,
      line,
    })
  }

  log
}

pub fn parse_pairings(text: Str) -> List<Pairing> {
  var file = rows.open(text, ["visitor", "escort"]), pairings = List<Pairing>()
  while file.read_next() {
    ([visitor_cell, escort_cell], line) = (file.cells(), file.line())
    visitor = required_name(visitor_cell, "visitor", line)
    escort = optional_name(escort_cell)
    if escort == visitor {
      fail BadRow { line, problem: "a visitor can't be their own escort" }
    }

    pairings.push(Pairing { visitor, escort, line })
  }

  pairings
}

fn parse_position(x: Str, y: Str, line: Int) -> Point? {
  if x.is_empty() and y.is_empty() { return none }
  (some(column), some(row)) = (x.to_int(), y.to_int())
    else fail BadRow { line, problem: "expected whole numbers of pixels for x and y" }
  Point { x: column, y: row }
}

pub fn parse_positions(text: Str) -> Map<Text, Point?> {
  var file = rows.open(text, ["door", "x", "y"]), positions = Map<Text, Point?>()
  while file.read_next() {
    ([door_cell, x, y], line) = (file.cells(), file.line())
    door = required_name(door_cell, "door", line)
    position = parse_position(x, y, line)
    if positions.get(door) is some(earlier) and earlier != position {
      fail BadRow { line, problem: "an earlier row gives this door another position" }
    }

    positions[door] = position
  }

  positions
}
