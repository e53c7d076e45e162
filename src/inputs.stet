// Reads the command's CSV files. A row that can't be read stops the run, since a report that
// skipped it could clear a visitor who had no escort.
import csv
import unicode
import ./doors { Point }
import ./escort { BadgeRead, Pairing }
import ./log_time
import ./names

pub data BadRow { line: Int, problem: Text }

// Moves to the next row that isn't blank. A spreadsheet saves an empty row as a line of commas.
// `used` has the position of each of the `columns` that's been found, to name a cell by.
fn next_row(edit reader: csv.Reader, columns: [Str], used: [Int]) -> Bool {
  while reader.next() {
    // Stray quotes can only join two rows by putting the line's end inside a cell.
    if reader.row.find_where(cell => cell.has('\n') or cell.has('\r')) is some(at) {
      cell = if used.find(at) is some(column) { "the {columns[column]}" } else { "cell {at + 1}" }
      fail BadRow { line: reader.line, problem: "{cell} has a line break in it, or a stray quote" }
    }

    if not reader.row.all(cell => cell.is_blank()) { return true }
  }

  false
}

// A header that's in the middle of a file may still have its byte-order mark.
fn is_title(cell: Str, column: Str) -> Bool {
  unicode.trim(cell.trim_prefix("\u{feff}")).equals_no_case_ascii(column)
}

fn find_column(header: [Text], column: Str, line: Int) -> Int {
  if header.count(cell => is_title(cell, column)) > 1 {
    fail BadRow { line, problem: "the header has two columns named {column}" }
  }

  header.find_where(cell => is_title(cell, column))
    else fail BadRow { line, problem: "the header has no column named {column}" }
}

// Calls `handle` with each row's line number, and its trimmed cells in the order of `columns`.
// After those come its cells in any columns that have the `optional` title.
fn each_row(text: Str, columns: [Str], handle: fn(Int, [Str]) fails BadRow, optional: Str? = none) {
  {
    // csv.named_reader would refuse a short blank row, and a name that two unused columns share.
    var reader = csv.reader(text, ',')
    header: List<Text> = if next_row(edit reader, columns, []) { copy reader.row } else { [] }
    positions = columns.map(column => find_column(header, column, reader.line))
    var wanted = copy positions
    for at, title in header {
      if optional is some(column) and is_title(title, column) { wanted.push(at) }
    }

    while next_row(edit reader, columns, positions) {
      if columns.all(column => reader.row.any(cell => is_title(cell, column))) {
        fail BadRow { line: reader.line, problem: "this row is a second header" }
      }

      if reader.row.size != header.size {
        fail csv.ParseError { line: reader.line, kind: :wrong_cell_count }
      }

      handle(reader.line, wanted.map(position => unicode.trim(reader.row[position])))
    }
  } catch csv.ParseError(e) {
    fail BadRow { line: e.line, problem: e.kind.message().text() }
  }
}

fn optional_name(cell: Str) -> Text? {
  name = names.as_seen(cell)
  if name.is_empty() { none } else { name }
}

fn required_name(cell: Str, column: Str, line: Int) -> Text {
  optional_name(cell) else fail BadRow { line, problem: "the {column} is blank" }
}

// Times of day are all taken for one day's, so one day's escort could clear another day's visitor.
// `first_dates` has the first value in each date column so far.
fn refuse_second_date(edit first_dates: Map<Int, Text>, dates: [Str], line: Int) {
  for column, date in dates {
    if not date.is_empty() and first_dates.get_or_insert(column, date) != date {
      problem = "this row's date differs from an earlier one, so put the dates in the time column"
      fail BadRow { line, problem }
    }
  }
}

pub fn parse_log(text: Str) -> List<BadgeRead> {
  var log = List<BadgeRead>(), first_form: log_time.Form? = none, first_dates = Map<Int, Text>()
  each_row(text, ["time", "badge", "door"], optional: "date", (line, cells) => {
    parsed = log_time.parse(cells[0])
      else fail BadRow { line, problem: "expected a time such as 08:15:00 or 2027-01-07 08:15:00" }

    form = first_form else parsed.form
    if parsed.form != form {
      fail BadRow { line, problem: "expected {form.description}, as in the first row" }
    }

    first_form = form
    if form == :clock { refuse_second_date(edit first_dates, cells[3..], line) }
    log.push(BadgeRead {
      time: parsed.time,
      badge: required_name(cells[1], "badge", line),
      door: required_name(cells[2], "door", line),
      written_time: cells[0],
      line,
    })
  })

  log
}

pub fn parse_pairings(text: Str) -> List<Pairing> {
  var pairings = List<Pairing>()
  each_row(text, ["visitor", "escort"], (line, cells) => {
    visitor = required_name(cells[0], "visitor", line)
    escort = optional_name(cells[1])
    if escort == visitor {
      fail BadRow { line, problem: "a visitor can't be their own escort" }
    }

    pairings.push(Pairing { visitor, escort, line })
  })

  pairings
}

fn parse_position(x: Str, y: Str, line: Int) -> Point? {
  if x.is_empty() and y.is_empty() { return none }
  (some(column), some(row)) = (x.to_int(), y.to_int())
    else fail BadRow { line, problem: "expected whole numbers of pixels for x and y" }
  Point { x: column, y: row }
}

pub fn parse_positions(text: Str) -> Map<Text, Point?> {
  var positions = Map<Text, Point?>()
  each_row(text, ["door", "x", "y"], (line, cells) => {
    door = required_name(cells[0], "door", line)
    position = parse_position(cells[1], cells[2], line)
    if positions.get(door) is some(earlier) and earlier != position {
      fail BadRow { line, problem: "an earlier row gives this door another position" }
    }

    positions[door] = position
  })

  positions
}
