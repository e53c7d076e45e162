// Reads a CSV file a row at a time, and finds its columns by their titles.
import csv
import unicode

pub data BadRow { line: Int, problem: Text }

fn BadRow.of(error: csv.ParseError) -> BadRow {
  BadRow { line: error.line, problem: error.kind.message().text() }
}

fn has_line_break(cell: Str) -> Bool { cell.has('\n') or cell.has('\r') }

// A spreadsheet saves an empty row as a line of commas.
fn is_blank(row: [Text]) -> Bool {
  row.all(cell => cell.is_blank() and not has_line_break(cell))
}

// Moves to the next row that isn't blank, if there's one.
fn next_row(edit reader: csv.Reader) -> Bool {
  while (reader.next() catch e { fail BadRow.of(e) }) {
    if not is_blank(reader.row) { return true }
  }

  false
}

// Stray quotes can only swallow a row by putting a line's end inside a cell, so no cell may have
// one. The cells at the `positions` are named by their `columns`, and the others by number.
fn refuse_line_breaks(row: [Text], line: Int, columns: [Str] = [], positions: [Int] = []) {
  at = row.find_where(cell => has_line_break(cell)) else return
  name = if positions.find(at) is some(column) { "the {columns[column]}" } else { "cell {at + 1}" }
  fail BadRow { line, problem: "{name} has a line break in it, or a stray quote" }
}

// A header that's in the middle of a file may still have its byte-order mark.
fn is_title(cell: Str, column: Str) -> Bool {
  unicode.trim(cell.trim_prefix("\u{feff}")).equals_no_case_ascii(column)
}

fn find_column(header: [Text], column: Str, line: Int) -> Int {
  if header.count(cell => is_title(cell, column)) > 1 {
    fail BadRow { line, problem: "the header has two columns named {column}" }
  }

  header.find_where(cell => is_title(cell, column))
    else fail BadRow { line, problem: "the header has no column named {column}" }
}

// A file that has to have each of the `columns` once. They're at the `positions` of its header.
pub type Rows<n> { reader: csv.Reader, header: List<Text>, columns: [Str; n], positions: [Int; n] }

// Reads the header.
pub fn open<n>(text: Str, columns: [Str; n]) -> Rows<n> {
  // csv.named_reader would refuse a short blank row, and a name that two unused columns share.
  var reader = csv.reader(text, ',')
  header: List<Text> = if next_row(edit reader) { copy reader.row } else { [] }
  refuse_line_breaks(header, reader.line)
  var positions = [0; n]
  for at, column in columns { positions[at] = find_column(header, column, reader.line) }
  Rows { reader, header, columns, positions }
}

// The positions of any columns that have this title.
pub fn Rows.positions_of(self, title: Str) -> List<Int> {
  List.filled_by(@header.size, at => at).filter(at => is_title(@header[at], title))
}

// Reads the next row, or returns false at the end of the file. It refuses a row of the wrong shape.
pub fn Rows.read_next(edit self) -> Bool {
  if not next_row(edit @reader) { return false }

  (row, line) = (@reader.row[..], @line())
  refuse_line_breaks(row, line, @columns, @positions)
  if @columns.all(column => row.any(cell => is_title(cell, column))) {
    fail BadRow { line, problem: "this row is a second header" }
  }

  if row.size != @header.size {
    fail BadRow.of(csv.ParseError { line, kind: :wrong_cell_count })
  }

  true
}

// The line that the row starts on.
pub fn Rows.line(self) -> Size { @reader.line }

// One of the row's cells, without the spaces around it.
pub fn Rows.cell_at(self, position: Int) -> Str { unicode.trim(@reader.row[position]) }

// The row's cells in the `columns`, in their order.
pub fn Rows.cells(self) -> [Str; n] {
  var cells: [Str; n] = [""; n]
  for at, position in @positions { cells[at] = @cell_at(position) }
  cells
}
