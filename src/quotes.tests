// Tests that ditto marks, stray quotes and line breaks never let one row swallow another.
import server/scenarios { run_command, write_file }
import ./inputs { parse_log, parse_pairings, parse_positions }
import ./main { command, expect_refusal, expect_report, one_visitor, refusal, with_sample }
import ./rows { BadRow, lines_read }

const has_break = "has a line break in it, or a stray quote"

test "ditto marks in the pairings don't hide a visitor" with scenarios {
  with_sample(() => {
    write_file("pairings", "visitor,escort\nV3,E1\nV2,\"\nV1,\"\n")
    expect run_command(command) == refusal(1, "pairings: line 3: the escort {has_break}")
  })
}

test "ditto marks in an extra column don't hide a visitor" with scenarios {
  expect_refusal(
    "time,badge,door\n09:00:00,V-3,Lab\n",
    "visitor,escort,company\nV-1,E-7,Acme\nV-2,E-7,\"\nV-3,E-7,\"\n",
    refusal(1, "pairings: line 3: cell 3 {has_break}"),
  )
}

test "ditto marks in several columns don't hide rows of the pairings" with scenarios {
  pairings = """
    date,company,visitor,name,escort,host
    2027-01-07,Acme,V-1,Al,E-7,Kim
    ",",V-2,Bo,E-7,"
    ",",V-3,Cy,E-7,"

    """
  log =
    "time,badge,door\n09:00:00,V-1,Lab\n09:00:02,E-7,Lab\n10:00:00,V-2,Store\n11:00:00,V-3,Store\n"
  expect_refusal(log, pairings, refusal(1, "pairings: line 3: the escort {has_break}"))
}

test "ditto marks in several columns don't hide rows of the log" with scenarios {
  log = """
    site,area,time,received,badge,name,door,reader,result
    N,A,09:00:00,09:00:01,E-7,Kim,Lab,R1,ok
    ",",10:00:00,10:00:01,V-1,Al,Store,R2,"
    ",",11:00:00,11:00:01,V-2,Bo,Store,R2,"

    """
  expect_refusal(
    log,
    "visitor,escort\nV-1,E-7\nV-2,E-7\n",
    refusal(1, "log: line 3: cell 8 {has_break}"),
  )
}

test "a stray quote in the header doesn't hide a visitor" with scenarios {
  expect_refusal(
    "time,badge,door\n09:00:00,V-1,Lab\n",
    "visitor,escort,\"company\nV-1,E-7,\"\nV-2,E-7,Acme\n",
    refusal(1, "pairings: line 1: cell 3 {has_break}"),
  )
}

test "two stray quotes around a lone carriage return don't hide a visitor" with scenarios {
  expect_refusal(
    "time,badge,door\n09:00:00,V-1,Lab\n09:00:02,E-7,Lab\n10:00:00,V-2,Store\n",
    "visitor,escort,note\nV-1,E-7,\"\rV-2,E-7,\"\n",
    refusal(1, "pairings: line 2: cell 3 {has_break}"),
  )
}

test "a line break at a cell's edge is refused, and nothing is saved" with scenarios {
  expect_refusal(
    "time,badge,door\n09:00:00,E-7,Lab\n09:00:02,\"V-1\n\",Lab\n",
    one_visitor,
    refusal(1, "log: line 3: the badge {has_break}"),
  )
}

test "a note of several lines is refused, since it can't be told from stray quotes" with scenarios {
  expect_refusal(
    "time,badge,door,note\n09:00:00,V-1,Lab,\"held open\nfor a trolley\"\n09:00:05,E-7,Lab,\n",
    "visitor,escort\nV-1,E-7\n",
    refusal(1, "log: line 2: cell 4 {has_break}"),
  )
}

test "a quoted note on one line may have commas and doubled quotes" with scenarios {
  log = """
    time,badge,door,note
    09:00:00,V-1,Lab,"ladder, 6"" pipe"
    09:00:05,E-7,Lab,
    09:20:00,V-2,Store,

    """
  expected = """
    Unescorted crossings: 1 of 2 (no escort read within 30 s)
    Time      Visitor  Door   Assigned escorts  Log line
    09:20:00  V-2      Store  E-7               4

    Unplaced reads: 0

    Visitors: 2
    Visitor  Trail  Crossings  Unescorted
    V-1      blue   1          0
    V-2      green  1          1

    """
  expect_report(log, "visitor,escort,company\nV-1,E-7,\"Acme, Inc.\"\nV-2,E-7,\"\"\"\"\n", expected)
}

table Quotes | before: Str | after: Str {
  neither    | ""          | ""
  both       | "\""        | "\""
  opening    | "\""        | ""
  closing    | ""          | "\""
  ditto      | "\""        | ""  // The quote is all that's in the cell.
}

// A file of three rows, in which the cells of one column have these quotes around them.
fn quoted_file(header: Str, cells: [Str], column: Int, quotes: [Quotes]) -> Text {
  var file = "{header}\n"
  for row, around in quotes {
    var written: List<Text> = cells.map(cell => "{cell}{row}")
    if around == :ditto { written[column] = "" }
    written[column] = "{around.before}{written[column]}{around.after}"
    file.add("{written.join(",")}\n")
  }

  file
}

test "wherever the quotes are, every row is read or the file is refused" {
  quotes = [each(Quotes.all), each(Quotes.all), each(Quotes.all)]
  column = each(0..3)
  log = quoted_file("time,badge,door", ["08:00:0", "V", "D"], column, quotes)
  pairings = quoted_file("visitor,escort", ["V", "E"], column % 2, quotes)
  doors = quoted_file("door,x,y", ["D", "1", "2"], column, quotes)
  counts = [
    some(parse_log(log).size) catch _ { none },
    some(parse_pairings(pairings).size) catch _ { none },
    some(parse_positions(doors).size) catch _ { none },
  ]

  is_paired = quotes.all(around => around.before == around.after)
  expect counts.all(count => count == if is_paired { some(3) } else { none })
}

// A header and some rows, in which the cells at these positions, counted from the top, have quotes.
fn marked_file(header: [Str], rows: Int, marks: [(Int, Quotes)]) -> Text {
  var cells: List<Text> = header.map(title => "{title}")
  cells.append(List.filled(rows * header.size, "1"))
  for (at, around) in marks {
    cells[at] = if around == :ditto { "\"" } else { "{around.before}{cells[at]}{around.after}" }
  }

  cells.chunks(header.size).map(row => "{row.join(",")}\n").join("")
}

// All three files are read by rows.stet.
test "wherever two quotes stand, in any column or in the header, no row is swallowed" {
  header = each("a,b", "a,b,note", "note,a,b", "a,note,b", "note,a,b,memo").split(',').list()
  rows = each(1..=3)
  (opening, closing) = (each(Quotes.opening, :ditto), each(Quotes.opening, :closing, :ditto))
  for second in 0..(rows + 1) * header.size {
    for first in 0..=second {
      file = marked_file(header, rows, [(first, opening), (second, closing)])
      lines = lines_read(file, ["a", "b"]) catch _ { continue }
      expect (file, lines) == (file, List.filled_by(rows, row => row + 2))
    }
  }
}

test "however many ditto marks there are, and whatever ends a line, no row is swallowed" {
  header = each("a,b,c", "c,a,b", "c,a,d,b", "c,d,a,b,e")
  (first_end, second_end) = (each("\n", "\r\n", "\r"), each("\n", "\r\n", "\r"))
  width = header.split(',').count()
  for pattern in 0..1 << (2 * width) {
    rows = List
      .filled_by(2 * width, at => if (pattern >> at) & 1 == 1 { "\"" } else { "1" })
      .chunks(width)
      .map(row => row.join(","))
    file = "{header}{first_end}{rows[0]}{second_end}{rows[1]}\n"
    lines = lines_read(file, ["a", "b"]) catch _ { continue }
    expect (file, lines) == (file, [2, 3])
  }
}

test "any cell with a line break anywhere in it is refused, even in a header or a blank row" {
  var rows: List<List<Text>> = [["", "", ""], ["a", "note", "b"], ["1", "2", "3"], ["", "", ""]]
  (row, column) = (each(0..4), each(0..3))
  (cell, gap, line_end) = (copy rows[row][column], each("\n", "\r\n", "\r"), each("\n", "\r\n"))
  rows[row][column] =
    each("\"{gap}{cell}\"", "\"{cell}{gap}\"", "\" {cell}{gap} \"", "\"{cell}{gap}{cell}\"")
  file = rows.map(cells => cells.join(",") + line_end).join("")
  name = if row <= 1 { "cell {column + 1}" } else { ["the a", "cell 2", "the b"][column] }
  problem = "{name} has a line break in it, or a stray quote"
  expect lines_read(file, ["a", "b"]) fails BadRow { line: row + 1, problem }
}

test "a line break at the edge of a name, a note or a title is refused" {
  row = each("08:00:00,\"V1\n\",Lab,", "08:00:00,V1,Lab,\"\na b\"")
  expect parse_log("time,badge,door,note\n{row}\n08:00:01,V2,Lab,") fails BadRow { line: 2, .. }

  header = each(
    "\"visitor\n\",escort,firm",
    "visitor,\"escort\r\n\",firm",
    "visitor,escort,\"\nfirm\"",
    "visitor,escort,\"firm\n\"",
  )
  expect parse_pairings(header + each("", "\nV1,E1,Acme")) fails BadRow { line: 1, .. }
}

test "a header can't swallow a row by quotes around its line's end" {
  rest = each("", "V2,E2,\"\nV3\",E3,Acme\n")
  expect parse_pairings("visitor,escort,\"\nV1\",E1,Acme\n{rest}") fails BadRow {
    line: 1,
    problem: "cell 3 has a line break in it, or a stray quote",
  }
}

test "a line break inside an unused cell is refused, in each file" {
  note = each("\"a\nb\"", "\"a\r\nb\"", "\"a, b\n\"")
  expect parse_log("note,time,badge,door\n{note},08:00:00,V1,Lab") fails BadRow {
    line: 2,
    problem: "cell 1 has a line break in it, or a stray quote",
  }

  expect parse_pairings("note,visitor,escort\n{note},V1,E1") fails BadRow {
    line: 2,
    problem: "cell 1 has a line break in it, or a stray quote",
  }

  expect parse_positions("note,door,x,y\n{note},Lab,1,2") fails BadRow {
    line: 2,
    problem: "cell 1 has a line break in it, or a stray quote",
  }
}

test "stray quotes are named as such, even where they've spoiled the row or the header" {
  expect parse_pairings("visitor,escort,firm\nV1,\"\nV2,E2,\"\n") fails BadRow {
    line: 2,
    problem: "the escort has a line break in it, or a stray quote",
  }

  expect parse_pairings("\nvisitor,\"escort\nV1,\"\n") fails BadRow {
    line: 2,
    problem: "cell 2 has a line break in it, or a stray quote",
  }
}
