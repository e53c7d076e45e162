import server/scenarios
import ./main { expect_refusal, lab_and_store, one_visitor, refusal, run_day, with_sample }
import ./rows { lines_read }

test "a log's columns are found by name, whatever else the export has" {
  log = parse_log(
    "\u{feff}Door,Site, Badge ,TIME\r\n\"Lab, east\",HQ, V1 ,00:00:02\r\n\r\n,,,\r\nDock,HQ,E1,00:00:01"
  )
  expect log == [
    BadgeRead {
      time: 2_000_000,
      badge: "V1",
      door: "Lab, east",
      written_time: "00:00:02",
      line: 2,
    },
    BadgeRead { time: 1_000_000, badge: "E1", door: "Dock", written_time: "00:00:01", line: 5 },
  ]
}

expect parse_log("time,badge,door\n").is_empty()

test "a log with a bad row is refused, with its line" {
  start = "time,badge,door\n08:00:00,V1,Lab\n"
  expect parse_log(start + "08:00:01,,Lab") fails BadRow { line: 3, problem: "the badge is blank" }
  expect parse_log(start + "08:00:01,V1, ") fails BadRow { line: 3, problem: "the door is blank" }
  expect parse_log(start + each("noon,V1,Lab", "08:00:01,V1", "08:00:01,V1,\"Lab")) fails BadRow {
    line: 3,
    ..,
  }

  expect parse_log(start + "2027-01-07 08:00:01,V1,Lab") fails BadRow {
    line: 3,
    problem: "expected a time of day, as in the first row",
  }
}

test "a file without its header is refused" {
  expect parse_log(each("", "08:00:00,V1,Lab\n")) fails BadRow {
    line: 1,
    problem: "the header has no column named time",
  }

  expect parse_log("time,badge,door,Door\n") fails BadRow {
    line: 1,
    problem: "the header has two columns named door",
  }
}

test "a visitor may have several escorts, or none" {
  expect parse_pairings("visitor,escort\nV1,E1\nV1,E2\nV2,\n") == [
    Pairing { visitor: "V1", escort: "E1", line: 2 },
    Pairing { visitor: "V1", escort: "E2", line: 3 },
    Pairing { visitor: "V2", escort: none, line: 4 },
  ]
}

test "a pairing needs a visitor, who isn't the escort" {
  expect parse_pairings("visitor,escort\n,E1") fails BadRow {
    line: 2,
    problem: "the visitor is blank",
  }

  expect parse_pairings("visitor,escort\nV1, V1") fails BadRow {
    line: 2,
    problem: "a visitor can't be their own escort",
  }
}

test "a door has one position, or none" {
  positions = parse_positions("door,x,y\nLab,3,-4\nYard,,\nLab, 3, -4")
  expect positions == Map.of_pairs([("Lab", some(Point { x: 3, y: -4 })), ("Yard", none)])
  expect parse_positions("door,x,y\nLab,3,4\n" + each("Lab,3,5", "Lab,,")) fails BadRow {
    line: 3,
    problem: "an earlier row gives this door another position",
  }

  expect parse_positions("door,x,y\n" + each("Lab,3,", "Lab,,4", "Lab,3.5,4")) fails BadRow {
    line: 2,
    problem: "expected whole numbers of pixels for x and y",
  }
}

test "a blank row is skipped wherever it is, however many cells it has" {
  blank = each("", "  ", "\t", ",", ",,", " , ,,,")
  log = parse_log("{blank}\ntime,badge,door\n{blank}\n08:00:00,V1,Lab\n{blank}")
  expect log.map(entry => (entry.badge, entry.line)) == [("V1", 4)]
}

test "other columns may share a name" {
  log = parse_log("note,time,badge,{each("note", "Note")},door\na,08:00:00,V1,b,Lab\n")
  expect log.map(entry => (entry.badge, entry.door)) == [("V1", "Lab")]
}

test "a row with too few or too many cells is refused, since they may have slipped" {
  expect parse_log(
    "time,badge,door,note\n" + each("08:00:00,V1,Lab", "08:00:00,V1,Lab,east,x")
  ) fails BadRow { line: 2, problem: "a row has a different number of cells than the header" }
}

table Quotes | before: Str | after: Str {
  neither    | ""          | ""
  both       | "\""        | "\""
  opening    | "\""        | ""
  closing    | ""          | "\""
  ditto      | "\""        | ""  // The quote is all that's in the cell.
}

// A file of three rows, in which the cells of one column have these quotes around them.
fn quoted_file(header: Str, cells: [Str], column: Int, quotes: [Quotes]) -> Text {
  var file = "{header}\n"
  for row, around in quotes {
    var written: List<Text> = cells.map(cell => "{cell}{row}")
    if around == :ditto { written[column] = "" }
    written[column] = "{around.before}{written[column]}{around.after}"
    file.add("{written.join(",")}\n")
  }

  file
}

test "wherever the quotes are, every row is read or the file is refused" {
  quotes = [each(Quotes.all), each(Quotes.all), each(Quotes.all)]
  column = each(0..3)
  log = quoted_file("time,badge,door", ["08:00:0", "V", "D"], column, quotes)
  pairings = quoted_file("visitor,escort", ["V", "E"], column % 2, quotes)
  doors = quoted_file("door,x,y", ["D", "1", "2"], column, quotes)
  counts = [
    some(parse_log(log).size) catch _ { none },
    some(parse_pairings(pairings).size) catch _ { none },
    some(parse_positions(doors).size) catch _ { none },
  ]

  is_paired = quotes.all(around => around.before == around.after)
  expect counts.all(count => count == if is_paired { some(3) } else { none })
}

// A header and some rows, in which the cells at these positions, counted from the top, have quotes.
fn marked_file(header: [Str], rows: Int, marks: [(Int, Quotes)]) -> Text {
  var cells: List<Text> = header.map(title => "{title}")
  cells.append(List.filled(rows * header.size, "1"))
  for (at, around) in marks {
    cells[at] = if around == :ditto { "\"" } else { "{around.before}{cells[at]}{around.after}" }
  }

  cells.chunks(header.size).map(row => "{row.join(",")}\n").join("")
}

// All three files are read by rows.stet.
test "wherever two quotes stand, in any column or in the header, no row is swallowed" {
  header = each("a,b", "a,b,note", "note,a,b", "a,note,b", "note,a,b,memo").split(',').list()
  rows = each(1..=3)
  (opening, closing) = (each(Quotes.opening, :ditto), each(Quotes.opening, :closing, :ditto))
  for second in 0..(rows + 1) * header.size {
    for first in 0..=second {
      file = marked_file(header, rows, [(first, opening), (second, closing)])
      lines = lines_read(file, ["a", "b"]) catch _ { continue }
      expect (file, lines) == (file, List.filled_by(rows, row => row + 2))
    }
  }
}

test "however many ditto marks there are, and whatever ends a line, no row is swallowed" {
  header = each("a,b,c", "c,a,b", "c,a,d,b", "c,d,a,b,e")
  (first_end, second_end) = (each("\n", "\r\n", "\r"), each("\n", "\r\n", "\r"))
  width = header.split(',').count()
  for pattern in 0..1 << (2 * width) {
    rows = List
      .filled_by(2 * width, at => if (pattern >> at) & 1 == 1 { "\"" } else { "1" })
      .chunks(width)
      .map(row => row.join(","))
    file = "{header}{first_end}{rows[0]}{second_end}{rows[1]}\n"
    lines = lines_read(file, ["a", "b"]) catch _ { continue }
    expect (file, lines) == (file, [2, 3])
  }
}

test "any cell with a line break anywhere in it is refused, even in a header or a blank row" {
  var rows: List<List<Text>> = [["", "", ""], ["a", "note", "b"], ["1", "2", "3"], ["", "", ""]]
  (row, column) = (each(0..4), each(0..3))
  (cell, gap, line_end) = (copy rows[row][column], each("\n", "\r\n", "\r"), each("\n", "\r\n"))
  rows[row][column] =
    each("\"{gap}{cell}\"", "\"{cell}{gap}\"", "\" {cell}{gap} \"", "\"{cell}{gap}{cell}\"")
  file = rows.map(cells => cells.join(",") + line_end).join("")
  name = if row <= 1 { "cell {column + 1}" } else { ["the a", "cell 2", "the b"][column] }
  problem = "{name} has a line break in it, or a stray quote"
  expect lines_read(file, ["a", "b"]) fails BadRow { line: row + 1, problem }
}

test "a line break at the edge of a name, a note or a title is refused" {
  row = each("08:00:00,\"V1\n\",Lab,", "08:00:00,V1,Lab,\"\na b\"")
  expect parse_log("time,badge,door,note\n{row}\n08:00:01,V2,Lab,") fails BadRow { line: 2, .. }

  header = each(
    "\"visitor\n\",escort,firm",
    "visitor,\"escort\r\n\",firm",
    "visitor,escort,\"\nfirm\"",
    "visitor,escort,\"firm\n\"",
  )
  expect parse_pairings(header + each("", "\nV1,E1,Acme")) fails BadRow { line: 1, .. }
}

test "a header can't swallow a row by quotes around its line's end" {
  rest = each("", "V2,E2,\"\nV3\",E3,Acme\n")
  expect parse_pairings("visitor,escort,\"\nV1\",E1,Acme\n{rest}") fails BadRow {
    line: 1,
    problem: "cell 3 has a line break in it, or a stray quote",
  }
}

test "a line break inside an unused cell is refused, in each file" {
  note = each("\"a\nb\"", "\"a\r\nb\"", "\"a, b\n\"")
  expect parse_log("note,time,badge,door\n{note},08:00:00,V1,Lab") fails BadRow {
    line: 2,
    problem: "cell 1 has a line break in it, or a stray quote",
  }

  expect parse_pairings("note,visitor,escort\n{note},V1,E1") fails BadRow {
    line: 2,
    problem: "cell 1 has a line break in it, or a stray quote",
  }

  expect parse_positions("note,door,x,y\n{note},Lab,1,2") fails BadRow {
    line: 2,
    problem: "cell 1 has a line break in it, or a stray quote",
  }
}

test "stray quotes are named as such, even where they've spoiled the row or the header" {
  expect parse_pairings("visitor,escort,firm\nV1,\"\nV2,E2,\"\n") fails BadRow {
    line: 2,
    problem: "the escort has a line break in it, or a stray quote",
  }

  expect parse_pairings("\nvisitor,\"escort\nV1,\"\n") fails BadRow {
    line: 2,
    problem: "cell 2 has a line break in it, or a stray quote",
  }
}

test "the header of a second pairings file isn't taken for a visitor" {
  expect parse_pairings("visitor,escort\nV1,E1\nescort,visitor\nE2,V2\n") fails BadRow {
    line: 3,
    problem: "this row is a second header",
  }
}

// One cell that's named like a column doesn't make a header.
expect parse_pairings("visitor,escort\nVisitor,E1\nV2,Escort").size == 2

test "a door with two positions stops the run" with scenarios {
  (log, doors) = ("time,badge,door\n09:00:00,V-1,Lab\n", "{lab_and_store}Lab,1,0\n")
  with_sample(() => {
    expect run_day(log, one_visitor, doors: doors)
      == refusal(1, "doors: line 4: an earlier row gives this door another position")
  })
}

test "two logs that are joined with both of their headers stop the run" with scenarios {
  log = "time,badge,door\n09:00:00,V-1,Lab\n09:00:05,E-7,Lab\ntime,badge,door\n10:00:00,V-1,Store\n"
  expect_refusal(log, one_visitor, refusal(1, "log: line 4: this row is a second header"))
}
