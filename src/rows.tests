// The line of each row that's read from a file with these columns.
pub fn lines_read<n>(text: Str, columns: [Str; n]) -> List<Int> {
  var file = open(text, columns), lines = List<Int>()
  while file.read_next() { lines.push(file.line()) }
  lines
}

fn expect_only_a_header<n>(header: Str, columns: [Str; n]) {
  expect lines_read(header, columns).is_empty()
  expect lines_read("a,b,c\n1,2,3\n{header}4,5,6\n", columns) fails BadRow {
    line: 3,
    problem: "this row is a second header",
  }
}

test "whatever is accepted as a header is never read as a row" {
  (first, second, third) = each(("a", "b", "c"), ("c", "b", "a"), (" B", "A ", "C"))
  header = "{each("", "\u{feff}")}{first},{second},{third}{each("\n", "\r\n")}"
  expect_only_a_header(header, each(["a", "b"], ["b", "c"]))
  expect_only_a_header(header, ["c", "a", "b"])
}
