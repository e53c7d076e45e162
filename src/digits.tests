test "digits are set side by side, with blank cells all around" {
  expected = """
    ................
    ..##....#..####.
    .#..#..##.....#.
    .#..#...#.....#.
    ..###...#....#..
    ....#...#...#...
    ....#...#...#...
    ..##...###..#...
    ................
    """
  expect List
      .filled_by(height + 2, row => {
        List
          .filled_by(width("917") + 2, column => if is_inked("917", column - 1, row - 1) {
            "#"
          } else {
            "."
          })
          .join("")
      })
      .join("\n")
    == expected
}
