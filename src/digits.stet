// The shapes of numbers, in square cells. Two digits fit inside the smallest circle.

pub const height = 7

// A digit is four cells wide, and an empty column parts it from the next.
const pitch = 5

const rows: [Str; 7] = [
  ".##. ..#. .##. ###. #..# #### .##. #### .##. .##. ",
  "#..# .##. #..# ...# #..# #... #... ...# #..# #..# ",
  "#..# ..#. ...# ...# #..# ###. #... ...# #..# #..# ",
  "#..# ..#. ..#. .##. #### ...# ###. ..#. .##. .### ",
  "#..# ..#. .#.. ...# ...# ...# #..# .#.. #..# ...# ",
  "#..# ..#. #... ...# ...# #..# #..# .#.. #..# ...# ",
  ".##. .### #### ###. ...# .##. .##. .#.. .##. .##. ",
]

pub fn width(digits: Str) -> Int { pitch * digits.size - 1 }

// Cells are counted from 0 at the top left. Those around the digits are blank.
pub fn is_inked(digits: Str, column: Int, row: Int) -> Bool {
  if not (0 <= column < width(digits) and 0 <= row < height) { return false }
  digit = Int(digits[column / pitch] - '0')
  rows[row][digit * pitch + column % pitch] == '#'
}
