import shading { black, white }

fn blank(width: u8, height: u8) -> Picture {
  Picture(Int(width), Int(height), List.filled(Int(width) * Int(height) * 3, u8(255)))
}

// Shows dark pixels as #, partly covered ones as +, and untouched ones as dots.
fn sketch(image: Picture) -> Text {
  cells = image.samples.chunks(3)
    .map(pixel => if pixel[0] < 64 { "#" } else if pixel[0] < 255 { "+" } else { "." })
  cells.chunks(image.width).map(row => row.join("")).join(" ")
}

test "a disc is cut off at the picture's edge" {
  var image = blank(4, 4)
  disc(edit image, vec2(0, 0), 2, black.opaque())
  expect sketch(image) == "##+. ##+. ++.. ...."
}

test "a ring is hollow, and shared among its colors" {
  var image = blank(7, 7)
  ring(edit image, vec2(3, 3), 3, 1, [picture.color(0x0000ff), picture.color(0x00ff00)])
  expect image.pixel(6, 3) == [0, 0, 255] and image.pixel(0, 3) == [0, 255, 0]
  expect image.pixel(3, 3) == [255, 255, 255]
}

test "a line fades from its first color to its last" {
  var image = blank(6, 3)
  line(edit image, vec2(0, 1), vec2(5, 1), 1, black, white)
  expect List.filled_by(6, x => image.pixel(x, 1)[0]) == [0, 51, 102, 153, 204, 255]
  expect sketch(image) == "...... ##+++. ......"
}

type Coordinate = Int where -4 <= it <= 19
type Width = Int where 1 <= it <= 5

test "a line covers the pixels that are near it, and no others" (
  ends: [Coordinate; 4],
  width: Width,
) {
  start = vec2(F32(ends[0]), F32(ends[1]))
  end = vec2(F32(ends[2]), F32(ends[3]))
  var image = blank(16, 16)
  line(edit image, start, end, F32(width), black, black)
  dots = List.filled_by(201, i => start.mix(end, F32(i) / 200))
  for y in 0..16 {
    for x in 0..16 {
      distance =
        dots.map(dot => (dot - vec2(F32(x), F32(y))).length()).min() else panic("there are dots")
      covered = 1 - F32(image.pixel(x, y)[0]) / 255
      expect abs(covered - saturate(F32(width) / 2 + 0.5 - distance)) < 0.1
    }
  }
}
