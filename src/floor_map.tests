import shading { black, gray }
import ./doors { Point }
import ./stops { Leg, Stop }

test "a trail fades from the log's earliest read to its latest, and never vanishes" {
  day = Day.of([30, 50, 10].map(time => BadgeRead {
    time: Time.of(time) else panic("it's small"),
    badge: "vic",
    door: "lab",
  }))

  expect day.faded(black, 10) == black
  expect day.faded(black, 30) == gray(0.31)
  expect day.faded(black, 50) == gray(0.62)
}

expect Day { start: 5, end: 5 }.faded(black, 5) == black

test "an arrowhead has the shade of the line at its place" {
  var image = Picture(60, 40, List.filled(60 * 40 * 3, u8(255)))
  start = Stop { visitor: "vic", time: 0, point: Point { x: 0, y: 20 }, is_escorted: true }
  leg = Leg { start, end: Stop { ..start, time: 10, point: Point { x: 59, y: 20 } } }
  lane = Lane { leg, start: vec2(0, 20), end: vec2(59, 20), width: 5, arrow_at: 44.0 / 59.0 }
  draw_trails(edit image, [lane], Map.of_pairs([("vic", Ink.blue)]), Day { start: 0, end: 10 })
  expect image.pixel(40, each(14, 26)) == image.pixel(44, 20)
}
