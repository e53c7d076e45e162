import shading { black, gray }

test "a trail fades from the log's earliest read to its latest, and never vanishes" {
  day = Day.of([30, 50, 10].map(time => BadgeRead {
    time: Time.of(time) else panic("it's small"),
    badge: "vic",
    door: "lab",
  }))

  expect day.faded(black, 10) == black
  expect day.faded(black, 30) == gray(0.31)
  expect day.faded(black, 50) == gray(0.62)
}

expect Day { start: 5, end: 5 }.faded(black, 5) == black
