import shading { abs }
import ./doors { Point }
import ./stops { Stop }

fn walk(from_x: Int, to_x: Int) -> Leg {
  start = Stop { visitor: "vic", time: 0, point: Point { x: from_x, y: 50 }, is_escorted: true }
  Leg { start, end: Stop { ..start, point: Point { x: to_x, y: 50 } } }
}

test "a lone leg runs straight from circle to circle" {
  expect lay_out([walk(100, 0)], 10, 2).map(lane => (lane.start, lane.end))
    == [(vec2(90, 50), vec2(10, 50))]
}

test "legs in one corridor get a lane each, and all of them meet the circles" {
  legs = List.filled_by(each(2, 3, 40), i => if i % 2 == 0 { walk(0, 100) } else { walk(100, 0) })
  lanes = lay_out(legs, 10, 2)
  expect lanes.map(lane => lane.leg) == legs
  for i, lane in lanes {
    if i > 0 { expect lane.start.y > lanes[i - 1].start.y }
    expect abs((lane.start - lane.leg.start.point.center()).length() - 10) < 0.001
    expect abs((lane.end - lane.leg.end.point.center()).length() - 10) < 0.001
  }
}

expect lay_out([walk(0, 15)], 10, 2).is_empty()

test "no line is drawn between overlapping circles, however many walk there" {
  count = each(1, 2, 5, 40)
  expect lay_out(List.filled(count, walk(0, each(12, 19, 20))), 10, 2).is_empty()
  expect lay_out(List.filled(count, walk(0, 21)), 10, 2).size == count
}

test "neighbors' arrowheads keep apart, whichever way they were walked" {
  lanes = lay_out(List.filled_by(4, _ => each(walk(0, 100), walk(100, 0))), 10, 2)
  arrows = lanes.map(lane => lane.start.mix(lane.end, lane.arrow_at).x)
  expect arrows[0] > 20 and arrows[3] < 80
  for i in 1..4 { expect arrows[i] - arrows[i - 1] > 10 }
}
