import shading { abs, vec2 }
import ./stops { Stop }

const plan_size = vec2(400, 100)

fn walk(from_x: Int, to_x: Int) -> Leg {
  start = Stop { visitor: "vic", time: 0, point: Point { x: from_x, y: 50 }, is_escorted: true }
  Leg { start, end: Stop { ..start, point: Point { x: to_x, y: 50 } } }
}

// Every circle has a radius of 10.
fn lay_out_evenly(legs: [Leg], line_width: F32) -> List<Lane> {
  points = legs.map(leg => leg.start.point) + legs.map(leg => leg.end.point)
  lay_out(legs, Map.of(points, point => (point, F32(10))), line_width, plan_size)
}

test "a lone leg runs straight from circle to circle" {
  expect lay_out_evenly([walk(100, 0)], 2).map(lane => (lane.line.start, lane.line.end))
    == [(vec2(90, 50), vec2(10, 50))]
}

test "legs in one corridor get a lane each, and all of them meet the circles" {
  legs = List.filled_by(each(2, 3, 40), i => if i % 2 == 0 { walk(0, 100) } else { walk(100, 0) })
  lanes = lay_out_evenly(legs, 2)
  expect lanes.map(lane => lane.leg) == legs
  for i, lane in lanes {
    if i > 0 { expect lane.line.start.y > lanes[i - 1].line.start.y }
    expect abs((lane.line.start - lane.leg.start.point.center()).length() - 10) < 0.001
    expect abs((lane.line.end - lane.leg.end.point.center()).length() - 10) < 0.001
  }
}

expect lay_out_evenly([walk(0, 15)], 2).is_empty()

test "no line is drawn between overlapping circles, however many walk there" {
  count = each(1, 2, 5, 40)
  expect lay_out_evenly(List.filled(count, walk(0, each(12, 19, 20))), 2).is_empty()
  expect lay_out_evenly(List.filled(count, walk(0, 21)), 2).size == count
}

test "neighbors' arrowheads keep apart, whichever way they were walked" {
  lanes = lay_out_evenly(List.filled_by(4, _ => each(walk(0, 100), walk(100, 0))), 2)
  arrows = lanes.map(lane => lane.line.point_at(lane.arrow_at).x)
  expect arrows[0] > 20 and arrows[3] < 80
  for i in 1..4 { expect arrows[i] - arrows[i - 1] > 10 }
}

test "legs in a row keep to the middle, unless a longer one runs beside them" {
  expect lay_out_evenly([walk(0, 100), walk(100, 200), walk(300, 200)], 2.4)
      .map(lane => lane.line.start.y)
    == [50, 50, 50]

  // The short legs share a track, and the one that's farther on isn't moved.
  lanes = lay_out_evenly([walk(0, 200), walk(0, 100), walk(200, 100), walk(200, 300)], 2.4)
  expect lanes.map(lane => lane.line.start.y) == [48, 52, 52, 50]
}

// A small plan, on which legs often run along one another, or nearly do.
type Column = Int where 0 <= it <= 99
type Row = Int where 0 <= it <= 29
type Radius = Int where 8 <= it <= 30

test "wherever the doors are, each line runs from its first circle to its second" (
  moves: List<[(Column, Row); 2]>,
  sizes: [Radius; 3],
) {
  legs = moves.map(ends => {
    [start, end] = ends.map(((x, y)) => Stop { ..walk(0, 0).start, point: Point { x, y } })
      else panic("a move has two ends")
    Leg { start, end }
  })

  points = legs.map(leg => leg.start.point) + legs.map(leg => leg.end.point)
  radii = Map.of(points, point => (point, F32(sizes[(point.x + point.y) % 3])))
  for lane in lay_out(legs, radii, 2, vec2(100, 30)) {
    (from, to) = (lane.leg.start.point.center(), lane.leg.end.point.center())
    expect abs((lane.line.start - from).length() - radii[lane.leg.start.point]) < 0.001
    expect abs((lane.line.end - to).length() - radii[lane.leg.end.point]) < 0.001
    expect (lane.line.end - lane.line.start).dot(to - from) > 0
  }
}
