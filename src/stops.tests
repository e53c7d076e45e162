import ./escort { BadgeRead }

const west = Point { x: 1, y: 1 }
const east = Point { x: 8, y: 1 }

const site = Doors {
  positions: Map.of_pairs([("in", some(west)), ("out", some(west)), ("lab", some(east))]),
  plan_width: 10,
  plan_height: 10,
}

fn crossing(time: Time, badge: Str, door: Str, is_escorted: Bool = true) -> Crossing {
  Crossing { entry: BadgeRead { time, badge, door }, is_escorted }
}

test "a door has one circle, which any unescorted crossing makes red" {
  crossings = [
    crossing(1, "vic", "in"),
    crossing(2, "val", "in", false),
    crossing(3, "vic", "lab"),
    crossing(4, "vic", "roof", false),
    crossing(5, "vic", "out"),
  ]

  expect marks(crossings, site) == [
    Mark { point: west, visitors: ["vic", "val"], is_red: true },
    Mark { point: east, visitors: ["vic"], is_red: false },
  ]
}

test "a trail joins one visitor's placed reads, in order" {
  crossings = [
    crossing(1, "vic", "in"),
    crossing(2, "val", "lab"),
    crossing(3, "vic", "out"),
    crossing(4, "vic", "roof"),
    crossing(5, "vic", "lab"),
    crossing(5, "vic", "in"),
    crossing(6, "val", "in"),
  ]

  expect legs(on_plan(crossings, site)).map(leg => (leg.start.time, leg.end.time, leg.end.point))
    == [(3, 5, east), (5, 5, west), (2, 6, west)]
}
