fn place_on_4_by_3(position: Point?) -> Point? {
  Doors { positions: Map.of_pairs([("lab", position)]), plan_width: 4, plan_height: 3 }.place("lab")
}

test "a door is placed up to the plan's last pixel, and no further" {
  inside = Point { x: each(0, 3), y: each(0, 2) }
  expect place_on_4_by_3(inside) == inside
  expect place_on_4_by_3(Point { ..inside, x: each(-1, 4) }) is none
  expect place_on_4_by_3(Point { ..inside, y: each(-1, 3) }) is none
}

expect place_on_4_by_3(none) is none
