// These tests read the numbers back from a whole sheet's picture.
import ./plans { Nearby, Plan, Visit }
import ./read_map { Corridor, Reading, blue_ink }

// Between them, these have digits of three sizes.
const sheet_plans: List<Plan> = [:least, :small, :upright, :large]
type SheetPlan = Plan where sheet_plans.has(it)

// A read by the sheet's visitor, who's blue.
fn door(x: Int, y: Int, is_red: Bool = false) -> Visit {
  Visit { visitor: "vic", ink: :blue, point: Point { x, y }, is_red }
}

fn Plan.draw_sheet(self, route: [Visit], shade: u8 = 255) -> Picture {
  @draw(route, shade, is_numbered: true)
}

fn count_red(map: Picture, point: Point, reach: Int) -> Int {
  read_map.scan(map, point.center(), reach, (x, y) => {
    if read_map.is_red(map.pixel(x, y)) { some(x) } else { none }
  }).size
}

// Each number is whole, in its circle and apart from the others. A red door keeps most of its red,
// and no other door has any.
fn expect_numbers(plan: Plan, route: [Visit], shade: u8) {
  (map, bare) = (plan.draw_sheet(route, shade), plan.draw(route, shade))
  var readings = List<Reading>()
  for at, door in route {
    found = read_map.find_number(
      map,
      door.point.center(),
      plan.whole_radius() * 3 / 4,
      at + 1,
      door.is_red,
    )
    expect found is some(reading) and not readings.any(other => other.touches(reading))
    readings.push(found else panic("it was found"))

    red = count_red(map, door.point, 8)
    expect if door.is_red {
      red >= 30 and 10 * red >= 6 * count_red(bare, door.point, 7)
    } else {
      red == 0
    }
  }
}

// About half of the doors that are generated end up on an edge of the plan.
type Percent = Int where -20 <= it <= 120

fn Plan.door_at(self, across: Percent, down: Percent, is_red: Bool) -> Visit {
  door((@width - 1) * across.clamp(0, 100) / 100, (@height - 1) * down.clamp(0, 100) / 100, is_red)
}

test "numbers are whole and apart, wherever doors 30 pixels apart are and on any shade" (
  plan: SheetPlan,
  spots: [(Percent, Percent, Bool); 20],
  shade: u8,
) {
  var route = List<Visit>()
  for (across, down, is_red) in spots {
    next = plan.door_at(across, down, is_red)
    if route.all(other => other.point.distance_to(next.point) >= 30) { route.push(next) }
  }

  expect_numbers(plan, route, shade)
}

test "99 circles 30 pixels apart each show their number, out to the plan's edges" {
  (plan, shade, red_every) = (each(Plan.small, :large), each(u8(0), 255), each(1, 2, 100))
  is_mirrored = each(false, true)
  route = List.filled_by(99, at => {
    (row, column) = ((98 - at) / 11, (98 - at) % 11)
    (x, y) = (30 * column + 15 * (row % 2), 26 * row)
    is_red = (at + 1) % red_every == 0
    if is_mirrored {
      door(plan.width - 1 - x, plan.height - 1 - y, is_red)
    } else {
      door(x, y, is_red)
    }
  })

  expect_numbers(plan, route, shade)
}

test "digits are 7 pixels tall in the smallest circles, and taller in larger ones" {
  heights = sheet_plans.map(plan => {
    only = door(50, 50)
    read_map.find_number(plan.draw_sheet([only]), only.point.center(), 1, 1, false)?.digit_height
  })

  expect heights == [some(7), some(7), some(14), some(21)]
}

test "numbers change nothing outside their circles, away from the plan's edge" {
  (plan, is_red) = (each(Plan.small, :upright, :large), each(false, true))
  route = List.filled_by(12, at => door(40 + 80 * (at % 4), 40 + 80 * (at / 4), is_red))
  (map, bare) = (plan.draw_sheet(route, 90), plan.draw(route, 90))
  changed = read_map.scan(map, vec2(160, 120), 200, (x, y) => {
    if map.pixel(x, y) != bare.pixel(x, y) { some(Point { x, y }) } else { none }
  })

  radius = F32(min(plan.whole_radius(), 20))
  expect changed.all(pixel => route.any(door => door.point.distance_to(pixel) < radius))
}

// How much of the blue ink that's between two doors the numbers leave in view, from 0 to 1.
fn share_of_walk(plan: Plan, route: [Visit], from: Visit, to: Visit) -> F32 {
  (map, bare) = (plan.draw_sheet(route), plan.draw(route))
  (start, end) = (from.point.center(), to.point.center())
  kept = read_map.scan(map, start.mix(end, 0.5), 40, (x, y) => {
    pixel = vec2(F32(x), F32(y))
    [red, _, blue] = bare.pixel(x, y)
    is_walk = Int(blue) - red > 90
      and read_map.distance_to_walk(pixel, start, end) < 5
      and route.all(door => (door.point.center() - pixel).length() > 10)
    if is_walk { some(map.pixel(x, y) == bare.pixel(x, y)) } else { none }
  })

  F32(kept.count(is_kept => is_kept)) / F32(kept.size)
}

test "two digits in the plan's corner leave most of a 30-pixel walk in view" {
  (x, y) = each((30, 0), (29, 8), (26, 15), (24, 18), (22, 21), (15, 26), (0, 30))
  (corner, near) = (door(0, 0, true), door(x, y))
  earlier = List.filled_by(9, at => door(60 + 30 * at, 200))
  route = earlier + each([near, corner], [near, corner, near])
  expect share_of_walk(:small, route, near, corner) > 0.5
}

fn Plan.near_middle(self, right: Nearby, down: Nearby, is_red: Bool) -> Visit {
  door(@width / 2 + right, @height / 2 + down, is_red)
}

fn expect_both_numbers(plan: Plan, route: [Visit; 2]) {
  map = plan.draw_sheet(route, 60)
  for at, door in route {
    (here, other) = (door.point.center(), route[1 - at].point.center())
    found = read_map.find_number(map, here, 2 * plan.whole_radius() + 4, at + 1, door.is_red)
    expect found is some(reading) and reading.distance_to(here) < reading.distance_to(other)
    if door.is_red { expect count_red(map, door.point, 6) >= 20 }
  }
}

test "the two readers of one door each show their number, on their own side" (
  plan: SheetPlan,
  right: Nearby,
  down: Nearby,
  are_red: (Bool, Bool),
) {
  route = [plan.near_middle(0, 0, are_red.0), plan.near_middle(right, down, are_red.1)]
  if route[0].point != route[1].point { expect_both_numbers(plan, route) }
}

test "a number beside its circle is nearer to it than to the next one" {
  expect_both_numbers(:small, [door(100, 100), door(87, 111)])
}

test "a number doesn't hide a walk that has to be drawn over its circle" {
  (spacing, down, is_red) = (each(15, 20), each(0, 4), each(false, true))
  (from, to) = (door(100 - spacing, 100), door(100 + spacing, 100))
  route = [from, to, door(100, 100 + down, is_red)]
  (map, bare) = (Plan.small.draw_sheet(route), Plan.small.draw(route))
  for x in 100 - spacing + 8..=100 + spacing - 8 {
    if bare.pixel(x, 100) == blue_ink { expect map.pixel(x, 100) == bare.pixel(x, 100) }
  }
}

test "in any crowd, a door's middle has red exactly if it had an incident" (
  spots: [(Nearby, Nearby, Bool); 24],
  is_in_corner: Bool,
) {
  var route = List<Visit>()
  for (right, down, is_red) in spots {
    next = if is_in_corner {
      door(right.abs() / 2, down.abs() / 2, is_red)
    } else {
      Plan.least.near_middle(right, down, is_red)
    }

    if route.all(other => other.point.distance_to(next.point) >= 3) { route.push(next) }
  }

  map = Plan.least.draw_sheet(route)
  for door in route { expect (count_red(map, door.point, 1) > 0) == door.is_red }
}
