// Tests that a circle shows the color of each visitor who crossed its door.
import server/scenarios
import ./main { draw_day, with_sample }
import ./palette { Ink }
import ./plans { Gap, Place, Plan, TightPlan, Visit, crowd_at, samples_of }
import ./read_map { blue_ink, green_ink, is_red, looks_red, paper }

test "of two readers a pixel apart, the red one has its own visitor's color around it"
    with scenarios {
  with_sample(() => {
    map = draw_day(
      "Lab in,500,300\nLab out,501,300\n",
      "09:00:00,V-1,Lab in\n09:10:00,V-2,Lab out\n09:10:01,E-7,Lab out\n",
    )
    blue = read_map.find_ink(map, vec2(500, 300), 30, blue_ink)
    green = read_map.find_ink(map, vec2(500, 300), 30, green_ink)
    expect blue.size > 200 and blue.all(pixel => pixel.x <= 500)
    expect green.size > 200 and green.all(pixel => pixel.x >= 501)
    for step in 0..=16 {
      expect is_red(map.pixel(500 - step, 300)) and map.pixel(501 + step, 300) == paper
    }
  })
}

test "a circle that the plan's edge cuts in half shows both of its visitors" with scenarios {
  with_sample(() => {
    map = draw_day("Lab,0,300\n", "09:00:00,V-1,Lab\n09:10:00,V-2,Lab\n09:10:01,E-7,Lab\n")
    for ink in [blue_ink, green_ink] {
      expect read_map.find_ink(map, vec2(0, 300), 30, ink).size > 100
    }

    expect is_red(map.pixel(0, 300)) and is_red(map.pixel(16, 300))
  })
}

type Crowd = Int where 1 <= it <= 4

// How many pixels make a color plain. That's more in a larger circle, and two doors' circles shrink
// once there's a `gap` of 15 pixels between them.
fn Plan.patch(self, gap: F32 = 0) -> Int {
  radius = if gap >= 15 { 8 } else { @whole_radius() }
  max(radius * radius / 20, 8)
}

fn Plan.find_ink(self, map: Picture, door: Point, ink: Ink) -> List<Vec2> {
  read_map.find_ink(map, door.center(), @whole_radius() * 5 / 4 + 1, samples_of(ink))
}

test "a lone door shows the color of each of four visitors, even at an edge or a corner" {
  (plan, visitors) = (each(Plan.least, :square, :medium), each(1..=4))
  for across in [Place.middle, :from_start(0), :from_start(3), :from_end(0), :from_end(2)] {
    for down in [Place.from_start(0), :from_start(3), :from_end(0)] {
      (door, is_red) = (plan.point_at(across, down), visitors % 2 == 0)
      map = plan.draw(crowd_at(door, Ink.all[..visitors], is_red))
      expect Ink.all[..visitors].all(ink => plan.find_ink(map, door, ink).size >= plan.patch())
      expect looks_red(map, door.center()) == is_red
    }
  }
}

data Neighbors { right: Gap, down: Gap, crowds: [Crowd; 2], are_red: [Bool; 2] }

fn Neighbors.inks(self, door: Int) -> List<Ink> { copy Ink.all[4 * door..][..@crowds[door]] }

// Draws the two doors' reads, and then the `others`.
fn Neighbors.draw(self, plan: Plan, doors: [Point; 2], others: [Visit] = []) -> Picture {
  reads = [0, 1].flat_map(at => crowd_at(doors[at], @inks(at), @are_red[at]))
  map = plan.draw(reads + others)
  for at, door in doors { expect looks_red(map, door.center()) == @are_red[at] }
  map
}

// The first door's last `walkers` visitors go on to the second, while that has room for them.
fn expect_own_sides(plan: Plan, pair: Neighbors, walkers: Int) {
  first = plan.point_at(:middle, :middle)
  doors = [first, Point { x: first.x + pair.right, y: first.y + pair.down }]
  if doors[0] == doors[1] { return }

  walking = copy pair.inks(0).last_items(min(walkers, 4 - pair.crowds[1]))
  map = pair.draw(plan, doors, crowd_at(doors[1], walking, false))
  for at, door in doors {
    (here, there) = (door.center(), doors[1 - at].center())
    for ink in pair.inks(at) + if at == 1 { walking } else { [] } {
      found = plan.find_ink(map, door, ink)
      own = found.filter(pixel => (pixel - here).length() < (pixel - there).length())
      expect own.size >= plan.patch((there - here).length())

      // Where walks overlap, two colors can blend into a third.
      if walking.is_empty() { expect own == found }
    }
  }
}

test "two doors each show their visitors' colors on their own side, however close they are" (
  plan: TightPlan,
  pair: Neighbors,
  walkers: Crowd?,
) {
  expect_own_sides(plan, pair, walkers else 0)
}

test "two readers side by side show four visitors each" {
  (right, down) = each((1, 0), (0, -1), (-1, 1), (2, 1), (-5, 3), (14, 0))
  pair = Neighbors { right, down, crowds: [4, 4], are_red: [true, each(false, true)] }
  expect_own_sides(each(Plan.least, :medium), pair, 0)
}

test "walks that are drawn over two close circles don't hide anyone's color" {
  (right, down) = each((17, 0), (12, 12), (-14, 16), (0, 25))
  pair = Neighbors { right, down, crowds: [4, 1], are_red: [true, false] }
  expect_own_sides(each(Plan.least, :medium), pair, 3)
}

test "a color that's cut by both a neighbor and a walk is still plain" {
  pair = Neighbors { right: 0, down: -17, crowds: [1, 2], are_red: [false, false] }
  expect_own_sides(:narrow, pair, 1)
}

test "walks that are drawn over a circle in the corner don't hide a visitor who stayed there" {
  (corner, (x, y)) = (Point { x: 0, y: 0 }, each((20, 0), (15, 15), (4, 22)))
  stayer = Ink.all[each(0..4)]
  walks = crowd_at(Point { x, y }, Ink.all[..4].filter(ink => ink != stayer), false)
  map = Plan.least.draw(crowd_at(corner, Ink.all[..4], true) + walks)
  expect Plan.least.find_ink(map, corner, stayer).size >= Plan.least.patch()
}

// The two have only half a circle between them, and the outer one may have no side of its own.
test "two doors at the plan's edge both show their visitors' colors" (
  plan: TightPlan,
  place: Place,
  is_upright: Bool,
  pair: Neighbors,
) {
  first = if is_upright { plan.point_at(place, :middle) } else { plan.point_at(:middle, place) }
  x = (first.x + pair.right).clamp(0, plan.width - 1)
  doors = [first, Point { x, y: (first.y + pair.down).clamp(0, plan.height - 1) }]
  if doors[0] == doors[1] { return }

  (map, gap) = (pair.draw(plan, doors), doors[0].distance_to(doors[1]))
  for at, door in doors {
    for ink in pair.inks(at) {
      expect 3 * plan.find_ink(map, door, ink).size >= plan.patch(gap)
    }
  }
}

test "at the plan's edge, the outer door's colors keep out from under the inner door's red" {
  pair = Neighbors { right: 9, down: 1, crowds: [1, 4], are_red: [true, false] }
  doors = [Point { x: 989, y: 350 }, Point { x: 998, y: 351 }]
  map = pair.draw(:medium, doors)
  for ink in pair.inks(1) { expect Plan.medium.find_ink(map, doors[1], ink).size >= 12 }
}
