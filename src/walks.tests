// Tests that a walk of 30 pixels or more has its line and its arrowhead, whatever is around it.
import shading { Vec2, vec2 }
import server/scenarios { run_command, write_file }
import ./doors { Point }
import ./main { command, saved_map, white_plan, with_sample }
import ./palette { Ink }
import ./picture { Picture }
import ./plans { Nearby, Offset, Plan, RoomyPlan, Spot, Visit, roomy_plans, samples_of }
import ./read_map { Corridor, Speck, blue_ink, is_red, paper, red_ink }

test "a walk across a corridor has a line, and an arrowhead that shows its way" with scenarios {
  (first, second) = each(("Lab", "Store"), ("Store", "Lab"))
  with_sample(() => {
    write_file("plan", white_plan(1600, 1000))
    write_file("doors", "door,x,y\nLab,400,470\nStore,400,520\n")
    write_file("log", "time,badge,door\n09:00:00,V1,{first}\n09:00:00,V1,{second}\n")
    expect run_command(command).exit_code == 0
    map = saved_map()
    expect is_red(map.pixel(400, 470)) and is_red(map.pixel(400, 520))
    for y in 486..=504 { expect map.pixel(400, y) == blue_ink }

    // The barbs trail behind the middle of the walk.
    (behind, ahead) = if first == "Lab" { (492, 498) } else { (498, 492) }
    for x in [396, 404] {
      expect map.pixel(x, behind) == blue_ink and map.pixel(x, ahead) == paper
    }
  })
}

// This is 1 for the blue ink, and 0 for white, red and gold.
fn blueness(map: Picture, x: Int, y: Int) -> F32 {
  [red, _, blue] = map.pixel(x, y)
  F32(max(Int(blue) - red, 0)) / (0xc9 - 0x12)
}

// The blue ink that a walk adds to the picture, as each pixel and its amount.
type Gains = List<(Vec2, F32)>

fn gains_in(map: Picture, without: Picture, corridor: Corridor) -> Gains {
  reach = 100  // This takes in any Spot, and an arrowhead beside it.
  read_map.scan(map, corridor.from.mix(corridor.to, 0.5), reach, (x, y) => {
    gain = blueness(map, x, y) - blueness(without, x, y)
    if gain > 0 { some((vec2(F32(x), F32(y)), gain)) } else { none }
  })
}

// That ink, measured from a line that's this many pixels to the right of the corridor's middle.
fn specks_from(right: F32, gains: Gains, corridor: Corridor) -> List<Speck> {
  ahead = (corridor.to - corridor.from).normalize_or_zero()
  gains.map(((pixel, gain)) => corridor.speck(pixel - vec2(-ahead.y, ahead.x) * right, gain))
}

// How many pixels of strong ink are down the middle.
fn count_line(specks: [Speck]) -> Int {
  specks.count(speck => speck.aside <= 0.5 and speck.amount > 0.75)
}

// A walk passes a door that's nearer to it than this.
const passing_distance: F32 = 15

// The circle of a door that's passed may cover all of a line but the pixels at its arrowhead.
const pixels_at_arrowhead = 4

// How many pixels a line may move aside, to get out from under red doors.
const max_detour = 18

// Looks for a line with an arrowhead, outward from the corridor's middle by half a pixel at a time.
fn find_detour(gains: Gains, corridor: Corridor) -> List<Speck>? {
  for halves in 0..=2 * max_detour {
    for side in [F32(-1), 1] {
      specks = specks_from(side * F32(halves) / 2, gains, corridor)
      if read_map.has_arrowhead(specks) and count_line(specks) >= pixels_at_arrowhead {
        return specks
      }
    }
  }

  none
}

// Walks of six radii or more are drawn in time order, so a later one may cover an arrowhead.
fn may_lose_arrowhead(plan: Plan, length: F32, others: [Visit]) -> Bool {
  length >= 6 * plan.radius()
    and others
      .group_by(visit => visit.visitor)
      .any((_, own) => own.any(visit => visit.point != own[0].point))
}

fn expect_red_only_at_incidents(map: Picture, visits: [Visit]) {
  for visit in visits {
    expect is_red(map.pixel(visit.point.x, visit.point.y))
      == visits.any(other => other.point == visit.point and other.is_red)
  }
}

// A blue visitor walks from one spot to the other, and then come the `others`. The walk is what the
// picture gains over one in which two blue visitors read a door each.
fn expect_walk_to_show(plan: Plan, from: Spot, to: Spot, others: [Visit]) {
  start = Visit { visitor: "vic", ink: :blue, point: plan.point_of(from), is_red: from.is_red }
  end = Visit { ..start, point: plan.point_of(to), is_red: to.is_red }
  corridor = Corridor { from: start.point.center(), to: end.point.center(), half_width: 0 }
  length = (corridor.to - corridor.from).length()
  if length < 30 { return }

  visits = [start, end] + others
  map = plan.draw(visits)
  expect_red_only_at_incidents(map, visits)

  gains = gains_in(map, plan.draw([start, Visit { ..end, visitor: "val" }] + others), corridor)
  passed = others.filter(visit => {
    read_map.distance_to_walk(visit.point.center(), corridor.from, corridor.to) < passing_distance
  })

  // The line is down the middle, unless a red door is in its way.
  detour = if passed.any(visit => visit.is_red) { find_detour(gains, corridor) } else { none }
  walk = detour else specks_from(0, gains, corridor)
  least = if passed.is_empty() { length / 6 } else { F32(pixels_at_arrowhead) }
  expect F32(count_line(walk)) >= least
  expect read_map.has_arrowhead(walk) or may_lose_arrowhead(plan, length, others)
}

test "a walk of 30 pixels or more has its line and arrowhead, on any plan" (
  plan: RoomyPlan,
  from: Spot,
  to: Spot,
) {
  expect_walk_to_show(plan, from, to, [])
}

test "a walk of just 30 pixels, or a little more, has its line and arrowhead" {
  (right, down) = each((30, 0), (0, -30), (18, 24), (-12, 28), (-61, 0), (3, 70))
  to = Spot { right, down, is_red: true }
  expect_walk_to_show(each(roomy_plans), Spot { ..to, right: 0, down: 0 }, to, [])
}

type Passers = Int where 1 <= it <= 8

fn expect_walk_across_corridor(plan: Plan, half_width: Offset, passers: Passers) {
  others = List.filled_by(2 * passers, at => {
    x = if at % 2 == 0 { 10 } else { plan.width - 10 }
    Visit { visitor: "V{at / 2}", ink: :gold, point: Point { x, y: plan.height / 2 } }
  })

  from = Spot { right: 0, down: half_width, is_red: false }
  expect_walk_to_show(plan, from, Spot { ..from, down: -half_width }, others)
}

test "walks along a corridor don't hide a short walk across it" (
  plan: RoomyPlan,
  half_width: Offset,
  passers: Passers,
) {
  expect_walk_across_corridor(plan, half_width, passers)
}

test "a band of walks doesn't hide a short walk whose line is just as wide" {
  expect_walk_across_corridor(:upright, -25, 3)
  expect_walk_across_corridor(:small_square, 17, 8)
  expect_walk_across_corridor(:small_square, -24, 3)
}

test "a wide line doesn't hide a narrow one that runs almost along it" {
  visits = [
    Visit { visitor: "vic", ink: :blue, point: Point { x: 600, y: 1005 } },
    Visit { visitor: "vic", ink: :blue, point: Point { x: 1900, y: 1000 } },
    Visit { visitor: "val", ink: :gold, point: Point { x: 100, y: 1000 } },
    Visit { visitor: "val", ink: :gold, point: Point { x: 1900, y: 1000 } },
    Visit { visitor: "viv", ink: :gold, point: Point { x: 600, y: 1035 } },
  ]

  corridor = Corridor { from: vec2(600, 1005), to: vec2(1900, 1000), half_width: 2 }
  expect corridor.share_of(Plan.huge.draw(visits), samples_of(:blue)) == 1
}

test "a short walk stands out from a wide line of its own color" {
  map = Plan.huge.draw(
    [(1000, 985), (1000, 1015), (100, 1000), (1900, 1000)].map(((x, y)) => Visit {
      visitor: "vic",
      ink: :blue,
      point: Point { x, y },
    })
  )
  expect map.pixel(1000, 996) == samples_of(:blue) and blueness(map, 1002, 996) < 0.6
  expect map.pixel(1020, 1000) == samples_of(:blue)
}

fn bystander(plan: Plan, spot: Spot) -> Visit {
  point = plan.point_of(spot)
  Visit { visitor: "{point}", ink: :gold, point, is_red: spot.is_red }
}

test "the circle of a door that a walk passes doesn't hide its arrowhead" {
  (plan, spacing) = (each(roomy_plans), each(30, 70))
  middle = Spot { right: 0, down: each(0, 6), is_red: each(true, false) }
  from = Spot { right: -spacing, down: 0, is_red: false }
  expect_walk_to_show(plan, from, Spot { ..from, right: spacing }, [bystander(plan, middle)])
}

test "a walk shows even where circles cover the whole of it, and their red shows too" {
  (plan, spacing) = (each(roomy_plans), each(15, 20))
  middle = Spot { right: 0, down: each(0, 4), is_red: each(true, false) }
  from = Spot { right: -spacing, down: 0, is_red: each(true, false) }
  expect_walk_to_show(plan, from, Spot { ..from, right: spacing }, [bystander(plan, middle)])
}

// The walk is from the first door to the second.
fn expect_walk_among(plan: Plan, doors: [(Nearby, Nearby, Bool); 4]) {
  spots = doors.map(((right, down, is_red)) => Spot { right, down, is_red })
  expect_walk_to_show(plan, spots[0], spots[1], spots[2..].map(spot => bystander(plan, spot)))
}

test "a walk shows where it grazes two circles, or its arrowhead is beside one" {
  expect_walk_among(:small_square, [(10, 21, false), (0, -24, false), (0, 5, false), (0, 2, false)])
  expect_walk_among(:small_square, [(1, -17, false), (6, 13, false), (0, 1, false), (0, 1, false)])
  expect_walk_among(:small_square, [
    (-14, 20, true),
    (15, 10, true),
    (3, 11, false),
    (-10, 4, true),
  ])
  expect_walk_among(:small_square, [
    (20, -5, false),
    (-23, 3, false),
    (6, -5, false),
    (2, 10, false),
  ])
  expect_walk_among(:small_square, [(12, 4, false), (-23, 5, false), (5, 0, false), (5, 3, false)])
}

test "a walk shows beside two red doors that stand in its way" {
  expect_walk_among(:huge, [(0, -8, false), (0, 22, false), (0, 5, true), (0, 0, true)])
}

test "a walk of 30 pixels or more shows, wherever the doors around it are" (
  plan: RoomyPlan,
  doors: [(Nearby, Nearby, Bool); 4],
) {
  expect_walk_among(plan, doors)
}

// Each walker goes between two doors 30 pixels apart, in the middle of the plan, and every other
// one goes the opposite way.
fn short_walks(plan: Plan, walkers: Int) -> List<Visit> {
  List.filled_by(2 * walkers, at => {
    down = if at % 4 is 0 | 3 { -15 } else { 15 }
    point = Point { x: plan.width / 2, y: plan.height / 2 + down }
    Visit { visitor: "V{at / 2}", ink: Ink.all[at / 2 % 8], point }
  })
}

test "each of several walks across one corridor shows in its own color" {
  (plan, walkers) = (each(roomy_plans), each(2..=4))
  map = plan.draw(short_walks(plan, walkers))
  middle = plan.point_of(Spot { right: 0, down: 0, is_red: false })
  between = read_map.scan(map, middle.center(), 7, (x, y) => {
    if (y - middle.y).abs() <= 4 { some(map.pixel(x, y)) } else { none }
  })

  for ink in Ink.all[..walkers] { expect between.has(samples_of(ink)) }
}

test "no number of walks over a door hides its red" {
  spot = Spot { right: 0, down: 0, is_red: true }
  map = Plan.wide.draw(short_walks(:wide, 40) + [bystander(:wide, spot)])
  for offset in -2..=2 {
    expect map.pixel(800 + offset, 500) == red_ink and map.pixel(800, 500 + offset) == red_ink
  }
}
