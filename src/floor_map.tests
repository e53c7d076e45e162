import shading { gray }
import server/scenarios { CommandResult, run_command, write_file }
import ./arrowheads { Arrowhead }
import ./doors { Point }
import ./main {
  command, draw_day, inputs_named, listed_reads, sample_log, saved_map, white_plan, with_sample,
}
import ./plans {
  Gap, Nearby, Offset, Place, Plan, RoomyPlan, Spot, TightPlan, Visit, crowd_at, point, roomy_plans,
  samples_of,
}
import ./ppm
import ./read_map { Corridor, Speck, blue_ink, green_ink, is_red, looks_red, paper, red_ink }
import ./stops { Leg, Stop }

test "a trail fades from the log's earliest read to its latest, and never vanishes" {
  day = Day.of(
    [30, 50, 10].map(time => BadgeRead {
      time: Time.of(time) else panic("it's small"),
      badge: "vic",
      door: "lab",
    }),
    Period {},
  )

  expect day.faded(black, 10) == black
  expect day.faded(black, 30) == gray(0.31)
  expect day.faded(black, 50) == gray(0.62)
}

expect Day { start: 5, end: 5 }.faded(black, 5) == black

// A blue line across a plan of 60 by 40, which takes the whole day.
fn level_lane() -> Lane {
  start = Stop { visitor: "vic", time: 0, point: Point { x: 0, y: 20 }, is_escorted: true }
  leg = Leg { start, end: Stop { ..start, time: 10, point: Point { x: 59, y: 20 } } }
  Lane {
    leg,
    start: vec2(0, 20),
    end: vec2(59, 20),
    width: 5,
    layer: (0, 0),
    arrow: Arrowhead { at: 44.0 / 59.0 },
  }
}

fn draw_lane(lane: Lane, shade: u8) -> Picture {
  var image = Picture(60, 40, List.filled(60 * 40 * 3, shade))
  draw_trails(edit image, [lane], Map.of_pairs([("vic", Ink.blue)]), Day { start: 0, end: 10 })
  image
}

test "an arrowhead has the shade of the line at its place" {
  image = draw_lane(level_lane(), 255)
  expect image.pixel(40, each(14, 26)) == image.pixel(44, 20)
}

test "a link has the shade of its own end of the line, and a white edge" {
  links = [F32(0), 59].map(x => lanes.Stroke { start: vec2(x, 2), end: vec2(x, 20), width: 5 })
  image = draw_lane(Lane { ..level_lane(), links }, 0)
  expect image.pixel(0, 8) == read_map.blue_ink and image.pixel(59, 8) == image.pixel(59, 20)
  expect image.pixel(59, 8) != read_map.blue_ink
  expect image.pixel(each(3, 56), 8) == read_map.paper
}

// This is 1 for the blue ink, and 0 for white, red and gold.
fn blueness(map: Picture, x: Int, y: Int) -> F32 {
  [red, _, blue] = map.pixel(x, y)
  F32(max(Int(blue) - red, 0)) / (0xc9 - 0x12)
}

// The blue ink that a walk adds to the picture, as each pixel and its amount.
type Gains = List<(Vec2, F32)>

fn gains_in(map: Picture, without: Picture, corridor: Corridor) -> Gains {
  reach = 100  // This takes in any Spot, and an arrowhead beside it.
  read_map.scan(map, corridor.from.mix(corridor.to, 0.5), reach, (x, y) => {
    gain = blueness(map, x, y) - blueness(without, x, y)
    if gain > 0 { some((vec2(F32(x), F32(y)), gain)) } else { none }
  })
}

// That ink, measured from a line that's this many pixels to the right of the corridor's middle.
fn specks_from(right: F32, gains: Gains, corridor: Corridor) -> List<Speck> {
  ahead = (corridor.to - corridor.from).normalize_or_zero()
  gains.map(((pixel, gain)) => corridor.speck(pixel - vec2(-ahead.y, ahead.x) * right, gain))
}

// How many pixels of strong ink are down the middle.
fn count_line(specks: [Speck]) -> Int {
  specks.count(speck => speck.aside <= 0.5 and speck.amount > 0.75)
}

// A walk passes a door that's nearer to it than this.
const passing_distance: F32 = 15

// The circle of a door that's passed may cover all of a line but the pixels at its arrowhead.
const pixels_at_arrowhead = 4

// How many pixels a line may move aside, to get out from under red doors.
const max_detour = 18

// Looks for a line with an arrowhead, outward from the corridor's middle by half a pixel at a time.
fn find_detour(gains: Gains, corridor: Corridor) -> List<Speck>? {
  for halves in 0..=2 * max_detour {
    for side in [F32(-1), 1] {
      specks = specks_from(side * F32(halves) / 2, gains, corridor)
      if read_map.has_arrowhead(specks) and count_line(specks) >= pixels_at_arrowhead {
        return specks
      }
    }
  }

  none
}

// Walks of six radii or more are drawn in time order, so a later one may cover an arrowhead.
fn may_lose_arrowhead(plan: Plan, length: F32, others: [Visit]) -> Bool {
  length >= 6 * plan.radius()
    and others
      .group_by(visit => visit.visitor)
      .any((_, own) => own.any(visit => visit.point != own[0].point))
}

fn expect_red_only_at_incidents(map: Picture, visits: [Visit]) {
  for visit in visits {
    expect is_red(map.pixel(visit.point.x, visit.point.y))
      == visits.any(other => other.point == visit.point and other.is_red)
  }
}

// A blue visitor walks from one spot to the other, and then come the `others`. The walk is what the
// picture gains over one in which two blue visitors read a door each.
fn expect_walk_to_show(plan: Plan, from: Spot, to: Spot, others: [Visit]) {
  start = Visit { visitor: "vic", ink: :blue, point: plan.point_of(from), is_red: from.is_red }
  end = Visit { ..start, point: plan.point_of(to), is_red: to.is_red }
  corridor = Corridor { from: start.point.center(), to: end.point.center(), half_width: 0 }
  length = (corridor.to - corridor.from).length()
  if length < 30 { return }

  visits = [start, end] + others
  map = plan.draw(visits)
  expect_red_only_at_incidents(map, visits)

  gains = gains_in(map, plan.draw([start, Visit { ..end, visitor: "val" }] + others), corridor)
  passed = others.filter(visit => {
    read_map.distance_to_walk(visit.point.center(), corridor.from, corridor.to) < passing_distance
  })

  // The line is down the middle, unless a red door is in its way.
  detour = if passed.any(visit => visit.is_red) { find_detour(gains, corridor) } else { none }
  walk = detour else specks_from(0, gains, corridor)
  least = if passed.is_empty() { length / 6 } else { F32(pixels_at_arrowhead) }
  expect F32(count_line(walk)) >= least
  expect read_map.has_arrowhead(walk) or may_lose_arrowhead(plan, length, others)
}

test "a walk of 30 pixels or more has its line and arrowhead, on any plan" (
  plan: RoomyPlan,
  from: Spot,
  to: Spot,
) {
  expect_walk_to_show(plan, from, to, [])
}

test "a walk of just 30 pixels, or a little more, has its line and arrowhead" {
  (right, down) = each((30, 0), (0, -30), (18, 24), (-12, 28), (-61, 0), (3, 70))
  to = Spot { right, down, is_red: true }
  expect_walk_to_show(each(roomy_plans), Spot { ..to, right: 0, down: 0 }, to, [])
}

type Passers = Int where 1 <= it <= 8

fn expect_walk_across_corridor(plan: Plan, half_width: Offset, passers: Passers) {
  others = List.filled_by(2 * passers, at => {
    x = if at % 2 == 0 { 10 } else { plan.width - 10 }
    Visit { visitor: "V{at / 2}", ink: :gold, point: Point { x, y: plan.height / 2 } }
  })

  from = Spot { right: 0, down: half_width, is_red: false }
  expect_walk_to_show(plan, from, Spot { ..from, down: -half_width }, others)
}

test "walks along a corridor don't hide a short walk across it" (
  plan: RoomyPlan,
  half_width: Offset,
  passers: Passers,
) {
  expect_walk_across_corridor(plan, half_width, passers)
}

test "a band of walks doesn't hide a short walk whose line is just as wide" {
  expect_walk_across_corridor(:upright, -25, 3)
  expect_walk_across_corridor(:small_square, 17, 8)
  expect_walk_across_corridor(:small_square, -24, 3)
}

test "a wide line doesn't hide a narrow one that runs almost along it" {
  visits = [
    Visit { visitor: "vic", ink: :blue, point: Point { x: 600, y: 1005 } },
    Visit { visitor: "vic", ink: :blue, point: Point { x: 1900, y: 1000 } },
    Visit { visitor: "val", ink: :gold, point: Point { x: 100, y: 1000 } },
    Visit { visitor: "val", ink: :gold, point: Point { x: 1900, y: 1000 } },
    Visit { visitor: "viv", ink: :gold, point: Point { x: 600, y: 1035 } },
  ]

  corridor = Corridor { from: vec2(600, 1005), to: vec2(1900, 1000), half_width: 2 }
  expect corridor.share_of(Plan.huge.draw(visits), samples_of(:blue)) == 1
}

test "a short walk stands out from a wide line of its own color" {
  map = Plan.huge.draw(
    [(1000, 985), (1000, 1015), (100, 1000), (1900, 1000)].map(((x, y)) => Visit {
      visitor: "vic",
      ink: :blue,
      point: Point { x, y },
    })
  )
  expect map.pixel(1000, 996) == samples_of(:blue) and blueness(map, 1002, 996) < 0.6
  expect map.pixel(1020, 1000) == samples_of(:blue)
}

fn bystander(plan: Plan, spot: Spot) -> Visit {
  point = plan.point_of(spot)
  Visit { visitor: "{point}", ink: :gold, point, is_red: spot.is_red }
}

test "the circle of a door that a walk passes doesn't hide its arrowhead" {
  (plan, spacing) = (each(roomy_plans), each(30, 70))
  middle = Spot { right: 0, down: each(0, 6), is_red: each(true, false) }
  from = Spot { right: -spacing, down: 0, is_red: false }
  expect_walk_to_show(plan, from, Spot { ..from, right: spacing }, [bystander(plan, middle)])
}

test "a walk shows even where circles cover the whole of it, and their red shows too" {
  (plan, spacing) = (each(roomy_plans), each(15, 20))
  middle = Spot { right: 0, down: each(0, 4), is_red: each(true, false) }
  from = Spot { right: -spacing, down: 0, is_red: each(true, false) }
  expect_walk_to_show(plan, from, Spot { ..from, right: spacing }, [bystander(plan, middle)])
}

// The walk is from the first door to the second.
fn expect_walk_among(plan: Plan, doors: [(Nearby, Nearby, Bool); 4]) {
  spots = doors.map(((right, down, is_red)) => Spot { right, down, is_red })
  expect_walk_to_show(plan, spots[0], spots[1], spots[2..].map(spot => bystander(plan, spot)))
}

test "a walk shows where it grazes two circles, or its arrowhead is beside one" {
  expect_walk_among(:small_square, [(10, 21, false), (0, -24, false), (0, 5, false), (0, 2, false)])
  expect_walk_among(:small_square, [(1, -17, false), (6, 13, false), (0, 1, false), (0, 1, false)])
  expect_walk_among(:small_square, [
    (-14, 20, true),
    (15, 10, true),
    (3, 11, false),
    (-10, 4, true),
  ])
  expect_walk_among(:small_square, [
    (20, -5, false),
    (-23, 3, false),
    (6, -5, false),
    (2, 10, false),
  ])
  expect_walk_among(:small_square, [(12, 4, false), (-23, 5, false), (5, 0, false), (5, 3, false)])
}

test "a walk shows beside two red doors that stand in its way" {
  expect_walk_among(:huge, [(0, -8, false), (0, 22, false), (0, 5, true), (0, 0, true)])
}

test "a walk of 30 pixels or more shows, wherever the doors around it are" (
  plan: RoomyPlan,
  doors: [(Nearby, Nearby, Bool); 4],
) {
  expect_walk_among(plan, doors)
}

// Each walker goes between two doors 30 pixels apart, in the middle of the plan, and every other
// one goes the opposite way.
fn short_walks(plan: Plan, walkers: Int) -> List<Visit> {
  List.filled_by(2 * walkers, at => {
    down = if at % 4 is 0 | 3 { -15 } else { 15 }
    point = Point { x: plan.width / 2, y: plan.height / 2 + down }
    Visit { visitor: "V{at / 2}", ink: Ink.all[at / 2 % 8], point }
  })
}

test "each of several walks across one corridor shows in its own color" {
  (plan, walkers) = (each(roomy_plans), each(2..=4))
  map = plan.draw(short_walks(plan, walkers))
  middle = plan.point_of(Spot { right: 0, down: 0, is_red: false })
  between = read_map.scan(map, middle.center(), 7, (x, y) => {
    if (y - middle.y).abs() <= 4 { some(map.pixel(x, y)) } else { none }
  })

  for ink in Ink.all[..walkers] { expect between.has(samples_of(ink)) }
}

test "no number of walks over a door hides its red" {
  spot = Spot { right: 0, down: 0, is_red: true }
  map = Plan.wide.draw(short_walks(:wide, 40) + [bystander(:wide, spot)])
  for offset in -2..=2 {
    expect map.pixel(800 + offset, 500) == red_ink and map.pixel(800, 500 + offset) == red_ink
  }
}

// Each walk is by a visitor of its own.
fn walks_by_each(walks: [(Point, Point)], is_red: Bool) -> List<Visit> {
  var visits = List<Visit>()
  for at, (from, to) in walks {
    visits.append([from, to].flat_map(point => crowd_at(point, [Ink.all[at]], is_red)))
  }

  visits
}

// Every walk of 30 pixels or more has to be in its own color for this much of the way between its
// two circles. The `bystanders` only read a door.
fn Plan.expect_to_follow(
  self,
  walks: [(Point, Point)],
  share: F32,
  is_red: Bool,
  bystanders: [Point] = [],
) {
  visits = bystanders.map(point => Visit { visitor: "{point}", ink: :brown, point, is_red })
    + walks_by_each(walks, is_red)
  map = @draw(visits)
  for visit in visits { expect looks_red(map, visit.point.center()) == is_red }

  radii = circles.fit(visits.map(visit => visit.point), @radius())
  for at, (from, to) in walks {
    length = from.distance_to(to)
    if length < 30 { continue }
    corridor = Corridor {
      from: from.center(),
      to: to.center(),
      half_width: 5 * @whole_radius() / 2,
    }

    (first, last) = ((1.1 * radii[from] + 1) / length, 1 - (1.1 * radii[to] + 1) / length)
    places = List.filled_by(60, step => first + (last - first) * (F32(step) + 0.5) / 60)
    seen = places.count(along => corridor.has_ink(map, along, samples_of(Ink.all[at])))
    expect F32(seen) / 60 >= share
  }
}

test "a walk beside four others shows all the way, in whichever row it is and whoever came first" {
  (west, east, row) = (point(20, 200), point(380, 200), each(186..=214))
  beside = [(point(100, row), point(300, row))]
  along = [(west, east), (east, west), (west, east), (east, west)]
  Plan.square.expect_to_follow(each(beside[..] + along, along[..] + beside), 0.75, false)
}

test "five walks between two doors on the plan's edge each show, however short they are" {
  (from, to) = (point(5, 0), point(5 + each(30, 45, 90), each(0, 1, 4)))
  Plan.least.expect_to_follow(
    [(from, to), (to, from), (from, to), (to, from), (from, to)],
    0.6,
    true,
  )
}

test "at the plan's edge, a line that passes beside its circles is linked to both" {
  (from, to) = (point(5, 0), point(5 + each(30, 45, 90), each(0, 1, 4)))
  map = Plan.least.draw(
    walks_by_each([(from, to), (to, from), (from, to), (to, from), (from, to)], true)
  )

  // An outline's color ends before 9.5 pixels, and its white edge before 10.5.
  (past_outline, past_casing) = (F32(9.5), F32(10.5))
  for ink in Ink.all[..5] {
    for door in [from, to] {
      expect read_map.has_ink_around(map, door.center(), past_outline, past_casing, samples_of(ink))
    }
  }

  // One of the lines is too far out to reach that without a link.
  stripes = Corridor { from: from.center(), to: to.center(), half_width: 20 }.stripes(map, 0.2)
  expect stripes.any(stripe => stripe.right > past_casing + 1)
}

test "five short walks show at the plan's edge, with two more red doors between their ends" {
  (from, to) = (point(399, 200), point(399, 230))
  doors = [from, point(399, 208), point(399, 215), to]
  Plan.square.expect_to_follow(List.filled(5, (from, to)), 0.3, true, doors)
}

test "five walks that pass a red door at the plan's edge each show for about half of the way" {
  (from, to) = (point(272, 0), point(329, 6))
  Plan.narrow.expect_to_follow(List.filled(5, (from, to)), plain_share, true, [
    from,
    to,
    point(300, 6),
  ])
}

test "a walk that moves aside from the middles of red doors doesn't just graze them" {
  doors = [point(0, 265), point(12, 266), point(18, 268)]
  Plan.narrow.expect_to_follow([(point(0, 268), point(30, 268))], plain_share, true, doors)
}

test "a walk shows along a row of red doors that would cover most of it" {
  doors = [0, 20, 48, 68, 88].map(x => point(5 + x, 50))
  Plan.least.expect_to_follow([(doors[0], doors[4])], 0.5, true, doors)
}

type DoorNumber = Int where 0 <= it <= 7
type Percent = Int where 0 <= it <= 100
type Slope = Int where 0 <= it <= 3

// In eighths of a radius.
type Aside = Int where -14 <= it <= 14

// Five walks among eight doors.
data Moves { ends: [(DoorNumber, DoorNumber); 5], is_red: Bool, has_bystanders: Bool }

// How much of its way a walk has to show for, to be plain to follow. A line goes under the circles
// of the doors that it passes, and in a crowd those overlap and leave it no way around.
const plain_share: F32 = 0.45
const crowded_share: F32 = 0.2

fn Moves.expect_to_show(self, plan: Plan, places: [Point], is_crowded: Bool) {
  var doors = List<Point>()
  for place in places {
    door = point(place.x.clamp(0, plan.width - 1), place.y.clamp(0, plan.height - 1))
    near = doors.first_where(other => not is_crowded and other.distance_to(door) < 30)
    doors.push(near else door)
  }

  walks = @ends.map(((from, to)) => (doors[from], doors[to]))
  bystanders: List<Point> = if @has_bystanders { doors } else { [] }
  plan.expect_to_follow(
    walks,
    if is_crowded { crowded_share } else { plain_share },
    @is_red,
    bystanders,
  )
}

test "five walks along a corridor can each be followed, wherever its doors stand" (
  plan: TightPlan,
  start: Place,
  slope: Slope,
  spots: [(Percent, Aside); 8],
  moves: Moves,
  is_crowded: Bool,
) {
  doors = spots.map(((along, aside)) => {
    x = plan.width * along / 100
    point(x, plan.point_at(:middle, start).y + x * slope / 10 + aside * plan.whole_radius() / 8)
  })

  moves.expect_to_show(plan, doors, is_crowded)
}

test "five short walks can each be followed, even at an edge or in a corner" (
  plan: TightPlan,
  place: (Place, Place),
  spots: [(Gap, Gap); 8],
  moves: Moves,
  is_crowded: Bool,
) {
  middle = plan.point_at(place.0, place.1)
  doors = spots.map(((right, down)) => point(middle.x + right, middle.y + down))
  moves.expect_to_show(plan, doors, is_crowded)
}

test "the picture for a sample day" with scenarios {
  with_sample(() => {
    expect run_command(command).exit_code == 0
    map = saved_map()
    expect map.width == 120 and map.height == 80

    // The lobby is circled in V1's blue, and so is the lab, which is red too.
    expect map.pixel(20, 12) == blue_ink and map.pixel(20, 20) == paper
    expect map.pixel(100, 12) == blue_ink and map.pixel(100, 20) == red_ink

    // The trail between them starts in full blue at 08:00, and has paled by 09:30.
    reds = List.filled_by(8, i => map.pixel(32 + 8 * i, 20)[0])
    expect reds.is_sorted() and reds[0] < 30 and 60 < reds[7] < 80

    // The roof is a pixel outside the plan, and no part of its circle shows.
    expect map.pixel(each(110..120), 5) == paper
  })
}

test "a read at an unplaced door leaves the picture as it was" with scenarios {
  with_sample(() => {
    expect run_command(command).exit_code == 0
    before = saved_map()
    write_file("log", "{sample_log}\n09:00:00,V1,{each("Roof", "Yard")}")
    expect run_command(command).stdout.contains("Unplaced reads: 3")
    expect saved_map() == before
  })
}

test "of two doors whose circles overlap, only the unescorted one is red" with scenarios {
  with_sample(() => {
    lobby_x = each(93, 99, 101, 104)
    write_file("doors", "door,x,y\nLobby,{lobby_x},20\nLab,100,20\n")
    expect run_command(command).exit_code == 0
    map = saved_map()
    expect is_red(map.pixel(100, 20)) and not is_red(map.pixel(lobby_x, 20))
  })
}

// A small plan, on which doors overlap, touch the edges and fall just outside.
type Column = Int where -1 <= it <= 56
type PlanRow = Int where -1 <= it <= 40

// It's dark, with no red and no white, and no pixel is like its neighbors.
fn dark_plan() -> Picture {
  Picture(56, 40, List.filled_by(56 * 40 * 3, at => u8(at * 7 % 101)))
}

// Runs the command on the dark plan. V1 reads one door a second, and E1 reads it too if it's true.
fn run_on_dark_plan(spots: [(Column, PlanRow)], visits: [(Int, Bool)]) -> CommandResult {
  var doors = "door,x,y\n", log = "time,badge,door\n"
  for at, (x, y) in spots { doors.add("Door {at},{x},{y}\n") }
  for second, (door, is_escorted) in visits {
    log.add("08:00:{second.zero_pad(2)},V1,Door {door}\n")
    if is_escorted { log.add("08:00:{second.zero_pad(2)},E1,Door {door}\n") }
  }

  write_file("plan", ppm.encode(dark_plan()))
  write_file("doors", doors)
  write_file("log", log)
  run_command("{inputs_named} --seconds 0")
}

type SpotNumber = Int where 0 <= it <= 3
type Visits = List<(SpotNumber, Bool)> where it.size <= 12

test "wherever the doors are, only incidents are red and the rest of the plan is kept" (
  spots: [(Column, PlanRow); 4],
  visits: Visits,
) with scenarios {
  var path = List<Vec2>(), incidents = List<Vec2>()
  for (door, is_escorted) in visits {
    (x, y) = spots[door]
    if x is -1 | 56 or y is -1 | 40 { continue }
    path.push(vec2(F32(x), F32(y)))
    if not is_escorted { incidents.push(vec2(F32(x), F32(y))) }
  }

  // Up to five lines may move aside, by 18 pixels and an arrowhead, to show a walk of 30 or more.
  lengths = List.filled_by(path.size, at => (path[at] - path[max(at - 1, 0)]).length())
  may_move = lengths.count(length => length > 16) <= 5 and lengths.any(length => length >= 30)

  with_sample(() => {
    result = run_on_dark_plan(spots, visits.map(visit => (Int(visit.0), visit.1)))
    expect listed_reads(result.stdout, "Unplaced").size == visits.size - path.size
    expect listed_reads(result.stdout, "Unescorted").size == visits.count(visit => not visit.1)

    (map, plan) = (saved_map(), dark_plan())
    expect map.width == 56 and map.height == 40
    for y in 0..40 {
      for x in 0..56 {
        point = vec2(F32(x), F32(y))
        pixel = map.pixel(x, y)
        if path.has(point) { expect is_red(pixel) == incidents.has(point) }
        if is_red(pixel) { expect incidents.any(door => (door - point).length() < 7) }

        // A circle has a radius of 8, and its white edge ends before 11.
        if path.any(door => ((door - point).length() - 8).abs() <= 1) {
          expect pixel != plan.pixel(x, y)
        }

        var is_near = false
        for at, door in path {
          reach: F32 = if may_move and lengths[at] > 16 { 23 } else { 11 }
          if read_map.distance_to_walk(point, path[max(at - 1, 0)], door) < reach { is_near = true }
        }

        if not is_near { expect pixel == plan.pixel(x, y) }
      }
    }
  })
}

test "on a dark plan, red fills its circle and white sets off each shape" with scenarios {
  with_sample(() => {
    expect run_on_dark_plan([(10, 20), (45, 20)], [(0, false), (1, true)]).exit_code == 0
    map = saved_map()
    expect is_red(map.pixel(10, each(15..=25))) and is_red(map.pixel(each(5..=15), 20))
    expect map.pixel(45, 20) == dark_plan().pixel(45, 20)

    // These are beside the escorted door's circle, and beside the trail.
    (x, y) = each((45, 11), (45, 29), (21, 19), (21, 21))
    expect map.pixel(x, y).all(channel => channel > 170)
  })
}

test "a walk across a corridor has a line, and an arrowhead that shows its way" with scenarios {
  (first, second) = each(("Lab", "Store"), ("Store", "Lab"))
  with_sample(() => {
    write_file("plan", white_plan(1600, 1000))
    write_file("doors", "door,x,y\nLab,400,470\nStore,400,520\n")
    write_file("log", "time,badge,door\n09:00:00,V1,{first}\n09:00:00,V1,{second}\n")
    expect run_command(command).exit_code == 0
    map = saved_map()
    expect is_red(map.pixel(400, 470)) and is_red(map.pixel(400, 520))
    for y in 486..=504 { expect map.pixel(400, y) == blue_ink }

    // The barbs trail behind the middle of the walk.
    (behind, ahead) = if first == "Lab" { (492, 498) } else { (498, 492) }
    for x in [396, 404] {
      expect map.pixel(x, behind) == blue_ink and map.pixel(x, ahead) == paper
    }
  })
}

test "a walk beside a corridor isn't covered by four walks along it" with scenarios {
  with_sample(() => {
    map = draw_day(
      "West,100,300\nEast,900,300\nLab,300,311\nStore,700,311\n",
      "08:00:00,V-2,Lab\n08:01:00,V-2,Store\n09:00:00,V-1,West\n09:05:00,V-1,East\n"
        + "10:00:00,V-1,West\n11:00:00,V-1,East\n11:05:00,V-1,West\n",
    )
    green = read_map.find_ink(map, vec2(500, 311), 170, green_ink)
    expect Set.of(green.map(pixel => pixel.x.to_int())).size == 341

    // V-1's four lines are all there too.
    corridor = Corridor { from: vec2(100, 300), to: vec2(900, 300), half_width: 40 }
    expect corridor.stripes(map, 0.1).size == 4 and corridor.stripes(map, 0.33).size == 5
  })
}
