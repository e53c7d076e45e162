// Tests that each of up to five walks is plain to follow.
import shading { vec2 }
import server/scenarios
import ./main { draw_day, with_sample }
import ./palette { Ink }
import ./plans { Gap, Place, Plan, TightPlan, Visit, crowd_at, point, samples_of }
import ./read_map { Corridor, green_ink, looks_red }

test "a walk beside a corridor isn't covered by four walks along it" with scenarios {
  with_sample(() => {
    map = draw_day(
      "West,100,300\nEast,900,300\nLab,300,311\nStore,700,311\n",
      "08:00:00,V-2,Lab\n08:01:00,V-2,Store\n09:00:00,V-1,West\n09:05:00,V-1,East\n"
        + "10:00:00,V-1,West\n11:00:00,V-1,East\n11:05:00,V-1,West\n",
    )
    green = read_map.find_ink(map, vec2(500, 311), 170, green_ink)
    expect Set.of(green.map(pixel => pixel.x.to_int())).size == 341

    // V-1's four lines are all there too.
    corridor = Corridor { from: vec2(100, 300), to: vec2(900, 300), half_width: 40 }
    expect corridor.stripes(map, 0.1).size == 4 and corridor.stripes(map, 0.33).size == 5
  })
}

// Each walk is by a visitor of its own.
fn walks_by_each(walks: [(Point, Point)], is_red: Bool) -> List<Visit> {
  var visits = List<Visit>()
  for at, (from, to) in walks {
    visits.append([from, to].flat_map(point => crowd_at(point, [Ink.all[at]], is_red)))
  }

  visits
}

// Every walk of 30 pixels or more has to be in its own color for this much of the way between its
// two circles. The `bystanders` only read a door.
fn Plan.expect_to_follow(
  self,
  walks: [(Point, Point)],
  share: F32,
  is_red: Bool,
  bystanders: [Point] = [],
) {
  visits = bystanders.map(point => Visit { visitor: "{point}", ink: :brown, point, is_red })
    + walks_by_each(walks, is_red)
  map = @draw(visits)
  for visit in visits { expect looks_red(map, visit.point.center()) == is_red }

  radii = circles.fit(visits.map(visit => visit.point), @radius())
  for at, (from, to) in walks {
    length = from.distance_to(to)
    if length < 30 { continue }
    corridor = Corridor {
      from: from.center(),
      to: to.center(),
      half_width: 5 * @whole_radius() / 2,
    }

    (first, last) = ((1.1 * radii[from] + 1) / length, 1 - (1.1 * radii[to] + 1) / length)
    places = List.filled_by(60, step => first + (last - first) * (F32(step) + 0.5) / 60)
    seen = places.count(along => corridor.has_ink(map, along, samples_of(Ink.all[at])))
    expect F32(seen) / 60 >= share
  }
}

test "a walk beside four others shows all the way, in whichever row it is and whoever came first" {
  (west, east, row) = (point(20, 200), point(380, 200), each(186..=214))
  beside = [(point(100, row), point(300, row))]
  along = [(west, east), (east, west), (west, east), (east, west)]
  Plan.square.expect_to_follow(each(beside[..] + along, along[..] + beside), 0.75, false)
}

test "five walks between two doors on the plan's edge each show, however short they are" {
  (from, to) = (point(5, 0), point(5 + each(30, 45, 90), each(0, 1, 4)))
  Plan.least.expect_to_follow(
    [(from, to), (to, from), (from, to), (to, from), (from, to)],
    0.6,
    true,
  )
}

test "at the plan's edge, a line that passes beside its circles is linked to both" {
  (from, to) = (point(5, 0), point(5 + each(30, 45, 90), each(0, 1, 4)))
  map = Plan.least.draw(
    walks_by_each([(from, to), (to, from), (from, to), (to, from), (from, to)], true)
  )

  // An outline's color ends before 9.5 pixels, and its white edge before 10.5.
  (past_outline, past_casing) = (F32(9.5), F32(10.5))
  for ink in Ink.all[..5] {
    for door in [from, to] {
      expect read_map.has_ink_around(map, door.center(), past_outline, past_casing, samples_of(ink))
    }
  }

  // One of the lines is too far out to reach that without a link.
  stripes = Corridor { from: from.center(), to: to.center(), half_width: 20 }.stripes(map, 0.2)
  expect stripes.any(stripe => stripe.right > past_casing + 1)
}

test "five short walks show at the plan's edge, with two more red doors between their ends" {
  (from, to) = (point(399, 200), point(399, 230))
  doors = [from, point(399, 208), point(399, 215), to]
  Plan.square.expect_to_follow(List.filled(5, (from, to)), 0.3, true, doors)
}

test "five walks that pass a red door at the plan's edge each show for about half of the way" {
  (from, to) = (point(272, 0), point(329, 6))
  Plan.narrow.expect_to_follow(List.filled(5, (from, to)), plain_share, true, [
    from,
    to,
    point(300, 6),
  ])
}

test "a walk that moves aside from the middles of red doors doesn't just graze them" {
  doors = [point(0, 265), point(12, 266), point(18, 268)]
  Plan.narrow.expect_to_follow([(point(0, 268), point(30, 268))], plain_share, true, doors)
}

test "a walk shows along a row of red doors that would cover most of it" {
  doors = [0, 20, 48, 68, 88].map(x => point(5 + x, 50))
  Plan.least.expect_to_follow([(doors[0], doors[4])], 0.5, true, doors)
}

type DoorNumber = Int where 0 <= it <= 7
type Percent = Int where 0 <= it <= 100
type Slope = Int where 0 <= it <= 3

// In eighths of a radius.
type Aside = Int where -14 <= it <= 14

// Five walks among eight doors.
data Moves { ends: [(DoorNumber, DoorNumber); 5], is_red: Bool, has_bystanders: Bool }

// How much of its way a walk has to show for, to be plain to follow. A line goes under the circles
// of the doors that it passes, and in a crowd those overlap and leave it no way around.
const plain_share: F32 = 0.45
const crowded_share: F32 = 0.2

fn Moves.expect_to_show(self, plan: Plan, places: [Point], is_crowded: Bool) {
  var doors = List<Point>()
  for place in places {
    door = point(place.x.clamp(0, plan.width - 1), place.y.clamp(0, plan.height - 1))
    near = doors.first_where(other => not is_crowded and other.distance_to(door) < 30)
    doors.push(near else door)
  }

  walks = @ends.map(((from, to)) => (doors[from], doors[to]))
  bystanders: List<Point> = if @has_bystanders { doors } else { [] }
  plan.expect_to_follow(
    walks,
    if is_crowded { crowded_share } else { plain_share },
    @is_red,
    bystanders,
  )
}

test "five walks along a corridor can each be followed, wherever its doors stand" (
  plan: TightPlan,
  start: Place,
  slope: Slope,
  spots: [(Percent, Aside); 8],
  moves: Moves,
  is_crowded: Bool,
) {
  doors = spots.map(((along, aside)) => {
    x = plan.width * along / 100
    point(x, plan.point_at(:middle, start).y + x * slope / 10 + aside * plan.whole_radius() / 8)
  })

  moves.expect_to_show(plan, doors, is_crowded)
}

test "five short walks can each be followed, even at an edge or in a corner" (
  plan: TightPlan,
  place: (Place, Place),
  spots: [(Gap, Gap); 8],
  moves: Moves,
  is_crowded: Bool,
) {
  middle = plan.point_at(place.0, place.1)
  doors = spots.map(((right, down)) => point(middle.x + right, middle.y + down))
  moves.expect_to_show(plan, doors, is_crowded)
}
