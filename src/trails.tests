// Reads the trails back from the picture that the command saves, and compares them with the log.
import shading { Vec2, vec2 }
import server/scenarios { run_command, write_file }
import ./main { command, inputs_named, saved_map, table_rows, white_plan, with_sample }
import ./palette { Ink }
import ./picture { Picture }
import ./plans { samples_of }
import ./read_map { Corridor, paper }
import ./small_world { Person, Second, Shift, shift_between }

// A plan that's large enough to tell each line from the next. Its doors stand in a triangle, so no
// two corridors cross.
const hall_side = 960
const hall_radius = 30
const corners: List<(Int, Int)> = [(60, 860), (480, 80), (900, 860)]

table HallDoor | corner: Int? {
  west_in      | 0
  west_out     | 0
  north        | 1
  east         | 2
  roof         | none
}

// di isn't a visitor, and only ann has an escort.
const hall_pairings = "visitor,escort\ncy,\nann,di\nbo,\n"

data Swipe { second: Second, person: Person, door: HallDoor }

// More than eight lines in one corridor would be too thin to read back.
type Swipes = List<Swipe> where it.size <= 9

data Walk { start: Swipe, end: Swipe }

fn corner_at(index: Int) -> Vec2 { vec2(F32(corners[index].0), F32(corners[index].1)) }

// Runs the command on these reads, and returns each visitor's color as the printed key gives it.
fn run_in_hall(swipes: [Swipe], shift: Shift) -> Map<Person, [u8; 3]> {
  var doors = "door,x,y\n", log = "time,badge,door\n"
  for door in HallDoor.all {
    if door.corner is some(at) { doors.add("{door},{corners[at].0},{corners[at].1}\n") }
  }

  for swipe in swipes {
    log.add("08:00:0{swipe.second},{swipe.person},{swipe.door}\n")
  }

  write_file("plan", white_plan(hall_side, hall_side))
  write_file("doors", doors)
  write_file("log", log)
  write_file("pairings", hall_pairings)
  result = run_command("{inputs_named} --seconds 2{shift.options()}")
  expect result.exit_code == 0

  Map.of(table_rows(result.stdout, "Visitors"), words => {
    person = Person.from_name(words[0]) else panic("the key names a visitor")
    ink = palette.Ink.from_name(words[1]) else panic("the key names a color")
    (person, samples_of(ink))
  })
}

// The visitors' reads at placed doors, by time and then in log order.
fn placed_swipes(swipes: [Swipe]) -> List<Swipe> {
  var placed = List<Swipe>()
  for second in 0..=9 {
    for swipe in swipes {
      if swipe.second == second and swipe.person != :di and swipe.door != :roof {
        placed.push(swipe)
      }
    }
  }

  placed
}

// Every walk between two corners, either way, in the order that they end.
fn walks_between(a: Int, b: Int, swipes: [Swipe]) -> List<Walk> {
  placed = placed_swipes(swipes)
  var walks = List<Walk>()
  for at, end in placed {
    start = placed[..at].last_where(swipe => swipe.person == end.person) else continue
    if start.door.corner == a and end.door.corner == b { walks.push(Walk { start, end }) }
    if start.door.corner == b and end.door.corner == a { walks.push(Walk { start, end }) }
  }

  walks
}

// Whether `seen` is this ink as it has faded by this second of the log's day. A line at the side
// of a corridor is a little longer than one in the middle, which can shift it by up to 3 of 255.
fn is_faded(seen: [u8; 3], ink: [u8; 3], second: F32, swipes: [Swipe]) -> Bool {
  seconds = swipes.map(swipe => swipe.second)
  (some(first), some(last)) = (seconds.min(), seconds.max()) else panic("there are reads")
  fade = if first == last { F32(0) } else { 0.62 * (second - F32(first)) / F32(last - first) }
  [0, 1, 2].all(channel => {
    expected = F32(ink[channel]) + (255 - F32(ink[channel])) * fade
    (F32(seen[channel]) - expected).abs() <= 3
  })
}

// Each walk has a line of its own, in its visitor's color, which fades from its first read's time
// to its second's. There's no other line.
fn expect_trails(map: Picture, swipes: [Swipe], key: Map<Person, [u8; 3]>) {
  for (a, b) in [(0, 1), (0, 2), (1, 2)] {
    corridor = Corridor { from: corner_at(a), to: corner_at(b), half_width: hall_radius }
    length = (corridor.to - corridor.from).length()
    walks = walks_between(a, b, swipes)
    for along in [F32(0.1), 0.9] {
      stripes = corridor.stripes(map, along)
      expect stripes.size == walks.size
      past_a = (along * length - F32(hall_radius)) / (length - F32(2 * hall_radius))
      for at, walk in walks {
        walked = if walk.start.door.corner == a { past_a } else { 1 - past_a }
        second = F32(walk.start.second) + F32(walk.end.second - walk.start.second) * walked
        expect is_faded(stripes[at].color, key[walk.start.person], second, swipes)
      }
    }

    // Only the outer two lines' arrowheads can be seen against the plan.
    if walks.is_empty() { continue }
    stripes = corridor.stripes(map, 0.1)
    last = walks.size - 1
    expect corridor.points_ahead(map, stripes[0].left, -1) == (walks[0].end.door.corner == b)
    expect corridor.points_ahead(map, stripes[last].right, 1) == (walks[last].end.door.corner == b)
  }
}

// Each circle is shared equally among those who crossed there, in the order that they came.
fn expect_circles(map: Picture, swipes: [Swipe], key: Map<Person, [u8; 3]>) {
  for corner in 0..corners.size {
    var colors = List<[u8; 3]>()
    for swipe in placed_swipes(swipes) {
      if swipe.door.corner == corner { colors.push_unique(key[swipe.person]) }
    }

    if colors.is_empty() { colors.push(paper) }
    expect read_map.sixths(map, corner_at(corner), F32(hall_radius))
      == List.filled_by(6, sixth => colors[sixth * colors.size / 6])
  }
}

fn expect_picture_of(swipes: [Swipe], shift: Shift = Shift {}) {
  shown = swipes.filter(swipe => shift.seconds().has(swipe.second))
  with_sample(() => {
    key = run_in_hall(swipes, shift)
    map = saved_map()
    expect_trails(map, shown, key)
    expect_circles(map, shown, key)
  })
}

fn swipe(second: Second, person: Person, door: HallDoor) -> Swipe { Swipe { second, person, door } }

test "the saved picture shows three visitors' walks, with ties in log order" with scenarios {
  expect_picture_of([
    swipe(9, :di, :roof),  // The day ends with a read that's neither a visitor's nor placed.
    swipe(7, :ann, :west_out),
    swipe(1, :ann, :west_in),
    swipe(2, :bo, :north),
    swipe(3, :ann, :north),
    swipe(3, :ann, :east),
    swipe(4, :bo, :roof),
    swipe(5, :bo, :west_out),
    swipe(5, :cy, :west_in),
    swipe(6, :cy, :west_out),
    swipe(8, :cy, :east),
    swipe(0, :di, :north),
  ])
}

test "the saved picture shows each of eight walks along one corridor" with scenarios {
  (here, there) = each((HallDoor.west_in, HallDoor.east), (:east, :north), (:north, :west_out))
  expect_picture_of(List.filled_by(9, at => {
    swipe(Second.of(at) else panic("it's small"), :bo, if at % 2 == 0 { here } else { there })
  }))
}

test "the saved picture shows the walks and circles of any day" (swipes: Swipes) with scenarios {
  expect_picture_of(swipes)
}

test "a period's trails fade between its own reads, and none crosses its edge" with scenarios {
  swipes = [
    swipe(0, :ann, :east),
    swipe(2, :di, :roof),  // The period's first and last reads are neither a visitor's nor placed.
    swipe(3, :ann, :west_in),
    swipe(5, :ann, :north),
    swipe(6, :di, :roof),
    swipe(8, :ann, :east),
    swipe(9, :bo, :north),
  ]

  expect_picture_of(swipes, Shift { from: 1, until: 8 })
}

test "the saved picture shows the walks and circles of any period" (
  swipes: Swipes,
  from: Second?,
  until: Second?,
) with scenarios {
  expect_picture_of(swipes, shift_between(from, until))
}

// Runs a day on a white plan, in which each walk is by an escorted visitor of its own. All the
// reads are at one time, so nothing fades.
fn run_walks(walks: [(Vec2, Vec2)]) {
  var doors = "door,x,y\n", log = "time,badge,door\n", pairings = "visitor,escort\n"
  for at, (from, to) in walks {
    doors.add("from {at},{from.x},{from.y}\nto {at},{to.x},{to.y}\n")
    for badge in ["V{at}", "E{at}"] {
      log.add("08:00:00,{badge},from {at}\n08:00:00,{badge},to {at}\n")
    }

    pairings.add("V{at},E{at}\n")
  }

  write_file("plan", white_plan(hall_side, hall_side))
  write_file("doors", doors)
  write_file("log", log)
  write_file("pairings", pairings)
  expect run_command(command).exit_code == 0
}

// Each visitor's color shows for most of their walk. A circle or an arrowhead may cover a little.
fn expect_every_walk_to_show(walks: [(Vec2, Vec2)]) {
  with_sample(() => {
    run_walks(walks)
    map = saved_map()
    for at, (from, to) in walks {
      ink = samples_of(Ink.all[at])
      expect Corridor { from, to, half_width: hall_radius }.share_of(map, ink) >= 0.7
    }
  })
}

test "a walk past a door doesn't hide a walk to that door" with scenarios {
  (office, lab, server_room) = (vec2(320, 230), vec2(560, 230), vec2(800, 230))
  expect_every_walk_to_show([(office, lab), (office, server_room)])
}

test "a walk along the plan's edge isn't drawn outside it" with scenarios {
  expect_every_walk_to_show([(vec2(300, 0), vec2(800, 0)), (vec2(800, 0), vec2(300, 0))])
}

// A wall with four doors: where the first is, and the step from each to the next.
table Wall | x: Int | y: Int | step_x: Int | step_y: Int {
  level    | 100    | 400    | 250         | 0
  upright  | 400    | 100    | 0           | 250
  slanting | 100    | 700    | 230         | -140
  diagonal | 0      | 0      | 319         | 319
  top      | 0      | 0      | 319         | 0
  bottom   | 100    | 959    | 250         | 0
  left     | 0      | 100    | 0           | 250
  right    | 959    | 0      | 0           | 319
}

// Positions are picked by hand, so they're a few pixels off the wall's line.
type Slip = Int where -3 <= it <= 3
type WallDoor = Int where 0 <= it <= 3
type WallWalks = List<(WallDoor, WallDoor)> where it.size <= 5

test "every walk along a wall shows, wherever the wall is" (
  wall: Wall,
  slips: [(Slip, Slip); 4],
  walks: WallWalks,
) with scenarios {
  doors = List.filled_by(
    4,
    at => vec2(
      F32((wall.x + at * wall.step_x + slips[at].0).clamp(0, hall_side - 1)),
      F32((wall.y + at * wall.step_y + slips[at].1).clamp(0, hall_side - 1)),
    ),
  )

  moves = walks.filter(((from, to)) => from != to)
  expect_every_walk_to_show(moves.map(((from, to)) => (doors[from], doors[to])))
}
