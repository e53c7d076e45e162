// Runs the real main on a simulated machine. The helpers here are shared by the tests of each
// subject, which are in the .tests file of that name. Those below are of the command line itself.
import shading { Vec2, vec2 }
import server/scenarios { CommandResult, main_host, read_file_bytes, run_command, write_file }
import ./plans { samples_of }
import ./read_map { Corridor, blue_ink, green_ink, is_red, paper, red_ink }
import ./small_world { Person, Second, Shift, shift_between }

pub const sample_log = """
  time,badge,door
  09:30:00,V1,Lab
  08:00:00,V1,Lobby
  08:00:10,E1,Lobby
  09:30:00,E1,Lobby
  09:00:00,V2,Roof
  09:30:11,E2,Lab
  12:00:00,S9,Yard
  10:00:00,V1,Yard
  10:00:00,E2,Yard
  """

pub const sample_pairings = "visitor,escort\nV1,E1\nV1,E2\nV1,E1\nV2,\n"
const sample_doors = "door,x,y\nLobby,20,20\nLab,100,20\nRoof,120,5\n"
pub const sample_plan = concat(["P6 120 80 255\n", List.filled(120 * 80 * 3, u8(255))])
pub const inputs_named = "--log log --plan plan --doors doors --pairings pairings --out map"
pub const command = "{inputs_named} --seconds 10"

pub fn with_sample(scene: fn()) {
  scenarios.run(
    main,
    autostart: false,
    files: [
      ("log", sample_log),
      ("plan", sample_plan),
      ("doors", sample_doors),
      ("pairings", sample_pairings),
    ],
    scene,
  )
}

pub fn refusal(exit_code: u8, message: Str) -> CommandResult {
  CommandResult { exit_code, stderr: "escort-trail: {message}\n" }
}

pub fn saved_map(path: Str = "map") -> Picture {
  ppm.decode(read_file_bytes(path) else panic("the map was saved"))
}

pub fn white_plan(width: Int, height: Int) -> List<u8> {
  concat(["P6 {width} {height} 255\n", List.filled(width * height * 3, u8(255))])
}

// The words on each row of the report's table that starts with this heading.
pub fn table_rows(report: Str, heading: Str) -> List<List<Text>> {
  table = report.split_text("\n\n").first_where(part => part.starts_with(heading))
    else panic("the report has that table")
  table.lines()
    .last_items(max(table.lines().size - 2, 0))
    .map(row => row.words().map(word => "{word}"))
}

// The time, the visitor, the door and the log line of each row.
pub fn listed_reads(report: Str, heading: Str) -> List<Text> {
  table_rows(report, heading)
    .map(words => "{words[0]} {words[1]} {words[2]} {words[words.size - 1]}")
}

pub const lab_and_store = "door,x,y\nLab,0,0\nStore,3,2\n"
pub const one_visitor = "visitor,escort\nV-1,E-7\n"

// Puts a day's files in place of the sample's, with a plan of 4 by 3 and an old picture.
pub fn write_day(log: Str, pairings: Str, doors: Str = lab_and_store) {
  write_file("plan", "P3\n4 3\n255\n" + "255 255 255\n".repeat(12))
  write_file("doors", doors)
  write_file("log", log)
  write_file("pairings", pairings)
  write_file("map", "yesterday's")
}

// Runs the command on that day, with 30 allowed seconds and any other `options`.
pub fn run_day(
  log: Str,
  pairings: Str,
  options: Str = "",
  doors: Str = lab_and_store,
) -> CommandResult {
  write_day(log, pairings, doors)
  run_command("{inputs_named} --seconds 30 {options}")
}

pub fn expect_report(log: Str, pairings: Str, report: Str, options: Str = "") {
  with_sample(() => {
    expect run_day(log, pairings, options) == CommandResult { stdout: report }
  })
}

pub fn has_folder(path: Str) -> Bool { main_host().edit_disk(disk => disk.folders.has(path)) }

// With sheets or without, the day is refused, the old picture stays, and no folder is made.
pub fn expect_refusal(log: Str, pairings: Str, expected: CommandResult, options: Str = "") {
  with_sample(() => {
    for sheets_option in ["", "--sheets sheets"] {
      expect run_day(log, pairings, "{options} {sheets_option}") == expected
      expect read_file_bytes("map") == copy "yesterday's".bytes
      expect not has_folder("sheets")
    }
  })
}

// Runs a day of V-1, who's blue, and V-2, who's green, on a white plan of 1000 by 700.
pub fn draw_day(doors: Str, reads: Str) -> Picture {
  write_day("time,badge,door\n{reads}", "visitor,escort\nV-1,E-7\nV-2,E-7\n", "door,x,y\n{doors}")
  write_file("plan", white_plan(1000, 700))
  expect run_command("{inputs_named} --seconds 30").exit_code == 0
  saved_map()
}

test "the picture for a sample day" with scenarios {
  with_sample(() => {
    expect run_command(command).exit_code == 0
    map = saved_map()
    expect map.width == 120 and map.height == 80

    // The lobby is circled in V1's blue, and so is the lab, which is red too.
    expect map.pixel(20, 12) == blue_ink and map.pixel(20, 20) == paper
    expect map.pixel(100, 12) == blue_ink and map.pixel(100, 20) == red_ink

    // The trail between them starts in full blue at 08:00, and has paled by 09:30.
    reds = List.filled_by(8, i => map.pixel(32 + 8 * i, 20)[0])
    expect reds.is_sorted() and reds[0] < 30 and 60 < reds[7] < 80

    // The roof is a pixel outside the plan, and no part of its circle shows.
    expect map.pixel(each(110..120), 5) == paper
  })
}

test "bad input is refused, and nothing is reported" with scenarios {
  with_sample(() => {
    write_file("pairings", "visitor,escort\nV1,V1\n")
    expect run_command(command)
      == refusal(1, "pairings: line 2: a visitor can't be their own escort")
    write_file("doors", "door,x\n")
    expect run_command(command) == refusal(1, "doors: line 1: the header has no column named y")
    write_file("plan", "GIF89a")
    expect run_command(command) == refusal(1, "plan: the file isn't a PPM picture (P3 or P6)")
    write_file("log", [0xff, 0xfe])
    expect run_command(command) == refusal(1, "log: the file isn't UTF-8 text")
    expect read_file_bytes("map") is none
  })
}

test "a wrong command line is refused" with scenarios {
  with_sample(() => {
    expect run_command(command.replace("--log log", "--log gone"))
      == refusal(2, "gone: no such file or folder")
    expect run_command(inputs_named + each("", " --seconds -1", " --seconds soon")).exit_code == 2
  })
}

test "a second file for one option is refused, so that the first isn't dropped" with scenarios {
  with_sample(() => {
    option = each("log", "pairings", "doors", "plan")
    write_file("more", read_file_bytes(option) else panic("the sample has that file"))
    result = run_command("{command} --{option} more")
    expect result.exit_code == 2 and result.stderr.contains("--{option} was given twice")
    expect result.stdout == "" and read_file_bytes("map") is none
  })
}

test "a read at an unplaced door leaves the picture as it was" with scenarios {
  with_sample(() => {
    expect run_command(command).exit_code == 0
    before = saved_map()
    write_file("log", "{sample_log}\n09:00:00,V1,{each("Roof", "Yard")}")
    expect run_command(command).stdout.contains("Unplaced reads: 3")
    expect saved_map() == before
  })
}

test "of two doors whose circles overlap, only the unescorted one is red" with scenarios {
  with_sample(() => {
    lobby_x = each(93, 99, 101, 104)
    write_file("doors", "door,x,y\nLobby,{lobby_x},20\nLab,100,20\n")
    expect run_command(command).exit_code == 0
    map = saved_map()
    expect is_red(map.pixel(100, 20)) and not is_red(map.pixel(lobby_x, 20))
  })
}

// A plan that's large enough to tell each line from the next. Its doors stand in a triangle, so no
// two corridors cross.
const hall_side = 960
const hall_radius = 30
const corners: List<(Int, Int)> = [(60, 860), (480, 80), (900, 860)]

table HallDoor | corner: Int? {
  west_in      | 0
  west_out     | 0
  north        | 1
  east         | 2
  roof         | none
}

// di isn't a visitor, and only ann has an escort.
const hall_pairings = "visitor,escort\ncy,\nann,di\nbo,\n"

data Swipe { second: Second, person: Person, door: HallDoor }

// More than eight lines in one corridor would be too thin to read back.
type Swipes = List<Swipe> where it.size <= 9

data Walk { start: Swipe, end: Swipe }

fn corner_at(index: Int) -> Vec2 { vec2(F32(corners[index].0), F32(corners[index].1)) }

// Runs the command on these reads, and returns each visitor's color as the printed key gives it.
fn run_in_hall(swipes: [Swipe], shift: Shift) -> Map<Person, [u8; 3]> {
  var doors = "door,x,y\n", log = "time,badge,door\n"
  for door in HallDoor.all {
    if door.corner is some(at) { doors.add("{door},{corners[at].0},{corners[at].1}\n") }
  }

  for swipe in swipes {
    log.add("08:00:0{swipe.second},{swipe.person},{swipe.door}\n")
  }

  write_file("plan", white_plan(hall_side, hall_side))
  write_file("doors", doors)
  write_file("log", log)
  write_file("pairings", hall_pairings)
  result = run_command("{inputs_named} --seconds 2{shift.options()}")
  expect result.exit_code == 0

  Map.of(table_rows(result.stdout, "Visitors"), words => {
    person = Person.from_name(words[0]) else panic("the key names a visitor")
    ink = palette.Ink.from_name(words[1]) else panic("the key names a color")
    (person, samples_of(ink))
  })
}

// The visitors' reads at placed doors, by time and then in log order.
fn placed_swipes(swipes: [Swipe]) -> List<Swipe> {
  var placed = List<Swipe>()
  for second in 0..=9 {
    for swipe in swipes {
      if swipe.second == second and swipe.person != :di and swipe.door != :roof {
        placed.push(swipe)
      }
    }
  }

  placed
}

// Every walk between two corners, either way, in the order that they end.
fn walks_between(a: Int, b: Int, swipes: [Swipe]) -> List<Walk> {
  placed = placed_swipes(swipes)
  var walks = List<Walk>()
  for at, end in placed {
    start = placed[..at].last_where(swipe => swipe.person == end.person) else continue
    if start.door.corner == a and end.door.corner == b { walks.push(Walk { start, end }) }
    if start.door.corner == b and end.door.corner == a { walks.push(Walk { start, end }) }
  }

  walks
}

// Whether `seen` is this ink as it has faded by this second of the log's day. A line at the side
// of a corridor is a little longer than one in the middle, which can shift it by up to 3 of 255.
fn is_faded(seen: [u8; 3], ink: [u8; 3], second: F32, swipes: [Swipe]) -> Bool {
  seconds = swipes.map(swipe => swipe.second)
  (some(first), some(last)) = (seconds.min(), seconds.max()) else panic("there are reads")
  fade = if first == last { F32(0) } else { 0.62 * (second - F32(first)) / F32(last - first) }
  [0, 1, 2].all(channel => {
    expected = F32(ink[channel]) + (255 - F32(ink[channel])) * fade
    (F32(seen[channel]) - expected).abs() <= 3
  })
}

// Each walk has a line of its own, in its visitor's color, which fades from its first read's time
// to its second's. There's no other line.
fn expect_trails(map: Picture, swipes: [Swipe], key: Map<Person, [u8; 3]>) {
  for (a, b) in [(0, 1), (0, 2), (1, 2)] {
    corridor = Corridor { from: corner_at(a), to: corner_at(b), half_width: hall_radius }
    length = (corridor.to - corridor.from).length()
    walks = walks_between(a, b, swipes)
    for along in [F32(0.1), 0.9] {
      stripes = corridor.stripes(map, along)
      expect stripes.size == walks.size
      past_a = (along * length - F32(hall_radius)) / (length - F32(2 * hall_radius))
      for at, walk in walks {
        walked = if walk.start.door.corner == a { past_a } else { 1 - past_a }
        second = F32(walk.start.second) + F32(walk.end.second - walk.start.second) * walked
        expect is_faded(stripes[at].color, key[walk.start.person], second, swipes)
      }
    }

    // Only the outer two lines' arrowheads can be seen against the plan.
    if walks.is_empty() { continue }
    stripes = corridor.stripes(map, 0.1)
    last = walks.size - 1
    expect corridor.points_ahead(map, stripes[0].left, -1) == (walks[0].end.door.corner == b)
    expect corridor.points_ahead(map, stripes[last].right, 1) == (walks[last].end.door.corner == b)
  }
}

// Each circle is shared equally among those who crossed there, in the order that they came.
fn expect_circles(map: Picture, swipes: [Swipe], key: Map<Person, [u8; 3]>) {
  for corner in 0..corners.size {
    var colors = List<[u8; 3]>()
    for swipe in placed_swipes(swipes) {
      if swipe.door.corner == corner { colors.push_unique(key[swipe.person]) }
    }

    if colors.is_empty() { colors.push(paper) }
    expect read_map.sixths(map, corner_at(corner), F32(hall_radius))
      == List.filled_by(6, sixth => colors[sixth * colors.size / 6])
  }
}

fn expect_picture_of(swipes: [Swipe], shift: Shift = Shift {}) {
  shown = swipes.filter(swipe => shift.seconds().has(swipe.second))
  with_sample(() => {
    key = run_in_hall(swipes, shift)
    map = saved_map()
    expect_trails(map, shown, key)
    expect_circles(map, shown, key)
  })
}

fn swipe(second: Second, person: Person, door: HallDoor) -> Swipe { Swipe { second, person, door } }

test "the saved picture shows three visitors' walks, with ties in log order" with scenarios {
  expect_picture_of([
    swipe(9, :di, :roof),  // The day ends with a read that's neither a visitor's nor placed.
    swipe(7, :ann, :west_out),
    swipe(1, :ann, :west_in),
    swipe(2, :bo, :north),
    swipe(3, :ann, :north),
    swipe(3, :ann, :east),
    swipe(4, :bo, :roof),
    swipe(5, :bo, :west_out),
    swipe(5, :cy, :west_in),
    swipe(6, :cy, :west_out),
    swipe(8, :cy, :east),
    swipe(0, :di, :north),
  ])
}

test "the saved picture shows each of eight walks along one corridor" with scenarios {
  (here, there) = each((HallDoor.west_in, HallDoor.east), (:east, :north), (:north, :west_out))
  expect_picture_of(List.filled_by(9, at => {
    swipe(Second.of(at) else panic("it's small"), :bo, if at % 2 == 0 { here } else { there })
  }))
}

test "the saved picture shows the walks and circles of any day" (swipes: Swipes) with scenarios {
  expect_picture_of(swipes)
}

test "a period's trails fade between its own reads, and none crosses its edge" with scenarios {
  swipes = [
    swipe(0, :ann, :east),
    swipe(2, :di, :roof),  // The period's first and last reads are neither a visitor's nor placed.
    swipe(3, :ann, :west_in),
    swipe(5, :ann, :north),
    swipe(6, :di, :roof),
    swipe(8, :ann, :east),
    swipe(9, :bo, :north),
  ]

  expect_picture_of(swipes, Shift { from: 1, until: 8 })
}

test "the saved picture shows the walks and circles of any period" (
  swipes: Swipes,
  from: Second?,
  until: Second?,
) with scenarios {
  expect_picture_of(swipes, shift_between(from, until))
}

// Runs a day on a white plan, in which each walk is by an escorted visitor of its own. All the
// reads are at one time, so nothing fades.
fn run_walks(walks: [(Vec2, Vec2)]) {
  var doors = "door,x,y\n", log = "time,badge,door\n", pairings = "visitor,escort\n"
  for at, (from, to) in walks {
    doors.add("from {at},{from.x},{from.y}\nto {at},{to.x},{to.y}\n")
    for badge in ["V{at}", "E{at}"] {
      log.add("08:00:00,{badge},from {at}\n08:00:00,{badge},to {at}\n")
    }

    pairings.add("V{at},E{at}\n")
  }

  write_file("plan", white_plan(hall_side, hall_side))
  write_file("doors", doors)
  write_file("log", log)
  write_file("pairings", pairings)
  expect run_command(command).exit_code == 0
}

// Each visitor's color shows for most of their walk. A circle or an arrowhead may cover a little.
fn expect_every_walk_to_show(walks: [(Vec2, Vec2)]) {
  with_sample(() => {
    run_walks(walks)
    map = saved_map()
    for at, (from, to) in walks {
      ink = samples_of(Ink.all[at])
      expect Corridor { from, to, half_width: hall_radius }.share_of(map, ink) >= 0.7
    }
  })
}

test "a walk past a door doesn't hide a walk to that door" with scenarios {
  (office, lab, server_room) = (vec2(320, 230), vec2(560, 230), vec2(800, 230))
  expect_every_walk_to_show([(office, lab), (office, server_room)])
}

test "a walk along the plan's edge isn't drawn outside it" with scenarios {
  expect_every_walk_to_show([(vec2(300, 0), vec2(800, 0)), (vec2(800, 0), vec2(300, 0))])
}

// A wall with four doors: where the first is, and the step from each to the next.
table Wall | x: Int | y: Int | step_x: Int | step_y: Int {
  level    | 100    | 400    | 250         | 0
  upright  | 400    | 100    | 0           | 250
  slanting | 100    | 700    | 230         | -140
  diagonal | 0      | 0      | 319         | 319
  top      | 0      | 0      | 319         | 0
  bottom   | 100    | 959    | 250         | 0
  left     | 0      | 100    | 0           | 250
  right    | 959    | 0      | 0           | 319
}

// Positions are picked by hand, so they're a few pixels off the wall's line.
type Slip = Int where -3 <= it <= 3
type WallDoor = Int where 0 <= it <= 3
type WallWalks = List<(WallDoor, WallDoor)> where it.size <= 5

test "every walk along a wall shows, wherever the wall is" (
  wall: Wall,
  slips: [(Slip, Slip); 4],
  walks: WallWalks,
) with scenarios {
  doors = List.filled_by(
    4,
    at => vec2(
      F32((wall.x + at * wall.step_x + slips[at].0).clamp(0, hall_side - 1)),
      F32((wall.y + at * wall.step_y + slips[at].1).clamp(0, hall_side - 1)),
    ),
  )

  moves = walks.filter(((from, to)) => from != to)
  expect_every_walk_to_show(moves.map(((from, to)) => (doors[from], doors[to])))
}

// A small plan, on which doors overlap, touch the edges and fall just outside.
type Column = Int where -1 <= it <= 56
type PlanRow = Int where -1 <= it <= 40

// It's dark, with no red and no white, and no pixel is like its neighbors.
fn dark_plan() -> Picture {
  Picture(56, 40, List.filled_by(56 * 40 * 3, at => u8(at * 7 % 101)))
}

// Runs the command on the dark plan. V1 reads one door a second, and E1 reads it too if it's true.
fn run_on_dark_plan(spots: [(Column, PlanRow)], visits: [(Int, Bool)]) -> CommandResult {
  var doors = "door,x,y\n", log = "time,badge,door\n"
  for at, (x, y) in spots { doors.add("Door {at},{x},{y}\n") }
  for second, (door, is_escorted) in visits {
    log.add("08:00:{second.zero_pad(2)},V1,Door {door}\n")
    if is_escorted { log.add("08:00:{second.zero_pad(2)},E1,Door {door}\n") }
  }

  write_file("plan", ppm.encode(dark_plan()))
  write_file("doors", doors)
  write_file("log", log)
  run_command("{inputs_named} --seconds 0")
}

type SpotNumber = Int where 0 <= it <= 3
type Visits = List<(SpotNumber, Bool)> where it.size <= 12

test "wherever the doors are, only incidents are red and the rest of the plan is kept" (
  spots: [(Column, PlanRow); 4],
  visits: Visits,
) with scenarios {
  var path = List<Vec2>(), incidents = List<Vec2>()
  for (door, is_escorted) in visits {
    (x, y) = spots[door]
    if x is -1 | 56 or y is -1 | 40 { continue }
    path.push(vec2(F32(x), F32(y)))
    if not is_escorted { incidents.push(vec2(F32(x), F32(y))) }
  }

  // Up to five lines may move aside, by 18 pixels and an arrowhead, to show a walk of 30 or more.
  lengths = List.filled_by(path.size, at => (path[at] - path[max(at - 1, 0)]).length())
  may_move = lengths.count(length => length > 16) <= 5 and lengths.any(length => length >= 30)

  with_sample(() => {
    result = run_on_dark_plan(spots, visits.map(visit => (Int(visit.0), visit.1)))
    expect listed_reads(result.stdout, "Unplaced").size == visits.size - path.size
    expect listed_reads(result.stdout, "Unescorted").size == visits.count(visit => not visit.1)

    (map, plan) = (saved_map(), dark_plan())
    expect map.width == 56 and map.height == 40
    for y in 0..40 {
      for x in 0..56 {
        point = vec2(F32(x), F32(y))
        pixel = map.pixel(x, y)
        if path.has(point) { expect is_red(pixel) == incidents.has(point) }
        if is_red(pixel) { expect incidents.any(door => (door - point).length() < 7) }

        // A circle has a radius of 8, and its white edge ends before 11.
        if path.any(door => ((door - point).length() - 8).abs() <= 1) {
          expect pixel != plan.pixel(x, y)
        }

        var is_near = false
        for at, door in path {
          reach: F32 = if may_move and lengths[at] > 16 { 23 } else { 11 }
          if read_map.distance_to_walk(point, path[max(at - 1, 0)], door) < reach { is_near = true }
        }

        if not is_near { expect pixel == plan.pixel(x, y) }
      }
    }
  })
}

test "on a dark plan, red fills its circle and white sets off each shape" with scenarios {
  with_sample(() => {
    expect run_on_dark_plan([(10, 20), (45, 20)], [(0, false), (1, true)]).exit_code == 0
    map = saved_map()
    expect is_red(map.pixel(10, each(15..=25))) and is_red(map.pixel(each(5..=15), 20))
    expect map.pixel(45, 20) == dark_plan().pixel(45, 20)

    // These are beside the escorted door's circle, and beside the trail.
    (x, y) = each((45, 11), (45, 29), (21, 19), (21, 21))
    expect map.pixel(x, y).all(channel => channel > 170)
  })
}

test "a walk across a corridor has a line, and an arrowhead that shows its way" with scenarios {
  (first, second) = each(("Lab", "Store"), ("Store", "Lab"))
  with_sample(() => {
    write_file("plan", white_plan(1600, 1000))
    write_file("doors", "door,x,y\nLab,400,470\nStore,400,520\n")
    write_file("log", "time,badge,door\n09:00:00,V1,{first}\n09:00:00,V1,{second}\n")
    expect run_command(command).exit_code == 0
    map = saved_map()
    expect is_red(map.pixel(400, 470)) and is_red(map.pixel(400, 520))
    for y in 486..=504 { expect map.pixel(400, y) == blue_ink }

    // The barbs trail behind the middle of the walk.
    (behind, ahead) = if first == "Lab" { (492, 498) } else { (498, 492) }
    for x in [396, 404] {
      expect map.pixel(x, behind) == blue_ink and map.pixel(x, ahead) == paper
    }
  })
}

test "of two readers a pixel apart, the red one has its own visitor's color around it"
    with scenarios {
  with_sample(() => {
    map = draw_day(
      "Lab in,500,300\nLab out,501,300\n",
      "09:00:00,V-1,Lab in\n09:10:00,V-2,Lab out\n09:10:01,E-7,Lab out\n",
    )
    blue = read_map.find_ink(map, vec2(500, 300), 30, blue_ink)
    green = read_map.find_ink(map, vec2(500, 300), 30, green_ink)
    expect blue.size > 200 and blue.all(pixel => pixel.x <= 500)
    expect green.size > 200 and green.all(pixel => pixel.x >= 501)
    for step in 0..=16 {
      expect is_red(map.pixel(500 - step, 300)) and map.pixel(501 + step, 300) == paper
    }
  })
}

test "a circle that the plan's edge cuts in half shows both of its visitors" with scenarios {
  with_sample(() => {
    map = draw_day("Lab,0,300\n", "09:00:00,V-1,Lab\n09:10:00,V-2,Lab\n09:10:01,E-7,Lab\n")
    for ink in [blue_ink, green_ink] {
      expect read_map.find_ink(map, vec2(0, 300), 30, ink).size > 100
    }

    expect is_red(map.pixel(0, 300)) and is_red(map.pixel(16, 300))
  })
}

test "a walk beside a corridor isn't covered by four walks along it" with scenarios {
  with_sample(() => {
    map = draw_day(
      "West,100,300\nEast,900,300\nLab,300,311\nStore,700,311\n",
      "08:00:00,V-2,Lab\n08:01:00,V-2,Store\n09:00:00,V-1,West\n09:05:00,V-1,East\n"
        + "10:00:00,V-1,West\n11:00:00,V-1,East\n11:05:00,V-1,West\n",
    )
    green = read_map.find_ink(map, vec2(500, 311), 170, green_ink)
    expect Set.of(green.map(pixel => pixel.x.to_int())).size == 341

    // V-1's four lines are all there too.
    corridor = Corridor { from: vec2(100, 300), to: vec2(900, 300), half_width: 40 }
    expect corridor.stripes(map, 0.1).size == 4 and corridor.stripes(map, 0.33).size == 5
  })
}
