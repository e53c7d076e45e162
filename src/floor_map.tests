// Tests the fade and the red, and that the rest of the plan is kept. The picture's other rules are
// in trails.tests, walks.tests, detours.tests, circles.tests, outlines.tests and labels.tests.
import shading { gray }
import server/scenarios { CommandResult, run_command, write_file }
import ./doors { Point }
import ./geometry { Stroke }
import ./main { command, inputs_named, listed_reads, sample_log, saved_map, with_sample }
import ./ppm
import ./read_map { blue_ink, is_red, paper, red_ink }
import ./stops { Leg, Stop }

test "a trail fades from the log's earliest read to its latest, and never vanishes" {
  day = Day.of(
    [30, 50, 10].map(time => BadgeRead {
      time: Time.of(time) else panic("it's small"),
      badge: "vic",
      door: "lab",
    }),
    Period {},
  )

  expect day.faded(black, 10) == black
  expect day.faded(black, 30) == gray(0.31)
  expect day.faded(black, 50) == gray(0.62)
}

expect Day { start: 5, end: 5 }.faded(black, 5) == black

// A blue line across a plan of 60 by 40, which takes the whole day.
fn level_lane() -> Lane {
  start = Stop { visitor: "vic", time: 0, point: Point { x: 0, y: 20 }, is_escorted: true }
  leg = Leg { start, end: Stop { ..start, time: 10, point: Point { x: 59, y: 20 } } }
  line = Stroke { start: vec2(0, 20), end: vec2(59, 20), width: 5 }
  Lane { leg, line, layer: (0, 0), arrow_at: 44.0 / 59.0 }
}

fn draw_lane(lane: Lane, shade: u8) -> Picture {
  var image = Picture(60, 40, List.filled(60 * 40 * 3, shade))
  draw_trails(edit image, [lane], Map.of_pairs([("vic", Ink.blue)]), Day { start: 0, end: 10 })
  image
}

test "an arrowhead has the shade of the line at its place" {
  image = draw_lane(level_lane(), 255)
  expect image.pixel(40, each(14, 26)) == image.pixel(44, 20)
}

test "a link has the shade of its own end of the line, and a white edge" {
  links = [F32(0), 59].map(x => Stroke { start: vec2(x, 2), end: vec2(x, 20), width: 5 })
  image = draw_lane(Lane { ..level_lane(), links }, 0)
  expect image.pixel(0, 8) == read_map.blue_ink and image.pixel(59, 8) == image.pixel(59, 20)
  expect image.pixel(59, 8) != read_map.blue_ink
  expect image.pixel(each(3, 56), 8) == read_map.paper
}

test "the picture for a sample day" with scenarios {
  with_sample(() => {
    expect run_command(command).exit_code == 0
    map = saved_map()
    expect map.width == 120 and map.height == 80

    // The lobby is circled in V1's blue, and so is the lab, which is red too.
    expect map.pixel(20, 12) == blue_ink and map.pixel(20, 20) == paper
    expect map.pixel(100, 12) == blue_ink and map.pixel(100, 20) == red_ink

    // The trail between them starts in full blue at 08:00, and has paled by 09:30.
    reds = List.filled_by(8, i => map.pixel(32 + 8 * i, 20)[0])
    expect reds.is_sorted() and reds[0] < 30 and 60 < reds[7] < 80

    // The roof is a pixel outside the plan, and no part of its circle shows.
    expect map.pixel(each(110..120), 5) == paper
  })
}

test "a read at an unplaced door leaves the picture as it was" with scenarios {
  with_sample(() => {
    expect run_command(command).exit_code == 0
    before = saved_map()
    write_file("log", "{sample_log}\n09:00:00,V1,{each("Roof", "Yard")}")
    expect run_command(command).stdout.contains("Unplaced reads: 3")
    expect saved_map() == before
  })
}

test "of two doors whose circles overlap, only the unescorted one is red" with scenarios {
  with_sample(() => {
    lobby_x = each(93, 99, 101, 104)
    write_file("doors", "door,x,y\nLobby,{lobby_x},20\nLab,100,20\n")
    expect run_command(command).exit_code == 0
    map = saved_map()
    expect is_red(map.pixel(100, 20)) and not is_red(map.pixel(lobby_x, 20))
  })
}

// A small plan, on which doors overlap, touch the edges and fall just outside.
type Column = Int where -1 <= it <= 56
type PlanRow = Int where -1 <= it <= 40

// It's dark, with no red and no white, and no pixel is like its neighbors.
fn dark_plan() -> Picture {
  Picture(56, 40, List.filled_by(56 * 40 * 3, at => u8(at * 7 % 101)))
}

// Runs the command on the dark plan. V1 reads one door a second, and E1 reads it too if it's true.
fn run_on_dark_plan(spots: [(Column, PlanRow)], visits: [(Int, Bool)]) -> CommandResult {
  var doors = "door,x,y\n", log = "time,badge,door\n"
  for at, (x, y) in spots { doors.add("Door {at},{x},{y}\n") }
  for second, (door, is_escorted) in visits {
    log.add("08:00:{second.zero_pad(2)},V1,Door {door}\n")
    if is_escorted { log.add("08:00:{second.zero_pad(2)},E1,Door {door}\n") }
  }

  write_file("plan", ppm.encode(dark_plan()))
  write_file("doors", doors)
  write_file("log", log)
  run_command("{inputs_named} --seconds 0")
}

type SpotNumber = Int where 0 <= it <= 3
type Visits = List<(SpotNumber, Bool)> where it.size <= 12

test "wherever the doors are, only incidents are red and the rest of the plan is kept" (
  spots: [(Column, PlanRow); 4],
  visits: Visits,
) with scenarios {
  var path = List<Vec2>(), incidents = List<Vec2>()
  for (door, is_escorted) in visits {
    (x, y) = spots[door]
    if x is -1 | 56 or y is -1 | 40 { continue }
    path.push(vec2(F32(x), F32(y)))
    if not is_escorted { incidents.push(vec2(F32(x), F32(y))) }
  }

  // Up to five lines may move aside, by 18 pixels and an arrowhead, to show a walk of 30 or more.
  lengths = List.filled_by(path.size, at => (path[at] - path[max(at - 1, 0)]).length())
  may_move = lengths.count(length => length > 16) <= 5 and lengths.any(length => length >= 30)

  with_sample(() => {
    result = run_on_dark_plan(spots, visits.map(visit => (Int(visit.0), visit.1)))
    expect listed_reads(result.stdout, "Unplaced").size == visits.size - path.size
    expect listed_reads(result.stdout, "Unescorted").size == visits.count(visit => not visit.1)

    (map, plan) = (saved_map(), dark_plan())
    expect map.width == 56 and map.height == 40
    for y in 0..40 {
      for x in 0..56 {
        point = vec2(F32(x), F32(y))
        pixel = map.pixel(x, y)
        if path.has(point) { expect is_red(pixel) == incidents.has(point) }
        if is_red(pixel) { expect incidents.any(door => (door - point).length() < 7) }

        // A circle has a radius of 8, and its white edge ends before 11.
        if path.any(door => ((door - point).length() - 8).abs() <= 1) {
          expect pixel != plan.pixel(x, y)
        }

        var is_near = false
        for at, door in path {
          reach: F32 = if may_move and lengths[at] > 16 { 23 } else { 11 }
          if read_map.distance_to_walk(point, path[max(at - 1, 0)], door) < reach { is_near = true }
        }

        if not is_near { expect pixel == plan.pixel(x, y) }
      }
    }
  })
}

test "on a dark plan, red fills its circle and white sets off each shape" with scenarios {
  with_sample(() => {
    expect run_on_dark_plan([(10, 20), (45, 20)], [(0, false), (1, true)]).exit_code == 0
    map = saved_map()
    expect is_red(map.pixel(10, each(15..=25))) and is_red(map.pixel(each(5..=15), 20))
    expect map.pixel(45, 20) == dark_plan().pixel(45, 20)

    // These are beside the escorted door's circle, and beside the trail.
    (x, y) = each((45, 11), (45, 29), (21, 19), (21, 21))
    expect map.pixel(x, y).all(channel => channel > 170)
  })
}
