// Numbers the circles on a visitor's sheet. Each number is on a plate of its own, so that it can be
// read on any plan.
import shading { Rgb, Vec2, vec2 }
import ./arrowheads
import ./circles { Radii, Style, core_radius, roomy_distance }
import ./digits
import ./doors { Point }
import ./lanes { Lane }
import ./picture { Picture }
import ./stops { Mark }

// Some whole pixels.
pub data Area { left: Int, top: Int, width: Int, height: Int }

fn Area.has(self, x: Int, y: Int) -> Bool {
  @left <= x < @left + @width and @top <= y < @top + @height
}

fn Area.grown(self, by: Int) -> Area {
  Area { left: @left - by, top: @top - by, width: @width + 2 * by, height: @height + 2 * by }
}

fn Area.overlaps(self, other: Area) -> Bool {
  @left < other.left + other.width
    and other.left < @left + @width
    and @top < other.top + other.height
    and other.top < @top + @height
}

fn Area.middle(self) -> Vec2 {
  vec2(F32(@left) + F32(@width - 1) / 2, F32(@top) + F32(@height - 1) / 2)
}

// This is 0 for a point that's inside.
fn Area.distance_to(self, point: Vec2) -> F32 {
  x = max(F32(@left) - point.x, point.x - F32(@left + @width - 1))
  y = max(F32(@top) - point.y, point.y - F32(@top + @height - 1))
  vec2(max(x, 0), max(y, 0)).length()
}

// Each cell of the digits is `scale` pixels square.
pub data Label { mark: Mark, radius: F32, number: Int, scale: Int, plate: Area }

// How far a plate reaches past its digits, and a frame past its plate.
fn margin(scale: Int) -> Int { scale.ceil_div(2) }

fn Label.framed(self) -> Area { @plate.grown(margin(@scale)) }

// The largest scale at which two digits keep well inside the circle.
fn scale_for(radius: F32) -> Int {
  ((radius + 5) / 10).floor().to_int() else panic("it's finite")
}

// Where something of this size starts, to be as near to the middle as the plan's edges let it.
fn start_within(middle: Int, size: Int, plan_size: Int) -> Int {
  max(min(middle - size / 2, plan_size - size), 0)
}

fn plate_at(middle: Point, width: Int, height: Int, plan: Picture) -> Area {
  left = start_within(middle.x, width, plan.width)
  Area { left, top: start_within(middle.y, height, plan.height), width, height }
}

fn inside(mark: Mark, radius: F32, number: Int, plan: Picture) -> Label {
  scale = scale_for(radius)
  width = digits.width("{number}") * scale + 2 * margin(scale)
  height = digits.height * scale + 2 * margin(scale)
  Label { mark, radius, number, scale, plate: plate_at(mark.point, width, height, plan) }
}

// The label where it is, and then against each side and each corner of its circle.
fn choices(label: Label, plan: Picture) -> List<Label> {
  claim every choice in result { choice.mark == label.mark and choice.number == label.number }

  (door, plate) = (label.mark.point, label.plate)
  var all: List<Label> = [label]
  for (right, down) in [(0, -1), (0, 1), (1, 0), (-1, 0), (1, -1), (-1, -1), (1, 1), (-1, 1)] {
    slant = vec2(F32(right), F32(down)).length()
    reach =
      (Style.of(label.radius).outer_radius() / slant).ceil().to_int() else panic("it's finite")
    middle = Point {
      x: door.x + right * (reach + plate.width / 2),
      y: door.y + down * (reach + plate.height / 2),
    }

    all.push(Label { ..label, plate: plate_at(middle, plate.width, plate.height, plan) })
  }

  all
}

// A walk needs its arrowhead. One that's raised is so short that it needs its line too.
fn hides_walk(area: Area, lane: Lane) -> Bool {
  arrow = lane.line.point_at(lane.arrow_at)
  area.distance_to(arrow) < arrowheads.reach * lane.line.width
    or (lane.is_raised and area.distance_to(lane.line.point_at(0.5)) < lane.line.width)
}

// Counts what a label would spoil, worst first: the middles of other doors, walks, other numbers,
// doors that it's nearer to than its own, and other circles.
fn harm(label: Label, all: [Label], walks: [Lane]) -> (Int, Int, Int, Int, Int) {
  area = label.framed()
  own_distance = (area.middle() - label.mark.point.center()).length()
  var doors_hidden = 0, numbers_hidden = 0, nearer_doors = 0, circles_touched = 0
  for other in all {
    if other.number == label.number { continue }
    distance = area.distance_to(other.mark.point.center())
    if distance <= core_radius { doors_hidden += 1 }
    if area.overlaps(other.framed()) { numbers_hidden += 1 }
    if (area.middle() - other.mark.point.center()).length() <= own_distance { nearer_doors += 1 }
    if distance < Style.of(other.radius).outer_radius() { circles_touched += 1 }
  }

  walks_hidden = walks.count(lane => hides_walk(area, lane))
  (doors_hidden, walks_hidden, numbers_hidden, nearer_doors, circles_touched)
}

fn is_crowded(door: Point, marks: [Mark]) -> Bool {
  marks.any(other => other.point != door and door.distance_to(other.point) < roomy_distance)
}

// Returns a label for each mark. They count from 1. A crowded door's goes where it does least harm.
pub fn place(marks: [Mark], radii: Radii, walks: [Lane], plan: Picture) -> List<Label> {
  claim result.size == marks.size
  claim every at, label in result { label.mark == marks[at] and label.number == at + 1 }

  var all =
    List.filled_by(marks.size, at => inside(marks[at], radii[marks[at].point], at + 1, plan))
  for at, mark in marks {
    if is_crowded(mark.point, marks) {
      options = choices(all[at], plan)
      all[at] = options.min_by(option => harm(option, all, walks)) else panic("there are choices")
    }
  }

  all
}

// The colors of a label's digits, its plate and its frame.
pub data Colors { digits: Rgb, plate: Rgb, frame: Rgb }

// Where a plate sticks out of its circle, a frame carries the outline around it. The middles
// of the other `doors` are left alone, since no number may hide an incident or make one up.
pub fn draw(edit image: Picture, label: Label, colors: Colors, doors: [Point]) {
  (written, plate) = ("{label.number}", label.plate)
  (cells, framed) = (plate.grown(-margin(label.scale)), label.framed())
  near = doors.filter(door => framed.distance_to(door.center()) <= core_radius)
  for y in max(framed.top, 0)..min(framed.top + framed.height, image.height) {
    for x in max(framed.left, 0)..min(framed.left + framed.width, image.width) {
      pixel = Point { x, y }
      from_door = label.mark.point.distance_to(pixel)
      if near.any(door => door.distance_to(pixel) < min(from_door, core_radius)) { continue }

      (column, row) =
        ((x - cells.left).floor_div(label.scale), (y - cells.top).floor_div(label.scale))
      if digits.is_inked(written, column, row) {
        image.blend(x, y, colors.digits.opaque())
      } else if plate.has(x, y) {
        image.blend(x, y, colors.plate.opaque())
      } else if from_door > label.radius {
        image.blend(x, y, colors.frame.opaque())
      }
    }
  }
}
