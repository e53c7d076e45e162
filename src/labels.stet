// Numbers the circles on a visitor's sheet. Each number is on a plate of its own, so that it can be
// read on any plan.
import shading { Rgb, Vec2, vec2 }
import ./circles { Radii }
import ./digits
import ./doors { Point }
import ./picture { Picture }
import ./stops { Mark }

// Some whole pixels.
pub data Area { left: Int, top: Int, width: Int, height: Int }

fn Area.has(self, x: Int, y: Int) -> Bool {
  @left <= x < @left + @width and @top <= y < @top + @height
}

fn Area.grown(self, by: Int) -> Area {
  Area { left: @left - by, top: @top - by, width: @width + 2 * by, height: @height + 2 * by }
}

// Each cell of the digits is `scale` pixels square.
pub data Label { mark: Mark, radius: F32, number: Int, scale: Int, plate: Area }

// How far a plate reaches past its digits, and a frame past its plate.
fn margin(scale: Int) -> Int { scale.ceil_div(2) }

// The largest scale at which two digits keep well inside the circle.
fn scale_for(radius: F32) -> Int {
  ((radius + 5) / 10).floor().to_int() else panic("it's finite")
}

// Where something of this size starts, to be as near to the middle as the plan's edges let it.
fn start_within(middle: Int, size: Int, plan_size: Int) -> Int {
  max(min(middle - size / 2, plan_size - size), 0)
}

fn plate_at(middle: Point, width: Int, height: Int, plan: Picture) -> Area {
  left = start_within(middle.x, width, plan.width)
  Area { left, top: start_within(middle.y, height, plan.height), width, height }
}

fn inside(mark: Mark, radius: F32, number: Int, plan: Picture) -> Label {
  scale = scale_for(radius)
  width = digits.width("{number}") * scale + 2 * margin(scale)
  height = digits.height * scale + 2 * margin(scale)
  Label { mark, radius, number, scale, plate: plate_at(mark.point, width, height, plan) }
}

// Returns a label for each mark. They count from 1.
pub fn place(marks: [Mark], radii: Radii, plan: Picture) -> List<Label> {
  List.filled_by(marks.size, at => inside(marks[at], radii[marks[at].point], at + 1, plan))
}

// The colors of a label's digits, its plate and its frame.
pub data Colors { digits: Rgb, plate: Rgb, frame: Rgb }

// Where a plate sticks out of its circle, a frame carries the outline around it.
pub fn draw(edit image: Picture, label: Label, colors: Colors) {
  (written, plate) = ("{label.number}", label.plate)
  (cells, framed) = (plate.grown(-margin(label.scale)), plate.grown(margin(label.scale)))
  for y in max(framed.top, 0)..min(framed.top + framed.height, image.height) {
    for x in max(framed.left, 0)..min(framed.left + framed.width, image.width) {
      (column, row) =
        ((x - cells.left).floor_div(label.scale), (y - cells.top).floor_div(label.scale))
      if digits.is_inked(written, column, row) {
        image.blend(x, y, colors.digits.opaque())
      } else if plate.has(x, y) {
        image.blend(x, y, colors.plate.opaque())
      } else if label.mark.point.distance_to(Point { x, y }) > label.radius {
        image.blend(x, y, colors.frame.opaque())
      }
    }
  }
}
