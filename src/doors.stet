// Where the doors are on the plan.
import shading { Vec2, vec2 }
import ./escort { BadgeRead, Crossing }

// A pixel, counted from 0 at the top left.
pub data Point { x: Int, y: Int }

pub fn Point.center(self) -> Vec2 { vec2(F32(@x), F32(@y)) }

fn square_root(number: Int) -> F32 {
  require number >= 0
  claim 0 <= result <= 1e10

  F32(F64(number).sqrt())
}

pub fn Point.distance_to(self, other: Point) -> F32 {
  square_root((@x - other.x) * (@x - other.x) + (@y - other.y) * (@y - other.y))
}

// A door that's listed without a position has none.
pub data Doors { positions: Map<Text, Point?>, plan_width: Int, plan_height: Int }

// Returns none unless the door has a position that's on the plan.
pub fn Doors.place(self, door: Str) -> Point? {
  claim every point: Point {
    (result == point)
      == (@positions.get(door) is some(some(listed))
        and listed == point
        and 0 <= point.x < @plan_width
        and 0 <= point.y < @plan_height)
  }

  point = try try @positions.get(door)
  if 0 <= point.x < @plan_width and 0 <= point.y < @plan_height { point } else { none }
}

// The visitors' reads that can't be drawn.
pub fn Doors.unplaced(self, crossings: [Crossing]) -> List<BadgeRead> {
  // There's one row for each such crossing, in the crossings' order.
  claim result == crossings
    .filter(crossing => @place(crossing.entry.door) is none)
    .map(crossing => crossing.entry)

  crossings.map(crossing => crossing.entry).filter(entry => @place(entry.door) is none)
}
