// Sizes the doors' circles, so that there's room for a walk between any two that are 30 pixels
// apart.
import ./doors { Point }

pub const min_radius: F32 = 8

// Doors this far apart have room for a walk between their circles, and for a number in each. The
// claims spell out the 30, so that they don't follow a slip here.
pub const roomy_distance: F32 = 30

// A door that's nearer than this, such as the reader on a door's other side, is no reason to
// shrink, since even the smallest circles would overlap. Any farther, and a door in the middle of a
// walk could keep a circle that covered it.
const min_distance: F32 = roomy_distance / 2

// How far the white edge reaches that sets a shape off from a dark or a busy plan.
pub const casing: F32 = 1

// How much of a red door stays red under a line, or under another door's number.
pub const core_radius: F32 = 3

// The sizes of what's drawn, in pixels.
pub data Style { radius: F32, line_width: F32 }

pub fn Style.of(radius: F32) -> Style { Style { radius, line_width: radius / 5 } }

// Where a circle's outline begins and ends, with its white edges.
pub fn Style.inner_radius(self) -> F32 { @radius - @line_width / 2 - casing }
pub fn Style.outer_radius(self) -> F32 { @radius + @line_width / 2 + casing }

// The radius of the circle at each position, in pixels.
pub type Radii = Map<Point, F32>

// A circle reaches a quarter of the way to its nearest neighbor.
fn radius_at(point: Point, points: [Point], full_radius: F32) -> F32 {
  proved require full_radius >= min_radius
  claim result >= 8
  claim every other in points {
    if point.distance_to(other) >= 30 { result <= max(point.distance_to(other) / 4, 8) }
  }

  // A door with no other within four full radii keeps its size.
  claim if every other in points {
    point.distance_to(other) == 0 or point.distance_to(other) / 4 >= full_radius
  } {
    result == full_radius
  }

  var radius = full_radius
  for at, other in points {
    invariant 8 <= radius <= full_radius
    invariant every near in points[..at] {
      if point.distance_to(near) >= 30 { radius <= max(point.distance_to(near) / 4, 8) }
    }

    distance = point.distance_to(other)
    if distance >= min_distance and distance / 4 < radius { radius = max(distance / 4, min_radius) }
  }

  radius
}

proof fn quarters_leave_room(one: F32, other: F32, distance: F32) {
  require 30 <= distance <= 1e10
  require 8 <= one <= max(distance / 4, 8), 8 <= other <= max(distance / 4, 8)
  claim one + other < distance
}

pub fn fit(points: [Point], full_radius: F32) -> Radii {
  proved require full_radius >= min_radius
  claim every point in points { result.has(point) and result[point] >= 8 }
  claim every one in points {
    every other in points {
      if one.distance_to(other) >= 30 { result[one] + result[other] < one.distance_to(other) }
    }
  }

  var radii = Radii()
  for at, point in points {
    invariant every one in points[..at] { radii.has(one) and radii[one] >= 8 }
    invariant every one in points[..at] {
      every other in points {
        if one.distance_to(other) >= 30 { radii[one] <= max(one.distance_to(other) / 4, 8) }
      }
    }

    radii[point] = radius_at(point, points, full_radius)
  }

  prove every one in points {
    every other in points {
      if one.distance_to(other) >= 30 { radii[one] + radii[other] < one.distance_to(other) }
    }
  } by {
    prove one.distance_to(other) == other.distance_to(one)
    quarters_leave_room(radii[one], radii[other], one.distance_to(other))
  }

  radii
}
