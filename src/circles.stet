// Sizes the doors' circles, so that there's room for a walk between any two that are 30 pixels
// apart.
import ./doors { Point }

pub const min_radius: F32 = 8

// A door that's nearer than this, such as the reader on a door's other side, is no reason to
// shrink, since even the smallest circles would overlap. Any more than half of 30, and a door in
// the middle of a walk could keep a circle that covered it.
const min_distance: F32 = 15

// How far the white edge reaches that sets a shape off from a dark or a busy plan.
pub const casing: F32 = 1

// The sizes of what's drawn, in pixels.
pub data Style { radius: F32, line_width: F32 }

pub fn Style.of(radius: F32) -> Style { Style { radius, line_width: radius / 5 } }

// Where a circle's outline begins and ends, with its white edges.
pub fn Style.inner_radius(self) -> F32 { @radius - @line_width / 2 - casing }
pub fn Style.outer_radius(self) -> F32 { @radius + @line_width / 2 + casing }

// The radius of the circle at each position, in pixels.
pub type Radii = Map<Point, F32>

// A circle reaches a quarter of the way to its nearest neighbor.
fn radius_at(point: Point, points: [Point], full_radius: F32) -> F32 {
  var radius = full_radius
  for other in points {
    distance = point.distance_to(other)
    if distance >= min_distance { radius = min(radius, distance / 4) }
  }

  max(radius, min_radius)
}

pub fn fit(points: [Point], full_radius: F32) -> Radii {
  Map.of(points, point => (point, radius_at(point, points, full_radius)))
}
