// Lays legs that run along one another side by side, as on a metro map. On one line, the last
// visitor to walk a corridor would hide everyone before them.
import shading { Vec2, sqrt }
import ./arrowheads
import ./bundles
import ./circles { Radii }
import ./doors { Point }
import ./geometry { Axis, Stroke }
import ./stops { Leg }

const min_width: F32 = 1

// How much of its lane a line fills.
const fill: F32 = 0.6

// How far to the side of a door a lane may pass, as a part of the circle's radius.
const max_shift: F32 = 0.85

// How wide a line may be, as a part of a circle's radius, for its arrowhead to fit beside that
// circle.
const max_width: F32 = 0.25

// A leg that's shorter than this many widths of a line could vanish under a band that crossed it.
const short_length: F32 = 30

// Lines of a higher layer go on top.
pub type Layer = (F32, F32)

// Where a leg is drawn.
pub data Lane {
  leg: Leg,
  line: Stroke,
  layer: Layer,
  arrow_at: F32,  // From 0 to 1 along the line.

  // A raised line is drawn over the circles. That's for one whose arrowhead has no clear place, and
  // on a plan with few walks, also for one that's mostly under circles (see detours.stet).
  is_raised: Bool = false,

  // If the line passes to the side of a circle, a link joins it to that.
  links: List<Stroke> = [],
}

// The arrowhead goes as near to `arrow_at` as the circles let it.
pub fn Lane.new(leg: Leg, line: Stroke, layer: Layer, arrow_at: F32, radii: Radii) -> Lane {
  claim result.leg == leg

  place = arrowheads.place(line, arrow_at, radii)
  Lane { leg, line, layer, arrow_at: place.at, is_raised: not place.is_clear }
}

pub fn Lane.barbs(self) -> [Stroke; 2] { arrowheads.barbs(@line, @arrow_at) }

// Whether there's any room for a line between the circles at a leg's two ends.
fn has_room(leg: Leg, radii: Radii) -> Bool {
  leg.start.point.distance_to(leg.end.point) > radii[leg.start.point] + radii[leg.end.point]
}

// The strip that a bundle's lanes have to keep to, in pixels to the right of its axis.
data Strip { left: F32, right: F32 }

// Cuts off what isn't between two offsets. If that's all of it, the nearest edge is left.
fn Strip.narrow(edit self, one: F32, other: F32) {
  @left = min(max(@left, min(one, other)), @right)
  @right = max(min(@right, max(one, other)), @left)
}

// Every line in the strip meets the circles at all of the `ends`. Where it can, it also passes the
// middle of each leg inside the plan, whose width and height are `plan_size`.
fn strip_for(axis: Axis, ends: [(Point, Point)], radii: Radii, plan_size: Vec2) -> Strip {
  var strip = Strip { left: -F32.infinity(), right: F32.infinity() }
  for (from, to) in ends {
    for door in [from, to] {
      (aside, reach) = (axis.aside(door.center()), max_shift * radii[door])
      strip.narrow(aside - reach, aside + reach)
    }
  }

  across = axis.across()
  for (from, to) in ends {
    middle = from.center().mix(to.center(), 0.5)
    aside = axis.aside(middle)
    for (at, step, size) in [(middle.x, across.x, plan_size.x), (middle.y, across.y, plan_size.y)] {
      // The plan's edges are half a pixel past the centers of its outer pixels.
      if step != 0 {
        strip.narrow(aside + (-0.5 - at) / step, aside + (size - 0.5 - at) / step)
      }
    }
  }

  strip
}

// Where a track is: `shift` pixels to the right of its axis. Its arrowheads are `stagger` of the
// way along each leg, counted in the axis's direction. `full_width` is the width that its
// lines would have with no other track beside them.
data Slot { axis: Axis, shift: F32, width: F32, full_width: F32, stagger: F32 }

// Returns the slot of each leg, by its position in the list.
fn slots_for(legs: [Leg], radii: Radii, line_width: F32, plan_size: Vec2) -> Map<Int, Slot> {
  var slots = Map<Int, Slot>()
  for bundle in bundles.gather(legs, radii) {
    ends =
      bundle.tracks.flat_map(track => track.map(at => (legs[at].start.point, legs[at].end.point)))
    var full_width = line_width
    for (from, to) in ends {
      full_width = min(full_width, max_width * min(radii[from], radii[to]))
    }

    // The lanes narrow as they multiply, and keep as near to the axis as the strip lets them.
    strip = strip_for(bundle.axis, ends, radii, plan_size)
    count = F32(bundle.tracks.size)
    spacing = min(full_width / fill, (strip.right - strip.left) / count)
    left = max(strip.left, min(-spacing * count / 2, strip.right - spacing * count))
    for index, track in bundle.tracks {
      // Neighbors' arrowheads are staggered, so that they don't touch.
      middle = F32(index) + 0.5
      slot = Slot {
        axis: bundle.axis,
        shift: left + middle * spacing,
        width: max(spacing * fill, min_width),
        full_width,
        stagger: 0.15 + 0.7 * middle / count,
      }

      for at in track { slots[at] = slot }
    }
  }

  slots
}

// Where the slot meets a door's circle. `side` is 1 for ahead of the door, and -1 for behind it.
fn Slot.meets(self, door: Vec2, radius: F32, side: F32) -> Vec2 {
  shift = @shift - @axis.aside(door)
  door + @axis.across() * shift + @axis.ahead * side * sqrt(radius * radius - shift * shift)
}

fn lane(leg: Leg, slot: Slot, radii: Radii, line_width: F32) -> Lane {
  claim result.leg == leg

  (from, to) = (leg.start.point.center(), leg.end.point.center())
  is_forward = slot.axis.along(from) < slot.axis.along(to)
  side: F32 = if is_forward { 1 } else { -1 }
  start = slot.meets(from, radii[leg.start.point], side)
  end = slot.meets(to, radii[leg.end.point], -side)
  stagger = if is_forward { slot.stagger } else { 1 - slot.stagger }

  // Short lines go over longer ones, and narrow lines over wider ones, since they can't hide those.
  length = min(leg.start.point.distance_to(leg.end.point), short_length * line_width)
  Lane(leg, Stroke { start, end, width: slot.width }, (-length, -slot.full_width), stagger, radii)
}

// Each line runs from the edge of one door's circle to the next one's.
pub fn lay_out(legs: [Leg], radii: Radii, line_width: F32, plan_size: Vec2) -> List<Lane> {
  // Every leg that there's room for gets one lane, and nothing else does.
  claim result.map(found => found.leg) == legs.filter(leg => has_room(leg, radii))

  // This follows from that. It's the form that floor_map.draw needs, to prove that no walk is lost.
  claim every leg in legs {
    if has_room(leg, radii) {
      any found in result { found.leg == leg }
    }
  }

  drawn = legs.filter(leg => has_room(leg, radii))
  slots = slots_for(drawn, radii, line_width, plan_size)
  List.filled_by(drawn.size, at => lane(drawn[at], slots[at], radii, line_width))
}
