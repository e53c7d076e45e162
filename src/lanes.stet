// Lays legs between the same two doors side by side, as on a metro map. On one line, the last
// visitor to walk a corridor would hide everyone before them.
import shading { Vec2, sqrt, vec2 }
import ./stops { Leg }

const min_width: F32 = 1

// How much of its lane a line fills.
const fill: F32 = 0.6

// Where a leg is drawn. `arrow_at` says how far along it its arrowhead is, from 0 to 1.
pub data Lane { leg: Leg, start: Vec2, end: Vec2, width: F32, arrow_at: F32 }

// The two ends of a leg, in the same order whichever way it was walked.
fn corridor_of(leg: Leg) -> ((Int, Int), (Int, Int)) {
  start = (leg.start.point.x, leg.start.point.y)
  end = (leg.end.point.x, leg.end.point.y)
  if start < end { (start, end) } else { (end, start) }
}

// Whether there's any room for a line between the circles at a leg's two ends.
fn has_room(leg: Leg, radius: F32) -> Bool {
  (leg.end.point.center() - leg.start.point.center()).length() > 2 * radius
}

// Lays out the leg that's number `index` of the `count` in its corridor.
fn lane(leg: Leg, index: Int, count: Int, radius: F32, line_width: F32) -> Lane {
  claim result.leg == leg

  from = leg.start.point.center()
  to = leg.end.point.center()
  ahead = (to - from).normalize_or_zero()
  is_forward = corridor_of(leg).0 == (leg.start.point.x, leg.start.point.y)
  across = vec2(-ahead.y, ahead.x) * if is_forward { 1 } else { -1 }

  // The lanes narrow as they multiply, so that they all still meet the circles.
  spacing = min(line_width / fill, 1.7 * radius / F32(count))
  shift = (F32(index) - F32(count - 1) / 2) * spacing
  inset = sqrt(radius * radius - shift * shift)

  // Neighbors' arrowheads are staggered, so that they don't touch.
  stagger = 0.15 + 0.7 * (F32(index) + 0.5) / F32(count)
  Lane {
    leg,
    start: from + across * shift + ahead * inset,
    end: to + across * shift - ahead * inset,
    width: max(spacing * fill, min_width),
    arrow_at: if is_forward { stagger } else { 1 - stagger },
  }
}

fn side_by_side(together: [Leg], radius: F32, line_width: F32) -> List<Lane> {
  claim result.map(found => found.leg) == together

  List.filled_by(together.size, at => lane(together[at], at, together.size, radius, line_width))
}

// Each line runs from the edge of one door's circle, which has this radius, to the next one's.
pub fn lay_out(legs: [Leg], radius: F32, line_width: F32) -> List<Lane> {
  // Every leg that there's room for gets a lane, and nothing else does.
  claim every leg in legs {
    if has_room(leg, radius) {
      any found in result { found.leg == leg }
    }
  }

  claim every found in result { legs.has(found.leg) and has_room(found.leg, radius) }

  var lanes = List<Lane>()
  corridors = legs.filter(leg => has_room(leg, radius)).group_by(corridor_of)
  prove every _, together in corridors {
    every leg in together { legs.has(leg) and has_room(leg, radius) }
  }

  prove every leg in legs {
    if has_room(leg, radius) {
      corridors.get(corridor_of(leg)) is some(together) and together.has(leg)
    }
  }

  for _, together in corridors {
    invariant every corridor, done in corridors {
      _rest.has(corridor) or every leg in done {
        any found in lanes { found.leg == leg }
      }
    }

    lanes.append(side_by_side(together, radius, line_width))
  }

  lanes
}
