// Finds a place on a line for its arrowhead, where no circle covers it.
import shading { Vec2 }
import ./bundles { Axis }
import ./circles { Radii, Style }

// How far an arrowhead reaches from its middle, in widths of its line.
const reach: F32 = 2

// A part of a line, in pixels from its start.
data Span { start: F32, end: F32 }

// The parts of the line where an arrowhead would touch a circle, in the order of their starts.
fn covered(axis: Axis, length: F32, width: F32, radii: Radii) -> List<Span> {
  var spans = List<Span>()
  for door, radius in radii {
    clearance = Style.of(radius).outer_radius() + reach * width
    aside = axis.aside(door.center())
    if aside.abs() >= clearance { continue }
    (middle, half) = (axis.along(door.center()), (clearance * clearance - aside * aside).sqrt())
    if -half < middle < length + half {
      spans.push(Span { start: middle - half, end: middle + half })
    }
  }

  spans.sorted_by(span => span.start)
}

// What's between each span and those before it. Where they overlap, a gap ends before it starts.
fn gaps_between(spans: [Span]) -> List<Span> {
  var gaps = List<Span>(), covered_to: F32? = none
  for span in spans {
    if covered_to is some(start) { gaps.push(Span { start, end: span.start }) }
    covered_to = max(covered_to else span.end, span.end)
  }

  gaps
}

// Returns the clear place that's nearest to the `wanted` one. Both are from 0 to 1 along the line,
// which has to start and end on a circle.
pub fn place(start: Vec2, end: Vec2, width: F32, wanted: F32, radii: Radii) -> F32 {
  axis = Axis { origin: start, ahead: (end - start).normalize_or_zero() }
  length = (end - start).length()
  places = gaps_between(covered(axis, length, width, radii))
    .filter(gap => gap.start < gap.end)
    .map(gap => wanted.clamp(gap.start / length, gap.end / length))
  places.min_by(at => (at - wanted).abs()) else wanted
}
