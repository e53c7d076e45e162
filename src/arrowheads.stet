// Finds a place on a line for its arrowhead, where no circle covers it.
import shading { Vec2 }
import ./bundles { Axis }
import ./circles { Radii, Style }

// How far an arrowhead reaches from its middle, in widths of its line.
pub const reach: F32 = 2.5

// A part of a line, in pixels from its start.
pub data Span { start: F32, end: F32 }

// The parts of the line where an arrowhead would touch a circle, in the order of their starts.
fn covered(axis: Axis, length: F32, width: F32, radii: Radii) -> List<Span> {
  var spans = List<Span>()
  for door, radius in radii {
    clearance = Style.of(radius).outer_radius() + reach * width
    aside = axis.aside(door.center())
    if aside.abs() >= clearance { continue }
    (middle, half) = (axis.along(door.center()), (clearance * clearance - aside * aside).sqrt())
    if -half < middle < length + half {
      spans.push(Span { start: middle - half, end: middle + half })
    }
  }

  // A line that ends beside its circle needs room there too.
  for end in [0, length] {
    if not spans.any(span => span.start <= end <= span.end) {
      spans.push(Span { start: end - reach * width, end: end + reach * width })
    }
  }

  spans.sorted_by(span => span.start)
}

// What's between each span and those before it. Where they overlap, a gap ends before it starts.
fn gaps_between(spans: [Span]) -> List<Span> {
  var gaps = List<Span>(), covered_to: F32? = none
  for span in spans {
    if covered_to is some(start) { gaps.push(Span { start, end: span.start }) }
    covered_to = max(covered_to else span.end, span.end)
  }

  gaps
}

// `at` is from 0 to 1 along the line. It's buried if circles leave no room for it anywhere on that
// line, or if they hide most of the line.
pub data Arrowhead { at: F32, is_buried: Bool = false }

// Takes the clear place that's nearest to the `wanted` one, or else the one where circles overlap
// the least.
pub fn place(start: Vec2, end: Vec2, width: F32, wanted: F32, radii: Radii) -> Arrowhead {
  axis = Axis.through(start, end)
  length = (end - start).length()
  gaps = gaps_between(covered(axis, length, width, radii))
  clear = gaps
    .filter(gap => gap.start < gap.end)
    .map(gap => wanted.clamp(gap.start / length, gap.end / length))
  if clear.min_by(at => (at - wanted).abs()) is some(at) { return Arrowhead { at } }

  // There's no gap if one circle covers a line that only passes beside its own.
  widest = gaps.max_by(gap => gap.end - gap.start) else Span { start: 0, end: length }

  // Its barbs stay off the first circle, which has the same color.
  middle = max((widest.start + widest.end) / 2, 1.5 * width)
  Arrowhead { at: min(middle / length, 1), is_buried: true }
}
