// Gives a line's arrowhead its shape, and finds a place for it where no circle covers it.
import shading { vec2 }
import ./circles { Radii, Style }
import ./geometry { Chord, Span, Stroke }

// How far an arrowhead reaches from its middle, in widths of its line.
pub const reach: F32 = 2.5

// An arrowhead's length and the width of its barbs, in widths of its line.
const head_length: F32 = 2.6
const barb_width: F32 = 0.8

// How far each barb spreads to the side, as a part of the arrowhead's length.
const spread: F32 = 0.6

// The two halves of an arrowhead whose middle is `at`, from 0 to 1 along the line.
pub fn barbs(line: Stroke, at: F32) -> [Stroke; 2] {
  back = (line.start - line.end).normalize_or_zero() * line.width * head_length
  side = vec2(-back.y, back.x) * spread
  tip = line.point_at(at) - back / 2
  barb = Stroke { start: tip, end: tip + (back + side), width: line.width * barb_width }
  [barb, Stroke { ..barb, end: tip + (back - side) }]
}

// The parts of the line where an arrowhead would touch a circle, in the order of their starts.
fn blocked(line: Stroke, radii: Radii) -> List<Span> {
  (axis, length, room) = (line.axis(), line.length(), reach * line.width)
  var spans = List<Span>()
  for door, radius in radii {
    clearance = Style.of(radius).outer_radius() + room
    if axis.aside(door.center()).abs() >= clearance { continue }
    chord = axis.in_disc(door.center(), clearance)
    if -chord.half < chord.middle < length + chord.half { spans.push(chord.span()) }
  }

  // A line that ends beside its circle needs room there too.
  for end in [0, length] {
    if not spans.any(span => span.start <= end <= span.end) {
      spans.push(Chord { middle: end, half: room }.span())
    }
  }

  spans.sorted_by(span => span.start)
}

// What's between each span and those before it. Where they overlap, a gap ends before it starts.
fn gaps_between(spans: [Span]) -> List<Span> {
  var gaps = List<Span>(), covered_to: F32? = none
  for span in spans {
    if covered_to is some(start) { gaps.push(Span { start, end: span.start }) }
    covered_to = max(covered_to else span.end, span.end)
  }

  gaps
}

// `at` is from 0 to 1 along the line. The place is clear if the arrowhead touches no circle there.
pub data Place { at: F32, is_clear: Bool }

// Takes the clear place that's nearest to the `wanted` one, or else the one where circles overlap
// the least.
pub fn place(line: Stroke, wanted: F32, radii: Radii) -> Place {
  length = line.length()
  gaps = gaps_between(blocked(line, radii))
  clear = gaps
    .filter(gap => gap.start < gap.end)
    .map(gap => wanted.clamp(gap.start / length, gap.end / length))
  if clear.min_by(at => (at - wanted).abs()) is some(at) { return Place { at, is_clear: true } }

  // There's no gap if one circle covers a line that only passes beside its own.
  widest = gaps.max_by(gap => gap.end - gap.start) else Span { start: 0, end: length }

  // Its barbs stay off the first circle, which has the same color.
  middle = max((widest.start + widest.end) / 2, 1.5 * line.width)
  Place { at: min(middle / length, 1), is_clear: false }
}
