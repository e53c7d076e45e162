// Measures how badly the lines of a layout are hidden, by one another and by circles.
import shading { Vec2 }
import ./circles { Radii, Style, casing, core_radius, roomy_distance }
import ./doors { Point }
import ./geometry { Axis, Span, Stroke, between, length_outside, overlap }
import ./lanes { Lane }
import ./layers
import ./outlines { Outline }

// A line that's thinner than this is faint, unless it happens to fill a row of pixels.
pub const plain_width: F32 = 1.6

// How much of a line others may cover by crossing it, in its own widths.
const crossing_length: F32 = 20

// Harm adds up each line's loss, which is the part of it that should be seen and isn't, and these.

// A line that needs links costs a little, so that it's only chosen where nothing else will do.
const link_cost: F32 = 0.03

// What a line loses for each pixel that it's thinner than the plain width.
const thinness_cost: F32 = 0.25

// A loss is also squared, so that one lost line counts for more than several that are a little
// hidden.
const squared_loss_weight: F32 = 8

// Losing this many arrowheads counts as a loss of one whole line, before that's squared.
const arrowheads_per_line: F32 = 10

// What the lines are drawn among. `plan_size` has the plan's width and height.
pub data Scene { radii: Radii, outlines: [Outline], red_doors: Set<Point>, plan_size: Vec2 }

// The middles of the outer pixels are on the plan, even after rounding.
fn Scene.on_plan(self, axis: Axis) -> Span {
  overlap(
    between(axis.origin.x, axis.ahead.x, -0.25, @plan_size.x - 0.75),
    between(axis.origin.y, axis.ahead.y, -0.25, @plan_size.y - 0.75),
  )
}

// The part of a line that's across the gap between its two circles, and isn't just beside one.
fn Scene.whole(self, lane: Lane) -> Span {
  (from, to) = (lane.leg.start.point, lane.leg.end.point)
  (first, last) = (Style.of(@radii[from]).outer_radius(), Style.of(@radii[to]).outer_radius())
  walk = Axis.through(from.center(), to.center())
  lane.line.axis().level_with(walk, first, from.distance_to(to) - last)
}

// Where outlines and red cover a line. One that's raised is still under the middles of red doors,
// and under a thick outline, which has no color to spare.
fn Scene.under_circles(self, lane: Lane) -> List<Span> {
  axis = lane.line.axis()
  var spans = List<Span>()
  for outline in @outlines {
    (center, style) = (outline.door.center(), outline.style())
    (inner, outer) = (style.inner_radius(), style.outer_radius())
    if axis.aside(center).abs() >= outer { continue }
    is_red = @red_doors.has(outline.door)
    if lane.is_raised {
      if is_red {
        spans.push(axis.in_disc(center, core_radius, lane.line.width / 2).span())
      }

      if outline.is_thick {
        spans.extend(axis.in_band(center, inner + casing, outer - casing))
      }
    } else {
      spans.extend(axis.in_band(center, if is_red { 0 } else { inner }, outer))
    }
  }

  spans
}

// Only a walk between doors that have room for it has to be seen.
fn must_show(lane: Lane) -> Bool {
  lane.leg.start.point.distance_to(lane.leg.end.point) >= roomy_distance
}

pub fn Scene.is_mostly_under_circles(self, lane: Lane) -> Bool {
  whole = @whole(lane)
  must_show(lane) and length_outside(@under_circles(lane), whole) < (whole.end - whole.start) / 2
}

// Where the `later` lines and their arrowheads cover one of a lane's strokes, or run into it.
fn under_lines(stroke: Stroke, lane: Lane, later: [Lane]) -> List<Span> {
  axis = stroke.axis()
  band = later.sum(other => (other.line.width + 2 * casing) * stroke.alignment(other.line))
  var spans = List<Span>()
  for other in later {
    // A wide line still shows on each side of a narrow one.
    if max(other.line.width + 2 * casing, band) < stroke.width / 2 { continue }

    // Side by side, two lines need half a width of space between them.
    edge = if layers.are_drawn_together(lane, other) { 0 } else { casing }
    margin = max(edge, stroke.width * stroke.alignment(other.line))
    spans.push(axis.near_stroke(other.line, margin))

    barb_margin = stroke.width / 4 + if other.is_raised { edge } else { 0 }
    for barb in other.barbs() { spans.push(axis.near_stroke(barb, barb_margin)) }
  }

  spans
}

// How much more of a line should be seen, as a part of its length. Other lines may cover up to a
// quarter of what the circles leave, and none of it may be off the plan. This aims for half of it
// to show, a little more than NOTES.md asks, unless the middle of one red door would cover more.
fn Scene.line_shortfall(self, lane: Lane, later: [Lane]) -> F32 {
  (whole, circled) = (@whole(lane), @under_circles(lane))
  (length, open) = (whole.end - whole.start, length_outside(circled, whole))
  least = min(length / 2, length - 2 * core_radius)
  wanted = max(open - min(open / 4, crossing_length * lane.line.width), least)
  seen = length_outside(circled + under_lines(lane.line, lane, later), whole)
  (max(wanted - seen, 0) + length_outside([@on_plan(lane.line.axis())], whole)) / length
}

// How much more of an arrowhead should be seen, from 0 to 1. One barb is enough.
fn arrowhead_shortfall(lane: Lane, later: [Lane]) -> F32 {
  seen = lane.barbs().sum(barb => {
    length = barb.length()
    length_outside(under_lines(barb, lane, later), Span { start: 0, end: length }) / length
  })

  max(1 - seen, 0)
}

// This is 0 if every line is plain to follow.
pub fn Scene.harm(self, all: [Lane]) -> F32 {
  ordered = layers.stacking_order(all).map(at => all[at])
  var total: F32 = 0
  for at, lane in ordered {
    if not lane.links.is_empty() { total += link_cost }
    if not must_show(lane) { continue }

    later = ordered[at + 1..]
    loss = @line_shortfall(lane, later) + max(plain_width - lane.line.width, 0) * thinness_cost
    arrowhead_loss = arrowhead_shortfall(lane, later) / arrowheads_per_line
    total += loss + squared_loss_weight * loss * loss + arrowhead_loss
  }

  total
}
