// Straight lines, and the parts of them that other shapes cover. Lengths are in pixels.
import shading { Vec2, saturate, vec2 }

// A straight line across the plan. `ahead` has a length of 1.
pub data Axis { origin: Vec2, ahead: Vec2 }

pub fn Axis.through(origin: Vec2, next: Vec2) -> Axis {
  Axis { origin, ahead: (next - origin).normalize_or_zero() }
}

pub fn Axis.across(self) -> Vec2 { vec2(-@ahead.y, @ahead.x) }

// How far ahead of the origin a point is.
pub fn Axis.along(self, point: Vec2) -> F32 { (point - @origin).dot(@ahead) }

// How far to the right of the line a point is.
pub fn Axis.aside(self, point: Vec2) -> F32 { (point - @origin).dot(@across()) }

// A part of an axis, from its origin. It's empty unless it starts before it ends.
pub data Span { start: F32, end: F32 }

const everywhere = Span { start: -F32.infinity(), end: F32.infinity() }
const nowhere = Span { start: 0, end: 0 }

// Where a value that begins at `first`, and grows by `step` a pixel, is from `low` to `high`.
pub fn between(first: F32, step: F32, low: F32, high: F32) -> Span {
  if step == 0 {
    return if low <= first <= high { everywhere } else { nowhere }
  }

  (one, other) = ((low - first) / step, (high - first) / step)
  Span { start: min(one, other), end: max(one, other) }
}

pub fn overlap(one: Span, other: Span) -> Span {
  Span { start: max(one.start, other.start), end: min(one.end, other.end) }
}

// How much of the `whole` is in none of the `spans`.
pub fn length_outside(spans: [Span], whole: Span) -> F32 {
  var length: F32 = 0, reached = whole.start
  for span in spans.map(span => overlap(span, whole)).sorted_by(span => span.start) {
    if span.start < span.end {
      length += max(span.start - reached, 0)
      reached = max(reached, span.end)
    }
  }

  length + max(whole.end - reached, 0)
}

// A span that's given by its middle, and half of its length.
pub data Chord { middle: F32, half: F32 }

pub fn Chord.span(self) -> Span { Span { start: @middle - @half, end: @middle + @half } }

// Where a disc covers the axis, or anything up to `margin` to the side of it.
pub fn Axis.in_disc(self, center: Vec2, radius: F32, margin: F32 = 0) -> Chord {
  aside = max(@aside(center).abs() - margin, 0)
  Chord { middle: @along(center), half: max(radius * radius - aside * aside, 0).sqrt() }
}

// The two places where the axis crosses the band between two circles.
pub fn Axis.in_band(self, center: Vec2, inner_radius: F32, outer_radius: F32) -> [Span; 2] {
  (inner, outer) = (@in_disc(center, inner_radius).span(), @in_disc(center, outer_radius).span())
  [Span { ..outer, end: inner.start }, Span { ..outer, start: inner.end }]
}

// Where the axis is from `low` to `high` pixels along another.
pub fn Axis.level_with(self, other: Axis, low: F32, high: F32) -> Span {
  between(other.along(@origin), @ahead.dot(other.ahead), low, high)
}

// A straight line with round ends.
pub data Stroke { start: Vec2, end: Vec2, width: F32 }

pub fn Stroke.axis(self) -> Axis { Axis.through(@start, @end) }

pub fn Stroke.length(self) -> F32 { (@end - @start).length() }

// The point that's from 0 to 1 along it.
pub fn Stroke.point_at(self, at: F32) -> Vec2 { @start.mix(@end, at) }

// How far a point is from the stroke's middle line.
pub fn Stroke.distance_to(self, point: Vec2) -> F32 {
  (point - @point_at(progress(point, @start, @end - @start))).length()
}

// This is 1 for two strokes that are parallel, and 0 for two that are square to each other.
pub fn Stroke.alignment(self, other: Stroke) -> F32 { @axis().ahead.dot(other.axis().ahead).abs() }

// Where the axis is within `margin` of the stroke, whose ends are taken to be square.
pub fn Axis.near_stroke(self, stroke: Stroke, margin: F32) -> Span {
  (own, reach) = (stroke.axis(), stroke.width / 2 + margin)
  overlap(
    between(own.aside(@origin), @ahead.dot(own.across()), -reach, reach),
    @level_with(own, -reach, own.along(stroke.end) + reach),
  )
}

// How far along the line from `start` by `course` its nearest point to `point` is, from 0 to 1.
pub fn progress(point: Vec2, start: Vec2, course: Vec2) -> F32 {
  if course.length_squared() == 0 { return 0 }
  saturate((point - start).dot(course) / course.length_squared())
}
