// Draws shapes with smooth edges. A pixel's center has whole coordinates, and whatever falls
// outside the picture is cut off.
import math { tau }
import shading { Rgb, Rgba, Vec2, abs, saturate, vec2 }
import ./geometry { Axis, progress }
import ./picture { Picture }

// How much of a pixel a shape covers, if the pixel's center is this far outside the shape's edge.
fn coverage(distance: F32) -> F32 { saturate(0.5 - distance) }

// The start and the end of the rows or columns from `low` to `high`, of the `size` that there are.
fn span(low: F32, high: F32, size: picture.Side) -> (Int, Int) {
  (low.floor().to_int_clamped(0, size), (high.ceil() + 1).to_int_clamped(0, size))
}

// Blends every pixel within `reach` of the center with what `paint` gives for its offset.
fn paint_around(edit image: Picture, center: Vec2, reach: F32, paint: fn(Vec2) -> Rgba) {
  (left, right) = span(center.x - reach, center.x + reach, image.width)
  (top, bottom) = span(center.y - reach, center.y + reach, image.height)
  for y in top..bottom {
    for x in left..right { image.blend(x, y, paint(vec2(F32(x), F32(y)) - center)) }
  }
}

// A filled circle, less the parts that are nearer to one of the `neighbors` than to its center.
pub fn disc(edit image: Picture, center: Vec2, radius: F32, paint: Rgba, neighbors: [Vec2] = []) {
  gaps = neighbors.map(neighbor => neighbor - center).filter(gap => gap.length() <= 2 * radius + 1)
  paint_around(edit image, center, radius, offset => {
    var distance = offset.length() - radius
    for gap in gaps {
      distance = max(distance, (offset - gap / 2).dot(gap.normalize_or_zero()))
    }

    paint.rgb().with_alpha(paint.a * coverage(distance))
  })
}

// A circle's outline, which is shared among the colors in equal arcs, clockwise from the top.
// What's ahead of the `border`'s origin is left out.
pub fn ring(
  edit image: Picture,
  center: Vec2,
  radius: F32,
  width: F32,
  colors: [Rgb],
  border: Axis? = none,
) {
  require colors.size > 0

  paint_around(edit image, center, radius + width / 2, offset => {
    turn = shading.fract(offset.x.atan2(-offset.y) / F32(tau))
    arc = (turn * F32(colors.size)).floor().to_int_clamped(0, colors.size - 1)
    var distance = abs(offset.length() - radius) - width / 2
    if border is some(axis) { distance = max(distance, axis.along(center + offset)) }
    colors[arc].with_alpha(coverage(distance))
  })
}

// A straight line with round ends, whose color goes from `first` to `last`.
pub fn line(edit image: Picture, start: Vec2, end: Vec2, width: F32, first: Rgb, last: Rgb) {
  course = end - start
  reach = width / 2 + 0.5
  (top, bottom) = span(min(start.y, end.y) - reach, max(start.y, end.y) + reach, image.height)
  for y in top..bottom {
    // Only the part of the line that's near this row can touch it. Leaving out the rest makes a
    // diagonal cost its length, and not the area of the box around it.
    (enters, leaves) = if course.y == 0 {
      (start.x, end.x)
    } else {
      (
        start.x + course.x * saturate((F32(y) - reach - start.y) / course.y),
        start.x + course.x * saturate((F32(y) + reach - start.y) / course.y),
      )
    }

    (left, right) = span(min(enters, leaves) - reach, max(enters, leaves) + reach, image.width)
    for x in left..right {
      point = vec2(F32(x), F32(y))
      along = progress(point, start, course)
      distance = (point - start - course * along).length() - width / 2
      image.blend(x, y, first.mix(last, along).with_alpha(coverage(distance)))
    }
  }
}
