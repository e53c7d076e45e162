// Draws the day on the floor plan.
import shading { Rgb, Vec2, vec2, white }
import ./doors { Doors, Point }
import ./escort { Crossing }
import ./palette { Ink }
import ./picture { Picture }
import ./shapes
import ./stops { Mark }

// The plan shows through the red a little.
const alarm = picture.color(0xe60000).with_alpha(0.85)

// How far the white edge reaches that sets a shape off from a dark or a busy plan.
const casing: F32 = 1

// The sizes of what's drawn, in pixels.
data Style { radius: F32, line_width: F32 }

fn style_for(plan: Picture) -> Style {
  radius = max(F32(min(plan.width, plan.height)) / 32, 8)
  Style { radius, line_width: radius / 5 }
}

fn center_of(point: Point) -> Vec2 { vec2(F32(point.x), F32(point.y)) }

fn color_of(visitor: Str, inks: Map<Text, Ink>) -> Rgb {
  ink = inks.get(visitor) else panic("every visitor has a color")
  picture.color(ink.hex)
}

fn draw_marks(edit image: Picture, marks: [Mark], inks: Map<Text, Ink>, style: Style) {
  for mark in marks {
    center = center_of(mark.point)
    colors = mark.visitors.map(visitor => color_of(visitor, inks))
    shapes.ring(edit image, center, style.radius, style.line_width + 2 * casing, [white])
    shapes.ring(edit image, center, style.radius, style.line_width, colors)
  }

  // Red goes on last, so that a neighboring door's circle can't hide it.
  inner_radius = style.radius - style.line_width / 2 - casing
  for mark in marks {
    if mark.is_red {
      shapes.disc(edit image, center_of(mark.point), inner_radius, alarm)
    }
  }
}

pub fn draw(
  take plan: Picture,
  crossings: [Crossing],
  site: Doors,
  inks: Map<Text, Ink>,
) -> Picture {
  claim result.width == (old plan).width and result.height == (old plan).height

  style = style_for(plan)
  draw_marks(edit plan, stops.marks(crossings, site), inks, style)
  plan
}
