// Draws the day on the floor plan.
import shading { Rgb, Vec2, black, vec2, white }
import ./arrowheads
import ./circles { Radii, Style, casing, core_radius }
import ./detours
import ./doors { Doors }
import ./escort { BadgeRead, Crossing, Time }
import ./labels { Label }
import ./lanes { Lane }
import ./layers
import ./outlines { Look, Outline }
import ./palette { Ink }
import ./periods { Period }
import ./picture { Picture }
import ./shapes
import ./stops { Mark }
import ./tangles { Scene }

// The plan shows through the red a little.
const alarm = picture.color(0xe60000).with_alpha(0.85)

// The same red, as it looks on a white plan.
const solid_alarm = white.mix(alarm.rgb(), alarm.a)

// How near to white a trail is by the end of the day. It has to stay easy to see.
const max_fade: F32 = 0.62

// The sizes where doors aren't crowded.
fn style_for(plan: Picture) -> Style {
  Style.of(max(F32(min(plan.width, plan.height)) / 32, circles.min_radius))
}

// The times that trails fade between.
pub data Day { start: Time, end: Time }

pub fn Day.of(log: [BadgeRead], period: Period) -> Day {
  // It runs from the period's earliest read to its latest, whoever made them.
  claim every entry in log {
    if periods.is_during(entry.time, period) {
      result.start <= entry.time <= result.end
        and (any first in log { first.time == result.start })
        and (any last in log { last.time == result.end })
        and periods.is_during(result.start, period)
        and periods.is_during(result.end, period)
    }
  }

  times = log.map(entry => entry.time).filter(time => period.has(time))
  Day { start: times.min() else 0, end: times.max() else 0 }
}

fn Day.faded(self, color: Rgb, time: Time) -> Rgb {
  if @start == @end { return color }
  color.mix(white, max_fade * F32(time - @start) / F32(@end - @start))
}

fn color_of(visitor: Str, inks: Map<Text, Ink>) -> Rgb {
  ink = inks.get(visitor) else panic("every visitor has a color")
  picture.color(ink.hex)
}

fn draw_arrowhead(edit image: Picture, lane: Lane, color: Rgb, margin: F32 = 0) {
  for barb in lane.barbs() {
    shapes.line(edit image, barb.start, barb.end, barb.width + 2 * margin, color, color)
  }
}

fn draw_layer(edit image: Picture, all: [Lane], inks: Map<Text, Ink>, day: Day) {
  // The white edges go first, so that none of them rubs out a line beside it.
  for lane in all {
    for stroke in [lane.line] + lane.links {
      shapes.line(edit image, stroke.start, stroke.end, stroke.width + 2 * casing, white, white)
    }

    if lane.is_raised { draw_arrowhead(edit image, lane, white, casing) }
  }

  for lane in all {
    color = color_of(lane.leg.start.visitor, inks)
    first = day.faded(color, lane.leg.start.time)
    last = day.faded(color, lane.leg.end.time)
    shapes.line(edit image, lane.line.start, lane.line.end, lane.line.width, first, last)
    for link in lane.links {
      shade = if link.end == lane.line.start { first } else { last }
      shapes.line(edit image, link.start, link.end, link.width, shade, shade)
    }

    draw_arrowhead(edit image, lane, first.mix(last, lane.arrow_at))
  }
}

// Each layer's white edges set it off from the lines below it.
fn draw_trails(edit image: Picture, all: [Lane], inks: Map<Text, Ink>, day: Day) {
  ordered = layers.drawing_order(all).map(at => all[at])
  for layer in ordered.chunks_by(lane => lane.layer) { draw_layer(edit image, layer, inks, day) }
}

fn clear_doors(marks: [Mark]) -> List<Vec2> {
  marks.filter(mark => not mark.is_red).map(mark => mark.point.center())
}

fn draw_marks(edit image: Picture, marks: [Mark], outlines: [Outline], radii: Radii) {
  // The white edges go first, so that none of them rubs out a neighbor's colors.
  for outline in outlines { outline.draw_casing(edit image) }
  for outline in outlines { outline.draw(edit image) }

  // Red goes on last, so that a neighboring door's circle can't hide it. It stops halfway to a
  // door with no incident, which would otherwise look red too.
  clear = clear_doors(marks)
  for mark in marks {
    if mark.is_red {
      inner_radius = Style.of(radii[mark.point]).inner_radius()
      shapes.disc(edit image, mark.point.center(), inner_radius, alarm, clear)
    }
  }
}

fn may_paint(lane: Lane, point: Vec2) -> Bool {
  reach = arrowheads.reach * lane.line.width + 2 * casing
  lane.line.distance_to(point) < reach or lane.links.any(link => link.distance_to(point) < reach)
}

// Draws each outline again that has lost a color since the `earlier` looks, and returns those.
fn restore_outlines(edit image: Picture, outlines: [Outline], earlier: [Look]) -> List<Outline> {
  var spoiled = List<Outline>()
  for at, outline in outlines {
    if outline.has_lost_a_color(earlier[at], image) { spoiled.push(outline) }
  }

  for outline in spoiled { outline.draw(edit image) }

  spoiled
}

// Draws the middle of each red door again, if a raised line or a restored outline may have crossed
// it, since no number of walks may hide an incident.
fn restore_red(edit image: Picture, marks: [Mark], raised: [Lane], restored: [Outline]) {
  clear = clear_doors(marks)
  for mark in marks.filter(mark => mark.is_red) {
    center = mark.point.center()
    if raised.any(lane => may_paint(lane, center))
        or restored.any(outline => outline.may_paint(center)) {
      shapes.disc(edit image, center, core_radius, solid_alarm.opaque(), clear)
    }
  }
}

// A red door's number is on a red plate, so the door stays red even if the plate covers all of it.
fn draw_labels(edit image: Picture, all: [Label], inks: Map<Text, Ink>) {
  points = all.map(label => label.mark.point)
  for label in all {
    (digits, plate) = if label.mark.is_red { (white, solid_alarm) } else { (black, white) }
    frame = color_of(label.mark.visitors[0], inks)
    labels.draw(edit image, label, labels.Colors { digits, plate, frame }, points)
  }
}

pub fn draw(
  take plan: Picture,
  crossings: [Crossing],
  site: Doors,
  inks: Map<Text, Ink>,
  day: Day,
  is_numbered: Bool = false,
) -> Picture {
  // Otherwise a door could count as placed, and yet fall outside the picture.
  proved require site.plan_width == plan.width and site.plan_height == plan.height
  claim result.width == (old plan).width and result.height == (old plan).height

  // However busy the day, no leg or circle is dropped on its way to being drawn.
  claim before lanes.lay_out(all, _, _, _) { all == stops.legs(stops.on_plan(crossings, site)) }
  claim any lanes.lay_out returned laid_out {
    any detours.untangle(given, _) returned untangled {
      identical(given, laid_out)
        and any draw_trails(_, drawn, _, _) returned _ { identical(drawn, untangled) }
    }
  }

  // Every walk between doors at least 30 pixels apart has a lane.
  claim any detours.untangle returned laid_out {
    every leg in stops.legs(stops.on_plan(crossings, site)) {
      if leg.start.point.distance_to(leg.end.point) >= 30 {
        any lane in laid_out { lane.leg == leg }
      }
    }
  }

  claim any draw_marks(_, drawn, outlined, _) returned _ {
    drawn == stops.marks(crossings, site)
      and outlined.size == drawn.size
      and every at, outline in outlined { outline.door == drawn[at].point }
  }

  // Each circle gets its number, which is its place among the marks, as in the itinerary.
  claim if not is_numbered { draw_labels never called }
  claim if is_numbered {
    any draw_labels(_, drawn, _) returned _ {
      drawn.size == stops.marks(crossings, site).size and every at, label in drawn {
        label.mark == stops.marks(crossings, site)[at] and label.number == at + 1
      }
    }
  }

  style = style_for(plan)
  legs = stops.legs(stops.on_plan(crossings, site))
  marks = stops.marks(crossings, site)
  points = marks.map(mark => mark.point)
  prove every stop in stops.on_plan(crossings, site) { points.has(stop.point) }
  radii = circles.fit(points, style.radius)
  prove every leg in legs {
    if leg.start.point.distance_to(leg.end.point) >= 30 {
      radii[leg.start.point] + radii[leg.end.point] < leg.start.point.distance_to(leg.end.point)
    }
  }

  plan_size = vec2(F32(plan.width), F32(plan.height))
  outlines = marks.map(mark => {
    Outline(mark.point, mark.visitors.map(visitor => color_of(visitor, inks)), radii, plan)
  })

  red_doors = Set.of(marks.filter(mark => mark.is_red).map(mark => mark.point))
  bundled = lanes.lay_out(legs, radii, style.line_width, plan_size)
  laid_out = detours.untangle(bundled, Scene { radii, outlines, red_doors, plan_size })
  prove every leg in legs {
    if leg.start.point.distance_to(leg.end.point) >= 30 {
      any lane in laid_out { lane.leg == leg }
    }
  }

  draw_trails(edit plan, laid_out, inks, day)
  draw_marks(edit plan, marks, outlines, radii)

  raised = laid_out.filter(lane => lane.is_raised)
  looks = outlines.map(outline => outline.look(plan))
  draw_trails(edit plan, raised, inks, day)
  restored = restore_outlines(edit plan, outlines, looks)
  restore_red(edit plan, marks, raised, restored)

  if is_numbered {
    draw_labels(edit plan, labels.place(marks, radii, laid_out, plan), inks)
  }

  plan
}
