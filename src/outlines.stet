// Shares each circle's outline among its visitors' colors. Only the part that can be seen is shared
// out, or the plan's edge or a neighbor's circle could hide a visitor.
import math { tau }
import shading { Rgb, Vec2, vec2, white }
import ./circles { Radii, Style, casing }
import ./doors { Point }
import ./geometry { Axis }
import ./picture { Picture }
import ./shapes

// An outline is made of this many equal arcs, clockwise from the top.
const arc_count = 256

const directions: List<Vec2> = List.filled_by(arc_count, arc => {
  angle = F32(tau) * (F32(arc) + 0.5) / F32(arc_count)
  vec2(angle.sin(), -angle.cos())
})

// How many colors a circle has to show plainly.
const max_colors = 4

// The fewest arcs that so many colors can share. That's what a door in a corner has.
const min_arcs = arc_count / 4

// What each of four colors has of the smallest whole circle, in square pixels.
const plain_area: F32 = 20

// The space that's left on each side of the border between two doors' colors, in pixels.
const seam: F32 = 0.5

// A circle's colors stop at the origin of the `axis`, which points to its neighbor. Before that,
// they may already be under the neighbor's red.
data Border { axis: Axis, neighbor: Vec2, red_radius: F32 }

fn Border.hides(self, point: Vec2) -> Bool {
  @axis.along(point) > 0 or (point - @neighbor).length() < @red_radius + casing
}

data Circle { center: Vec2, radius: F32, border: Border? = none }

fn Circle.point(self, arc: Int) -> Vec2 { @center + directions[arc] * @radius }

fn Circle.area(self, arcs: Int, width: F32) -> F32 {
  F32(tau) * @radius * width * F32(arcs) / F32(arc_count)
}

// Whether an arc is inside the plan, and on its own side of the border.
fn Circle.is_open(self, arc: Int, plan: Picture) -> Bool {
  point = @point(arc)
  0 <= point.x <= F32(plan.width - 1)
    and 0 <= point.y <= F32(plan.height - 1)
    and not (@border is some(border) and border.hides(point))
}

// The arcs that can be seen, clockwise from one that can't, or else from the top.
fn Circle.open_arcs(self, plan: Picture) -> List<Int> {
  are_open = List.filled_by(arc_count, arc => @is_open(arc, plan))
  start = are_open.find(false) else 0
  List.filled_by(arc_count, step => (start + step) % arc_count).filter(arc => are_open[arc])
}

// The border is `shift` pixels nearer to the other circle than halfway.
fn Circle.facing(self, other: Circle, shift: F32) -> Circle {
  ahead = (other.center - @center).normalize_or_zero()
  origin = (@center + other.center) / 2 + ahead * (shift - seam)
  red_radius = Style.of(other.radius).inner_radius()
  Circle {
    ..self,
    border: Border { axis: Axis { origin, ahead }, neighbor: other.center, red_radius },
  }
}

// Two circles are parted halfway, as their red is. At the plan's edge, that can leave the outer one
// too little, so then the border moves inward.
fn Circle.parted_from(self, other: Circle, plan: Picture) -> Circle {
  var best: F32 = 0, most_arcs = -1
  for step in 0..=32 {
    for side in [F32(1), -1] {
      shift = side * min(@radius, other.radius) * F32(step) / 32
      own = @facing(other, shift).open_arcs(plan)
      arcs = min(own.size, other.facing(self, -shift).open_arcs(plan).size)
      if arcs >= min_arcs { return @facing(other, shift) }
      if arcs > most_arcs { (best, most_arcs) = (shift, arcs) }
    }
  }

  @facing(other, best)
}

// The other circles that a door's overlaps.
fn overlapping(door: Point, radii: Radii) -> List<Circle> {
  reach = Style.of(radii[door]).outer_radius()
  radii.filter_map((other, radius) => {
    is_near = door.distance_to(other) < reach + Style.of(radius).outer_radius()
    if is_near and other != door { some(Circle { center: other.center(), radius }) } else { none }
  })
}

// The `colors` share the `open` arcs equally, in order. An outline that `must_show` them all may
// cover more of the walks to do so. In a crowd, that would leave nothing of the walks.
pub type Outline {
  pub readonly door: Point,
  pub readonly is_thick: Bool,
  circle: Circle,
  colors: List<Rgb>,
  open: List<Int>,
  must_show: Bool,
}

pub fn Outline.new(door: Point, take colors: List<Rgb>, radii: Radii, plan: Picture) -> Outline {
  // A circle only gives way to its nearest neighbor, so that no crowd can leave it with nothing.
  var circle = Circle { center: door.center(), radius: radii[door] }
  neighbors = overlapping(door, radii)
  if neighbors.min_by(other => (other.center - circle.center).length()) is some(nearest) {
    circle = circle.parted_from(nearest, plan)
  }

  // Where several colors have to share a part of a small circle, it's thicker to make up for that.
  open = circle.open_arcs(plan)
  must_show = neighbors.size <= 1 and colors.size <= max_colors
  share = circle.area(open.size, Style.of(circle.radius).line_width) / F32(colors.size)
  is_thick = must_show and open.size < arc_count and colors.size > 1 and share < plain_area
  Outline { door, is_thick, circle, colors, open, must_show }
}

pub fn Outline.style(self) -> Style {
  usual = Style.of(@circle.radius)
  if @is_thick { Style { ..usual, line_width: usual.line_width + 2 * casing } } else { usual }
}

fn Outline.width(self) -> F32 { @style().line_width }

// How many arcs it is from one to the other, the shorter way around.
fn arcs_between(one: Int, other: Int) -> Int {
  min((one - other).floor_mod(arc_count), (other - one).floor_mod(arc_count))
}

// A hidden arc has the color of the nearest open one, since its fringe may still show.
fn Outline.arc_colors(self) -> List<Rgb> {
  if @colors.size == 1 or @open.is_empty() or @open.size == arc_count { return @colors }
  List.filled_by(arc_count, arc => {
    nearest = @open.find_min_by(open => arcs_between(arc, open)) else panic("some are open")
    @colors[nearest * @colors.size / @open.size]
  })
}

pub fn Outline.draw_casing(self, edit image: Picture) {
  shapes.ring(edit image, @circle.center, @circle.radius, @width() + 2 * casing, [white])
}

pub fn Outline.draw(self, edit image: Picture) {
  shapes.ring(
    edit image,
    @circle.center,
    @circle.radius,
    @width(),
    @arc_colors(),
    @circle.border?.axis,
  )
}

// What the picture has in the middle of each open arc.
pub type Look = List<[u8; 3]>

pub fn Outline.look(self, image: Picture) -> Look {
  @open.map(arc => {
    point = @circle.point(arc)
    (some(x), some(y)) =
      (point.x.round().to_int(), point.y.round().to_int()) else panic("it's finite")
    image.pixel(x, y)
  })
}

// Whether too little is left of a color, after what's been drawn since an `earlier` look.
pub fn Outline.has_lost_a_color(self, earlier: Look, image: Picture) -> Bool {
  now = @look(image)
  if not @must_show or now == earlier { return false }
  var kept = List.filled(@colors.size, 0)
  for at, pixel in now {
    if pixel == earlier[at] { kept[at * @colors.size / @open.size] += 1 }
  }

  kept.any(arcs => @circle.area(arcs, @width()) < plain_area)
}

pub fn Outline.may_paint(self, point: Vec2) -> Bool {
  ((point - @circle.center).length() - @circle.radius).abs() < @width()
}
