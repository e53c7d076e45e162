// Reads a finished picture as the officer would, by looking at it. It knows nothing of how the
// picture was drawn, except that the plan was white.
import math { tau }
import shading { Vec2, vec2 }
import ./digits
import ./picture { Picture }

pub const paper: [u8; 3] = [255, 255, 255]

// The first two visitors' colors, and an incident's red as it looks on paper.
pub const blue_ink: [u8; 3] = [0x12, 0x57, 0xc9]
pub const green_ink: [u8; 3] = [0x0f, 0x7d, 0x35]
pub const red_ink: [u8; 3] = [234, 38, 38]

// Whether a pixel is an incident's red, on a plan of any shade.
pub fn is_red(pixel: [u8; 3]) -> Bool { pixel[0] > 190 and pixel[1] < 45 and pixel[2] < 45 }

fn color_at(map: Picture, point: Vec2) -> [u8; 3] {
  map.pixel(
    point.x.round().to_int_clamped(0, map.width - 1),
    point.y.round().to_int_clamped(0, map.height - 1),
  )
}

// How far a point is from the straight walk between two doors.
pub fn distance_to_walk(point: Vec2, from: Vec2, to: Vec2) -> F32 {
  if (point - from).dot(to - from) <= 0 { return (point - from).length() }
  if (point - to).dot(from - to) <= 0 { return (point - to).length() }
  ahead = (to - from).normalize_or_zero()
  (point - from).dot(vec2(-ahead.y, ahead.x)).abs()
}

// The color in the middle of each sixth of a circle, clockwise from the top.
pub fn sixths(map: Picture, center: Vec2, radius: F32) -> List<[u8; 3]> {
  List.filled_by(6, sixth => {
    angle = F32(tau) * (F32(sixth) + 0.5) / 6
    color_at(map, center + vec2(angle.sin(), -angle.cos()) * radius)
  })
}

// The strip between two doors, which reaches `half_width` pixels to each side.
pub data Corridor { from: Vec2, to: Vec2, half_width: Int }

// The color at a fraction of the way along, and some pixels to the right of the middle.
fn Corridor.look(self, map: Picture, along: F32, right: F32) -> [u8; 3] {
  ahead = (@to - @from).normalize_or_zero()
  color_at(map, @from.mix(@to, along) + vec2(-ahead.y, ahead.x) * right)
}

// A line that runs along a corridor. Its edges are in pixels to the right of the middle.
pub data Stripe { left: F32, right: F32, color: [u8; 3] }

// The lines that pass this fraction of the way along, from left to right.
pub fn Corridor.stripes(self, map: Picture, along: F32) -> List<Stripe> {
  offsets = List.filled_by(4 * @half_width + 1, step => F32(step) / 2 - F32(@half_width))
  var found = List<Stripe>()
  for run in offsets.split_where(offset => @look(map, along, offset) == paper) {
    if run.is_empty() { continue }
    color = @look(map, along, run[run.size / 2])
    found.push(Stripe { left: run[0], right: run[run.size - 1], color })
  }

  found
}

// How much of the way, from 0 to 1, this color can be seen. The two ends are left out.
pub fn Corridor.share_of(self, map: Picture, color: [u8; 3]) -> F32 {
  offsets = List.filled_by(4 * @half_width + 1, step => F32(step) / 2 - F32(@half_width))
  places = List.filled_by(50, step => 0.2 + 0.6 * F32(step) / 49)
  F32(places.count(along => offsets.any(right => @look(map, along, right) == color))) / 50
}

// How far along the ink is on average at this offset, away from the doors.
fn Corridor.ink_along(self, map: Picture, right: F32) -> F32? {
  inked = List
    .filled_by(800, step => 0.1 + F32(step) / 1000)
    .filter(along => @look(map, along, right) != paper)
  if inked.is_empty() { none } else { inked.sum() / F32(inked.size) }
}

// Whether the arrowhead that sticks out past this edge points from `from` to `to`, or none if there
// isn't one. `outward` is 1 for a right edge and -1 for a left one.
pub fn Corridor.points_ahead(self, map: Picture, edge: F32, outward: F32) -> Bool? {
  root = try @ink_along(map, edge + 1.5 * outward)
  barb = try @ink_along(map, edge + 4 * outward)
  root > barb
}

// What `look` finds in the pixels up to `reach` to each side of the center.
pub fn scan<T: Owned>(map: Picture, center: Vec2, reach: Int, look: fn(Int, Int) -> T?) -> List<T> {
  (column, row) = (center.x.to_int_clamped(0, map.width), center.y.to_int_clamped(0, map.height))
  var found = List<T>()
  for y in max(row - reach, 0)..min(row + reach + 1, map.height) {
    for x in max(column - reach, 0)..min(column + reach + 1, map.width) {
      if look(x, y) is some(seen) { found.push(seen) }
    }
  }

  found
}

// Whether a pixel would be taken for this ink, though it may be on a shape's smooth edge.
pub fn is_like(pixel: [u8; 3], ink: [u8; 3]) -> Bool {
  [0, 1, 2].all(channel => (Int(pixel[channel]) - ink[channel]).abs() <= 40)
}

// Whether a door would be taken for red, though its middle may be on the red's smooth edge.
pub fn looks_red(map: Picture, door: Vec2) -> Bool { is_like(color_at(map, door), red_ink) }

// The pixels that have this ink, up to `reach` to each side of the center.
pub fn find_ink(map: Picture, center: Vec2, reach: Int, ink: [u8; 3]) -> List<Vec2> {
  scan(map, center, reach, (x, y) => {
    if is_like(map.pixel(x, y), ink) { some(vec2(F32(x), F32(y))) } else { none }
  })
}

// Whether a pixel is mostly this ink, and otherwise paper, as a thin line's are.
fn is_tint(pixel: [u8; 3], ink: [u8; 3]) -> Bool {
  [60, 70, 80, 90, 100].any(percent => [0, 1, 2].all(channel => {
    (255 - (255 - Int(ink[channel])) * percent / 100 - pixel[channel]).abs() <= 24
  }))
}

// Whether this ink is anywhere between two distances from the center.
pub fn has_ink_around(map: Picture, center: Vec2, near: F32, far: F32, ink: [u8; 3]) -> Bool {
  scan(map, center, far.ceil().to_int() else panic("it's finite"), (x, y) => {
    if is_tint(map.pixel(x, y), ink) {
      some((vec2(F32(x), F32(y)) - center).length())
    } else {
      none
    }
  }).any(distance => near <= distance <= far)
}

// Whether this ink is anywhere across the corridor, at a fraction of the way along.
pub fn Corridor.has_ink(self, map: Picture, along: F32, ink: [u8; 3]) -> Bool {
  for step in -2 * @half_width..=2 * @half_width {
    pixel = @look(map, along, F32(step) / 2)
    if pixel != paper and is_tint(pixel, ink) { return true }
  }

  false
}

// Some ink in a corridor: how many pixels on from the first door, and to either side of the middle.
pub data Speck { along: F32, aside: F32, amount: F32 }

pub fn Corridor.speck(self, pixel: Vec2, amount: F32) -> Speck {
  (offset, ahead) = (pixel - @from, (@to - @from).normalize_or_zero())
  Speck { along: offset.dot(ahead), aside: offset.dot(vec2(-ahead.y, ahead.x)).abs(), amount }
}

// How far along the ink is on average, of that which is more than `edge` from the middle. A small
// arrowhead is only a few pixels, so each counts by its amount, and by how far it's past the edge.
fn center_past(specks: [Speck], edge: F32) -> F32 {
  outer = specks.filter(speck => speck.aside > edge)
  outer.sum(speck => speck.amount * (speck.aside - edge) * speck.along)
    / outer.sum(speck => speck.amount * (speck.aside - edge))
}

// Whether the ink of one line down the middle of a corridor has an arrowhead that points ahead, so
// that its barbs trail behind as they spread.
pub fn has_arrowhead(specks: [Speck]) -> Bool {
  spread = specks.map(speck => speck.aside).max() else return false
  tips = center_past(specks, 0.7 * spread)
  spread > 2.5
    and specks.all(speck => speck.aside <= 0.7 * spread or (speck.along - tips).abs() < spread)
    and center_past(specks, 0.4 * spread) > tips
}

// Where a number stands in a picture, with the pixel of blank space that's all around it.
pub data Reading { left: Int, top: Int, right: Int, bottom: Int, digit_height: Int }

pub fn Reading.touches(self, other: Reading) -> Bool {
  @left <= other.right and other.left <= @right and @top <= other.bottom and other.top <= @bottom
}

pub fn Reading.distance_to(self, point: Vec2) -> F32 {
  (vec2(F32(@left + @right - 1), F32(@top + @bottom - 1)) / 2 - point).length()
}

// Looks for the whole of this number, at any size, with its middle within `reach` of the door. It
// has to be white on red for a red door, and black on white for any other.
pub fn find_number(map: Picture, door: Vec2, reach: Int, number: Int, is_red: Bool) -> Reading? {
  (ink, blank): ([u8; 3], [u8; 3]) = if is_red { (paper, red_ink) } else { ([0, 0, 0], paper) }

  written = "{number}"
  for scale in 1..=6 {
    (width, height) = (digits.width(written) * scale + 2, 7 * scale + 2)
    found = scan(map, door, reach, (middle_x, middle_y) => {
      (left, top) = (middle_x - width / 2, middle_y - height / 2)
      if left < 0 or top < 0 or left + width > map.width or top + height > map.height {
        return none
      }

      for y in 0..height {
        for x in 0..width {
          is_inked = digits.is_inked(written, (x - 1).floor_div(scale), (y - 1).floor_div(scale))
          if map.pixel(left + x, top + y) != if is_inked { ink } else { blank } { return none }
        }
      }

      some(Reading {
        left,
        top,
        right: left + width,
        bottom: top + height,
        digit_height: 7 * scale,
      })
    })

    if found.first() is some(reading) { return reading }
  }

  none
}
