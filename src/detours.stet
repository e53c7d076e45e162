// Moves lines out from under one another, on a plan with few walks. Bundles only part the legs
// that are along one row of doors, and a line of one bundle can still cover a line of another.
import shading { Vec2 }
import ./circles { Style }
import ./doors { Point }
import ./geometry { Axis, Stroke }
import ./lanes { Lane }
import ./layers
import ./tangles { Scene }

// A busier plan is left as it is.
const max_walks = 5

// A line moves aside in steps, of which a circle's radius has this many.
const steps_per_radius = 8

// At the plan's edge, five lines that go around a small circle need this many steps.
const max_shift = 18

// Where a line may pass a door, in steps to the right: 0, 1, -1, 2 and so on.
const shifts: List<Int> =
  List.filled_by(2 * max_shift + 1, at => if at % 2 == 1 { (at + 1) / 2 } else { -at / 2 })

// How much of its usual width a narrowed line keeps.
const narrow_share: F32 = 0.6

// Where an arrowhead may go, from 0 to 1 along its line.
const arrow_places: List<F32> = [0.5, 0.3, 0.7, 0.1, 0.9]

// A line only moves if that takes away at least this much harm.
const min_gain: F32 = 0.02

// Each lane is still for the same walk, wherever it's drawn.
spec fn has_same_legs(one: [Lane], other: [Lane]) -> Bool {
  one.size == other.size and every at, lane in one { lane.leg == other[at].leg }
}

fn raised_if_mostly_under_circles(take lane: Lane, scene: Scene) -> Lane {
  if not lane.is_raised { lane.is_raised = scene.is_mostly_under_circles(lane) }
  lane
}

// Joins a door's circle to the `end` of a line, unless that's on its outline already.
fn link(door: Point, end: Vec2, width: F32, scene: Scene) -> Stroke? {
  (away, style) = (end - door.center(), Style.of(scene.radii[door]))
  if away.length() < style.radius + style.line_width / 2 { return none }
  Stroke { start: door.center() + away.normalize_or_zero() * style.radius, end, width }
}

fn moved(lane: Lane, line: Stroke, arrow_at: F32, scene: Scene) -> Lane {
  claim result.leg == lane.leg

  var option = Lane(lane.leg, line, lane.layer, arrow_at, scene.radii)
  option.links = [(lane.leg.start.point, line.start), (lane.leg.end.point, line.end)].filter_map(
    ((door, end)) => link(door, end, line.width, scene)
  )
  raised_if_mostly_under_circles(option, scene)
}

// A line that's shifted this far at both doors. It ends on their circles, or else beside them.
fn line_at(shift: Int, lane: Lane, is_narrow: Bool, scene: Scene) -> Stroke {
  (from, to) = (lane.leg.start.point, lane.leg.end.point)
  axis = Axis.through(from.center(), to.center())
  steps_ahead = F32(max(steps_per_radius * steps_per_radius - shift * shift, 0)).sqrt()
  aside = axis.across() * F32(shift) / F32(steps_per_radius)
  ahead = axis.ahead * steps_ahead / F32(steps_per_radius)
  usual = Style.of(min(scene.radii[from], scene.radii[to])).line_width
  Stroke {
    start: from.center() + (aside + ahead) * scene.radii[from],
    end: to.center() + (aside - ahead) * scene.radii[to],
    width: if is_narrow { max(narrow_share * usual, tangles.plain_width) } else { usual },
  }
}

fn shifted(lane: Lane, is_narrow: Bool, scene: Scene) -> List<Lane> {
  claim every option in result { option.leg == lane.leg }

  shifts.map(shift => moved(lane, line_at(shift, lane, is_narrow, scene), lane.arrow_at, scene))
}

// Other ways to draw a line, the tidiest first: with its arrowhead elsewhere, shifted, shifted and
// narrowed, and shifted at just one end.
fn choices(lane: Lane, scene: Scene) -> List<Lane> {
  claim every option in result { option.leg == lane.leg }

  line = lane.line
  tilted = shifts.flat_map(shift => {
    other = line_at(shift, lane, false, scene)
    [Stroke { ..line, start: other.start }, Stroke { ..line, end: other.end }]
  })

  arrow_places.map(at => moved(lane, line, at, scene))
    + shifted(lane, false, scene)
    + shifted(lane, true, scene)
    + tilted.map(other => moved(lane, other, lane.arrow_at, scene))
}

// Gives one line the option that does the least harm, or the earlier of two that are about as good.
fn choose(edit all: List<Lane>, at: Int, options: [Lane], scene: Scene) {
  proved require 0 <= at < all.size and every option in options { option.leg == all[at].leg }
  claim has_same_legs(all, old all)

  var best = copy all[at], least = scene.harm(all)
  for option in options {
    if least < min_gain { break }
    all[at] = option
    harm = scene.harm(all)
    if harm <= least - min_gain { (best, least) = (option, harm) }
  }

  all[at] = best
}

// Moves a line at a time, from the lowest up, for as long as that helps.
fn improve(edit all: List<Lane>, scene: Scene) {
  claim has_same_legs(all, old all)

  var harm = scene.harm(all)
  while harm >= min_gain {
    for at in layers.stacking_order(all) { choose(edit all, at, choices(all[at], scene), scene) }
    if scene.harm(all) == harm { return }
    harm = scene.harm(all)
  }
}

// Where lines box one another in, it can take a fresh start, with each put as near to the middle
// as those before it allow.
fn packed(lanes: [Lane], is_narrow: Bool, scene: Scene) -> List<Lane> {
  claim has_same_legs(result, lanes)

  var all = List<Lane>()
  for at, lane in lanes {
    options = shifted(lane, is_narrow, scene)
    all.push(options[0])
    choose(edit all, at, options, scene)
  }

  all
}

// Lines that are plain to follow already stay where they are.
pub fn untangle(take lanes: List<Lane>, scene: Scene) -> List<Lane> {
  claim has_same_legs(result, old lanes)

  if lanes.size > max_walks { return lanes }

  var best = lanes.map(lane => raised_if_mostly_under_circles(lane, scene))
  improve(edit best, scene)
  for is_narrow in [false, true] {
    if scene.harm(best) < min_gain { break }
    var fresh = packed(lanes, is_narrow, scene)
    improve(edit fresh, scene)
    if scene.harm(fresh) <= scene.harm(best) - min_gain { best = fresh }
  }

  best
}
