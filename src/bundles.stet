// Finds the legs that run along one another, such as those among the doors of one wall, and gives
// each of them a track where no other is.
import shading { Vec2 }
import ./circles { Radii }
import ./geometry { Axis }
import ./stops { Leg }

// Each track has the positions, in the list of legs, of some legs that don't overlap.
pub data Bundle { axis: Axis, tracks: List<List<Int>> }

// A door, and how far from an axis it may be and still count as on it.
data End { center: Vec2, slack: F32 }

// The leg at position `at`, with its ends in the same order whichever way it was walked.
data Segment { at: Int, first: End, last: End }

fn Segment.of(at: Int, leg: Leg, radii: Radii) -> Segment {
  (start, end) = (leg.start.point, leg.end.point)
  (first, last) = if (start.x, start.y) < (end.x, end.y) { (start, end) } else { (end, start) }
  Segment {
    at,
    first: End { center: first.center(), slack: radii[first] / 2 },
    last: End { center: last.center(), slack: radii[last] / 2 },
  }
}

fn Segment.course(self) -> Vec2 { @last.center - @first.center }

// The part of an axis that the leg at position `at` takes up.
data Stretch { at: Int, start: F32, end: F32 }

// Returns none unless both ends are within their slack of the axis. The stretch stops that much
// short of each end, so that two legs don't overlap just by meeting at a door.
fn Segment.stretch_on(self, axis: Axis) -> Stretch? {
  if axis.aside(@first.center).abs() > @first.slack { return none }
  if axis.aside(@last.center).abs() > @last.slack { return none }
  (first, last) = (axis.along(@first.center), axis.along(@last.center))
  Stretch {
    at: @at,
    start: min(first + @first.slack, last + @last.slack),
    end: max(first - @first.slack, last - @last.slack),
  }
}

// The stretches that are joined to that of the leg at position `at`, by a chain of overlaps.
fn chain_of(at: Int, stretches: [Stretch]) -> List<Stretch> {
  var chain = List<Stretch>(), reach = -F32.infinity()
  for stretch in stretches.sorted_by(stretch => stretch.start) {
    if stretch.start >= reach {
      if chain.any(link => link.at == at) { break }
      chain.clear()
    }

    chain.push(stretch)
    reach = max(reach, stretch.end)
  }

  chain
}

// Puts each stretch on the first track that's free by its start. They're sorted by their starts.
fn tracks_for(chain: [Stretch]) -> List<List<Int>> {
  var tracks = List<List<Int>>(), ends = List<F32>()
  for stretch in chain {
    if ends.find_where(end => end <= stretch.start) is some(free) {
      tracks[free].push(stretch.at)
      ends[free] = stretch.end
    } else {
      tracks.push([stretch.at])
      ends.push(stretch.end)
    }
  }

  tracks
}

// Each bundle follows its longest leg, and has its doors within half their radius of that line.
// No leg's two circles may overlap.
pub fn gather(legs: [Leg], radii: Radii) -> List<Bundle> {
  var waiting = List.filled_by(legs.size, at => Segment.of(at, legs[at], radii))
  waiting.sort_by(segment => -segment.course().length())

  var bundles = List<Bundle>(), is_taken = List.filled(legs.size, false)
  while waiting.first() is some(longest) {
    axis = Axis.through(longest.first.center, longest.last.center)
    chain = chain_of(longest.at, waiting.filter_map(segment => segment.stretch_on(axis)))
    for stretch in chain { is_taken[stretch.at] = true }
    if not is_taken[longest.at] { panic("a leg lies along its own axis") }
    waiting.retain(segment => not is_taken[segment.at])
    bundles.push(Bundle { axis, tracks: tracks_for(chain) })
  }

  bundles
}
