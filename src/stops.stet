// Decides what goes on the plan: where visitors stopped, and which doors are circled and red.
import ./doors { Doors, Point }
import ./escort { Crossing, Time }

// A crossing that has a place on the plan.
pub data Stop { visitor: Text, time: Time, point: Point, is_escorted: Bool }

// A circle. Doors that share a pixel, such as the readers on the two sides of one, share it.
pub data Mark { point: Point, visitors: List<Text>, is_red: Bool }

spec fn is_stop_of(stop: Stop, crossing: Crossing, site: Doors) -> Bool {
  site.place(crossing.entry.door) == stop.point
    and stop.visitor == crossing.entry.badge
    and stop.time == crossing.entry.time
    and stop.is_escorted == crossing.is_escorted
}

pub fn on_plan(crossings: [Crossing], site: Doors) -> List<Stop> {
  // Each placed crossing has one stop, in the same order, so ties can't change places.
  spec placed = crossings.filter(crossing => site.place(crossing.entry.door) is not none)
  claim result.size == placed.size
  claim every at, stop in result { is_stop_of(stop, placed[at], site) }

  claim every stop in result {
    any crossing in crossings { is_stop_of(stop, crossing, site) }
  }

  claim every crossing in crossings {
    if site.place(crossing.entry.door) is not none {
      any stop in result { is_stop_of(stop, crossing, site) }
    }
  }

  claim if crossings.sorted((a, b) => a.entry.time < b.entry.time) {
    result.sorted((a, b) => a.time < b.time)
  }

  crossings.filter_map(crossing => {
    entry = crossing.entry
    point = try site.place(entry.door)
    Stop { visitor: entry.badge, time: entry.time, point, is_escorted: crossing.is_escorted }
  })
}

pub fn marks(crossings: [Crossing], site: Doors) -> List<Mark> {
  // Every door that was crossed is circled if it's on the plan, and nothing else is.
  claim every crossing in crossings {
    if site.place(crossing.entry.door) is some(point) {
      any mark in result { mark.point == point }
    }
  }

  claim every mark in result {
    any crossing in crossings { site.place(crossing.entry.door) == mark.point }
  }

  // No number of escorted crossings makes up for one that wasn't.
  claim every mark in result {
    mark.is_red == any crossing in crossings {
      site.place(crossing.entry.door) == mark.point and not crossing.is_escorted
    }
  }

  // A circle names everyone who crossed there, once each, and nobody else.
  claim every mark in result {
    mark.visitors.all_distinct(visitor => visitor) and every visitor: Text {
      mark.visitors.has(visitor) == any crossing in crossings {
        site.place(crossing.entry.door) == mark.point and crossing.entry.badge == visitor
      }
    }
  }

  claim result.all_distinct(mark => mark.point)

  circle(on_plan(crossings, site))
}

fn visitors_of(stops: [Stop]) -> List<Text> {
  claim result.all_distinct(visitor => visitor)
  claim every stop in stops { result.has(stop.visitor) }
  claim every visitor in result {
    any stop in stops { stop.visitor == visitor }
  }

  Set.of(stops.map(stop => stop.visitor)).keys()
}

fn circle(stops: [Stop]) -> List<Mark> {
  claim every stop in stops {
    any mark in result { mark.point == stop.point }
  }

  claim every mark in result {
    any stop in stops { stop.point == mark.point }
  }

  claim every mark in result {
    mark.is_red == any stop in stops { stop.point == mark.point and not stop.is_escorted }
  }

  claim every mark in result {
    every stop in stops {
      if stop.point == mark.point { mark.visitors.has(stop.visitor) }
    }
  }

  claim every mark in result {
    every visitor in mark.visitors {
      any stop in stops { stop.point == mark.point and stop.visitor == visitor }
    }
  }

  claim every mark in result { mark.visitors.all_distinct(visitor => visitor) }
  claim result.all_distinct(mark => mark.point)

  unescorted_at = Set.of(stops.filter(stop => not stop.is_escorted).map(stop => stop.point))
  groups = stops.group_by(stop => stop.point)
  prove every point, here in groups {
    every stop in here { stop.point == point and stops.has(stop) }
  }

  groups.map((point, here) => Mark {
    point,
    visitors: visitors_of(here),
    is_red: unescorted_at.has(point),
  })
}

// The piece of a trail from one of a visitor's stops to their next.
pub data Leg { start: Stop, end: Stop }

// One visitor's trail: a leg from each of their stops to the next, unless they didn't move.
spec fn trail_through(own: [Stop]) -> [Leg] {
  if own.size < 2 { return [] }
  leg = Leg { start: own[own.size - 2], end: own[own.size - 1] }
  trail_through(own[..own.size - 1]) + if leg.start.point == leg.end.point { [] } else { [leg] }
}

// Whether `second` comes after `first`, with no stop of the same visitor between them.
spec fn is_next(stops: [Stop], first: Int, second: Int) -> Bool {
  0 <= first < second < stops.size
    and stops[first].visitor == stops[second].visitor
    and every between in first + 1..second { stops[between].visitor != stops[second].visitor }
}

// Returns the legs of every trail, in the order that they end. A trail passes over a read that
// has no place, and a second read at the same spot adds no leg.
pub fn legs(stops: [Stop]) -> List<Leg> {
  // This says exactly what each visitor's trail is.
  claim every visitor: Text {
    result.filter(leg => leg.start.visitor == visitor)
      == trail_through(stops.filter(stop => stop.visitor == visitor))
  }

  // The rest follow from that, but don't use `trail_through`, so they'd catch a slip in it.
  // No leg shows a walk that nobody made, by skipping a stop or by turning a tie around.
  claim every leg in result {
    any second in 0..stops.size {
      any first in 0..second {
        is_next(stops, first, second) and leg == Leg { start: stops[first], end: stops[second] }
      }
    }
  }

  // No move is left off the plan.
  claim every second, end in stops {
    every first, start in stops {
      if is_next(stops, first, second) and start.point != end.point {
        result.has(Leg { start, end })
      }
    }
  }

  // No trail jumps back in time.
  claim if stops.sorted((a, b) => a.time < b.time) {
    every leg in result { leg.start.time <= leg.end.time }
  }

  var found = List<Leg>(), latest = Map<Text, Stop>()
  for at, end in stops {
    invariant every visitor, stop in latest { stop.visitor == visitor and stops[..at].has(stop) }
    invariant every visitor: Text {
      latest.get(visitor) == stops[..at].filter(stop => stop.visitor == visitor).last()
    }

    invariant every visitor: Text {
      found.filter(leg => leg.start.visitor == visitor)
        == trail_through(stops[..at].filter(stop => stop.visitor == visitor))
    }

    invariant every visitor, stop in latest {
      any first in 0..at {
        stops[first] == stop and every later in first + 1..at { stops[later].visitor != visitor }
      }
    }

    invariant every stop in stops[..at] { latest.has(stop.visitor) }

    if latest.get(end.visitor) is some(start) and start.point != end.point {
      found.push(Leg { start, end })
    }

    latest[end.visitor] = end
  }

  found
}
