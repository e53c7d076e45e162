// Decides what goes on the plan: where visitors stopped, and which doors are circled and red.
import ./doors { Doors, Point }
import ./escort { Crossing, Time }

// A crossing that has a place on the plan.
pub data Stop { visitor: Text, time: Time, point: Point, is_escorted: Bool }

// A circle. Doors that share a pixel, such as the readers on the two sides of one, share it.
pub data Mark { point: Point, visitors: List<Text>, is_red: Bool }

spec fn is_stop_of(stop: Stop, crossing: Crossing, site: Doors) -> Bool {
  site.place(crossing.entry.door) == stop.point
    and stop.visitor == crossing.entry.badge
    and stop.time == crossing.entry.time
    and stop.is_escorted == crossing.is_escorted
}

pub fn on_plan(crossings: [Crossing], site: Doors) -> List<Stop> {
  claim every stop in result {
    any crossing in crossings { is_stop_of(stop, crossing, site) }
  }

  claim every crossing in crossings {
    if site.place(crossing.entry.door) is not none {
      any stop in result { is_stop_of(stop, crossing, site) }
    }
  }

  claim if crossings.sorted((a, b) => a.entry.time < b.entry.time) {
    result.sorted((a, b) => a.time < b.time)
  }

  crossings.filter_map(crossing => {
    entry = crossing.entry
    point = try site.place(entry.door)
    Stop { visitor: entry.badge, time: entry.time, point, is_escorted: crossing.is_escorted }
  })
}

pub fn marks(crossings: [Crossing], site: Doors) -> List<Mark> {
  // Every door that was crossed is circled if it's on the plan, and nothing else is.
  claim every crossing in crossings {
    if site.place(crossing.entry.door) is some(point) {
      any mark in result { mark.point == point }
    }
  }

  claim every mark in result {
    any crossing in crossings { site.place(crossing.entry.door) == mark.point }
  }

  // No number of escorted crossings makes up for one that wasn't.
  claim every mark in result {
    mark.is_red == any crossing in crossings {
      site.place(crossing.entry.door) == mark.point and not crossing.is_escorted
    }
  }

  circle(on_plan(crossings, site))
}

fn circle(stops: [Stop]) -> List<Mark> {
  claim every stop in stops {
    any mark in result { mark.point == stop.point }
  }

  claim every mark in result {
    any stop in stops { stop.point == mark.point }
  }

  claim every mark in result {
    mark.is_red == any stop in stops { stop.point == mark.point and not stop.is_escorted }
  }

  unescorted_at = Set.of(stops.filter(stop => not stop.is_escorted).map(stop => stop.point))
  stops.group_by(stop => stop.point).map((point, here) => Mark {
    point,
    visitors: Set.of(here.map(stop => stop.visitor)).keys(),
    is_red: unescorted_at.has(point),
  })
}

// The piece of a trail from one of a visitor's stops to their next.
pub data Leg { start: Stop, end: Stop }

// Returns the legs of every trail, in the order that they end. A trail passes over a read that
// has no place, and a second read at the same spot adds no leg.
pub fn legs(stops: [Stop]) -> List<Leg> {
  claim every leg in result {
    leg.start.visitor == leg.end.visitor and stops.has(leg.start) and stops.has(leg.end)
  }

  claim if stops.sorted((a, b) => a.time < b.time) {
    every leg in result { leg.start.time <= leg.end.time }
  }

  var found = List<Leg>(), latest = Map<Text, Stop>()
  for at, end in stops {
    invariant every visitor, stop in latest { stop.visitor == visitor and stops[..at].has(stop) }

    if latest.get(end.visitor) is some(start) and start.point != end.point {
      found.push(Leg { start, end })
    }

    latest[end.visitor] = end
  }

  found
}
