// Decides which of the visitors' crossings were escorted.

const micros_per_second = 1_000_000

// Microseconds since 1970. The range has room for the years 0 to 9999.
pub type Time = Int where -(1 << 60) <= it <= 1 << 60
pub type Seconds = Int where it >= 0

// One row of the door-reader log.
pub data BadgeRead {
  time: Time,
  badge: Text,
  door: Text,
  written_time: Text = "",  // The time as the log has it, for the report.
  line: Int = 0,
}

// A visitor who was given no escort has a pairing with none.
pub data Pairing { visitor: Text, escort: Text?, line: Int = 0 }
  where escort != visitor, "a visitor can't be their own escort"

// A visitor's read, and the verdict on it.
pub data Crossing { entry: BadgeRead, is_escorted: Bool }

spec fn is_visitor(pairings: [Pairing], badge: Str) -> Bool {
  any pairing in pairings { pairing.visitor == badge }
}

spec fn is_assigned(pairings: [Pairing], visitor: Str, badge: Str) -> Bool {
  any pairing in pairings { pairing.visitor == visitor and pairing.escort == badge }
}

spec fn is_within(a: Int, b: Int, allowed: Int) -> Bool {
  -allowed * 1_000_000 <= a - b <= allowed * 1_000_000
}

// The rule, in the specification's words.
spec fn was_escorted(
  entry: BadgeRead,
  log: [BadgeRead],
  pairings: [Pairing],
  allowed: Int,
) -> Bool {
  any other in log {
    is_assigned(pairings, entry.badge, other.badge)
      and other.door == entry.door
      and is_within(other.time, entry.time, allowed)
  }
}

// Whether `later` is more than the allowed seconds after `earlier`. Dividing the gap, in place of
// multiplying the seconds, lets any number of seconds through without an overflow.
fn is_too_long(earlier: Time, later: Time, allowed: Seconds) -> Bool {
  claim result == (later - earlier > allowed * 1_000_000)

  (later - earlier).ceil_div(micros_per_second) > allowed
}

spec fn is_in_time_order(reads: [BadgeRead]) -> Bool { reads.sorted((a, b) => a.time < b.time) }

fn in_time_order(log: [BadgeRead]) -> List<BadgeRead> {
  claim is_permutation(result, log)
  claim is_in_time_order(result)
  claim keeps_ties(result, log, (a, b) => a.time < b.time)

  var ordered = copy log
  ordered.sort_by_int(entry => entry.time)
  ordered
}

fn has_read_near(reads: [BadgeRead], time: Time, allowed: Seconds) -> Bool {
  proved require is_in_time_order(reads)
  claim result == any other in reads { is_within(other.time, time, allowed) }

  first = reads.partition_point(other => is_too_long(other.time, time, allowed))
  first < reads.size and not is_too_long(time, reads[first].time, allowed)
}

// The reads of each badge at each door, in time order.
type ReadIndex = Map<(Text, Text), List<BadgeRead>>

spec fn is_index_of(index: ReadIndex, log: [BadgeRead]) -> Bool {
  (every key, reads in index {
    is_in_time_order(reads) and every entry in reads {
      log.has(entry) and entry.badge == key.0 and entry.door == key.1
    }
  })
    and every entry in log {
      index.get((entry.badge, entry.door)) is some(reads) and reads.has(entry)
    }
}

fn index_reads(ordered: [BadgeRead]) -> ReadIndex {
  proved require is_in_time_order(ordered)
  claim is_index_of(result, ordered)

  ordered.group_by(entry => (entry.badge, entry.door))
}

fn has_read(index: ReadIndex, badge: Str, door: Str, time: Time, allowed: Seconds) -> Bool {
  proved require every _, reads in index { is_in_time_order(reads) }
  claim every log: [BadgeRead] {
    if is_index_of(index, log) {
      result == any other in log {
        other.badge == badge and other.door == door and is_within(other.time, time, allowed)
      }
    }
  }

  index.get((badge, door)) is some(reads) and has_read_near(reads, time, allowed)
}

// Each visitor's pairings.
type Roster = Map<Text, List<Pairing>>

spec fn is_roster_of(roster: Roster, pairings: [Pairing]) -> Bool {
  (every visitor, own in roster {
    own.size > 0 and every pairing in own { pairings.has(pairing) and pairing.visitor == visitor }
  })
    and every pairing in pairings {
      roster.get(pairing.visitor) is some(own) and own.has(pairing)
    }
}

fn roster_of(pairings: [Pairing]) -> Roster {
  claim is_roster_of(result, pairings)

  pairings.group_by(pairing => pairing.visitor)
}

// Returns every visitor's reads in time order, each with its verdict.
pub fn judge(log: [BadgeRead], pairings: [Pairing], allowed: Seconds) -> List<Crossing> {
  claim result.map(crossing => crossing.entry)
    == in_time_order(log).filter(entry => is_visitor(pairings, entry.badge))
  claim every crossing in result {
    crossing.is_escorted == was_escorted(crossing.entry, log, pairings, allowed)
  }

  // No visitor's read goes unjudged, and no trail jumps back.
  claim every entry in log {
    if is_visitor(pairings, entry.badge) {
      any crossing in result { crossing.entry == entry }
    }
  }

  claim result.sorted((a, b) => a.entry.time < b.entry.time)

  // Nobody is cleared at a door that only they used.
  claim every crossing in result {
    if crossing.is_escorted {
      any other in log {
        other.door == crossing.entry.door and other.badge != crossing.entry.badge
      }
    }
  }

  ordered = in_time_order(log)
  roster = roster_of(pairings)
  index = index_reads(ordered)

  var crossings = List<Crossing>()
  for at, entry in ordered {
    invariant crossings.map(crossing => crossing.entry)
      == ordered[..at].filter(each => is_visitor(pairings, each.badge))
    invariant every crossing in crossings {
      crossing.is_escorted == was_escorted(crossing.entry, log, pairings, allowed)
    }

    prove roster.has(entry.badge) == is_visitor(pairings, entry.badge)
    own = roster.get(entry.badge) else continue
    is_escorted = own.any(pairing => {
      pairing.escort is some(escort) and has_read(index, escort, entry.door, entry.time, allowed)
    })

    prove if is_escorted { was_escorted(entry, ordered, pairings, allowed) }
    prove if was_escorted(entry, ordered, pairings, allowed) { is_escorted }
    prove is_escorted == was_escorted(entry, log, pairings, allowed)
    crossings.push(Crossing { entry, is_escorted })
  }

  crossings
}

// The rows of the incident table.
pub fn unescorted(crossings: [Crossing]) -> List<BadgeRead> {
  // The rows keep the crossings' order.
  claim result.map(entry => Crossing { entry, is_escorted: false })
    == crossings.filter(crossing => not crossing.is_escorted)

  // No incident is left out, and none is made up.
  claim every crossing in crossings { crossing.is_escorted or result.has(crossing.entry) }
  claim every entry in result { crossings.has(Crossing { entry, is_escorted: false }) }
  claim result.size == crossings.count(crossing => not crossing.is_escorted)

  // The report never jumps back in time.
  claim if crossings.sorted((a, b) => a.entry.time < b.entry.time) { is_in_time_order(result) }

  crossings.filter(crossing => not crossing.is_escorted).map(crossing => crossing.entry)
}

// A crossing, and the read by one of the visitor's escorts at that door that's nearest in time.
pub data Citation { crossing: Crossing, nearest: BadgeRead? }

// Whether one of the visitor's own escorts made this other read, at the same door.
spec fn is_by_escort(other: BadgeRead, entry: BadgeRead, pairings: [Pairing]) -> Bool {
  is_assigned(pairings, entry.badge, other.badge) and other.door == entry.door
}

// Whether `one` is nearer to the time than `other` is, or just as near and no later.
spec fn is_as_near(one: Int, other: Int, time: Int) -> Bool {
  (one - time).abs() < (other - time).abs()
    or ((one - time).abs() == (other - time).abs() and one <= other)
}

// Whether this is the read to cite for a visitor's, or there's rightly none.
spec fn is_nearest(
  nearest: BadgeRead?,
  entry: BadgeRead,
  log: [BadgeRead],
  pairings: [Pairing],
) -> Bool {
  (if nearest is some(cited) { log.has(cited) and is_by_escort(cited, entry, pairings) })
    and every other in log {
      if is_by_escort(other, entry, pairings) {
        nearest is some(cited) and is_as_near(cited.time, other.time, entry.time)
      }
    }
}

// Of several reads that are equally near, it's the earlier, and then the first in the list.
fn nearest_in(reads: [BadgeRead], time: Time) -> read BadgeRead? {
  proved require is_in_time_order(reads)
  claim if result is some(nearest) { reads.has(nearest) }
  claim every other in reads {
    result is some(nearest) and is_as_near(nearest.time, other.time, time)
  }

  next = reads.partition_point(other => other.time < time)
  if next == 0 { return reads.first() }
  earlier = reads[next - 1].time
  if next < reads.size and reads[next].time - time < time - earlier { return reads[next] }
  reads[reads.partition_point(other => other.time < earlier)]
}

fn is_nearer(one: BadgeRead, other: BadgeRead, time: Time) -> Bool {
  ((one.time - time).abs(), one.time, one.line)
    < ((other.time - time).abs(), other.time, other.line)
}

// `own` has the visitor's pairings.
fn nearest_escort(index: ReadIndex, own: [Pairing], entry: BadgeRead) -> BadgeRead? {
  proved require every _, reads in index { is_in_time_order(reads) }
  claim if result is some(cited) {
    any pairing in own {
      pairing.escort is some(escort)
        and index.get((escort, entry.door)) is some(reads)
        and reads.has(cited)
    }
  }

  claim every pairing in own {
    if pairing.escort is some(escort) and index.get((escort, entry.door)) is some(reads) {
      every other in reads {
        result is some(cited) and is_as_near(cited.time, other.time, entry.time)
      }
    }
  }

  var nearest: BadgeRead? = none
  for pairing in own {
    escort = pairing.escort else continue
    reads = index.get((escort, entry.door)) else continue
    found = nearest_in(reads, entry.time) else continue
    if nearest is some(best) and not is_nearer(found, best, entry.time) { continue }
    nearest = found
  }

  nearest
}

// Finds each crossing's nearest escort read, however far off. That means searching the reads of
// all the visitor's escorts, so it's kept out of `judge`, which can stop at the first that will do.
pub fn cite(crossings: [Crossing], log: [BadgeRead], pairings: [Pairing]) -> List<Citation> {
  claim result.map(citation => citation.crossing) == crossings
  claim every citation in result {
    is_nearest(citation.nearest, citation.crossing.entry, log, pairings)
  }

  // The read that's cited is within the allowed seconds exactly when the crossing was escorted.
  claim every allowed: Seconds {
    every citation in result {
      was_escorted(citation.crossing.entry, log, pairings, allowed)
        == (citation.nearest is some(cited)
          and is_within(cited.time, citation.crossing.entry.time, allowed))
    }
  }

  roster = roster_of(pairings)
  index = index_reads(in_time_order(log))
  crossings.map(crossing => {
    own = roster.get(crossing.entry.badge) else panic("every crossing is a paired visitor's")
    Citation { crossing, nearest: nearest_escort(index, own, crossing.entry) }
  })
}
