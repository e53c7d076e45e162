// Writes the tables for the incident report.
import unicode
import ./doors { Doors }
import ./escort { Citation, Crossing, Pairing, Seconds, Time }
import ./palette { Ink }
import ./periods { Period }
import ./sheets { Sheet }

// A heading with its table below it, or by itself if there are no rows.
fn section<n>(heading: Str, columns: [Text; n], rows: [[Text; n]]) -> Text {
  if rows.is_empty() { return "{heading}\n" }
  var cells: List<List<Text>> = [copy columns[..]]
  for row in rows { cells.push(copy row[..]) }
  "{heading}\n{unicode.format_table(cells, [])}"
}

// What comes before the tables. `outside` is how many crossings they leave out.
pub fn period_heading(period: Period, outside: Int) -> Text {
  claim (result == "") == (period.from is none and period.until is none)

  if period.from is none and period.until is none { return "" }
  (from, until) = (period.from?.written else "start", period.until?.written else "end")
  "Period: {from} until {until}, crossings outside it: {outside}\n\n"
}

// Each visitor's escorts, as they're shown in a cell.
fn escort_names(pairings: [Pairing]) -> Map<Text, Text> {
  var names = Map<Text, Text>()
  for visitor, own in pairings.group_by(pairing => pairing.visitor) {
    escorts = Set.of(own.filter_map(pairing => pairing.escort)).keys()
    names[visitor] = if escorts.is_empty() { "(none)" } else { escorts.join(", ") }
  }

  names
}

pub fn incident_table(crossings: [Crossing], pairings: [Pairing], allowed: Seconds) -> Text {
  escorts_of = escort_names(pairings)
  rows = escort.unescorted(crossings).map(entry => {
    escorts = escorts_of.get(entry.badge) else panic("every crossing is a paired visitor's")
    [entry.written_time, entry.badge, entry.door, escorts, "{entry.line}"]
  })

  section(
    "Unescorted crossings: {rows.size} of {crossings.size} (no escort read within {allowed} s)",
    ["Time", "Visitor", "Door", "Assigned escorts", "Log line"],
    rows,
  )
}

pub fn unplaced_table(crossings: [Crossing], site: Doors) -> Text {
  rows = site.unplaced(crossings).map(entry => {
    reason = if site.positions.get(entry.door) is some(some(point)) {
      "{point.x},{point.y} is outside the plan"
    } else {
      "no position"
    }

    [entry.written_time, entry.badge, entry.door, reason, "{entry.line}"]
  })

  section(
    "Unplaced reads: {rows.size}",
    ["Time", "Visitor", "Door", "Not drawn because", "Log line"],
    rows,
  )
}

// The picture's key. It also shows a visitor with no reads at all, whose badge may be mistyped.
pub fn visitor_table(crossings: [Crossing], inks: Map<Text, Ink>) -> Text {
  var totals = Map<Text, Int>(), misses = Map<Text, Int>()
  for crossing in crossings { totals.increment(crossing.entry.badge) }
  for entry in escort.unescorted(crossings) { misses.increment(entry.badge) }

  rows = inks.map((visitor, ink) => {
    [visitor, "{ink.name}", "{totals.get(visitor) else 0}", "{misses.get(visitor) else 0}"]
  })

  section("Visitors: {rows.size}", ["Visitor", "Trail", "Crossings", "Unescorted"], rows)
}

type ExactSeconds = Decimal(6)

// When the escort read, in exact seconds from the visitor's read.
fn gap(escort_time: Time, visitor_time: Time) -> Text {
  if escort_time == visitor_time { return "0 s" }
  seconds = ExactSeconds.units((escort_time - visitor_time).abs()).text().without_trailing_zeros()
  "{seconds} s {if escort_time < visitor_time { "before" } else { "after" }}"
}

fn itinerary_row(citation: Citation, circle: Int?) -> [Text; 8] {
  entry = citation.crossing.entry
  nearest = citation.nearest
  [
    entry.written_time,
    entry.door,
    circle.map(number => "{number}") else "-",
    if citation.crossing.is_escorted { "yes" } else { "NO" },
    "{entry.line}",
    nearest?.badge else "-",
    nearest.map(cited => gap(cited.time, entry.time)) else "-",
    nearest.map(cited => "{cited.line}") else "-",
  ]
}

fn itinerary(sheet: Sheet, site: Doors) -> Text {
  circles = sheet.circle_numbers(site)
  rows = List.filled_by(circles.size, at => itinerary_row(sheet.citations[at], circles[at]))
  misses = escort.unescorted(sheet.crossings()).size

  // The badge is shown as it is in a cell, so that it can't send the terminal an escape.
  visitor = unicode.format_table([[sheet.visitor]], []).trim_suffix("\n")
  counts = "{misses} unescorted of {rows.size}"
  section(
    "Sheet {sheet.number}: {visitor}, {counts}, picture {sheet.picture_name()}",
    ["Time", "Door", "Circle", "Escorted", "Log line", "Nearest escort", "Gap", "Escort line"],
    rows,
  )
}

// Each comes after a blank line.
pub fn itineraries(all: [Sheet], site: Doors) -> Text {
  claim if all.is_empty() { result == "" }

  all.map(sheet => "\n{itinerary(sheet, site)}").join("")
}
