// Gives each visitor a sheet for the incident file.
import ./doors { Doors, Point }
import ./escort { Citation, Crossing }
import ./stops

// How many of a badge's characters go into a picture's name.
const max_name_chars = 40

pub data Sheet { number: Int, visitor: Text, citations: List<Citation> }

// Returns a sheet for each visitor, numbered in their order.
pub fn deal(citations: [Citation], visitors: [Text]) -> List<Sheet> {
  claim result.size == visitors.size
  claim every at, sheet in result { sheet.number == at + 1 and sheet.visitor == visitors[at] }

  // A sheet has each of its visitor's reads once, in order, and nobody else's.
  claim every sheet in result {
    sheet.citations == citations.filter(citation => citation.crossing.entry.badge == sheet.visitor)
  }

  by_visitor = citations.group_by(citation => citation.crossing.entry.badge)
  List.filled_by(visitors.size, at => Sheet {
    number: at + 1,
    visitor: visitors[at],
    citations: if by_visitor.get(visitors[at]) is some(own) { own } else { [] },
  })
}

pub fn Sheet.crossings(self) -> List<Crossing> { @citations.map(citation => citation.crossing) }

// The number keeps two names apart, even where the badges come out alike.
pub fn Sheet.picture_name(self) -> Text {
  var name = "{@number}-"
  for char in @visitor.char_list().first_items(max_name_chars) {
    name.push_char(if char is 'a'..='z' | 'A'..='Z' | '0'..='9' | '-' { char } else { '_' })
  }

  "{name}.ppm"
}

// The number of each read's circle, or none if it's unplaced. The sheet's marks count from 1.
pub fn Sheet.circle_numbers(self, site: Doors) -> List<Int?> {
  spec circles = stops.marks(@crossings(), site)
  claim result.size == @citations.size
  claim every at, citation in @citations {
    match site.place(citation.crossing.entry.door) {
      some(point) => result[at] is some(number)
        and 1 <= number <= circles.size
        and circles[number - 1].point == point
      none => result[at] is none
    }
  }

  marks = stops.marks(@crossings(), site)
  var numbers = Map<Point, Int>()
  for at, mark in marks {
    invariant every point, number in numbers {
      1 <= number <= at and marks[number - 1].point == point
    }

    numbers[mark.point] = at + 1
  }

  @citations.map(citation => site.place(citation.crossing.entry.door).map(point => numbers[point]))
}
