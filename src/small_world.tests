// A small world for generated days, in which reads often tie and fall on the edge of the allowance.
import server/scenarios { write_file }

pub type Person = ann | bo | cy | di
pub type Second = Int where 0 <= it <= 9

pub table Door | x: Int? {
  west         | 20
  middle       | 60
  east         | 100
  roof         | none
}

pub data Row { second: Second, person: Person, door: Door }

// A period of the small world. Either end may be left out.
pub data Shift { from: Second? = none, until: Second? = none }

pub fn Shift.seconds(self) -> List<Int> {
  var seconds = List<Int>()
  for second in (@from else 0)..(@until else 10) { seconds.push(second) }
  seconds
}

pub fn Shift.options(self) -> Text {
  (@from.map(second => " --from 08:00:0{second}") else "")
    + (@until.map(second => " --until 08:00:0{second}") else "")
}

// Puts two ends in order. A period that's out of order is refused, as other tests show.
pub fn shift_between(one: Second?, other: Second?) -> Shift {
  (some(a), some(b)) = (one, other) else return Shift { from: one, until: other }
  if a == b { Shift { from: a } } else { Shift { from: min(a, b), until: max(a, b) } }
}

pub fn write_small_world(rows: [Row], pairs: [(Person, Person)]) {
  write_file(
    "log",
    "time,badge,door\n" + rows.map(row => "08:00:0{row.second},{row.person},{row.door}\n").join(""),
  )
  write_file("pairings", "visitor,escort\n" + pairs.map(pair => "{pair.0},{pair.1}\n").join(""))
  write_file("doors", "door,x,y\nwest,20,40\nmiddle,60,40\neast,100,40\n")
}
