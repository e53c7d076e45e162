// Tests which badges and doors count as the same. twins.tests has the badges that nearly do.
import server/scenarios { CommandResult, run_command, write_file }
import ./inputs { parse_log, parse_pairings, parse_positions }
import ./main { command, run_day, sample_log, sample_pairings, with_sample }

// What this text is read as, in each of the five columns that hold a badge or a door.
fn read_everywhere(name: Str) -> List<Text> {
  entry = parse_log("time,badge,door\n08:00:00,{name},{name}")[0]
  pairings = parse_pairings("visitor,escort\n{name},\nV0,{name}")
  escort = pairings[1].escort else panic("the cell isn't blank")
  door = parse_positions("door,x,y\n{name},1,1").keys()[0]
  [entry.badge, entry.door, pairings[0].visitor, escort, door]
}

// Each letter of one name, in the ways that it can be written and still look the same.
const spellings: List<List<Text>> = [
  ["", " ", "\t", "\u{a0}", "\u{0}"],
  ["Z"],
  ["o"],
  ["\u{eb}", "e\u{308}", "e\u{200d}\u{308}"],
  [" ", "\u{a0}", "\u{2009}", "\u{202f}"],
  ["B"],
  ["-", "\u{2010}", "\u{2011}"],
  ["1"],
  ["", " ", "\u{3000}", "\u{0}\u{0}", "\u{1a}"],
]

const invisibles: List<Text> = [
  "",
  "\u{ad}",
  "\u{180e}",
  "\u{200b}",
  "\u{200e}",
  "\u{202a}",
  "\u{2060}",
  "\u{fe0f}",
  "\u{feff}",
]

test "names that look the same are the same, in every column" (choices: [(u8, u8); 9]) {
  var name = ""
  for at, (spelling, invisible) in choices {
    name.add(invisibles[Int(invisible) % invisibles.size])
    name.add(spellings[at][Int(spelling) % spellings[at].size])
  }

  expect read_everywhere(name).all(found => found == "Zo\u{eb} B-1")
}

test "names that look different stay different" {
  name = each("Zoe", "zo\u{eb}", "B 1", "B  1", "B\u{2014}1", "B\u{b2}", "007", "\u{8b66}\u{5099}")
  expect read_everywhere(name).all(found => found == name)
}

test "no kind of space around a badge hides its incident" with scenarios {
  // A badge that's pasted from a mail or a web page often brings a no-break space with it.
  space = each(" ", "\t", "\u{a0}", "\u{202f}", "\u{3000}")
  with_sample(() => {
    expected = run_command(command)
    write_file("pairings", sample_pairings.replace("V1", "{space}V1{space}"))
    expect run_command(command) == expected
    write_file("log", sample_log.replace(",", "{space},{space}"))
    expect run_command(command) == expected
  })
}

test "an invisible character in a badge doesn't hide its incident" with scenarios {
  with_sample(() => {
    expected = run_command(command)
    write_file("log", sample_log.replace("09:30:00,V1", "09:30:00,V1\u{200b}"))
    expect run_command(command) == expected
  })
}

test "a badge or a door that's only spelled alike doesn't clear a visitor" with scenarios {
  with_sample(() => {
    near_miss = each("e1,Lab 1", "E01,Lab 1", "E1,lab 1", "E1,Lab1", "E1,Lab  1", "E1,Lab 10")
    write_file("log", "time,badge,door\n08:00:00,V1,Lab 1\n08:00:00,{near_miss}\n")
    expect run_command(command).stdout.starts_with("Unescorted crossings: 1 of 1 ")
  })
}

test "what can't be seen in a name is ignored, but its case isn't" with scenarios {
  log = "\u{feff}Door,BADGE,Time\nLab\u{a0}1,V\u{2011}1,09:00:00\n,,\nLab 1,E-7\u{200b},09:00:05\nlab 1,V-1,09:00:10\n"
  expected = """
    Unescorted crossings: 1 of 2 (no escort read within 30 s)
    Time      Visitor  Door   Assigned escorts  Log line
    09:00:10  V-1      lab 1  E-7               5

    Unplaced reads: 1
    Time      Visitor  Door   Not drawn because  Log line
    09:00:10  V-1      lab 1  no position        5

    Visitors: 1
    Visitor  Trail  Crossings  Unescorted
    V-1      blue   2          1

    """
  (pairings, doors) = ("visitor,escort\n V-1 ,E-7\n", "door,x,y\nLab 1,0,0\n")
  with_sample(() => {
    expect run_day(log, pairings, doors: doors) == CommandResult { stdout: expected }
  })
}
