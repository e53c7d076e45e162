import server/scenarios
import ./main { expect_refusal, lab_and_store, one_visitor, refusal, run_day, with_sample }

test "a log's columns are found by name, whatever else the export has" {
  log = parse_log(
    "\u{feff}Door,Site, Badge ,TIME\r\n\"Lab, east\",HQ, V1 ,00:00:02\r\n\r\n,,,\r\nDock,HQ,E1,00:00:01"
  )
  expect log == [
    BadgeRead {
      time: 2_000_000,
      badge: "V1",
      door: "Lab, east",
      written_time: "00:00:02",
      line: 2,
    },
    BadgeRead { time: 1_000_000, badge: "E1", door: "Dock", written_time: "00:00:01", line: 5 },
  ]
}

expect parse_log("time,badge,door\n").is_empty()

test "a log with a bad row is refused, with its line" {
  start = "time,badge,door\n08:00:00,V1,Lab\n"
  expect parse_log(start + "08:00:01,,Lab") fails BadRow { line: 3, problem: "the badge is blank" }
  expect parse_log(start + "08:00:01,V1, ") fails BadRow { line: 3, problem: "the door is blank" }
  expect parse_log(start + each("noon,V1,Lab", "08:00:01,V1", "08:00:01,V1,\"Lab")) fails BadRow {
    line: 3,
    ..,
  }

  expect parse_log(start + "2027-01-07 08:00:01,V1,Lab") fails BadRow {
    line: 3,
    problem: "expected a time of day, as in the first row",
  }
}

test "a file without its header is refused" {
  expect parse_log(each("", "08:00:00,V1,Lab\n")) fails BadRow {
    line: 1,
    problem: "the header has no column named time",
  }

  expect parse_log("time,badge,door,Door\n") fails BadRow {
    line: 1,
    problem: "the header has two columns named door",
  }
}

test "a visitor may have several escorts, or none" {
  expect parse_pairings("visitor,escort\nV1,E1\nV1,E2\nV2,\n") == [
    Pairing { visitor: "V1", escort: "E1", line: 2 },
    Pairing { visitor: "V1", escort: "E2", line: 3 },
    Pairing { visitor: "V2", escort: none, line: 4 },
  ]
}

test "a pairing needs a visitor, who isn't the escort" {
  expect parse_pairings("visitor,escort\n,E1") fails BadRow {
    line: 2,
    problem: "the visitor is blank",
  }

  expect parse_pairings("visitor,escort\nV1, V1") fails BadRow {
    line: 2,
    problem: "a visitor can't be their own escort",
  }
}

test "a door has one position, or none" {
  positions = parse_positions("door,x,y\nLab,3,-4\nYard,,\nLab, 3, -4")
  expect positions == Map.of_pairs([("Lab", some(Point { x: 3, y: -4 })), ("Yard", none)])
  expect parse_positions("door,x,y\nLab,3,4\n" + each("Lab,3,5", "Lab,,")) fails BadRow {
    line: 3,
    problem: "an earlier row gives this door another position",
  }

  expect parse_positions("door,x,y\n" + each("Lab,3,", "Lab,,4", "Lab,3.5,4")) fails BadRow {
    line: 2,
    problem: "expected whole numbers of pixels for x and y",
  }
}

test "a blank row is skipped wherever it is, however many cells it has" {
  blank = each("", "  ", "\t", ",", ",,", " , ,,,")
  log = parse_log("{blank}\ntime,badge,door\n{blank}\n08:00:00,V1,Lab\n{blank}")
  expect log.map(entry => (entry.badge, entry.line)) == [("V1", 4)]
}

test "other columns may share a name" {
  log = parse_log("note,time,badge,{each("note", "Note")},door\na,08:00:00,V1,b,Lab\n")
  expect log.map(entry => (entry.badge, entry.door)) == [("V1", "Lab")]
}

test "a row with too few or too many cells is refused, since they may have slipped" {
  expect parse_log(
    "time,badge,door,note\n" + each("08:00:00,V1,Lab", "08:00:00,V1,Lab,east,x")
  ) fails BadRow { line: 2, problem: "a row has a different number of cells than the header" }
}

test "the header of a second pairings file isn't taken for a visitor" {
  expect parse_pairings("visitor,escort\nV1,E1\nescort,visitor\nE2,V2\n") fails BadRow {
    line: 3,
    problem: "this row is a second header",
  }
}

// One cell that's named like a column doesn't make a header.
expect parse_pairings("visitor,escort\nVisitor,E1\nV2,Escort").size == 2

test "a door with two positions stops the run" with scenarios {
  (log, doors) = ("time,badge,door\n09:00:00,V-1,Lab\n", "{lab_and_store}Lab,1,0\n")
  with_sample(() => {
    expect run_day(log, one_visitor, doors: doors)
      == refusal(1, "doors: line 4: an earlier row gives this door another position")
  })
}

test "two logs that are joined with both of their headers stop the run" with scenarios {
  log = "time,badge,door\n09:00:00,V-1,Lab\n09:00:05,E-7,Lab\ntime,badge,door\n10:00:00,V-1,Store\n"
  expect_refusal(log, one_visitor, refusal(1, "log: line 4: this row is a second header"))
}
