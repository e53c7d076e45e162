fn at(second: u16, badge: Str, door: Str) -> BadgeRead {
  BadgeRead { time: Int(second) * 1_000_000, badge, door }
}

fn pair(visitor: Str, escort: Str) -> Pairing { Pairing { visitor, escort } }

fn verdicts(log: [BadgeRead], allowed: Seconds = 10) -> List<Bool> {
  pairings = [pair("vic", "eve"), pair("vic", "ed"), pair("val", "flo")]
  judge(log, pairings, allowed).map(crossing => crossing.is_escorted)
}

test "an escort's read counts up to the allowed seconds, before or after" {
  expect verdicts([at(100, "vic", "lab"), at(each(90, 100, 110), "eve", "lab")]) == [true]
  expect verdicts([at(100, "vic", "lab"), at(each(89, 111), "eve", "lab")]) == [false]
}

test "a microsecond too far doesn't count" {
  escort = BadgeRead { time: each(89_999_999, 110_000_001), badge: "eve", door: "lab" }
  expect verdicts([at(100, "vic", "lab"), escort]) == [false]
}

test "any of a visitor's escorts will do, and nobody else" {
  expect verdicts([at(100, "vic", "lab"), at(100, each("eve", "ed"), "lab")]) == [true]
  expect verdicts([at(100, "vic", "lab"), at(100, each("flo", "staff"), "lab")]) == [false]
  expect verdicts([at(100, "vic", "lab"), at(100, "val", "lab")]) == [false, false]
}

test "a read at another door never counts" {
  expect verdicts([at(100, "vic", "lab"), at(100, "eve", "lobby")]) == [false]
}

test "a visitor with no escort is never escorted" {
  crossings = judge([at(1, "vic", "lab")], [Pairing { visitor: "vic", escort: none }], 10)
  expect crossings == [Crossing { entry: at(1, "vic", "lab"), is_escorted: false }]
}

test "the smallest and the largest allowance" {
  expect verdicts([at(5, "vic", "lab"), at(5, "eve", "lab"), at(6, "vic", "lab")], 0)
    == [true, false]
  far_off = BadgeRead { time: 1 << 60, badge: "eve", door: "lab" }
  expect verdicts([at(5, "vic", "lab"), far_off], Int.max_value()) == [true]
}

test "crossings are in time order, with ties in log order" {
  log = [at(9, "vic", "c"), at(5, "vic", "z"), at(5, "val", "m"), at(5, "vic", "a")]
  crossings = judge(log, [pair("val", "eve"), pair("vic", "eve")], 10)
  expect crossings.map(crossing => crossing.entry.door) == ["z", "m", "a", "c"]
}

expect verdicts([]).is_empty()

// The log line that's cited for each of the visitors' reads. The first read is on line 1.
fn cited_lines(reads: [BadgeRead]) -> List<Int?> {
  log = List.filled_by(reads.size, index => BadgeRead { ..reads[index], line: index + 1 })
  pairings = [pair("vic", "eve"), pair("vic", "ed"), pair("val", "flo")]
  cite(judge(log, pairings, 10), log, pairings).map(citation => citation.nearest?.line)
}

test "the nearest escort's read is cited, however far off it is" {
  (first, second) = (each("eve", "ed"), each("eve", "ed"))
  visit = at(500, "vic", "lab")
  expect cited_lines([visit, at(1, first, "lab"), at(998, second, "lab")]) == [some(3)]
  expect cited_lines([visit, at(2, first, "lab"), at(999, second, "lab")]) == [some(2)]
}

test "of equally near reads, the earlier is cited, and then the first in the log" {
  (first, second) = (each("eve", "ed"), each("eve", "ed"))
  (visit, tie) = (at(100, "vic", "lab"), each(u16(90), 100, 110))
  expect cited_lines([visit, at(105, first, "lab"), at(95, second, "lab")]) == [some(3)]
  expect cited_lines([visit, at(tie, first, "lab"), at(tie, second, "lab")]) == [some(2)]
}

test "a stranger's read isn't cited, and nor is one at another door" {
  other = each(at(100, "flo", "lab"), at(100, "eve", "lobby"))
  expect cited_lines([at(100, "vic", "lab"), other]) == [none]
}
