import server/scenarios
import ./main { expect_refusal, expect_report, one_visitor, refusal, run_day, with_sample }
import ./small_world { Second }

test "a visitor who's typed in the wrong case gets no all-clear" with scenarios {
  expect_refusal(
    "time,badge,door\n09:00:00,V-101,Lab\n",
    "visitor,escort\nv-101,E-7\n",
    refusal(1, "pairings: line 2: the visitor v-101 has no read, but the log has V-101"),
  )
}

test "a visitor whose badge has lost its leading zeros gets no all-clear" with scenarios {
  visitor = each("123A", "123a")
  expect_refusal(
    "time,badge,door\n09:00:00,V-1,Lab\n09:00:05,E-7,Lab\n09:30:00,00123A,Store\n",
    "visitor,escort\nV-1,E-7\n{visitor},E-7\n",
    refusal(1, "pairings: line 3: the visitor {visitor} has no read, but the log has 00123A"),
  )
}

test "of several twins, the first in each file is named, even an escort or a visitor"
    with scenarios {
  expect_refusal(
    "time,badge,door\n09:00:00,A1,Lab\n11:00:00,0B1,Lab\n08:00:00,B1,Lab\n",
    "visitor,escort\n0B1,b1\n\nb1,E-7\na1,0B1\nb1,E-8\n",
    refusal(1, "pairings: line 4: the visitor b1 has no read, but the log has 0B1"),
  )
}

test "a visitor with reads of their own is judged, whatever else the log has" with scenarios {
  expected = """
    Unescorted crossings: 1 of 2 (no escort read within 30 s)
    Time      Visitor  Door   Assigned escorts  Log line
    09:10:00  123      Store  E-7               5

    Unplaced reads: 0

    Visitors: 1
    Visitor  Trail  Crossings  Unescorted
    123      blue   2          1

    """
  expect_report(
    "time,badge,door\n09:00:00,123,Lab\n09:00:10,E-7,Lab\n09:05:00,0123,Store\n09:10:00,123,Store\n",
    "visitor,escort\n123,E-7\n",
    expected,
  )
}

test "other zeros don't make a twin, and a mistyped escort shows as an incident" with scenarios {
  expected = """
    Unescorted crossings: 1 of 1 (no escort read within 30 s)
    Time      Visitor  Door   Assigned escorts  Log line
    09:02:00  V-2      Store  e-7               4

    Unplaced reads: 0

    Visitors: 3
    Visitor  Trail   Crossings  Unescorted
    V-1      blue    0          0
    120      green   0          0
    V-2      purple  1          1

    """
  expect_report(
    "time,badge,door\n09:00:00,V-01,Lab\n09:01:00,1200,Lab\n09:02:00,V-2,Store\n09:02:05,E-7,Store\n",
    "visitor,escort\nV-1,E-7\n120,E-7\nV-2,e-7\n",
    expected,
  )
}

// Badges with the same stem are twins. Stems that look alike differ in some other way.
table Stem   | usual: Str | other_case: Str {
  plain      | "V-1a"     | "v-1A"
  inner_zero | "V-01a"    | "v-01A"
  last_zero  | "V-1a0"    | "v-1A0"
  accent     | "\u{e9}a"  | "\u{e9}A"
  big_accent | "\u{c9}a"  | "\u{c9}A"
  zero       | "0"        | "0"
}

type Zeros = Int where 0 <= it <= 2

data Badge { zeros: Zeros, stem: Stem, has_other_case: Bool }

fn Badge.written(self) -> Text {
  "0".repeat(@zeros) + if @has_other_case { @stem.other_case } else { @stem.usual }
}

test "the pairings are refused exactly when a visitor with no read has a twin in the log" (
  visitors: List<Badge>,
  reads: List<(Second, Badge)>,
) with scenarios {
  log = reads.map(((second, badge)) => "08:00:0{second},{badge.written()},Lab\n").join("")
  pairings = visitors.map(badge => "{badge.written()},E\n").join("")
  with_sample(() => {
    result = run_day("time,badge,door\n{log}", "visitor,escort\n{pairings}")
    for index, visitor in visitors {
      if reads.any(entry => entry.1.written() == visitor.written()) { continue }
      (_, twin) = reads.first_where(entry => entry.1.stem == visitor.stem) else continue
      problem = "the visitor {visitor.written()} has no read, but the log has {twin.written()}"
      expect result == refusal(1, "pairings: line {index + 2}: {problem}")
      return
    }

    expect result.exit_code == 0
  })
}

test "a twin is looked for in the whole log, and so are the visitor's own reads" with scenarios {
  log = "time,badge,door\n09:00:00,v-1,Lab\n"
  problem = "pairings: line 2: the visitor V-1 has no read, but the log has v-1"
  expect_refusal(log, one_visitor, refusal(1, problem), "--from 14:00:00")
  with_sample(() => {
    expect run_day("{log}15:00:00,V-1,Lab\n", one_visitor, "--until 14:00:00").exit_code == 0
  })
}
