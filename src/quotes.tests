// Tests that ditto marks, stray quotes and line breaks never let one row swallow another.
import server/scenarios { run_command, write_file }
import ./main { command, expect_refusal, expect_report, one_visitor, refusal, with_sample }

const has_break = "has a line break in it, or a stray quote"

test "ditto marks in the pairings don't hide a visitor" with scenarios {
  with_sample(() => {
    write_file("pairings", "visitor,escort\nV3,E1\nV2,\"\nV1,\"\n")
    expect run_command(command) == refusal(1, "pairings: line 3: the escort {has_break}")
  })
}

test "ditto marks in an extra column don't hide a visitor" with scenarios {
  expect_refusal(
    "time,badge,door\n09:00:00,V-3,Lab\n",
    "visitor,escort,company\nV-1,E-7,Acme\nV-2,E-7,\"\nV-3,E-7,\"\n",
    refusal(1, "pairings: line 3: cell 3 {has_break}"),
  )
}

test "ditto marks in several columns don't hide rows of the pairings" with scenarios {
  pairings = """
    date,company,visitor,name,escort,host
    2027-01-07,Acme,V-1,Al,E-7,Kim
    ",",V-2,Bo,E-7,"
    ",",V-3,Cy,E-7,"

    """
  log =
    "time,badge,door\n09:00:00,V-1,Lab\n09:00:02,E-7,Lab\n10:00:00,V-2,Store\n11:00:00,V-3,Store\n"
  expect_refusal(log, pairings, refusal(1, "pairings: line 3: the escort {has_break}"))
}

test "ditto marks in several columns don't hide rows of the log" with scenarios {
  log = """
    site,area,time,received,badge,name,door,reader,result
    N,A,09:00:00,09:00:01,E-7,Kim,Lab,R1,ok
    ",",10:00:00,10:00:01,V-1,Al,Store,R2,"
    ",",11:00:00,11:00:01,V-2,Bo,Store,R2,"

    """
  expect_refusal(
    log,
    "visitor,escort\nV-1,E-7\nV-2,E-7\n",
    refusal(1, "log: line 3: cell 8 {has_break}"),
  )
}

test "a stray quote in the header doesn't hide a visitor" with scenarios {
  expect_refusal(
    "time,badge,door\n09:00:00,V-1,Lab\n",
    "visitor,escort,\"company\nV-1,E-7,\"\nV-2,E-7,Acme\n",
    refusal(1, "pairings: line 1: cell 3 {has_break}"),
  )
}

test "two stray quotes around a lone carriage return don't hide a visitor" with scenarios {
  expect_refusal(
    "time,badge,door\n09:00:00,V-1,Lab\n09:00:02,E-7,Lab\n10:00:00,V-2,Store\n",
    "visitor,escort,note\nV-1,E-7,\"\rV-2,E-7,\"\n",
    refusal(1, "pairings: line 2: cell 3 {has_break}"),
  )
}

test "a line break at a cell's edge is refused, and nothing is saved" with scenarios {
  expect_refusal(
    "time,badge,door\n09:00:00,E-7,Lab\n09:00:02,\"V-1\n\",Lab\n",
    one_visitor,
    refusal(1, "log: line 3: the badge {has_break}"),
  )
}

test "a note of several lines is refused, since it can't be told from stray quotes" with scenarios {
  expect_refusal(
    "time,badge,door,note\n09:00:00,V-1,Lab,\"held open\nfor a trolley\"\n09:00:05,E-7,Lab,\n",
    "visitor,escort\nV-1,E-7\n",
    refusal(1, "log: line 2: cell 4 {has_break}"),
  )
}

test "a quoted note on one line may have commas and doubled quotes" with scenarios {
  log = """
    time,badge,door,note
    09:00:00,V-1,Lab,"ladder, 6"" pipe"
    09:00:05,E-7,Lab,
    09:20:00,V-2,Store,

    """
  expected = """
    Unescorted crossings: 1 of 2 (no escort read within 30 s)
    Time      Visitor  Door   Assigned escorts  Log line
    09:20:00  V-2      Store  E-7               4

    Unplaced reads: 0

    Visitors: 2
    Visitor  Trail  Crossings  Unescorted
    V-1      blue   1          0
    V-2      green  1          1

    """
  expect_report(log, "visitor,escort,company\nV-1,E-7,\"Acme, Inc.\"\nV-2,E-7,\"\"\"\"\n", expected)
}
