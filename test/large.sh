#!/bin/sh
# Runs a busy site's day through the built program, $PROGRAM: half a million reads in no order, by
# 200 visitors and their escorts among the staff, at 100 doors on a 4000 by 3000 plan.
set -eu

{ printf 'P6 4000 3000 255\n'; head -c 36000000 /dev/zero | tr '\0' '\360'; } > plan.ppm
awk 'BEGIN {
  print "door,x,y" > "doors.csv"
  for (d = 0; d < 100; d++) print "D" d "," 200 + d % 10 * 400 "," 150 + int(d / 10) * 300 > "doors.csv"

  print "visitor,escort" > "pairings.csv"
  print "time,badge,door"
  for (v = 0; v < 200; v++) {
    print "V" v ",E" v > "pairings.csv"
    for (step = 49; step >= 0; step--) {
      second = 28800 + step * 600 + v
      door = (v * 7 + step * (1 + v % 11)) % 101  # D100 has no position.
      row(second, "V" v, door)
      row(second + (step == 25 && v % 20 == 0 ? 31 : 30), "E" v, door)
    }
  }
  for (i = 0; i < 480000; i++) row(i * 7919 % 86400, "S" i % 5000, i % 100)
}
function row(second, badge, door) {
  printf "%02d:%02d:%02d,%s,D%d\n", second / 3600, second % 3600 / 60, second % 60, badge, door
}' > log.csv

run() {
  "$PROGRAM" --log log.csv --plan plan.ppm --doors doors.csv --pairings pairings.csv \
    --out map.ppm --seconds "$@" > report
}

run 30
grep -q '^Unescorted crossings: 10 of 10000 ' report
grep -qx "Unplaced reads: $(grep -c ',V.*,D100$' log.csv)" report
[ "$(head -n 2 map.ppm | tail -n 1)" = '4000 3000' ]
[ "$(wc -c < map.ppm)" -eq 36000017 ]

# Two shifts split the day's incidents between them. V100 reads a door at the very moment of the
# change, and the escorts of those just before it read theirs after it.
incidents() { grep '^[0-9:]*  V[0-9]* *D[0-9]* *E' report | tr -s ' '; }
incidents > whole
run 30 --until 12:11:40
grep -qx 'Period: start until 12:11:40, crossings outside it: 4900' report
grep -q '^Unescorted crossings: 5 of 5100 ' report
incidents > shifts
run 30 --from 12:11:40
grep -qx 'Period: 12:11:40 until end, crossings outside it: 5100' report
grep -q '^Unescorted crossings: 5 of 4900 ' report
incidents >> shifts
[ "$(wc -l < whole)" -eq 10 ]
diff whole shifts

# With this allowance, every read in the log is near enough in time to every other.
run 86400
grep -q '^Unescorted crossings: 0 of 10000 ' report

# Three visitors get sheets on the large plan, and then all 200 do on one a tenth as wide.
run_sheets() {
  "$PROGRAM" --log log.csv --plan "$1" --doors "$2" --pairings "$3" --seconds 30 --out map.ppm \
    --sheets sheets > report
}

head -n 4 pairings.csv > three.csv
run_sheets plan.ppm doors.csv three.csv
[ "$(cat sheets/* | wc -c)" -eq $((3 * 36000017)) ]

{ printf 'P6 400 300 255\n'; head -c 360000 /dev/zero; } > small.ppm
awk -F, 'NR == 1 { print; next } { print $1 "," $2 / 10 "," $3 / 10 }' doors.csv > near.csv
run_sheets small.ppm near.csv pairings.csv
[ "$(cat sheets/* | wc -c)" -eq $((200 * 360015)) ]
[ "$(grep -c '^Sheet .* unescorted of 50,' report)" -eq 200 ]
[ "$(grep -c ' yes .* 30 s after ' report)" -eq 9990 ]
[ "$(grep -c ' NO .* 31 s after ' report)" -eq 10 ]
