#!/bin/sh
# Tests the output and exit codes of the built program, $PROGRAM. It runs in an empty folder.
set -eu

# Runs a command, saves what it prints in the files out and err, and checks its exit code.
expect_exit() {
  expected_code=$1
  shift
  code=0
  "$@" > out 2> err || code=$?
  if [ "$code" != "$expected_code" ]; then
    echo "$*: expected exit code $expected_code, but got $code: $(cat err)"
    exit 1
  fi
}

expect_text() {
  grep -qF -- "$2" "$1" || { echo "expected '$2' in $1, but got: $(cat "$1")"; exit 1; }
}

printf 'time,badge,door\n08:00:00,V1,Lobby\n08:00:05,E1,Lobby\n09:00:00,V1,Lab\n' > log.csv
printf 'P3 1 1 1 1 1 1' > plan.ppm
printf 'door,x,y\nLobby,0,0\n' > doors.csv
printf 'visitor,escort\nV1,E1\n' > pairings.csv
expect_exit 0 "$PROGRAM" --log log.csv --plan plan.ppm --doors doors.csv --pairings pairings.csv --seconds 10 --out map.ppm
expect_text out 'Unescorted crossings: 1 of 2'

expect_exit 2 "$PROGRAM" --log missing --plan plan.ppm --doors doors.csv --pairings pairings.csv --seconds 10 --out map.ppm
expect_text err 'no such file or folder'

expect_exit 0 "$PROGRAM" --help
expect_text out usage
