#!/bin/sh
# Tests the output and exit codes of the built program, $PROGRAM. It runs in an empty folder.
set -eu

# Runs a command, saves what it prints in the files out and err, and checks its exit code.
expect_exit() {
  expected_code=$1
  shift
  code=0
  "$@" > out 2> err || code=$?
  if [ "$code" != "$expected_code" ]; then
    echo "$*: expected exit code $expected_code, but got $code: $(cat err)"
    exit 1
  fi
}

expect_text() {
  grep -qF -- "$2" "$1" || { echo "expected '$2' in $1, but got: $(cat "$1")"; exit 1; }
}

project=$(dirname "$0")/..
python3 "$project/example/plan.py" > plan.ppm

run_example() {
  "$PROGRAM" --log "$project/example/log.csv" --plan plan.ppm --doors "$project/example/doors.csv" \
    --pairings "$project/example/pairings.csv" --seconds 30 --out "$@"
}

# The example prints what README.md says, and its picture has the plan's header and size.
expect_exit 0 run_example map.ppm
sed -n '/^    Unescorted crossings/,/^    V-103/{s/^    //;p;}' "$project/README.md" | diff - out
[ "$(head -n 3 map.ppm)" = "$(head -n 3 plan.ppm)" ]
[ "$(wc -c < map.ppm)" -eq "$(wc -c < plan.ppm)" ]

# Sheets leave that report and that picture as they are, and the first is the one in README.md.
mv out report
expect_exit 0 run_example with-sheets.ppm --sheets sheets
head -n "$(wc -l < report)" out | diff report -
cmp map.ppm with-sheets.ppm
sed -n '/^Sheet 1:/,/^$/p' out > first
sed -n '/^    Sheet 1:/,/^$/{s/^    //;p;}' "$project/README.md" | diff - first
[ "$(echo sheets/*)" = 'sheets/1-V-101.ppm sheets/2-V-102.ppm sheets/3-V-103.ppm' ]

# A shift's report begins with the line in README.md.
expect_exit 0 run_example shift.ppm --from 06:00:00 --until 14:00:00
[ "$(head -n 1 out)" = "$(sed -n 's/^    Period:/Period:/p' "$project/README.md")" ]

# A link doesn't get the picture saved over an input.
ln -s plan.ppm link.ppm
expect_exit 2 run_example link.ppm
expect_text err 'one of the input files'

# Nor does any kind of link get a sheet saved over an input, or over another picture.
expect_taken() {
  expect_exit 2 run_example "$1" --sheets taken
  expect_text err 'taken/2-V-102.ppm'
  [ ! -s out ]
  [ ! -e new.ppm ]
  [ ! -e taken/1-V-101.ppm ]
  rm -f taken/2-V-102.ppm
}

mkdir taken
for target in ../plan.ppm ../new.ppm 1-V-101.ppm; do
  ln -s "$target" taken/2-V-102.ppm
  expect_taken new.ppm
done
ln plan.ppm taken/2-V-102.ppm
expect_taken new.ppm
ln -s taken same
expect_taken same/2-V-102.ppm
ln -s taken/2-V-102.ppm ahead.ppm
ln -s ahead.ppm further.ppm
expect_taken ahead.ppm
expect_taken further.ppm

# The folder may be a link, and the day's picture may be reached through a new one, or thrown away.
expect_exit 0 run_example /dev/null --sheets same
[ -s taken/3-V-103.ppm ]
expect_exit 0 run_example fresh/../new.ppm --sheets fresh
cmp new.ppm map.ppm

rm plan.ppm
expect_exit 2 run_example map.ppm
expect_text err 'no such file or folder'

expect_exit 0 "$PROGRAM" --help
expect_text out usage
