# Escort Trail Floor Map

This command is for a security office that has to show that every visitor was escorted through its
controlled doors. It reads the day's door log, prints the crossings that had no escort as a table for
the incident report, and draws each visitor's trail on the floor plan.

A crossing is a visitor's read at a door. It's escorted when one of that visitor's assigned escorts
read the same door within the allowed seconds, before or after. Before you rely on a report with no
incidents, read [What can give a false all-clear](#what-can-give-a-false-all-clear).

## Running it

From the top of the project, these commands build the program and run it on the example day:

    stet build
    python3 example/plan.py > tmp/plan.ppm
    tmp/main --log example/log.csv --plan tmp/plan.ppm --doors example/doors.csv \
      --pairings example/pairings.csv --seconds 30 --out tmp/map.ppm

That saves the picture in tmp/map.ppm, and prints:

    Unescorted crossings: 2 of 17 (no escort read within 30 s)
    Time      Visitor  Door         Assigned escorts  Log line
    11:47:20  V-101    Server room  E-7, E-9          13
    13:15:12  V-102    Workshop     E-4               21

    Unplaced reads: 1
    Time      Visitor  Door        Not drawn because  Log line
    14:02:11  V-102    Roof hatch  no position        24

    Visitors: 3
    Visitor  Trail   Crossings  Unescorted
    V-101    blue    6          1
    V-102    green   6          1
    V-103    purple  5          0

The first table lists the incidents. The second lists the reads that are judged but can't be drawn,
because the door isn't in the doors file, has a blank x and y, or lies outside the picture. The third
is the picture's key.

In the picture, each trail has its visitor's color, and pales as the day goes on. Every door that a
visitor crossed is circled in the colors of those who crossed it, and is filled in red if any of those
crossings was unescorted.

| Option | What it takes |
|-|-|
| `--log` | The door log is a CSV file with the columns `time`, `badge` and `door`. Its rows may be in any order. Times look like `08:15:00`, `2027-01-07 08:15:00` or `2027-01-07T08:15:00+01:00`, the same way in every row. |
| `--plan` | The floor plan is a PPM picture, P3 or P6. |
| `--doors` | This CSV file has the columns `door`, `x` and `y`, in pixels from 0,0 at the top left. |
| `--pairings` | This CSV file has the columns `visitor` and `escort`, and a row for each pair of badges. Leave `escort` blank for a visitor who had none. |
| `--seconds` | The allowed seconds are a whole number. |
| `--out` | The picture is saved here, as P6. |
| `--sheets` | If you give this folder, each visitor gets [a sheet](#sheets-for-the-incident-file). |
| `--from`, `--until` | If you give either or both, the report covers just [that period](#one-shift-of-a-longer-log). |

## What can give a false all-clear

The command gives no warning for any of these, and each can hide an incident.

In the pairings:
- **A badge that isn't listed as a visitor isn't checked.** Pairings with only a header give "0 of 0"
  for any log. If a row's two badges are swapped, the escort is checked and the visitor isn't. So see
  that the Visitors table has everyone whom you expect.
- **Most typing slips go unnoticed.** Badges match exactly, so a mistyped visitor is listed with 0
  crossings. Check each of those. Only a twin is refused, which is a badge that differs just in the case
  of A to Z or in zeros at its very start (`v-101` and `V-101`, or `123` and `00123`).
- **One exact read turns off that refusal,** even if it's outside the period. If the log has both `V-1`
  and `v-1`, and the pairings have `V-1`, the reads of `v-1` aren't checked.
- **Two badges in one cell are taken for one badge.** The visitor `"V-1, V-2"` has 0 crossings, and
  neither person is checked. The escort `"E-7, E-9"` clears nobody, though the incident table shows it
  just as it shows two real escorts. Give each pair its own row.
- **The pairings apply to the whole log,** even if they have dates. So each day, or each loan of a
  badge, needs its own run and its own pairings. Otherwise the morning's escort clears the afternoon's
  guest.
- **Two visitors can clear each other,** if the pairings make each the other's escort.

In the log:
- **Every row is taken for a read,** so an escort's denied swipe would clear a visitor. Leave denied
  swipes out of the export.
- **Other columns, such as `building` or `direction`, are ignored.** So an escort at a door of the same
  name in another building, or going the other way, clears a visitor.
- **Times are taken as written.** A log that runs past midnight needs dates, or one day's escort can
  clear the next day's visitor, and a read just across midnight doesn't count. A log that spans a clock
  change needs offsets, or a read that was an hour away counts in the hour that the clocks repeat.
- **A period that the log doesn't cover looks like a quiet shift.** A mistyped year in `--from` gives
  "0 of 0", and only the count of crossings outside the period hints at why.

## When a run is refused

The command exits with 0 once it has made the report, whatever that found. It exits with 1 for a
mistake in an input, 2 for a wrong option or a file that can't be read, and 3 if output can't be
written. A refused input prints no table, makes no folder, and leaves any old picture as it was.

A row that can't be read stops the run, wherever it is, and the message gives its line. So do these:
- **A visitor has no read, but the log has a twin of their badge.** Correct the pairings.
- **The log's times have no dates, and a column named `date`, in any case, has two different values.**
  The log is refused at the first row that differs, whatever the period. Put the dates in the `time`
  column. The values are compared as text, without the spaces around them, and blank ones are passed over.
- **A cell has a line feed or a carriage return anywhere in it,** since that's how stray quotes hide
  the rows between them. That goes for all three CSV files, even in the header or in a column that isn't
  used, so a real note of several lines is refused too. A quoted note on one line is fine, with commas
  or doubled quotes, and rows may end in CR LF.

## One shift of a longer log

With `--from 06:00:00 --until 14:00:00`, only the crossings from 06:00:00 until just short of 14:00:00
are listed, counted and drawn, in the tables, the picture and the sheets. The example's report then
begins with this line, which counts the visitors' other reads, placed or not:

    Period: 06:00:00 until 14:00:00, crossings outside it: 7

A time that's left out is shown as `start` or `end`. Log lines are still those of the file, and every
visitor keeps their row, color and sheet. Trails fade from the period's earliest read to its latest,
whoever made them.

All of the log is still read. **An escort's read just outside the period counts,** and a sheet cites
the nearest one wherever it is, so a crossing has the same verdict in any report.

The times must have the log's own form, or if it has no reads, the same form as each other. `--until`
must be later than `--from`, so **a shift that runs past midnight needs a log with dates.** Otherwise
the command names the option and exits with 2, and makes no report, picture or folder.

Sheets have the same names in every period, so **give each shift its own `--out` and `--sheets`.**

## Sheets for the incident file

With `--sheets tmp/sheets`, each visitor also gets a picture in that folder, and an itinerary after
the tables. Sheets are numbered in the order of the Visitors table. The example's first is:

    Sheet 1: V-101, 1 unescorted of 6, picture 1-V-101.ppm
    Time      Door         Circle  Escorted  Log line  Nearest escort  Gap         Escort line
    08:02:14  Entrance     1       yes       3         E-7             4 s before  2
    08:10:43  Reception    2       yes       5         E-7             3 s before  4
    08:31:02  Lab          3       yes       6         E-7             7 s after   7
    11:47:20  Server room  4       NO        13        -               -           -
    16:40:03  Reception    2       yes       30        E-9             3 s before  29
    16:55:12  Entrance     1       yes       33        E-9             2 s before  32

The nearest escort is the read by one of the visitor's own escorts, at that door, that's nearest in
time, however far off. Of several, it's the earlier, and then the first in the log. A `-` there means
that none of them ever read that door. A `-` for the circle means that the read is unplaced.

The picture has only that visitor's trail and circles, in the same color and fade as the day's. A door
is red only if they crossed it unescorted. Circles are numbered in the order that the visitor first
reached them, and doors at one pixel share a number. Digits are at least 7 pixels tall, and larger in
larger circles.

A picture's name is the sheet's number, a hyphen and the badge's first 40 characters, with `_` for
each that isn't an ASCII letter, a digit or a hyphen. Missing folders are made, and `--out` may be in
one. Old pictures of the same names are replaced. Other files are left alone, **including an earlier
day's sheets under other names.** If a sheet's path leads to an input or to the `--out` picture, or is
a symbolic link, it's named and the command exits with 2 before it saves any picture.

## Crowded pictures and large days

The tables are complete however crowded the picture is. The picture has these limits.

**Walks.** Crowded circles shrink, so that a walk between doors at least 30 pixels apart has its line
and arrowhead. **Doors closer than 30 pixels may have no line between them.**

With up to five walks on the plan, each of 30 pixels or more can be followed in its own color. It shows
for at least 45% of its way where all the doors are 30 pixels apart, and for a fifth in a crowd. Lines
move aside so as not to cover one another, though they may cross, and go under the circles that they
pass. That takes room, which a plan of 100 by 100 has. **On a busier day, lines can hide one another,**
so look at the visitors' sheets. A long walk's arrowhead can be crossed by a later line.

**Circles.** On a plan of at least 100 by 100, a circle plainly shows the colors of up to four visitors.
That holds for a lone door anywhere, even at an edge or a corner. It holds for two doors however close,
and each has its colors on its own side. At an edge, those two have less room, so their colors are
smaller, and the outer one's may reach past halfway. **Colors may be thin or hidden where three or more
circles overlap, where two overlap in a corner, or where a door has more than four visitors.**

**Numbers on a sheet.** For up to 99 circles at least 30 pixels apart, on a plan of at least 100 by 100,
each number is whole, even at the plan's edge, and touches no other. Red doors are still plainly red, and
walks still show, though a number at the plan's edge may cover part of an arrowhead. **Beyond those
limits, numbers may overlap, be cut short or cover a walk.** Those of closer doors move beside their
circles if that helps.

**Time and space.** Half a million reads, 10,000 of them by visitors, take about 5 seconds and 300 MB on
a plan of 4000 by 3000. Drawing takes most of the time, so 50,000 long walks take about half a minute.
Each sheet on that plan adds about 0.2 seconds and a file of 36 MB, and up to 0.03 seconds more if its
walks are tangled. Sheets are made one at a time, so 200 take the same memory as one.

## What's proved, and what's only tested

The proofs cover what the command decides, for any reads, pairings and positions. **Reading the files,
and turning those decisions into text and pixels, are only tested.** So is accepting good input: the
proofs say what a report has in it, and not that one is always made.

These things are proved:
- **Every visitor's read is judged once, by the rule at the top of this page** and the seconds that were
  asked for. Crossings stay in time order, with ties in log order.
- **A report is made from exactly the crossings in its period,** and the rest are counted for its first
  line. When one period ends where the next begins, they share no crossing and lose none.
- **The incidents are exactly the unescorted crossings,** and the unplaced reads are exactly those whose
  door has no position inside the plan. Neither list has a read twice.
- **Each position on the plan that a visitor crossed gets one circle,** and no other does. It belongs to
  just the visitors who crossed there, and is red exactly when one of those crossings was unescorted.
- **A trail joins each of a visitor's placed reads to their next,** and never skips one or jumps back.
  Every walk between doors at least 30 pixels apart is passed on to be drawn, between circles whose radii
  are at least 8 and add up to less than that distance. Measuring the distance, and that the circles'
  outlines don't touch, are only tested.
- **Every saved picture has the plan's width and height,** and fades between the period's earliest and
  latest reads. With up to eight visitors, no two are given the same color.
- **A sheet has each of its visitor's crossings once, in order, and nobody else's.** Its picture is drawn
  from those alone, with the itinerary's numbers. Each row cites the nearest read by their escorts at that
  door, or the earlier of two, if there's any. That read is within the allowed seconds exactly when the
  crossing was escorted.
- **No file is changed but the pictures.** None is saved until the system has said that its path doesn't
  lead to an input or, for a sheet, to the day's picture. A run that succeeds has saved them all, and only
  then printed the tables.
- **Nothing is saved or reported if a visitor has no read but has a twin in the log.**
- **Nothing is saved or reported, and no folder is made, unless `--from` and `--until` can be read,** share
  a form and are in order.

These things are only tested:
- **The files are read correctly.** That covers CSV, times, PPM and names that look the same. It also
  covers the refusals for stray quotes, for a second date and for a period that lacks the log's form, and
  what each refusal names.
- **The printed text says what was decided,** and every visitor gets a color, a row and a sheet. The tests
  compare the tables and itineraries with a plain model, on generated days and periods. Only they show that
  circles are numbered in order of arrival, and that of two escorts' reads at one moment, the first in the
  log is cited.
- **The pixels show what was decided,** within the limits above, and the rest of the plan is unchanged. The
  tests read back the lines, arrowheads, colors, red and numbers from pictures of generated days.
- **A crash or a failing disk leaves the day's old picture or the new one.** Sheets are saved in the same
  way, one at a time. No two sheets have one name, and a clash of paths is found before any is saved.
- **A day of half a million reads gives the right report.** The times and the memory above were measured
  by hand.

The program checks as it runs that indexes and arithmetic stay in range, and that each of its own lookups,
such as a visitor's color, finds an answer. A slip there would stop the run with exit code 101.

## For programmers

`stet prove` proves the claims, and `stet test --scripts` runs the tests. Start reading at `run` in
src/main.stet. The claims that matter most are at the top of that file, and on `judge` in src/escort.stet.
NOTES.md has the rules that must always hold, and the smaller ones that this page leaves out.

A subject's tests are in the .tests file of its name, such as src/quotes.tests or src/periods.tests. They
share the helpers in main.tests to run the command, small_world.tests to generate a day, plans.tests to
draw one, and read_map.tests to read a picture back.
