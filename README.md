# Escort Trail Floor Map

Draws each visitor's badge reads as a trail over a floor plan, and prints the crossings that had no
escort as a table for the incident report. A crossing is escorted when one of that visitor's assigned
escorts read the same door within the allowed seconds, before or after.

## Running it

    stet build
    python3 example/plan.py > tmp/plan.ppm
    tmp/main --log example/log.csv --plan tmp/plan.ppm --doors example/doors.csv \
      --pairings example/pairings.csv --seconds 30 --out tmp/map.ppm

That saves the picture in tmp/map.ppm, and prints:

    Unescorted crossings: 2 of 17 (no escort read within 30 s)
    Time      Visitor  Door         Assigned escorts  Log line
    11:47:20  V-101    Server room  E-7, E-9          13
    13:15:12  V-102    Workshop     E-4               21

    Unplaced reads: 1
    Time      Visitor  Door        Not drawn because  Log line
    14:02:11  V-102    Roof hatch  no position        24

    Visitors: 3
    Visitor  Trail   Crossings  Unescorted
    V-101    blue    6          1
    V-102    green   6          1
    V-103    purple  5          0

In the picture, each trail has its visitor's color, and pales as the day goes on. Every door that a
visitor crossed is circled in the colors of those who crossed it, and is filled in red if any of those
crossings was unescorted. For a picture and an itinerary of each visitor, add `--sheets`.

Crowded circles shrink, so that a walk between doors at least 30 pixels apart has its line and
arrowhead. **Doors closer than 30 pixels may have no line between them.**

**With up to five walks on the plan, each of 30 pixels or more can be followed in its own color.** Lines
move aside so as not to cover one another, though they may cross, and go under the circles that they
pass. That takes room, which a plan of 100 by 100 has. Where several short walks meet among overlapping
circles, one may show for only a part of its way. **On a busier day, lines can hide one another,** so
look at the visitors' sheets.

**On a plan of at least 100 by 100, a circle plainly shows the colors of up to four visitors.** That
holds for a lone door anywhere, even at an edge or a corner. It holds for two doors however close, and
each has its colors on its own side. At an edge, those two have less room, so their colors are smaller,
and the outer one's may reach past halfway. **Colors may be thin or hidden where three or more circles overlap, where two
overlap in a corner, or where a door has more than four visitors.**

| Option | What it takes |
|-|-|
| `--log` | CSV with the columns `time`, `badge` and `door`, in any order of rows. Times look like `08:15:00`, `2027-01-07 08:15:00` or `2027-01-07T08:15:00+01:00`, the same way in every row. A log that runs past midnight needs dates, and one that spans a clock change needs offsets. **Leave denied swipes out of the export.** Every row is taken for a read, so an escort's denied swipe would clear a visitor. |
| `--plan` | A PPM picture, P3 or P6. |
| `--doors` | CSV with the columns `door`, `x` and `y`, in pixels from 0,0 at the top left. |
| `--pairings` | CSV with the columns `visitor` and `escort`, a row for each pair of badges. Leave `escort` blank for a visitor who had none. **A badge that isn't listed as a visitor isn't checked.** |
| `--seconds` | The allowed seconds, a whole number. |
| `--out` | Where to save the picture, as P6. |
| `--sheets` | A folder for the visitors' sheets, which are described below. It may be left out. |
| `--from`, `--until` | The period to report on, which is described below. Either or both may be left out. |

If the log's times have no dates, and a column named `date`, in any case, has two different values,
the log is refused at the first row that differs, whatever the period. Put the dates in the `time`
column. The values are compared as text, without the spaces around them, and blank ones are passed over.

**Other columns, such as `building` or `direction`, are ignored.** So an escort at a door of the same
name in another building, or going the other way, clears a visitor.

**The pairings apply to the whole log,** even if they have dates. So each day, or each loan of a badge,
needs its own run and its own pairings. Otherwise the morning's escort clears the afternoon's guest.

Visitors may escort each other, if the pairings say so. Times are taken as written. Without dates, an
escort's read just across midnight doesn't count. Without offsets, one that was an hour away does, in
the hour that the clocks repeat.

A read is unplaced if its door isn't in the doors file, has a blank x and y, or lies outside the
picture. It's still judged.

Badges match exactly. If a visitor has no read, and the log has a badge that differs from theirs only
in the case of A to Z or in zeros at its very start (`v-101` and `V-101`, or `123` and `00123`), the
pairings are refused. **Other typing slips go unnoticed:** the visitor is listed with 0 crossings, so
check each of those in the key.

In all three CSV files, no cell may have a line feed or a carriage return anywhere in it, even in the
header or in a column that isn't used, since that's how stray quotes hide the rows between them. **So
a real note of several lines is refused too.** A quoted note on one line is fine, with commas or
doubled quotes, and rows may end in CR LF.

It exits with 0 once it has made the report, whatever that found. It exits with 1 for a mistake in
an input, 2 for a wrong option or a file that can't be read, and 3 if output can't be written. A
refused input prints no table, makes no folder, and leaves any old picture as it was.

## One shift of a longer log

With `--from 06:00:00 --until 14:00:00`, only the crossings from 06:00:00 until just short of 14:00:00
are listed, counted and drawn, in the tables, the picture and the sheets. The example's report then
begins with this line, which counts the visitors' other reads, placed or not:

    Period: 06:00:00 until 14:00:00, crossings outside it: 7

A time that's left out is shown as `start` or `end`. Log lines are still those of the file, and every
visitor keeps their row, color and sheet. Trails fade from the period's earliest read to its latest.

All of the log is still read. **An escort's read just outside the period counts,** and a sheet cites
the nearest one wherever it is, so a crossing has the same verdict in any report. A row that can't be
read stops the run, wherever it is.

The times must have the log's own form, or if it has no reads, the same form as each other. `--until`
must be later than `--from`, so **a shift that runs past midnight needs a log with dates.** Otherwise
the command names the option and exits with 2, and makes no report, picture or folder.

Sheets have the same names in every period, so **give each shift its own `--out` and `--sheets`.**

## Sheets for the incident file

With `--sheets tmp/sheets`, each visitor also gets a picture in that folder, and an itinerary after
the tables. Sheets are numbered in the order of the Visitors table. The example's first is:

    Sheet 1: V-101, 1 unescorted of 6, picture 1-V-101.ppm
    Time      Door         Circle  Escorted  Log line  Nearest escort  Gap         Escort line
    08:02:14  Entrance     1       yes       3         E-7             4 s before  2
    08:10:43  Reception    2       yes       5         E-7             3 s before  4
    08:31:02  Lab          3       yes       6         E-7             7 s after   7
    11:47:20  Server room  4       NO        13        -               -           -
    16:40:03  Reception    2       yes       30        E-9             3 s before  29
    16:55:12  Entrance     1       yes       33        E-9             2 s before  32

The nearest escort is the read by one of the visitor's own escorts, at that door, that's nearest in
time, however far off. Of several, it's the earlier, and then the first in the log. A `-` there means
that none of them ever read that door. A `-` for the circle means that the read is unplaced.

The picture has only that visitor's trail and circles, in the same color and fade as the day's. A door
is red only if they crossed it unescorted. Circles are numbered in the order that the visitor first
reached them, and doors at one pixel share a number. Digits are at least 7 pixels tall, and larger in
larger circles.

**For up to 99 circles at least 30 pixels apart, on a plan of at least 100 by 100,** each number is
whole, even at the plan's edge, and touches no other. Red doors are still plainly red, and walks still
show, though a number at the plan's edge may cover part of an arrowhead. **Beyond those limits, numbers
may overlap, be cut short or cover a walk.** Those of closer doors move beside their circles if that
helps.

A picture's name is the sheet's number, a hyphen and the badge's first 40 characters, with `_` for
each that isn't an ASCII letter, a digit or a hyphen. Missing folders are made, and `--out` may be in
one. Old pictures of the same names are replaced. Other files are left alone, **including an earlier
day's sheets under other names.** If a sheet's path leads to an input or to the `--out` picture, or is
a symbolic link, it's named and the command exits with 2 before it saves any picture.

## How it's checked

The proofs cover what the command decides, for any reads, pairings and positions. **Reading the files,
and turning those decisions into text and pixels, are only tested.** So is accepting good input: the
proofs say what a report has in it, and not that one is always made.

Proved about the crossings:
- Every visitor's read in the log is judged once, by the seconds that were asked for. It's escorted
  exactly when the rule at the top of this page says so.
- A report is made from exactly the crossings from `--from` until just short of `--until`, or all of
  them if neither is given. The rest are counted for its first line.
- When one period ends where the next begins, they share no crossing and lose none.
- Crossings stay in time order, with ties in log order.

Proved about the tables and pictures, for the period's crossings:
- The incidents are exactly the unescorted crossings. The unplaced reads are exactly the crossings
  whose door has no position inside the plan. Neither list has a read twice.
- Each position on the plan that a visitor crossed gets one circle, and no other does. It belongs to
  just the visitors who crossed there, and is red exactly when one of those crossings was unescorted.
- A trail joins each of a visitor's placed reads to their next, and never skips one or jumps back.
- Every walk between doors at least 30 pixels apart is passed on to be drawn. The two circles' radii
  are at least 8, and add up to less than that distance. Measuring the distance, and that the
  circles' outlines don't touch, are only tested.
- Trails fade between the period's earliest and latest reads, whoever made them.
- With up to eight visitors, no two have the same color.
- Every saved picture has the plan's width and height.

Proved about the sheets:
- A sheet has each of its visitor's crossings in the period once, in order, and nobody else's. Its
  picture is drawn from those alone.
- Each row cites the nearest read by the visitor's escorts at that door, or the earlier of two, and
  cites none only if there's none. That read is within the allowed seconds exactly when the crossing
  was escorted. That a tie in time goes to the first in the log is only tested.
- A circle has the same number in the picture as in the itinerary. That the numbers go in the order
  of first arrival is only tested.

Proved about saving and refusing:
- A run that succeeds has saved the day's picture and any sheets, and only then printed the tables.
- No file is changed but the pictures. None is saved until the system has said that its path doesn't
  lead to an input or, for a sheet, to the day's picture. That a clash is found before any picture is
  saved, and that no two sheets have one name, are only tested.
- Nothing is saved or reported, and no folder is made, unless `--from` and `--until` can be read, share
  a form and are in order. That they have the log's form is only tested.
- Nothing is saved or reported if a visitor has no read anywhere in the log, and the log has their
  badge in another case of A to Z, or with other leading zeros.

Only tested:
- That every visitor in the pairings gets a color, a row in the Visitors table and a sheet, and which
  options or badges a refusal names.
- Reading CSV, times and PPM, matching names that look the same, and passing the colors along. Two
  stray quotes are tried in every pair of cells of small files, headers included, and must never
  swallow a row. Nor may any pattern of ditto marks in two rows of up to five columns.
- That a second value in a `date` column is refused, and that the column changes nothing otherwise.
- The printed text. The tables' reads, escorts and counts, and every cell of the itineraries, are
  compared with a plain model on generated days and periods. So is the period's heading.
- The pixels. On generated days and periods, the saved picture's lines are read back and compared with
  the log: their number, order, color and fade, the direction of each corridor's outer arrowheads,
  and each circle's colors. That covers up to eight walks between two doors. A long walk's arrowhead
  can be crossed by a later line.
- Five walks, along a corridor or in a cluster, in mid-plan or at its edges. Each must have its own color
  for at least 45% of its way if all the doors are 30 pixels apart, and for a fifth in any crowd.
- Crowded doors, on plans of four sizes. Circles 30 pixels apart mustn't touch, and a door with no
  other within an eighth of the plan's shorter side keeps its size. A short walk's line and arrowhead
  are read back with two other doors anywhere around it, or with up to eight walks crossing it.
- Circles' colors. Each of up to four must have a patch of pixels: at a lone door along the edges and
  in the corners, and at two doors up to 30 pixels apart, in mid-plan or at an edge.
- The numbers. They're read back from sheets of any shade of gray, with up to 20 doors anywhere that
  are 30 pixels apart, with 99 packed against the edges, and with two that are closer. In any crowd of
  doors at least 3 pixels apart, a door's middle has red exactly if it had an incident.
- The rest of the plan. With doors anywhere on a dark plan, only incidents may be red, and the pixels
  away from the trails and circles must be unchanged.
- That a crash or a failing disk leaves the day's old picture or the new one. Sheets are saved in the
  same way, one at a time.
- Size. A script runs half a million reads, 10,000 of them by visitors, on a 4000 by 3000 plan. That
  takes about 5 seconds and 300 MB. Drawing takes most of the time, so 50,000 long walks take about
  half a minute. Each sheet on that plan adds about 0.2 seconds and a file of 36 MB. By hand, 200
  sheets were measured to take the same memory as one, and untangling five walks to add up to 0.03
  seconds to a sheet.

Checked as it runs, and not proved: that indexes and arithmetic stay in range, and that each lookup of
a visitor's color, their escorts, a circle's size or number, a line's place or the log's form finds it.
A slip there would stop the run with exit code 101.
