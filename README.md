# Escort Trail Floor Map

Draws each visitor's badge reads as a trail over a floor plan, and prints the crossings that had no
escort as a table for the incident report. A crossing is escorted when one of that visitor's assigned
escorts read the same door within the allowed seconds, before or after.

## Running it

    stet build
    python3 example/plan.py > tmp/plan.ppm
    tmp/main --log example/log.csv --plan tmp/plan.ppm --doors example/doors.csv \
      --pairings example/pairings.csv --seconds 30 --out tmp/map.ppm

That saves the picture in tmp/map.ppm, and prints:

    Unescorted crossings: 2 of 17 (no escort read within 30 s)
    Time      Visitor  Door         Assigned escorts  Log line
    11:47:20  V-101    Server room  E-7, E-9          13
    13:15:12  V-102    Workshop     E-4               21

    Unplaced reads: 1
    Time      Visitor  Door        Not drawn because  Log line
    14:02:11  V-102    Roof hatch  no position        24

    Visitors: 3
    Visitor  Trail   Crossings  Unescorted
    V-101    blue    6          1
    V-102    green   6          1
    V-103    purple  5          0

In the picture, each trail has its visitor's color, and pales as the day goes on. Every door that a
visitor crossed is circled in the colors of those who crossed it, and is filled in red if any of those
crossings was unescorted. For one visitor's picture, pass a pairings file with only their rows.

Crowded circles shrink, so that a walk between doors at least 30 pixels apart has its line and
arrowhead. **Doors closer than 30 pixels may have no line between them.**

| Option | What it takes |
|-|-|
| `--log` | CSV with the columns `time`, `badge` and `door`, in any order of rows. Times look like `08:15:00`, `2027-01-07 08:15:00` or `2027-01-07T08:15:00+01:00`, the same way in every row. A log that runs past midnight needs dates, and one that spans a clock change needs offsets. **Leave denied swipes out of the export.** Every row is taken for a read, so an escort's denied swipe would clear a visitor. |
| `--plan` | A PPM picture, P3 or P6. |
| `--doors` | CSV with the columns `door`, `x` and `y`, in pixels from 0,0 at the top left. |
| `--pairings` | CSV with the columns `visitor` and `escort`, a row for each pair of badges. Leave `escort` blank for a visitor who had none. **A badge that isn't listed as a visitor isn't checked.** |
| `--seconds` | The allowed seconds, a whole number. |
| `--out` | Where to save the picture, as P6. |

Badges match exactly. If a visitor has no read, and the log has a badge that differs from theirs only
in the case of A to Z or in zeros at its very start (`v-101` and `V-101`, or `123` and `00123`), the
pairings are refused. **Other typing slips go unnoticed:** the visitor is listed with 0 crossings, so
check each of those in the key.

In all three CSV files, no cell may have a line break inside it, even in the header or in a column
that isn't used, since that's how two stray quotes hide the rows between them. **So a real note of
several lines is refused too.** A quoted note on one line is fine, with commas or doubled quotes.

It exits with 0 once it has made the report, whatever that found. It exits with 1 for a mistake in
an input, 2 for a wrong option or a file that can't be read, and 3 if output can't be written. A
refused input prints no table, and leaves any old picture as it was.

## How it's checked

Proved, for any reads, pairings and positions:
- Every visitor's read is judged once, in time order with ties in log order, and is escorted exactly
  when the rule above says so. The command judges all that it read, by the seconds that were asked
  for, and hands those verdicts to the picture and to each table. It saves that picture, and prints
  all three tables.
- No picture is saved and no table is printed while a visitor has no read, and the log has their
  badge in another case or with other leading zeros. That nothing else is refused this way, and which
  badges the message names, are only tested.
- The reads chosen for the incident table are exactly the unescorted ones. Those chosen as unplaced
  are exactly the visitors' reads whose door has no position inside the plan. Both lists have each
  read once, in that same order.
- The doors chosen for a circle are exactly the placed ones that a visitor crossed, with one circle
  to a position. It's given the visitors who crossed there and nobody else, and is chosen for red
  exactly when a crossing there was unescorted.
- A visitor's trail has a piece from each of their placed reads to their next, in that same order,
  unless both are at one position. It has no other piece, so it never skips a read or jumps back.
- Every circle is passed on to be drawn, and so is every piece between doors at least 30 pixels
  apart. The radii chosen for two such doors add up to less than that distance, and none is under 8.
  Measuring the distance is only tested.
- Every visitor has a color, and with up to eight visitors no two have the same one.
- The saved picture has the width and height of the plan that was read.
- No file is changed but the picture, which is saved only after the system has said that its path
  leads to none of the four inputs. No table is printed until it's saved.

The proofs start from the values that were read, and stop where those choices become text and pixels.
The rest is only tested:
- Reading CSV, times and PPM, matching names that look the same, and passing the colors and the
  day's span along. Two stray quotes are tried in every pair of cells of small files, headers
  included, and must never swallow a row.
- The printed text. The tables' reads, escorts and counts are compared with a plain model on
  generated days.
- The pixels. On generated days, the lines are read back from the saved picture and compared with
  the log: their number, order, color and fade, the direction of each corridor's outer arrowheads,
  and each circle's colors. That covers up to eight walks between two doors. Up to five walks along
  a row of doors, or along the plan's edge, are checked not to hide one another. On a busier day,
  lines can, and a long walk's arrowhead can be crossed by a later line.
- Crowded doors, on plans of four sizes. Circles 30 pixels apart mustn't touch, and a door with no
  other within an eighth of the plan's shorter side keeps its size. A short walk's line and arrowhead
  are read back with two other doors anywhere around it, or with up to eight walks crossing it.
- The rest of the plan. With doors anywhere on a dark plan, only incidents may be red, and the pixels
  away from the trails and circles must be unchanged.
- That a crash or a failing disk leaves the old picture or the new one.
- Size. A script runs half a million reads, 10,000 of them by visitors, on a 4000 by 3000 plan. That
  takes about 5 seconds and 300 MB. Drawing takes most of the time, so 50,000 long walks take about
  half a minute.

Checked as it runs, and not proved: that indexes and arithmetic stay in range, and that each lookup of
a visitor's color, their escorts, a circle's size or a line's place finds it. A slip there would stop
the run with exit code 101.
