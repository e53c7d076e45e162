# Reviews

The four bugs below have been fixed, and a log with two values in a `date` column is now refused. The
owner has settled the other questions as the program stands.

## 2027-01-07, at 36d7b56
One bug was found. All runs below use `--seconds 30`.

### Bug: ditto marks in several columns hide two visitors, and give an all-clear
The log, with Lab at 40,40 and Store at 150,60 on a white plan of 200 by 120:

    time,badge,door
    09:00:00,V-1,Lab
    09:00:02,E-7,Lab
    10:00:00,V-2,Store
    11:00:00,V-3,Store

The pairings, with ditto marks only in columns that the program doesn't use:

    date,company,visitor,name,escort,host
    2027-01-07,Acme,V-1,Al,E-7,Kim
    ",",V-2,Bo,E-7,"
    ",",V-3,Cy,E-7,"

**The right answer** is to refuse the pairings at line 3 and exit with 1, as for ditto marks in one
column. Rule 9 in NOTES.md says "Wherever quotes stand, no row of an input is silently swallowed by
another." With the marks written out, the report has 2 of 3 crossings unescorted, V-2's and V-3's.

**The program** exits with 0 and gives no warning. V-2 and V-3 are nowhere in the report, Store isn't
red, and "Bo" is listed as a visitor:

    Unescorted crossings: 0 of 1 (no escort read within 30 s)

    Unplaced reads: 0

    Visitors: 2
    Visitor  Trail  Crossings  Unescorted
    V-1      blue   1          0
    Bo       green  0          0

Without the `name` column, both are still lost, and the escort E-7 is reported as an unescorted
visitor. Of 4,512 layouts of three to five columns with ditto marks, 120 lost visitors like this. Each
had five columns, with three marks on both rows, including the first column and the last. One log and
one doors file of that shape were refused.

### For the owner to decide
Each of these follows README.md or NOTES.md, or neither rules it out. Each was tried, exits with 0
and gives no warning. The worst come first.

1. **A separate `date` column is ignored, so one day's escort clears another day's visitor.** Under
   `date,time,badge,door`, take `2027-01-06,09:00:00,E-7,Lab` and `2027-01-07,09:00:05,V-1,Lab`. The
   crossing is escorted, and the sheet says "5 s before". README.md says that such a log "needs
   dates", and this one seems to have them. Should a log with such a column be refused?
2. **The pairings apply to every day of the log.** With V-1 given E-7 for the 6th and E-9 for the 7th,
   in a `date` column, E-9 clears V-1 on the 6th. That matters now that an export may cover several
   days. Should README.md say to use only the pairings of the period's own day?
3. **A second shift's sheets replace the first's,** if it's saved to the same folder. V-1's morning
   picture became the bare plan. README.md warns of it, but no picture or sheet heading shows its
   period, so the swap can't be seen afterward. Should the period be in the names or on the sheets?
4. **One exact read of a badge turns off the check for its twin, even from outside the period.** With
   `V-1` on the 6th and an unescorted `v-1` on the 7th, the 7th's report says "0 of 0". Cut down by
   hand, that log would be refused. Should the check go by the period too?
5. **Two badges in one cell are taken for one.** The visitor `"V-1, V-2"` has 0 crossings. The escort
   `"E-7, E-9"` clears nobody, though the incident table shows it just as it shows two real escorts.
   A visitor typed with an en dash or a doubled space also has 0 crossings. Should a badge with a
   comma be refused, and should the report's first lines name visitors who have no read?
6. **A period that the log doesn't cover looks like a quiet shift.** A mistyped year gives "0 of 0",
   and only the count of crossings outside it hints at why. Should the report say when the period
   has no read by anyone?
7. **On a red part of a plan, an escorted door looks like an incident.** On a plan of 230,0,0, both
   kinds have that same color inside. Should an escorted door's circle be filled in white?
8. **A log that's cut short in its last cell is accepted.** `Lab 2` cut to `Lab` was cleared by the
   escort's read at Lab. Should a last row with no line end get a warning?

The owner has already settled these, and they act as described: an escort's denied swipe clears a
visitor, two visitors can clear each other, and times without dates or offsets are taken as written.

### What else was tried
- 4,000 generated days with periods and sheets, against a model written for this review. They had all
  three forms of time, mixed offsets, ties, reads a microsecond from an edge, and crowded doors. Every
  row of the report matched, as did the pictures' sizes and the red of doors at least 5 pixels apart.
- Line ends, byte-order marks, empty files, a log given twice, the years 0 and 9999, the largest
  seconds and positions, a plan of one pixel, and odd times for `--until`.
- Outputs that clash with an input or each other, by name or by a hard link. Also piped inputs, the
  program's own picture as the plan, and a full disk.
- Two million reads, 50,000 walks along one corridor, 2,000 doors, 2,000 sheets, 200 escorts for each
  visitor, and a plan of 10,000 by 7,000. Each took 7 seconds or less.
- Two slips in a scratch copy, which left every claim proved: giving out colors, and so sheets, only
  to visitors who have an escort, and dropping a row as the incident table is written. README.md
  now says that those steps are only tested.

## 2027-01-07, a second look, at 4bd5a75
This review looked mostly at what the picture shows, and at files and paths. Three bugs were found.
The first two are only in the day's picture: the tables and the visitors' sheets are right. The ditto
bug above is still open. All runs below use `--seconds 30`, and exit with 0 and no warning unless it
says otherwise. The bugs use a white plan of 1000 by 700, and the first two use these pairings:

    visitor,escort
    V-1,E-7
    V-2,E-7

### Bug 1: a door's circle vanishes under the next reader's, so its red is shown as another visitor's
The two readers of one door are a pixel apart. The doors, and then the log:

    door,x,y
    Lab in,500,300
    Lab out,501,300

    time,badge,door
    09:00:00,V-1,Lab in
    09:10:00,V-2,Lab out
    09:10:01,E-7,Lab out

**The right answer** shows V-1's blue around the red, since V-1 was unescorted and V-2 wasn't.
README.md says "Every door that a visitor crossed is circled in the colors of those who crossed it",
and rule 4 in NOTES.md agrees. With both readers at 500,300, the circle is half blue and half green.

**The program** shows one circle, all in V-2's green, and half filled with red. No pixel has V-1's
blue. All that's left of it is a faint fringe, 196,213,242 at its darkest. So the picture seems to
blame the visitor who was escorted. At 2 pixels apart, the blue is a hairline. On a plan of 4000 by
3000, it's still only a hairline at 2 pixels, beside a green outline that's 19 wide.

### Bug 2: with only five walks on the plan, one visitor's line is wholly covered by another's
Lab and Store are on the side of a corridor that runs from West to East. The doors, and then the log:

    door,x,y
    West,100,300
    East,900,300
    Lab,300,311
    Store,700,311

    time,badge,door
    08:00:00,V-2,Lab
    08:01:00,V-2,Store
    09:00:00,V-1,West
    09:05:00,V-1,East
    10:00:00,V-1,West
    11:00:00,V-1,East
    11:05:00,V-1,West

**The right answer** has a green line from Lab to Store. README.md says that "a walk between doors at
least 30 pixels apart has its line and arrowhead", as does rule 10. It allows lines to hide one
another only on a day that's busier than five walks along a row of doors.

**The program** joins Lab to Store in V-1's pale blue, though V-1 crossed neither. Of the 340 columns
from x = 330 to 669, only 13 have any green, which is the tips of the arrowhead. On V-2's sheet, all
340 do. It takes an unlucky position: of the rows from 300 to 319 for Lab and Store, only 311 lost all
of the line. With a fifth walk by V-1, it also happened at row 316 on a plan of 1000 by 768, and at
row 310 on one of 1000 by 480.

### Bug 3: two stray quotes swallow a row, if the line break between them is a lone CR
This needs a file with mixed line ends, so it's unlikely. The pairings, and then the log:

    printf 'visitor,escort,note\nV-1,E-7,"\rV-2,E-7,"\n'

    time,badge,door
    09:00:00,V-1,Lab
    09:00:02,E-7,Lab
    10:00:00,V-2,Store

**The right answer** is to refuse the pairings and exit with 1. README.md says that "no cell may have
a line break inside it", and rule 9 says that no row is silently swallowed. The file is refused with
`\n` in place of the `\r`, and also with the `\r` but no quotes.

**The program** reports "0 of 1" unescorted, and V-2 is nowhere in the report.

### More on the ditto bug
It isn't confined to the pairings. This log gives "0 of 0" with the two visitors above, where it
should be refused. Written out, it has two unescorted crossings.

    site,area,time,received,badge,name,door,reader,result
    N,A,09:00:00,09:00:01,E-7,Kim,Lab,R1,ok
    ",",10:00:00,10:00:01,V-1,Al,Store,R2,"
    ",",11:00:00,11:00:01,V-2,Bo,Store,R2,"

### For the owner to decide
Each of these follows README.md or NOTES.md, or neither rules it out. The worst come first.

1. **Pairings with no rows give an all-clear.** A blank template, with only its header, gives "0 of 0"
   and "Visitors: 0" for any log. Pairings with the two badges the wrong way round check the escort
   instead, and gave "0 of 1" where the visitor had an incident. Should empty pairings be refused,
   and should the report count the log's badges that are in no pairing?
2. **Other ignored columns clear a visitor, as `date` does.** With a `building` column, the escort's
   read at North's Lab cleared the visitor at South's Lab. With `direction`, an escort going out
   cleared a visitor going in. In the pairings, a `visitor 2` column's visitor is never checked.
   Should the report name the columns that it ignored?
3. **A badge that's lent out twice in a day is one visitor.** With V-1 given to Al and E-7 for the
   morning, and to Bo and E-9 for the afternoon, E-7 cleared Bo at 14:00. They also share a trail and
   a sheet. Should README.md say to run each loan as its own period, with its own pairings?
4. **A trail seems to stop at a door that it only passes.** V-1 walks, escorted, from 100,300 to
   900,300, and V-2 is unescorted at 500,300. V-1's arrowhead is put just before V-2's red circle,
   and points into it. Only the outline's color says that V-1 wasn't there. Should an arrowhead keep
   well away from other doors?
5. **One stray date flattens every fade.** A stranger's read dated 2000-01-01, as from a reader whose
   clock was reset, made a walk from 08:00 to 17:00 the palest shade from end to end. `--from` is a
   way around it. Should the report say which times the fade runs between?
6. **`--out` replaces any file that isn't one of this run's inputs,** such as yesterday's log. And with
   `--out r > r`, the report is lost. Should an existing file that isn't a PPM be refused?
7. **A damaged plan is accepted if its spare bytes look like spaces or a comment.** A P6 whose header
   lines end in CR LF is usually refused. But if its last byte is 10 or 32, as on some dark plans, it's
   read a byte out of step, and 250,10,10 becomes 10,250,10. Should anything after a P6's last pixel
   be refused?

### What else was tried
- 6,000 generated days with sheets, on plans from 900 by 1 to 30,000 by 40 and 1600 by 1200, with
  doors in clusters, on edges and in corners. None panicked, and in the day's picture each door's own
  pixel was red exactly when it had an incident.
- Plans of 1, 9 and 16 bits, comments in their headers, and plans that were doubled, empty or P5. Leap
  seconds, other spellings of times and positions, UTF-16, semicolons, and Chinese and Hebrew names.
- `--out` and `--sheets` as `.`, `-`, empty, each other, a path through a missing folder, and a name
  that isn't UTF-8. A sheet's name taken by a folder, a pipe or a hard link. The log given as standard
  input and as `--out`, and the log moved to `--out` during a run. No input was overwritten.
- Six runs at once into one folder, and a closed standard output.
- 50,000 walks among 2,000 doors on a plan of 4000 by 3000 took 35 seconds, about as README.md says.
  10,000 walks on one of 10,000 by 7,000 took 14, and a sheet with 1,000 crowded doors took 4.
