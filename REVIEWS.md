# Reviews

## 2027-01-07, at 36d7b56
One bug was found. All runs below use `--seconds 30`.

### Bug: ditto marks in several columns hide two visitors, and give an all-clear
The log, with Lab at 40,40 and Store at 150,60 on a white plan of 200 by 120:

    time,badge,door
    09:00:00,V-1,Lab
    09:00:02,E-7,Lab
    10:00:00,V-2,Store
    11:00:00,V-3,Store

The pairings, with ditto marks only in columns that the program doesn't use:

    date,company,visitor,name,escort,host
    2027-01-07,Acme,V-1,Al,E-7,Kim
    ",",V-2,Bo,E-7,"
    ",",V-3,Cy,E-7,"

**The right answer** is to refuse the pairings at line 3 and exit with 1, as for ditto marks in one
column. Rule 9 in NOTES.md says "Wherever quotes stand, no row of an input is silently swallowed by
another." With the marks written out, the report has 2 of 3 crossings unescorted, V-2's and V-3's.

**The program** exits with 0 and gives no warning. V-2 and V-3 are nowhere in the report, Store isn't
red, and "Bo" is listed as a visitor:

    Unescorted crossings: 0 of 1 (no escort read within 30 s)

    Unplaced reads: 0

    Visitors: 2
    Visitor  Trail  Crossings  Unescorted
    V-1      blue   1          0
    Bo       green  0          0

Without the `name` column, both are still lost, and the escort E-7 is reported as an unescorted
visitor. Of 4,512 layouts of three to five columns with ditto marks, 120 lost visitors like this. Each
had five columns, with three marks on both rows, including the first column and the last. One log and
one doors file of that shape were refused.

### For the owner to decide
Each of these follows README.md or NOTES.md, or neither rules it out. Each was tried, exits with 0
and gives no warning. The worst come first.

1. **A separate `date` column is ignored, so one day's escort clears another day's visitor.** Under
   `date,time,badge,door`, take `2027-01-06,09:00:00,E-7,Lab` and `2027-01-07,09:00:05,V-1,Lab`. The
   crossing is escorted, and the sheet says "5 s before". README.md says that such a log "needs
   dates", and this one seems to have them. Should a log with such a column be refused?
2. **The pairings apply to every day of the log.** With V-1 given E-7 for the 6th and E-9 for the 7th,
   in a `date` column, E-9 clears V-1 on the 6th. That matters now that an export may cover several
   days. Should README.md say to use only the pairings of the period's own day?
3. **A second shift's sheets replace the first's,** if it's saved to the same folder. V-1's morning
   picture became the bare plan. README.md warns of it, but no picture or sheet heading shows its
   period, so the swap can't be seen afterward. Should the period be in the names or on the sheets?
4. **One exact read of a badge turns off the check for its twin, even from outside the period.** With
   `V-1` on the 6th and an unescorted `v-1` on the 7th, the 7th's report says "0 of 0". Cut down by
   hand, that log would be refused. Should the check go by the period too?
5. **Two badges in one cell are taken for one.** The visitor `"V-1, V-2"` has 0 crossings. The escort
   `"E-7, E-9"` clears nobody, though the incident table shows it just as it shows two real escorts.
   A visitor typed with an en dash or a doubled space also has 0 crossings. Should a badge with a
   comma be refused, and should the report's first lines name visitors who have no read?
6. **A period that the log doesn't cover looks like a quiet shift.** A mistyped year gives "0 of 0",
   and only the count of crossings outside it hints at why. Should the report say when the period
   has no read by anyone?
7. **On a red part of a plan, an escorted door looks like an incident.** On a plan of 230,0,0, both
   kinds have that same color inside. Should an escorted door's circle be filled in white?
8. **A log that's cut short in its last cell is accepted.** `Lab 2` cut to `Lab` was cleared by the
   escort's read at Lab. Should a last row with no line end get a warning?

The owner has already settled these, and they act as described: an escort's denied swipe clears a
visitor, two visitors can clear each other, and times without dates or offsets are taken as written.

### What else was tried
- 4,000 generated days with periods and sheets, against a model written for this review. They had all
  three forms of time, mixed offsets, ties, reads a microsecond from an edge, and crowded doors. Every
  row of the report matched, as did the pictures' sizes and the red of doors at least 5 pixels apart.
- Line ends, byte-order marks, empty files, a log given twice, the years 0 and 9999, the largest
  seconds and positions, a plan of one pixel, and odd times for `--until`.
- Outputs that clash with an input or each other, by name or by a hard link. Also piped inputs, the
  program's own picture as the plan, and a full disk.
- Two million reads, 50,000 walks along one corridor, 2,000 doors, 2,000 sheets, 200 escorts for each
  visitor, and a plan of 10,000 by 7,000. Each took 7 seconds or less.
- Two slips in a scratch copy, which left every claim proved: giving out colors, and so sheets, only
  to visitors who have an escort, and dropping a row as the incident table is written. README.md
  now says that those steps are only tested.
