# Notes

## Open questions
- Do "two doors however close" have to show four colors each at the plan's edge, or in a corner? The
  ticket names those places only for a lone door. At an edge the colors show, but smaller. In a corner,
  there may be no room.
- How much of a walk has to show for it to be "plain to follow"? The program aims for half, counting
  what's under other doors' circles as hidden. Among overlapping circles, several short walks can fall
  to about a fifth. More would take smaller circles, or less red.

## Rules that must always hold
1. A crossing is escorted exactly when one of that visitor's own escorts read the same door within
   the allowed seconds, before or after. Other doors and other people never count. The escort's
   read may be outside the period.
2. No unescorted crossing in the period is left out of the table, even at a door that isn't on the
   plan.
3. A trail never jumps back: reads are in time order, and ties are in log order.
4. Every door on the plan that a visitor crossed in the period is circled, and it's red exactly when
   one of those crossings was unescorted.
5. A read in the period at a door with no position on the plan is listed as unplaced, and is never
   drawn.
6. The picture has the plan's own width and height.
7. The evidence is never overwritten: no picture is saved over an input, and no sheet over another
   picture of the same run.
8. No report is printed while a visitor with no read has a twin in the log: a badge that differs from
   theirs only in the case of A to Z, in zeros at its very start, or in both.
9. However many quotes there are, no row of an input is silently swallowed by another.
10. Every walk within the period between doors at least 30 pixels apart is drawn, and their circles
    don't touch.
11. A sheet never disagrees with the incident table: a row says `yes` exactly when it cites an escort
    read within the allowed seconds. Every row cites the nearest read by its visitor's escorts at that
    door, if any, wherever it is in the log.
12. A sheet lists each of its visitor's reads in the period once, and its picture has their trail
    alone, with the itinerary's numbers.
13. Every crossing in the period is in the report, and no other is listed or drawn. The period
    includes the moment of `--from`, and stops just short of `--until`. With neither, it's the whole log.
14. When one period ends where the next begins, their reports share no crossing and lose none between
    them.
15. No report is printed from a log whose times have no dates and whose `date` column has two values.
16. Within the limits that README.md gives, a circle plainly shows the color of everyone who crossed
    its door. Where two overlap, each door's colors are on its own side.
17. With up to five walks on a plan, each one between doors at least 30 pixels apart is plain to follow
    in its own color. Lines may cross.

## Other rules
- A read exactly the allowed seconds away counts. Times are compared to the microsecond.
- One escort read can cover several crossings, and several visitors.
- Visitors may escort each other, if the pairings say so.
- If a log has several columns named `date`, each is checked by itself.
- Times are taken as written. Without dates, an escort's read just across midnight doesn't count.
  Without offsets, one that was an hour away does, in the hour that the clocks repeat.
- Only visitors' reads are listed as unplaced.
- The fade spans the period's earliest and latest reads, whoever made them, on a sheet too.
- A walk that crosses the edge of a period is drawn on neither side, since one of its reads is outside.
- Where visitors escort each other, a sheet may cite a visitor's read from outside the period as the
  nearest escort's. It's never listed as a crossing.
- Spaces around `--from` and `--until` are dropped, as they are around the log's times.
- An unreadable `--from` or `--until`, or two that are out of order, are refused before any file is
  read. Their form is checked once all of the log has been read. If both are at fault in the same way,
  both are named.
- CSV files are UTF-8. Column names may be in any case and order.
- Badges and doors are compared exactly, apart from what can't be seen: spaces or control characters
  around them, invisible characters, the kind of a space or a hyphen, and how an accent is encoded.
- The refusal for a twin names the first such visitor in the pairings, the line of their first row,
  and the first of their twins in the log's own order. The twin may be another visitor or an escort.
  A visitor with a read of their own is never refused, and nor is a badge that's only an escort.
  That goes by the whole log, whatever the period.
- A row that can't be read stops the run, with its line number, and nothing is saved or reported.
  So does a second header, a visitor paired with themselves, or a door with two different positions.
  Blank rows are skipped, unless a cell of theirs has a line break.
- A row that isn't valid CSV, such as one with a carriage return outside quotes, is refused as that,
  even if it also has a line break in a cell.
- A door has no position on the plan if it isn't in the doors file, has a blank x and y, or lies
  outside the picture. Its crossings are still judged, and the trail joins the reads on either side.
- A circle's radius is a 32nd of the plan's shorter side, or a quarter of the way to the nearest other
  circle if that's less, and never under 8. A door closer than 15 pixels doesn't count, since no
  shrinking would part the two. Lines narrow to match the smallest circle in their row of doors.
- Short lines are drawn over long ones, and narrow lines over wide ones.
- Doors at the same pixel share a circle. Where circles overlap, the red stops halfway to a door
  with no incident, and no line is drawn between them. Each one's colors stop halfway to the nearest
  other, with a pale seam. At the plan's edge, that seam moves inward if the outer door would have less
  than a quarter of its circle. The red doesn't move with it.
- The colors share what can be seen of an outline equally. If that's a part of a small circle, and
  leaves up to four of them little room, the outline is 2 pixels thicker, unless it overlaps several
  others.
- Walks between the same two doors, or along the same row of doors, are drawn side by side, each
  with an arrowhead. At the plan's edge, they move inward. They narrow as they multiply, and a few
  dozen blur into one band.
- With up to five walks, a line or an arrowhead that others would hide is moved, tilted or narrowed.
  If there's no other room, the line passes beside its circle, and a short link joins the two. A line
  that circles would cover more than half of is drawn over them. Each sheet counts its own walks, and a
  walk between overlapping circles doesn't count, since it has no line.
- An arrowhead moves along its line to get out from under a circle. If circles cover the whole line,
  it's drawn over them, and only the middle of a red door is sure to stay red. An outline of up to
  four colors is drawn again over such lines if they'd leave too little of one, unless it overlaps
  several others.
- There are eight trail colors, given out in the order of the pairings, and then repeated.
- A plan with more or fewer than 8 bits to a color is scaled to 8. A file with more than one picture
  in it is refused.
- An option that's given twice is refused, so two logs have to be joined under one header.
- If a picture can't be saved, the old one stays, and no tables are printed. The day's picture is
  saved first and then the sheets in order, so those before the failure are new.
- A sheet's circles are sized by that visitor's doors alone.
- A number is white on red at a red door, and black on white at any other. It's in the middle of its
  circle, or as near as the plan's edge lets it be. Where doors are closer than 30 pixels it may move
  beside its circle, and it's cut short before it would hide the middle of another door.
- In a picture's name, a character is a Unicode code point, once accents are joined to their letters.
- A symbolic link with a sheet's name is refused, wherever it leads.
- An input or `--out` that's inside the sheets' folder can't be a link to somewhere outside it.
