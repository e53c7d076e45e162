# Notes

## Rules that must always hold
1. A crossing is escorted exactly when one of that visitor's own escorts read the same door within
   the allowed seconds, before or after. Other doors and other people never count. The escort's
   read may be outside the period.
2. A report has every crossing in its period and no other, and its table has each unescorted one, even
   at a door that isn't on the plan. The period includes the moment of `--from` and stops just short of
   `--until`, so where one ends as the next begins, they share no crossing and lose none. With neither
   option, it's the whole log.
3. A trail never jumps back: reads are in time order, and ties are in log order.
4. Every door on the plan that a visitor crossed in the period is circled, and it's red exactly when
   one of those crossings was unescorted. Within the limits that README.md gives, its circle plainly
   shows the color of everyone who crossed it, on its own side of any circle that it overlaps. Two that
   overlap at the plan's edge may have smaller colors, and in a corner those may be hidden.
5. Every walk within the period between doors at least 30 pixels apart is drawn, and their circles
   don't touch. With up to five walks on a plan, each of those is plain to follow: it shows in its own
   color for 45% of its way where all doors are 30 pixels apart, and for a fifth in a crowd. Lines may
   cross.
6. A read in the period at a door with no position on the plan is listed as unplaced, and is never
   drawn.
7. The picture has the plan's own width and height.
8. A sheet lists each of its visitor's reads in the period once, and its picture has their trail alone,
   with the itinerary's numbers. Each row cites the nearest read by their escorts at that door, if any,
   wherever it is in the log. It says `yes` exactly when that read is within the allowed seconds, so a
   sheet never disagrees with the incident table.
9. The evidence is never overwritten: no picture is saved over an input, and no sheet over another
   picture of the same run.
10. No report is printed while a visitor with no read has a twin in the log: a badge that differs from
    theirs only in the case of A to Z, in zeros at its very start, or in both.
11. No report is printed from a log whose times have no dates and whose `date` column has two values.
12. However many quotes there are, no row of an input is silently swallowed by another.

## Other rules

### Crossings and periods
- A read exactly the allowed seconds away counts. Times are compared to the microsecond.
- One escort read can cover several crossings, and several visitors.
- Only visitors' reads are listed as unplaced.
- Where visitors escort each other, a sheet may cite a visitor's read from outside the period as the
  nearest escort's. It's never listed as a crossing.
- Spaces around `--from` and `--until` are dropped. If they can't be read or are out of order, they're
  refused before any file is read. Their form is checked once all of the log has been read. If both are
  at fault in the same way, both are named.

### Reading the inputs
- CSV files are UTF-8. Column names may be in any case and order. If a log has several columns named
  `date`, each is checked by itself.
- Badges and doors are compared exactly, apart from what can't be seen: spaces or control characters
  around them, invisible characters, the kind of a space or a hyphen, and how an accent is encoded.
- The refusal for a twin names the first such visitor in the pairings, the line of their first row,
  and the first of their twins in the log's own order. The twin may be another visitor or an escort.
  A badge that's only an escort is never refused.
- A second header, a visitor paired with themselves and a door with two different positions are each
  refused with their line number, as a row that can't be read is. Blank rows are skipped. A row that
  isn't valid CSV is refused as that, even if it also has a line break in a cell.
- A plan with more or fewer than 8 bits to a color is scaled to 8. A file with more than one picture
  in it is refused.
- An option that's given twice is refused, so two logs have to be joined under one header.

### Circles
- A circle's radius is a 32nd of the plan's shorter side, or a quarter of the way to the nearest other
  circle if that's less, and never under 8. A door closer than 15 pixels doesn't count, since no
  shrinking would part the two. A sheet's circles are sized by that visitor's doors alone.
- Doors at the same pixel share a circle. Where circles overlap, the red stops halfway to a door
  with no incident, and no line is drawn between them. Each one's colors stop halfway to the nearest
  other, with a pale seam. At the plan's edge, that seam moves inward if the outer door would have less
  than a quarter of its circle. The red doesn't move with it.
- The colors share what can be seen of an outline equally. If that's a part of a small circle, and
  leaves up to four of them little room, the outline is 2 pixels thicker, unless it overlaps several
  others.
- On a sheet, a number is white on red at a red door, and black on white at any other. It's in the
  middle of its circle, or as near as the plan's edge lets it be. It's cut short before it would hide
  the middle of another door.

### Lines
- There are eight trail colors, given out in the order of the pairings, and then repeated.
- A trail joins the reads on either side of an unplaced one. A walk that crosses the edge of a period
  is drawn on neither side, since one of its reads is outside.
- Walks between the same two doors, or along the same row of doors, are drawn side by side, each
  with an arrowhead. At the plan's edge, they move inward. They narrow to match the smallest circle in
  their row, and again as they multiply, so a few dozen blur into one band.
- Short lines are drawn over long ones, and narrow lines over wide ones.
- With up to five walks, a line or an arrowhead that others would hide is moved, tilted or narrowed.
  If there's no other room, the line passes beside its circle, and a short link joins the two. Each
  sheet counts its own walks, and a walk between overlapping circles doesn't count, since it has no line.
- An arrowhead moves along its line to get out from under a circle. A line is raised, or drawn over the
  circles, if they leave its arrowhead no clear place. With up to five walks, so is one that they would
  cover more than half of.
- Under a raised line, only the middle of a red door is sure to stay red. An outline of up to four
  colors is drawn again over raised lines if they'd leave too little of one, unless it overlaps several
  others.

### Saving
- If a picture can't be saved, the old one stays, and no tables are printed. The day's picture is
  saved first and then the sheets in order, so those before the failure are new.
- In a picture's name, a character is a Unicode code point, once accents are joined to their letters.
- An input or `--out` that's inside the sheets' folder can't be a link to somewhere outside it.
