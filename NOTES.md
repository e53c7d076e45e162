# Notes

## Open questions
- **Who is a visitor?** The log doesn't say, so a visitor is a badge in the pairings' `visitor`
  column. A contractor who was left out of that file is taken for staff, and isn't checked.
- **Whose unplaced reads are listed?** Only visitors', since nobody else's would have been drawn.
- **One picture, or one for each visitor?** One, with a color for each visitor. A door has one
  circle, which is red if any crossing of it was unescorted.
- **When do the day's start and end fall?** At the log's earliest and latest reads, whoever made
  them, so that a night shift fades like a day shift.

## Rules that must always hold
1. A crossing is escorted exactly when one of that visitor's own escorts read the same door within
   the allowed seconds, before or after. Other doors and other people never count.
2. No unescorted crossing is left out of the table, even at a door that isn't on the plan.
3. A trail never jumps back: reads are in time order, and ties are in log order.
4. Every door on the plan that a visitor crossed is circled, and it's red exactly when a crossing
   of it was unescorted.
5. A read at a door with no position on the plan is listed as unplaced, and is never drawn.
6. The picture has the plan's own width and height.
7. The evidence is never overwritten: the picture isn't saved over an input.
