# Notes

## Open questions
- **Is a point with the lost-signal code still on the cable?** SPEC.md doesn't say. Here it is the
  last point that had a signal: the line reaches it and stops. A crew that records the code at a
  spot with no signal would get one segment too many.
- **Should a survey with a bad row still give a map?** Here it gives none. A row that can't be read
  may be the one that marks a signal loss, so drawing around it would be a guess.

## Rules that must always hold
1. A point is joined only to its own cable, however the crew hopped between cables.
2. A branch attaches at the point that its code names, and nowhere else.
3. A line is never drawn across a signal loss.
4. A depth appears only where one was measured, and a missing one stays missing.
5. An unknown or ambiguous code is reported with its row, and never guessed at.
6. Nothing that was traced is left off the map.
