# Notes

## Rules that must always hold
1. A line is never drawn across a signal loss. The map says where the signal was lost, and says it
   nowhere else. A loss at a poor fix is accepted and shown on its Point, and the line stops at the
   good point before it with `signal_lost`, whether or not a good point follows.
2. A depth appears only where one was measured, and a missing one stays missing. One that was
   measured at a poor fix, or at an object with no cable, is on no line.
3. A point is joined only to its own cable, however the crew hopped between cables. A row with no
   cable never starts, ends, breaks or bridges one.
4. A branch attaches at the point that its code names, and nowhere else.
5. A poor fix or a mark is never on a line. Any other row with no cable is on one only as the first
   position of a branch that names it.
6. Nothing that was traced is left off the map, and nothing is drawn twice. So each object and each
   poor fix has one Point, where it was shot. Rows with no id count as separate points, however
   alike they are.
7. An unknown or ambiguous code is reported with its row, and never guessed at.
8. No map is written from a survey with text under a blank heading to the right of its codes, a
   repeated point, or a point at 0,0, and each such row is named.
9. In an accepted survey, each point comes from one line of the file, and no line is hidden inside
   a point's row or the header.
10. A survey that breaks no rule is never refused.
11. Every Unicode space counts as an ordinary one around a heading, id, position or code, and
    between the words of a code or a spec's line. A blank id is no id.
12. A spec is refused if the comment after a utility or an object's type begins with `#` and a
    digit.
13. `--out` never replaces the spec or the points that were read. A piped file is protected only if
    it arrives whole and unchanged.

## Other rules that a user would notice
These are the ones that neither SPEC.md nor README.md gives.

### The code spec and its words
- Codes, names and ids are matched exactly, so `el1` is unknown, and `EL01` isn't `EL1`.
- No code takes precedence: with `line D drain` and `depth D1 m`, the word `D12` is ambiguous.
- A spec can't define a code twice, or mix units of depth. Depths are never converted.
- Only 0 to 9 are digits.
- A depth is digits with an optional point. `D0` is a measured depth of zero.
- A point at the end of a depth's code is part of the code, so with `depth D. m`, `D.65` is 65 m.
- A row names one cable at most, so two cables in one trench need a row each.

### Rows and cells
- Headings may be in any case and order.
- A space is any of Unicode's White_Space characters. Of those, only CR and LF are line breaks.
- A heading or a cell, even an id, is blank if it has only spaces and zero-width characters (U+200B
  to U+200D, U+2060 and U+FEFF). Beside other text, a zero-width character is part of that text.
- A row whose cells are all blank is skipped even if one of them has a line break.
- In finding repeats, `-0` is `0`, and the order of a code's words counts, so `LS EL` doesn't repeat
  `EL LS`.
- A shot that's stored again as a poor fix is another point, so the first stays on its line.

### Starts, ends and gaps
- A cable has to begin with a start or a branch code, so that a mistyped number is reported.
- Starting a cable that's still open is refused, except for a start code straight after its loss.
  A poor fix counts as a point between them, so `EL LS`, `EL PF`, `EL ST` is refused.
- A poor fix doesn't close a gap. After `EL LS` and `EL PF`, the next good point begins a line with
  `after_gap`, and the line before keeps its `signal_lost` even if no good point follows.
- A point with both an end and a loss ends its cable, and its line's `ends` is `signal_lost`.
- Two points of a cable at one position make a segment of no length.
- A segment across longitude 180 is refused. End the cable on one side, and start it on the other.

### Branches
- A branch from a cable needs a name other than its parent's and the same utility, and can't leave a
  point where the signal was lost. That goes for an asset on a cable too, even at the cable's end.
- A branch may leave the good point before a loss at a poor fix.
- A cable that's still open can't branch, even from an asset or after a loss. Once it has ended, as
  with `SV BR:1` and `SV LS END`, another `SV BR:1` is a new cable, and is drawn from point 1.
- Ids may repeat, but a branch whose target names two earlier points is ambiguous. So `BR:MH1` is
  ambiguous if `MH1` is also the id of any row but the latest with that object.
- If a branch can't leave an object's latest row, no earlier one is tried.

### Which problems are reported
- `line A #2` has no utility, so it's reported for that, not for its comment.
- A bad header, such as one with a line break, gets one message, and the rows below it aren't read.
- A lone CR outside quotes isn't in any cell. It's broken CSV, and is reported by its line.
- Rows that can't be read are reported first. Starts and branches are checked once all rows read.
- A row with a line break in a cell is reported for that alone, with the first such column. Failing
  that, a row with the wrong number of cells is reported for that alone.
- A row with text under several blank headings right of its code is reported once, at the first.
- A code with an unknown or ambiguous word is reported for those words, and for a mark among the
  rest, but for nothing else about its words.
- A code whose words don't go together gets one message. Two objects come first, then a mark that
  isn't alone, then a poor fix or an asset that needs a cable. So `CP1 PF` is reported for its mark.
- A row is checked for being a repeat once its position and code can be read. It can repeat, or be
  repeated by, a row that's refused for having no fix or text under a blank heading.
- A branch from a mark or a poor fix is reported as that, even if its cable is still open. A target
  that names several points is reported as ambiguous, even if one of them is a poor fix.

### Saving the map
- `--out` is left alone after a problem.
- An `--out` of just an input's size that can't be read may be a copy, so it's left alone, and the
  exit code is 2.
- A run that's stopped while saving may leave a hidden file beside the map, until the next save.
