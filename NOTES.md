# Notes

## Open questions
- Is it enough that rule 18 holds for a piped file only if it arrives whole and unchanged? The
  ticket's check compares exact bytes, so `grep -v X p.csv | locator c --out p.csv` still replaces
  p.csv.

## Rules that must always hold
1. A point is joined only to its own cable, however the crew hopped between cables.
2. A branch attaches at the point that its code names, and nowhere else.
3. A line is never drawn across a signal loss.
4. A depth appears only where one was measured, and a missing one stays missing.
5. An unknown or ambiguous code is reported with its row, and never guessed at.
6. Nothing that was traced is left off the map, and nothing is drawn twice. Rows with no id count as
   separate points, however alike they are.
7. The map says where the signal was lost, and says it nowhere else.
8. A survey that breaks no rule is never refused.
9. No map is written from a survey with text under a blank heading to the right of its codes, a
   repeated point, or a point at 0,0, and each such row is named.
10. A row with no cable never starts, ends, breaks or bridges a cable. It's on a line only as the
    first position of a branch that names it, and a mark is never on a line.
11. Every object is on the map once, where it was shot, and a depth measured at one with no cable
    appears on no line.
12. With a spec that defines no object, every survey gets the same map as it did before there were
    objects, or is refused at the same rows. Rules 15 to 18 outrank this.
13. A poor fix is on the map once, as a Point, and neither its position nor its depth is on a line.
14. With a spec that has no `poor` line, every survey gets the same map as it did before there were
    poor fixes, or is refused at the same rows. What outranks rule 12 outranks this too.
15. In an accepted survey, each point comes from one line of the file, and no line is hidden inside
    a point's row or the header.
16. Every Unicode space counts as an ordinary one around a heading, id, position or code, and
    between the words of a code or a spec's line. A blank id is no id.
17. A spec is refused if the comment after a utility or an object's type begins with `#` and a
    digit.
18. `--out` never replaces the spec or the points that were read.
19. A loss at a poor fix is accepted, and the line stops at the good point before it with
    `signal_lost`, whether or not a good point follows. The poor fix's Point shows the loss.

## Other rules that a user would notice
- Codes, names and ids are matched exactly, so `el1` is unknown, and `EL01` isn't `EL1`.
- No code takes precedence: with `line D drain` and `depth D1 m`, the word `D12` is ambiguous.
- A spec can't define a code twice, or mix units of depth. Depths are never converted.
- Only 0 to 9 are digits. `line A #2` has no utility, so it's reported for that, not for its
  comment.
- A depth is digits with an optional point. `D0` is a measured depth of zero.
- A point at the end of a depth's code is part of the code, so with `depth D. m`, `D.65` is 65 m.
- Every row names a cable or an object, and has at most one cable, object, depth and branch. So two
  cables in one trench need a row each.
- A code whose words don't go together gets one message. Two objects come first, then a mark that
  isn't alone, then a poor fix or an asset that needs a cable. So `CP1 PF` is reported for its mark.
- A code with an unknown or ambiguous word is reported for those words, and for a mark among the
  rest, but for nothing else about its words.
- A cable has to begin with a start or a branch code, so that a mistyped number is reported.
- Starting a cable that's still open is refused, except for a start code straight after its loss.
  A poor fix counts as a point between them, so `EL LS`, `EL PF`, `EL ST` is refused.
- A poor fix doesn't close a gap. After `EL LS` and `EL PF`, the next good point begins a line with
  `after_gap`, and the line before keeps its `signal_lost` even if no good point follows.
- A shot that's stored again as a poor fix is another point, so the first stays on its line.
- A branch may leave the good point before a loss at a poor fix.
- Two points of a cable at one position make a segment of no length.
- A branch from a cable needs a name other than its parent's and the same utility, and can't leave a
  point where the signal was lost. That goes for an asset on a cable too, even at the cable's end.
- A cable that's still open can't branch from an asset, even after a loss.
- A branch from a mark or a poor fix is reported as that, even if its cable is still open. A target
  that names several points is reported as ambiguous, even if one of them is a poor fix.
- A branch is drawn straight from the point that it names, even past a gap. After `SV BR:1` and
  `SV LS END`, another `SV BR:1` is a new cable, and is drawn from point 1.
- Ids may repeat, but a branch whose target names two earlier points is ambiguous. So `BR:MH1` is
  ambiguous if `MH1` is also the id of any row but the latest with that object.
- An object's name means just its latest row. If a branch can't leave that, no earlier one is tried.
- Each row with an object gets a Point of its own, even if the object's name was used before.
- A branch's junction has no depth on the branch's line, since it was measured on the parent.
- A point with both an end and a loss ends its cable, and its line's `ends` is `signal_lost`.
- A segment across longitude 180 is refused. End the cable on one side, and start it on the other.
- Rows that can't be read are reported first. Starts and branches are checked once all rows read.
- A bad header, such as one with a line break, gets one message, and the rows below it aren't read.
- A lone CR outside quotes isn't in any cell. It's broken CSV, and is reported by its line.
- A space is any of Unicode's White_Space characters. Of those, only CR and LF are line breaks.
- A heading or a cell, even an id, is blank if it has only spaces and zero-width characters (U+200B
  to U+200D, U+2060 and U+FEFF). Beside other text, a zero-width character is part of that text.
- A row with text under several blank headings right of its code is reported once, at the first.
- A row is checked for being a repeat once its position and code can be read. It can repeat, or be
  repeated by, a row that's refused for having no fix or text under a blank heading.
- In finding repeats, `-0` is `0`. Spaces around an id or a code don't count, but the spaces and
  the order of the words inside a code do, so `LS EL` doesn't repeat `EL LS`.
- A row with a line break in a cell is reported for that alone, with the first such column. Failing
  that, a row with the wrong number of cells is reported for that alone.
- Headings may be in any case and order.
- Rows whose cells are all blank are skipped, even if a cell has a line break.
- `--out` replaces its file all at once, and leaves it alone after a problem.
- An `--out` of just an input's size that can't be read may be a copy, so it's left alone, with exit
  2.
- A run that's stopped while saving may leave a hidden file beside the map, until the next save.
