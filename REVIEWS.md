# Reviews

## 2027-01-06, at ae630da
Two bugs, both in reading the CSV, and none in the rules for poor fixes. The inputs below use
examples/street.codes, unless they give a spec.

### What I tried
- 4,000 random surveys against a model of my own, with interleaved cables, poor fixes, losses,
  branches, objects, clashing ids and longitude 180. All 1,919 maps and all the refused rows agreed.
- By hand: poor fixes beside losses, starts, ends and branches; odd depths, positions, ids and specs;
  CR, CR LF, byte-order marks and UTF-16; stray quotes; and files cut short or pasted twice.
- Files: `--out` through hard, soft and dangling links, to an input, a folder and a named pipe; a
  full or closed standard output; inputs from pipes; and the map piped back in.
- Size: a million poor fixes, cables, bad rows or words in a code, 16,384 columns, and a million rows
  with 1,000 codes. Each took under 3 s.

### Bugs
**1. Stray quotes can still hide the row that has a loss, and the line is drawn across it.** Here the
notes of points 2 and 3 are ditto marks, and point 2's row leaves off its last cell:

    id,lon,lat,code,note,by
    1,-1.258,51.752,EL ST,wall,AB
    2,-1.257,51.752,EL,"
    3,-1.256,51.752,EL LS,",AB
    4,-1.255,51.752,EL END,,AB

Here a note with a comma lacks its closing quote, and a later one ends in an inch mark:

    id,lon,lat,code,note
    1,-1.258,51.752,EL ST,
    2,-1.257,51.752,EL,"by wall, north
    3,-1.256,51.752,EL LS,
    4,-1.255,51.752,EL,duct 4"
    5,-1.254,51.752,EL END,

- Right: exit 1 and no map, with a problem at row 3. SPEC.md says that a line is never drawn across
  a loss. README.md says that a cell is refused if it seems to hold another point's row, "as happens
  between two ditto marks", and the second cell has point 3's whole row on a line of its own.
  NOTES.md gives a narrower test, which these cells pass, but its rules 3 and 6 are broken.
- Seen, for both: exit 0, no message, and one unbroken line from `start` to `end`. Point 3 and its
  loss are nowhere on the map, and nor is the second survey's point 4.
- A quote that opens in the header loses rows too. This gives exit 0, and a map with no gas pipe:

      id,lon,lat,code,"note
      1,-1.258,51.753,GAS ST,
      2,-1.257,51.753,GAS END,4"
      3,-1.256,51.752,EL ST,
      4,-1.255,51.752,EL END,

**2. An id of just a no-break space counts as an id (minor).** `~` stands for U+00A0:

    id,lon,lat,code
    1,-1.258,51.752,EL ST
    ~,-1.257,51.752,EL
    ~,-1.257,51.752,EL

- Right: a map, with an `id` of null for rows 3 and 4, as with an ordinary space. NOTES.md says that
  a cell of no-break spaces is blank, and that rows with no id are separate points, however alike.
- Seen: exit 1, with `row 4: this repeats row 3`. Without row 4, the map has the space as row 3's id.

### For the owner to decide
Each of these gave exit 0 and no warning.
- **A file cut short in a position.** With the columns `id,code,lon,lat`, a last row that's cut to
  `2,EL END,-1.257,5` draws the cable from Oxford to latitude 5. README.md warns only of a cut code.
- **A code that spills into the position.** With `id,code,lon,lat,height`, the row
  `2,EL D0,65,-1.257,51.752`, which has no height, is drawn at 65,-1.257 with a depth of 0.
- **A no-break space after the heading `id`.** The column is ignored, so the map has no ids, and
  pasted repeats are drawn, back across a gap. One after a row's id hides that repeat too.
- **A `#` in a utility.** `line A fuel oil #2` and `line B fuel oil #6` are both `fuel oil`, since the
  rest is a comment, and so B may branch from A.
- **Piped points can be overwritten,** as README.md says. `cat p.csv | locator CODES --out p.csv`
  replaces the survey with its map.
- **A loss at a poor fix** is NOTES.md's open question, and leaves a gap as it says. After `EL ST`,
  `EL` and `EL PF LS`, a branch may leave the second point, where the line ends with `signal_lost`.
  It couldn't if that point were `EL LS`.
- **The three limits that the owner has accepted** do what README.md says. `EL,LS` before a note
  column draws across the loss, and now `EL,PF` puts the poor fix on the line. Repeats with no id
  draw back over a gap. A last code of `EL12` that's cut to `EL1` joins the wrong cable.
