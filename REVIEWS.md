# Reviews

## 2027-01-06, at ae630da
Two bugs, both in reading the CSV, and none in the rules for poor fixes. The inputs below use
examples/street.codes, unless they give a spec.

### What I tried
- 4,000 random surveys against a model of my own, with interleaved cables, poor fixes, losses,
  branches, objects, clashing ids and longitude 180. All 1,919 maps and all the refused rows agreed.
- By hand: poor fixes beside losses, starts, ends and branches; odd depths, positions, ids and specs;
  CR, CR LF, byte-order marks and UTF-16; stray quotes; and files cut short or pasted twice.
- Files: `--out` through hard, soft and dangling links, to an input, a folder and a named pipe; a
  full or closed standard output; inputs from pipes; and the map piped back in.
- Size: a million poor fixes, cables, bad rows or words in a code, 16,384 columns, and a million rows
  with 1,000 codes. Each took under 3 s.

### Bugs
**1. Stray quotes can still hide the row that has a loss, and the line is drawn across it.** Here the
notes of points 2 and 3 are ditto marks, and point 2's row leaves off its last cell:

    id,lon,lat,code,note,by
    1,-1.258,51.752,EL ST,wall,AB
    2,-1.257,51.752,EL,"
    3,-1.256,51.752,EL LS,",AB
    4,-1.255,51.752,EL END,,AB

Here a note with a comma lacks its closing quote, and a later one ends in an inch mark:

    id,lon,lat,code,note
    1,-1.258,51.752,EL ST,
    2,-1.257,51.752,EL,"by wall, north
    3,-1.256,51.752,EL LS,
    4,-1.255,51.752,EL,duct 4"
    5,-1.254,51.752,EL END,

- Right: exit 1 and no map, with a problem at row 3. SPEC.md says that a line is never drawn across
  a loss. README.md says that a cell is refused if it seems to hold another point's row, "as happens
  between two ditto marks", and the second cell has point 3's whole row on a line of its own.
  NOTES.md gives a narrower test, which these cells pass, but its rules 3 and 6 are broken.
- Seen, for both: exit 0, no message, and one unbroken line from `start` to `end`. Point 3 and its
  loss are nowhere on the map, and nor is the second survey's point 4.
- A quote that opens in the header loses rows too. This gives exit 0, and a map with no gas pipe:

      id,lon,lat,code,"note
      1,-1.258,51.753,GAS ST,
      2,-1.257,51.753,GAS END,4"
      3,-1.256,51.752,EL ST,
      4,-1.255,51.752,EL END,

**2. An id of just a no-break space counts as an id (minor).** `~` stands for U+00A0:

    id,lon,lat,code
    1,-1.258,51.752,EL ST
    ~,-1.257,51.752,EL
    ~,-1.257,51.752,EL

- Right: a map, with an `id` of null for rows 3 and 4, as with an ordinary space. NOTES.md says that
  a cell of no-break spaces is blank, and that rows with no id are separate points, however alike.
- Seen: exit 1, with `row 4: this repeats row 3`. Without row 4, the map has the space as row 3's id.

### For the owner to decide
Each of these gave exit 0 and no warning.
- **A file cut short in a position.** With the columns `id,code,lon,lat`, a last row that's cut to
  `2,EL END,-1.257,5` draws the cable from Oxford to latitude 5. README.md warns only of a cut code.
- **A code that spills into the position.** With `id,code,lon,lat,height`, the row
  `2,EL D0,65,-1.257,51.752`, which has no height, is drawn at 65,-1.257 with a depth of 0.
- **A no-break space after the heading `id`.** The column is ignored, so the map has no ids, and
  pasted repeats are drawn, back across a gap. One after a row's id hides that repeat too.
- **A `#` in a utility.** `line A fuel oil #2` and `line B fuel oil #6` are both `fuel oil`, since the
  rest is a comment, and so B may branch from A.
- **Piped points can be overwritten,** as README.md says. `cat p.csv | locator CODES --out p.csv`
  replaces the survey with its map.
- **A loss at a poor fix** is NOTES.md's open question, and leaves a gap as it says. After `EL ST`,
  `EL` and `EL PF LS`, a branch may leave the second point, where the line ends with `signal_lost`.
  It couldn't if that point were `EL LS`.
- **The three limits that the owner has accepted** do what README.md says. `EL,LS` before a note
  column draws across the loss, and now `EL,PF` puts the poor fix on the line. Repeats with no id
  draw back over a gap. A last code of `EL12` that's cut to `EL1` joins the wrong cable.

## 2027-01-06, again, at 9e36eff
One bug, which is a wider and worse case of bug 1 above. The code hasn't changed since that review,
so both of its bugs are still open. The inputs use examples/street.codes, unless they give a spec.

### What I tried
- Every way to put ditto marks in three rows of one, two and three columns of notes. All 70 with one
  or two columns were refused, but 13 of the 511 with three were accepted.
- NOTES.md's rules 12 and 14, against builds of 648bf48 and a4bb052, with 1,500 random surveys each.
  All 1,477 maps were the same byte for byte, and the other surveys were refused at the same rows.
- The JSON: 200,000 random positions and depths, and every Unicode character in an id, all read back
  exactly. 6,000 copies of the street survey with damaged bytes gave no panic and no bad JSON.
- `--out`: killed by four signals while writing, a limit on file size, four runs saving at once, and
  an input replaced during a run. The file was always the old one or a whole map.
- Standard input that's closed or partly read, odd file names and options, codes that end in a digit
  or a point, terminal escapes in a code, ordinary notes, and overlapping exports that differ a little.
- Size: a chain of a million branches, 333,333 gaps, a 50 MB note and numbers of ten million digits
  each took under 3 s. A spec of 50,000 codes took 4 s. A million points took 400 MB.

### Bugs
**1. Ditto marks can put one row's code and depth at another row's position.** Every row here has all
seven cells, and every quote is a ditto mark alone in its cell:

    id,lon,lat,surface,duct,by,code
    1,-1.258,51.752,road,PVC,AB,EL ST
    2,-1.258,51.753,road,PE,AB,GAS ST
    3,-1.257,51.753,",",",GAS
    4,-1.257,51.752,verge,",CD,EL D0.6 END

- Right: exit 1 and no map, with a problem at row 4. README.md says that a cell is refused if it seems
  to hold another point's row, "as happens between two ditto marks". SPEC.md says that each point
  joins only its own cable, and that a depth appears only where one was measured. The cell passes
  NOTES.md's narrower test, but its rules 1, 4 and 6 are broken.
- Seen: exit 0 and no message. The electric cable is drawn to the gas pipe's point 3, at
  -1.257,51.753, and has a depth of 0.6 there. Point 4's position and the gas line aren't on the map.
- With those columns after the code, the same marks hide a loss. This gives exit 0, no point 3, and
  one unbroken line through points 1, 2 and 4, where row 3 should be refused:

      id,lon,lat,code,surface,duct,by
      1,-1.258,51.752,EL ST,road,PVC,AB
      2,-1.257,51.752,EL,",","
      3,-1.256,51.752,EL LS,verge,",CD
      4,-1.255,51.752,EL END,path,clay,AB

Unlike the inputs of bug 1 above, these have no short row, no unclosed note and no quote in the header.
README.md warns that a line can cross a loss, but not of a wrong position or depth.

### For the owner to decide
These gave exit 0 and no warning:
- **An overlap that's written a little differently is drawn across a gap.** Take `EL ST`, `EL LS` and
  `EL`, and paste the last two again. If the copy has lost its ids' zeros (`002` to `2`) or been
  rounded (`-1.25700004` to `-1.2570000`), as a spreadsheet may do, it isn't a repeat, and a line runs
  from the third point back to the second. README.md's damage that isn't noticed leaves this out.
- **Ids can be ignored,** and then exact repeats are drawn across the gap too. That happens with the
  heading `Point ID`, and with a first heading of `id` after two byte-order marks.
- **A shot that's stored again as a poor fix stays on the line.** After `2,2,5,EL` and `2,2,5,EL PF`,
  with the same id and position, the line still has the spike.
- **A depth code that ends in a point.** With `depth D. m`, the word `D.65` is a depth of 65 m.
- **A line of no length.** `EL ST` and `EL END` at one position give a LineString with it twice.
- **A piped spec can be overwritten.** `locator <(cat c) p.csv --out c` replaces the spec with the map.
  README.md and NOTES.md give this limit only for the points.
- **A run that's stopped while saving,** even by Ctrl-C, leaves a hidden `.NAME.….saving~` file beside
  the map, until the next save to that name.

These refuse a good survey, with a message that misleads:
- **An ordinary note of two lines.** The owner has accepted that a note which looks like a row is
  refused, but these hardly do. Under `id,lon,lat,code,note`, each "runs on into another point's row":

      "Feeds nos. 2, 4, 6, 8, 10
      High Street"

      "Mr Jones, Flat 2, Rose House, 14 HIGH ST, Oxford
      ring first"

- **A no-break space after a utility in the spec,** as in padding before a comment, makes it another
  utility. With one after `line SV electric`, `SV BR:EL` is refused for "another utility (electric)".
