# Locator Field Code Converter

Turns a utility locator's coded survey points into a GeoJSON map of buried cables and pipes. It
separates interleaved cables, attaches branches, and leaves signal gaps and unmeasured depths empty.
Valves, manholes, control points and the like go on the map too, and a shot with a poor fix is
kept out of its line.

    stet release -o out/locator
    out/locator examples/street.codes examples/street.csv --out street.geojson

The command is `locator CODES [POINTS] [--out FILE]`. By default it reads the points from standard
input and prints the map. It exits with 1 for a survey with problems, 2 for a bad code spec, option
or input file, and 3 if the map couldn't be written.

`--out` is refused if it names an input, or a regular file that isn't empty and has exactly the
bytes that were read as the spec or the points, even if it's only a copy. That protects a file
that's piped in whole, but not one that's changed on the way or only partly read, as by `grep` or
`tail`.

## The code spec
Each line defines one code. A `#` begins a comment, unless it's inside or at the end of the code, as
in `branch BR#`. A spec needs a `line` code and a `start` code, and may have several codes of any
kind. [examples/street.codes](examples/street.codes) has them all.

After a `line`, `asset` or `mark` definition, a comment can't begin with `#` and then a digit, since
that may be part of the name. So `line A fuel oil #2` is refused. Write `fuel oil no. 2` for the
name, or `# 2` for a comment.

| In the spec | The crew types | Meaning |
|-|-|-|
| `line EL electric` | `EL`, `EL1`, `EL2` | The point is on this cable. Each number is a separate cable. |
| `start ST` | `EL1 ST` | The cable begins here. |
| `end END` | `EL1 END` | The cable ends here, and its name can be used again. |
| `branch BR:` | `EL2 BR:103` | EL2 begins, and is drawn from the earlier point with id 103 to here. |
| | `EL2 BR:EL1` | The same, from EL1's latest point. |
| | `EL2 BR:MH12` | The same, from the latest earlier row with the object MH12. |
| `lost LS` | `EL1 LS` | This is the last point with a signal. EL1's next point begins a new line. |
| `poor PF` | `EL1 PF` | The position may be well off the cable, so the line leaves this shot out. |
| `depth D m` | `EL1 D0.65` | The depth measured here, in `m`, `cm`, `mm`, `ft` or `in`. |
| `asset VLV stop valve` | `GAS VLV3 D0.9` | A part of the buried network, at an ordinary point of this cable. |
| `asset MH manhole` | `MH`, `MH12 D1.8` | The same, on no cable. It may have a depth, but no start, end, loss or branch. |
| `mark CP control point` | `CP`, `CP1` | Anything else that's shot. It has to be the only word in its code. |

Assets and marks are *objects*. An object's name is the word that was typed, and may come again in
later rows. Its type is the rest of its line in the spec. A row has one object at most.

Any number of cables, of any utilities, may branch from an asset with no cable, by its name or its
row's id. A branch from an asset on a cable is a branch from that cable. None may leave a mark.

A *poor fix* keeps its Point, with its cable, depth and any object, as in `GAS VLV3 D0.9 PF`. Its
line runs straight from the good point before it to the good point after it, and only good points
count for the rule on longitude 180. If none follows, the line stops at the last good one, and is
`open`. A poor fix needs a cable that has been started and not ended. It can't have a start, end or
branch, and no branch may name it, not even as its cable's latest point. A loss at a poor fix, as in
`EL1 PF LS`, still leaves a gap: the line stops at the good point before it, with `signal_lost`.

## The points
The points are UTF-8 CSV in the order that they were walked, with the columns `longitude` (or `lon`),
`latitude` (or `lat`), `code` and optionally `id`. Other columns are ignored, even one of depths. A
code is a cable's name, an object's or both, and any other words, separated by spaces, as in
`SV1 BR:103 D0.45 END`. A survey may have objects alone.

Any Unicode space, such as a no-break space, counts as an ordinary one around a heading, id,
position or code, and between the words of a code or a spec's line. Zero-width characters don't part
words. A blank id is no id. A Point's `code` keeps its inner spaces as typed, and they count in
finding repeats.

No cell may have a line break (CR or LF), not even a heading or a note. Stray quotes, such as ditto
marks (`"`), make one cell of all the rows between them, and that can't be told from a long note.
A quoted cell of one line is fine, and blank rows are skipped.

These signs of a damaged export are refused too:
- Text under a blank heading anywhere to the right of the code column, as a comma in `EL,LS` or
  `D0,65` leaves it. Columns with no heading to the left of the codes are ignored.
- A row with an id that has the same id, position and code as an earlier point, as when overlapping
  exports are pasted together. Positions are compared as numbers, and other columns don't count.
- A longitude and a latitude that are both zero, which is what a receiver with no fix records.

If a row has a problem, no map is written, since that row might have marked a gap. Rows are numbered
as in a spreadsheet:

    $ printf 'lon,lat,code\n-1.258,51.752,EL1 ST\n-1.257,51.752,EL1 LZ\n' | out/locator examples/street.codes
    locator: row 3: unknown code "LZ"
    locator: 1 problem, so no map was written

### Damage that isn't noticed
These can't be told from a good survey, and the program doesn't guess at them. Each can give a wrong
map with no warning, so check the export for them:
- A code that spills into a column with a heading. If a note column comes next, `EL,LS` can be read
  as `EL` with the note `LS`, and the line then crosses the loss.
- Repeated rows with no id. They're drawn again, if their codes fit.
- Repeated rows whose ids or positions were rewritten in the copy (`002` to `2`, or rounded), or
  whose ids have another heading, such as `Point ID`. They're drawn again too, even across a gap.
- A file that's cut short in its last code. `EL12` may be read as `EL1`, `D1.5` as `D1`, or `EL LS`
  as `EL`, since the last row needs no line ending.
- A file that's cut short in a position (`51.752` to `5`), or a code that spills into one, as
  `EL D0,65` can just before the longitude. Either draws the cable far off.

## The map
The map is a FeatureCollection. It has a LineString for each unbroken stretch of two or more good
points, and a Point for each row. Every feature has `cable`, `utility` and `depth_unit`. The first
two are null for an object with no cable.

| Feature | Property | Value |
|-|-|-|
| LineString | `begins` | `start`, `branch` or `after_gap` |
| | `ends` | `end`, `signal_lost`, or `open` if the survey stopped without either |
| | `branches_from` | The name of the parent cable, or of an asset with no cable, or else null |
| | `rows`, `depths` | An item for each position. A depth is null where none was measured on this cable. |
| Point | `row`, `id`, `code` | Where it came from, and what was typed |
| | `depth`, `signal_lost` | The depth or null, and whether the signal was lost after it |
| | `object`, `object_type` | An object's name and type. Other Points don't have these two. |
| | `poor_fix` | `true`, for a poor fix. Other Points don't have it. |

Coordinates have no third value, so a viewer has no depth to interpolate.

## What's proved, and what's tested
These are proved for every survey and every set of codes. They go by the rows and cells as CSV
divides them, so they don't cover the damage above.

**From rows to points**
- In an accepted survey, each row below the header that isn't blank becomes one point, in order,
  with its own row number, id, position and code. None of those rows has a line break in a cell,
  and nor does the header, so none hides another line of the file.
- Each word of an accepted code fits exactly one code of the spec. The point's cable, utility,
  object, start, end, branch target, loss, poor fix and depth are just what its words say.
- A point with no cable is an object, and has no start, end, loss or branch. A mark has no cable and
  no depth. A poor fix has a cable, and no start, end or branch.
- An accepted survey has no text under a blank heading to the right of its codes, no point at 0,0,
  and no two points with the same id, position and code, unless they have no id.
- At this stage, a survey is refused only if it isn't CSV, lacks a good header, or has a bad row.
  Each bad row is reported, up to any break in the CSV, and no good one is. A bad row has:
  - one of the three faults just above (of two rows with the same point, the later is the bad one);
  - the wrong number of cells, or a line break in a cell;
  - a position that isn't on the globe;
  - an unknown or ambiguous word, or several cables, objects, branches or depths;
  - no cable, unless its code is just an object, or an asset and its depth;
  - a mark with another word, or a poor fix with a start, end or branch.

**From points to lines**
- Each segment joins a good point (one that isn't a poor fix) to its cable's next good point, with
  no end or loss to part them, or else attaches a branch at the one point that its code names.
  Every such segment is in the lines just once.
- No segment leaves a point where the signal was lost or joins two utilities, and none joins two
  points of a cable across a loss between them. This goes by the codes, not by the ground: a branch
  is drawn straight from the point that it names, even if that passes a gap in another line.
- A point with no cable is on a line only as the first position of a branch that names it, and a
  mark is never on a line.
- A poor fix is never on a line, not even as a branch's junction.
- The points are refused just when one breaks a rule about starts, branches or longitude 180, as
  given above and in NOTES.md. There's a problem at the row of each such point, and at no other.

**From lines to features**
- Each feature has its own points' positions, rows, cable, utility and depths, and no depth where
  the point has none. A branch's line has no depth at its junction. A Point has its own id and code,
  its object's name and type, and `poor_fix` just when it's one.
- A depth that was measured at a poor fix, or at an object with no cable, is on no line.
- A Point's `signal_lost` is true just when its code has a loss.
- A line's `ends` is `signal_lost` just when there's a loss at its last point, or at a poor fix
  between there and its cable's next good point, if any. It's `open` only if the cable wasn't ended,
  and has no later good point or loss.
- A line's `begins` and `branches_from` match the code of its first point, not counting a junction.
- `depth_unit` is the unit of every depth code in the spec.
- A map is written only for an accepted survey, and the writer is given all its points and lines.
- A map is saved only after `--out` was found not to be a regular file, not empty, with exactly the
  bytes that were read as the spec or the points, however those arrived.

The proofs take the claims of Stet's libraries as given, such as how CSV is split into cells and how
a number is read. They cover runs that finish, and don't rule out a panic or running out of memory.

These are only tested:
- Reading the input files, and turning the spec's text into its codes.
- Which characters count as spaces, around a cell and between words.
- The problems' wording, including that a row's messages name each of its bad words, the column with
  no heading or a line break, and the first row that it repeats. Also the place given for a bad
  header or broken CSV, printing the problems, and the exit codes.
- That the written map has just the features above, each once, as JSON, and that only poor fixes and
  objects have their extra properties.
- That `--out` saves the whole map or nothing, and may replace a file that isn't an input or a copy.
- That a spec with no objects, or no `poor` line, gives the maps that it gave before there were any,
  apart from the rules above on line breaks, spaces, comments and `--out`.

The tests compare the whole output with a plain model's on generated surveys. Those have three sets
of codes, columns and words in any order, objects on and off cables, poor fixes, blank rows, ids that
repeat or equal a cable's or object's name, stray quotes, unknown and ambiguous words, columns with
no heading, zeros in positions, and rows that are pasted in again. A script converts 200,000 points,
finds the one repeat among a million with the same id, and converts half a million assets with a
branch from each, and a million rows that are nearly all poor fixes. The survey is held in memory,
at 400 to 450 bytes a point.
