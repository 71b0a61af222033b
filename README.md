# Locator Field Code Converter

A utility locator traces buried cables and pipes with a handheld detector, and types a short code at
each surveyed point. This command turns those points into a map in GeoJSON, which mapping programs
can open. It separates the cables that the crew hopped between, and attaches their branches. Since
someone may dig by the map, it leaves a gap where the signal was lost, and shows a depth only where
one was measured.

## A first map
The command needs two files. The *code spec* says what your crew's codes mean. This one is
[examples/gap.codes](examples/gap.codes):

    line EL electric
    line GAS gas
    start ST
    end END
    lost LS
    depth D m

The *points* are the survey, in the order that it was walked. In
[examples/gap.csv](examples/gap.csv), the crew hopped between a gas pipe and an electric cable, and
lost the pipe's signal after point 103:

    id,lon,lat,code
    101,-1.2580,51.7520,GAS ST D0.9
    102,-1.2580,51.7521,EL ST D0.6
    103,-1.2579,51.7520,GAS LS
    104,-1.2577,51.7520,GAS
    105,-1.2576,51.7521,EL END
    106,-1.2576,51.7520,GAS D1.1 END

Build the command once, which takes a few minutes, and then run it on those files:

    stet release -o out/locator
    out/locator examples/gap.codes examples/gap.csv

It prints this map, which has three lines and then the six points:

    {"type":"FeatureCollection","features":[
    {"type":"Feature","geometry":{"type":"LineString","coordinates":[[-1.258,51.752],[-1.2579,51.752]]},"properties":{"cable":"GAS","utility":"gas","begins":"start","ends":"signal_lost","branches_from":null,"rows":[2,4],"depths":[0.9,null],"depth_unit":"m"}},
    {"type":"Feature","geometry":{"type":"LineString","coordinates":[[-1.258,51.7521],[-1.2576,51.7521]]},"properties":{"cable":"EL","utility":"electric","begins":"start","ends":"end","branches_from":null,"rows":[3,6],"depths":[0.6,null],"depth_unit":"m"}},
    {"type":"Feature","geometry":{"type":"LineString","coordinates":[[-1.2577,51.752],[-1.2576,51.752]]},"properties":{"cable":"GAS","utility":"gas","begins":"after_gap","ends":"end","branches_from":null,"rows":[5,7],"depths":[null,1.1],"depth_unit":"m"}},
    {"type":"Feature","geometry":{"type":"Point","coordinates":[-1.258,51.752]},"properties":{"cable":"GAS","utility":"gas","row":2,"id":"101","code":"GAS ST D0.9","signal_lost":false,"depth":0.9,"depth_unit":"m"}},
    {"type":"Feature","geometry":{"type":"Point","coordinates":[-1.258,51.7521]},"properties":{"cable":"EL","utility":"electric","row":3,"id":"102","code":"EL ST D0.6","signal_lost":false,"depth":0.6,"depth_unit":"m"}},
    {"type":"Feature","geometry":{"type":"Point","coordinates":[-1.2579,51.752]},"properties":{"cable":"GAS","utility":"gas","row":4,"id":"103","code":"GAS LS","signal_lost":true,"depth":null,"depth_unit":"m"}},
    {"type":"Feature","geometry":{"type":"Point","coordinates":[-1.2577,51.752]},"properties":{"cable":"GAS","utility":"gas","row":5,"id":"104","code":"GAS","signal_lost":false,"depth":null,"depth_unit":"m"}},
    {"type":"Feature","geometry":{"type":"Point","coordinates":[-1.2576,51.7521]},"properties":{"cable":"EL","utility":"electric","row":6,"id":"105","code":"EL END","signal_lost":false,"depth":null,"depth_unit":"m"}},
    {"type":"Feature","geometry":{"type":"Point","coordinates":[-1.2576,51.752]},"properties":{"cable":"GAS","utility":"gas","row":7,"id":"106","code":"GAS D1.1 END","signal_lost":false,"depth":1.1,"depth_unit":"m"}}
    ]}

Drawn out, with each point's id and depth, that is:

    electric   102 ------------------------------------- 105
               0.6 m

    gas        101 ------- 103               104 ------- 106
               0.9 m       signal lost                   1.1 m

Nothing joins points 103 and 104, since nobody knows where the pipe runs between them. For a larger
survey, with branches, a valve and a manhole, try [examples/street.codes](examples/street.codes) and
[examples/street.csv](examples/street.csv).

## Running the command

    locator CODES [POINTS] [--out FILE]

Without `POINTS`, it reads the points from standard input. With `--out`, it saves the map to a file
instead of printing it.

If any row has a problem, no map is written, since that row might have marked a gap. Rows are
numbered as in a spreadsheet, so the header is row 1:

    $ printf 'lon,lat,code\n-1.258,51.752,EL ST\n-1.257,51.752,EL LZ\n' | out/locator examples/gap.codes
    locator: row 3: unknown code "LZ"
    locator: 1 problem, so no map was written

The command exits with 1 for a survey with problems, 2 for a bad code spec, option or input file,
and 3 if the map couldn't be written. It holds the survey in memory, at 400 to 450 bytes a point.

`--out` is refused if it names an input. It's also refused if it names a regular file that isn't
empty and has exactly the bytes that were read as the spec or the points, even if that's only a
copy. **A piped file is protected only if it arrives whole and unchanged.** So
`grep -v X p.csv | locator CODES --out p.csv` can replace p.csv with the map.

## The code spec
Each line defines one code. A spec needs a `line` code and a `start` code, and may have several
codes of any kind. From here on, a *cable* means a pipe too.

| In the spec | The crew types | Meaning |
|-|-|-|
| `line EL electric` | `EL`, `EL1`, `EL2` | The point is on this cable. Each number is a separate cable. |
| `start ST` | `EL1 ST` | The cable begins here. |
| `end END` | `EL1 END` | The cable ends here, and its name can be used again. |
| `branch BR:` | `EL2 BR:103` | EL2 begins, and is drawn from the earlier point with id 103 to here. |
| | `EL2 BR:EL1` | The same, from EL1's latest point. |
| | `EL2 BR:MH12` | The same, from the latest earlier row with the object MH12. |
| `lost LS` | `EL1 LS` | This is the last point with a signal. EL1's next point begins a new line. |
| `poor PF` | `EL1 PF` | The position may be well off the cable, so the line leaves this shot out. |
| `depth D m` | `EL1 D0.65` | The depth measured here, in `m`, `cm`, `mm`, `ft` or `in`. |
| `asset VLV stop valve` | `GAS VLV3 D0.9` | A part of the buried network, at an ordinary point of this cable. |
| `asset MH manhole` | `MH`, `MH12 D1.8` | The same, on no cable. It may have a depth, but no start, end, loss or branch. |
| `mark CP control point` | `CP`, `CP1` | Anything else that's shot. It has to be the only word in its code. |

### Objects
Assets and marks are *objects*. An object's name is the word that was typed, and may come again in
later rows. Its type is the rest of its line in the spec. A row has one object at most.

Any number of cables, of any utilities, may branch from an asset with no cable, by its name or its
row's id. A branch from an asset on a cable is a branch from that cable. None may leave a mark.

### Poor fixes
A *poor fix* stays on the map as a point, with its cable, depth and any object, as in
`GAS VLV3 D0.9 PF`. Any other point of a cable is a *good point*. The line runs straight from the
good point before a poor fix to the good point after it. If none follows, the line stops at the last
good one, and is `open`. A loss at a poor fix, as in `EL1 PF LS`, still leaves a gap: the line stops
at the good point before it, with `signal_lost`.

A poor fix needs a cable that has been started and not ended. It can't have a start, end or branch,
and no branch may name it, not even as its cable's latest point. It may lie across longitude 180
from its cable, though a line may not cross there.

### Comments
A `#` begins a comment, unless it's inside or at the end of the code, as in `branch BR#`. After a
`line`, `asset` or `mark` definition, a comment can't begin with `#` and then a digit, since that
may be part of the name. So `line A fuel oil #2` is refused. Write `fuel oil no. 2` for the name, or
`# 2` for a comment.

## The points
The points are UTF-8 CSV in the order that they were walked, with the columns `longitude` (or
`lon`), `latitude` (or `lat`), `code` and optionally `id`. Other columns are ignored, even one of
depths. A code is a cable's name, an object's or both, and any other words, separated by spaces, as
in `SV1 BR:103 D0.45 END`. A survey may have objects alone.

Any Unicode space, such as a no-break space, counts as an ordinary one around a heading, id,
position or code, and between the words of a code or a spec's line. Zero-width characters don't part
words. A blank id is no id. A Point's `code` keeps its inner spaces as typed, and they count in
finding repeats.

No cell may have a line break (CR or LF), not even a heading or a note. Stray quotes, such as ditto
marks (`"`), make one cell of all the rows between them, and that can't be told from a long note.
A quoted cell of one line is fine, and blank rows are skipped.

These signs of a damaged export are refused too:
- Text under a blank heading anywhere to the right of the code column, as a comma in `EL,LS` or
  `D0,65` leaves it. Columns with no heading to the left of the codes are ignored.
- A row with an id that has the same id, position and code as an earlier point, as when overlapping
  exports are pasted together. Positions are compared as numbers, and other columns don't count.
- A longitude and a latitude that are both zero, which is what a receiver with no fix records.

### Damage that isn't noticed
These can't be told from a good survey, and the program doesn't guess at them. Each can give a wrong
map with no warning, so check the export for them:
- A code that spills into a column with a heading. If a note column comes next, `EL,LS` can be read
  as `EL` with the note `LS`, and the line then crosses the loss.
- Repeated rows with no id. They're drawn again, if their codes fit.
- Repeated rows whose ids or positions were rewritten in the copy (`002` to `2`, or rounded), or
  whose ids have another heading, such as `Point ID`. They're drawn again too, even across a gap.
- A file that's cut short in its last code. `EL12` may be read as `EL1`, `D1.5` as `D1`, or `EL LS`
  as `EL`, since the last row needs no line ending.
- A file that's cut short in a position (`51.752` to `5`), or a code that spills into one, as
  `EL D0,65` can just before the longitude. Either draws the cable far off.

## The map
The map is a FeatureCollection. It has a LineString for each unbroken stretch of two or more good
points, and a Point for each row. Every feature has `cable`, `utility` and `depth_unit`. The first
two are null for an object with no cable.

| Feature | Property | Value |
|-|-|-|
| LineString | `begins` | `start`, `branch` or `after_gap` |
| | `ends` | `end`, `signal_lost`, or `open` if the survey stopped without either |
| | `branches_from` | The name of the parent cable, or of an asset with no cable, or else null |
| | `rows`, `depths` | An item for each position. A depth is null where none was measured on this cable. |
| Point | `row`, `id`, `code` | Where it came from, and what was typed |
| | `depth`, `signal_lost` | The depth or null, and whether the signal was lost after it |
| | `object`, `object_type` | An object's name and type. Other Points don't have these two. |
| | `poor_fix` | `true`, for a poor fix. Other Points don't have it. |

Coordinates have no third value, so a viewer has no depth to interpolate.

## What's proved, and what's tested
A rule that's *proved* has been checked by Stet's prover for every survey and every set of codes.
One that's only *tested* has been tried on examples. The proofs go by the rows and cells of the
file, so they can't tell whether the crew typed the right code, and they don't cover the
[damage that isn't noticed](#damage-that-isnt-noticed). They follow a survey as far as the map's
lines and points. Reading the spec's text, and writing each line and point out, are only tested.

### Proved: what matters to someone digging
- **A line stops where the signal was lost.** No line goes on from a point with a loss, or joins two
  points of a cable that have a loss between them. This goes by the codes, not by the ground: a
  branch is drawn straight from the point that it names, even if that passes a gap in another line.
- **The map says where the signal was lost.** A point has `signal_lost` set exactly when its code
  has a loss. A line ends with `signal_lost` exactly when there's a loss at its last point, or at a
  poor fix that came before the line could reach another good point. A line is `open` only if its
  cable wasn't ended, and has no later good point or loss.
- **A depth appears only where it was measured.** Each depth is the one that was typed at that
  point, in the unit of the spec's depth codes, and a point without one gets none. A branch doesn't
  take the depth of the point that it leaves. A depth at a poor fix, or at an object with no cable,
  is on no line.
- **Cables aren't mixed up.** A line only goes from a good point to the next good point of the same
  cable, or joins a branch to the one point that its code names. It never joins two utilities.
- **Nothing that was traced is left out.** Each good point is joined to its cable's next one, unless
  an end or a loss parts them, and each branch is attached. None of those joins is made twice.
- **A poor fix or a mark is never on a line.** An asset with no cable is on one only where a branch
  that names it begins.

### Proved: the map matches the survey
- Each row below the header that isn't blank becomes one point, in order, with its own row number,
  id, position and code.
- No code is guessed at. Each word fits exactly one code of the spec, and the point's cable,
  utility, object, start, end, branch, loss, poor fix and depth are just what its words say.
- Each line has the positions, rows, cable and utility of its own points, after the position and row
  of any point that it branches from. Its `begins` and `branches_from` agree with the code of its
  own first point.
- A map is written only for an accepted survey, and the code that writes it is given all of the
  survey's points and lines.

### Proved: which surveys are refused
A survey is refused if it isn't CSV, lacks a good header, or has a bad row. Below a good header,
each bad row is reported, up to any break in the CSV, and no good one is. A row is bad in any of
these cases:
- It has a line break in a cell, or the wrong number of cells. A header can't have a line break
  either, so neither can hide another line of the file.
- It has text under a blank heading to the right of the codes.
- Its position is 0,0, or isn't on the globe.
- It has an id, and the same id, position and code as an earlier point.
- Its code has an unknown or ambiguous word, or several cables, objects, branches or depths.
- Its code names no cable, and isn't just an object, or an asset and its depth.
- Its code has a mark with another word, or a poor fix with a start, end or branch.

If every row is good, the survey is refused only when a point breaks a rule about starts, branches
or longitude 180, as given above and in [NOTES.md](NOTES.md). Each such point is reported by its
row, and no other is.

It's also proved that, before a map is saved, `--out` was found not to be a regular file with
exactly the bytes that were read as the spec or the points. That doesn't cover an empty input.

The proofs rely on what Stet's libraries claim, such as how CSV is split into cells and how a number
is read. They cover runs that finish, and don't rule out a crash or running out of memory.

### Only tested
- The input files are read, text that isn't UTF-8 is refused, and the spec's text is turned into the
  right codes.
- The right characters count as spaces, around a cell and between words.
- The written map has just the lines and points above, each once, as JSON. Only poor fixes and
  objects have their extra properties.
- The problems are printed in the right words and order, with the right exit code. A row's messages
  name each of its bad words, the column with no heading or a line break, and the first row that it
  repeats. A bad header or broken CSV is reported at the right place.
- `--out` saves the whole map or nothing, is refused if it names an input, and may replace a file
  that isn't an input or a copy of one.

Besides surveys that were written by hand, the tests generate many more, with different codes,
layouts and kinds of damage, and compare the command's answers with those of a separate, simple
model. A script also runs the built command on surveys of up to a million rows.

## Working on the program
A survey goes through these modules in src/, after main.stet has read its files:

| Module | Its job |
|-|-|
| code_spec | Reads the spec, and finds what a word can mean. |
| sheet, survey, field_code | Turn the CSV into rows, each row into a point, and its words into a code. |
| joins, lines | Decide what each point is joined to, and gather the joins into lines. |
| geojson | Writes the map. |

A module's tests are beside it. Those in src/end_to_end/ run the whole command, with a file for each
subject, and the model is in src/model.tests. A change has to pass `stet prove --thorough`, and then
`stet test --thorough --scripts`.
