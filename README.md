# Locator Field Code Converter

Turns a utility locator's coded survey points into a GeoJSON map of buried cables and pipes. It
separates interleaved cables, attaches branches, and leaves signal gaps and unmeasured depths empty.

    stet release -o out/locator
    out/locator examples/street.codes examples/street.csv --out street.geojson

The command is `locator CODES [POINTS] [--out FILE]`. By default it reads the points from standard
input and prints the map. It exits with 1 for a survey with problems, 2 for a bad code spec, option
or input file, and 3 if the map couldn't be written.

## The code spec
Each line defines one code, and `#` begins a comment. A spec needs a `line` code and a `start` code,
and may have several codes of any kind. [examples/street.codes](examples/street.codes) has them all.

| In the spec | The crew types | Meaning |
|-|-|-|
| `line EL electric` | `EL`, `EL1`, `EL2` | The point is on this cable. Each number is a separate cable. |
| `start ST` | `EL1 ST` | The cable begins here. |
| `end END` | `EL1 END` | The cable ends here, and its name can be used again. |
| `branch BR:` | `EL2 BR:103` | EL2 begins, and is drawn from the earlier point with id 103 to here. |
| | `EL2 BR:EL1` | The same, from EL1's latest point. |
| `lost LS` | `EL1 LS` | This is the last point with a signal. EL1's next point begins a new line. |
| `depth D m` | `EL1 D0.65` | The depth measured here, in `m`, `cm`, `mm`, `ft` or `in`. |

## The points
The points are UTF-8 CSV in the order that they were walked, with the columns `longitude` (or `lon`),
`latitude` (or `lat`), `code` and optionally `id`. Other columns are ignored, even one of depths. A
code is one cable's name and any other words, separated by spaces, as in `SV1 BR:103 D0.45 END`.

If a row has a problem, no map is written, since that row might have marked a gap. Rows are numbered
as in a spreadsheet:

    $ printf 'lon,lat,code\n-1.258,51.752,EL1 ST\n-1.257,51.752,EL1 LZ\n' | out/locator examples/street.codes
    locator: row 3: unknown code "LZ"
    locator: 1 problem, so no map was written

## The map
The map is a FeatureCollection. It has a LineString for each unbroken stretch of two or more points,
and a Point for each row. Every feature has `cable`, `utility` and `depth_unit`.

| Feature | Property | Value |
|-|-|-|
| LineString | `begins` | `start`, `branch` or `after_gap` |
| | `ends` | `end`, `signal_lost`, or `open` if the survey stopped without either |
| | `branches_from` | The parent cable's name, or null |
| | `rows`, `depths` | An item for each position. A depth is null where none was measured on this cable. |
| Point | `row`, `id`, `code` | Where it came from, and what was typed |
| | `depth`, `signal_lost` | The depth or null, and whether the signal was lost after it |

Coordinates have no third value, so a viewer has no depth to interpolate.

## What's proved, and what's tested
These are proved, for every survey that is accepted:
- Each segment either joins a point to the next one with the same cable name, with no end or loss
  at the first, or attaches a branch at the one point that its code names. No such segment is
  missing from the lines.
- No segment leaves a point where the signal was lost, spans a loss on its own cable, or joins two
  cables of different utilities.
- Each feature has its own points' positions and depths, and no depth where the point has none. A
  branch's line has no depth at its junction.
- Each word of a code has exactly one meaning. A point has a loss or a depth just when a word has
  that meaning.

These are only tested: reading the spec and the CSV, finding a word's meanings, taking the cable,
start, end and branch from them, which surveys are accepted, the messages and their rows, the other
properties, and writing the features out. The tests compare the whole output with a plain model's on
generated walks, and convert 200,000 points. The survey is held in memory, at about 300 bytes a point.
