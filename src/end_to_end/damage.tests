// Damaged exports, and good ones that look like them: stray quotes, text under a blank heading,
// points with no fix, and repeated rows.
import server/scenarios { CommandResult }
import ../main { run_rows, run_text }
import ../samples { line_break_at, sample_csv, sample_spec }
import ./expected { electric, gas, line, map_of, point, refusal }

test "a file that's cut off inside a quote gives no map of the rows before it" with scenarios {
  stderr = "locator: line 4: a quote isn't closed\nlocator: 1 problem, so no map was written\n"
  expect run_text(sample_csv(["EL ST", "EL", "\"EL L"]), sample_spec)
    == CommandResult { exit_code: 1, stderr }
}

test "ditto marks in a note don't hide the row that marks a loss" with scenarios {
  input = "lon,lat,code,note\n0,50,EL ST,duct\n1,50,EL,\"\n2,50,EL LS,\"\n3,50,EL,\n"
  stderr = """
    locator: row 3: column 4 has a line break, so a stray quote may be hiding other rows
    locator: 1 problem, so no map was written

    """
  expect run_text(input, sample_spec) == CommandResult { exit_code: 1, stderr }
}

test "ditto marks don't move a cable and its depth to a pipe's point" with scenarios {
  rows = [
    "id,lon,lat,surface,duct,by,code",
    "1,-1.258,51.752,road,PVC,AB,EL ST",
    "2,-1.258,51.753,road,PE,AB,GAS ST",
    `3,-1.257,51.753,",",",GAS`,
    `4,-1.257,51.752,verge,",CD,EL D0.6 END`,
  ]
  expect run_rows(rows) == refusal([line_break_at(row: 4, column: 5)])
}

test "a note that's closed by a later inch mark doesn't hide a loss" with scenarios {
  rows = [
    "id,lon,lat,code,note",
    "1,-1.258,51.752,EL ST,",
    `2,-1.257,51.752,EL,"by wall, north`,
    "3,-1.256,51.752,EL LS,",
    `4,-1.255,51.752,EL,duct 4"`,
    "5,-1.254,51.752,EL END,",
  ]
  expect run_rows(rows) == refusal([line_break_at(row: 3, column: 5)])
}

test "a quote in the header doesn't hide a pipe" with scenarios {
  rows = [
    `id,lon,lat,code,"note`,
    "1,-1.258,51.753,GAS ST,",
    `2,-1.257,51.753,GAS END,4"`,
    "3,-1.256,51.752,EL ST,",
    "4,-1.255,51.752,EL END,",
  ]
  expect run_rows(rows) == refusal([line_break_at(row: 1, column: 5)])
}

test "a loss that falls under a blank heading isn't drawn across" with scenarios {
  rows = [
    "id,lon,lat,code,",
    "1,-1.258,51.752,EL ST,",
    "2,-1.257,51.752,EL,LS",
    "3,-1.256,51.752,EL END,",
  ]
  expect run_rows(rows)
    == refusal(["row 3: column 5 has no heading, so its text may be part of the code"])
}

test "a depth that's split by a comma isn't read as 0" with scenarios {
  rows = ["code,lon,lat, ", "EL ST D0,65,-1.258,51.752", "EL END,-1.257,51.752,"]
  expect run_rows(rows)
    == refusal(["row 2: column 4 has no heading, so its text may be part of the code"])
}

test "row numbers with no heading, notes with one and blank padding are ignored" with scenarios {
  rows = [
    ",id,lon,lat,code,note,",
    "0,1,-1.258,51.752,EL ST D0.65,by the gate,",
    "1,2,-1.257,51.752,EL END,, ",
  ]
  expect run_rows(rows) == map_of([
    line(electric("EL"), "[-1.258,51.752],[-1.257,51.752]", "2,3", "0.65,null", ends: "end"),
    point(2, "1", "-1.258,51.752", "EL ST D0.65", electric("EL"), depth: "0.65"),
    point(3, "2", "-1.257,51.752", "EL END", electric("EL")),
  ])
}

test "a point with no fix doesn't draw its cable out to 0,0" with scenarios {
  rows = ["id,lon,lat,code", "1,-1.258,51.752,EL ST", "2,-0.0,0.000,EL", "3,-1.256,51.752,EL END"]
  expect run_rows(rows) == refusal(["row 3: the position is 0,0, so the receiver had no fix"])
}

test "a point may be on the prime meridian or the equator" with scenarios {
  rows = ["lon,lat,code", "0,51.477,EL ST", "0.001,51.477,EL END", "32.58,0,GAS ST END"]
  expect run_rows(rows) == map_of([
    line(electric("EL"), "[0,51.477],[0.001,51.477]", "2,3", "null,null", ends: "end"),
    point(2, none, "0,51.477", "EL ST", electric("EL")),
    point(3, none, "0.001,51.477", "EL END", electric("EL")),
    point(4, none, "32.58,0", "GAS ST END", gas("GAS")),
  ])
}

test "exports that overlap don't draw a line back across a gap" with scenarios {
  overlap: List<Str> = ["2,-1.257,51.752,EL LS", "3,-1.256,51.752,EL", "4,-1.255,51.752,EL"]
  first: List<Str> = ["id,lon,lat,code", "1,-1.258,51.752,EL ST"]
  expect run_rows(first + overlap + overlap + ["5,-1.254,51.752,EL END"]) == refusal([
    "row 6: this repeats row 3",
    "row 7: this repeats row 4",
    "row 8: this repeats row 5",
  ])
}

test "a repeat may be written differently, and have another note" with scenarios {
  rows = [
    "id,lon,lat,code,note",
    "1,-1.258,51.752,EL ST,",
    "2,-1.257,51.752,EL,kerb",
    "3,-1.256,51.752,EL,",
    "2,-1.2570,51.75200, EL ,verge",
  ]
  expect run_rows(rows) == refusal(["row 5: this repeats row 3"])
}

test "a row that's refused for a blank heading can still be repeated" with scenarios {
  rows = [
    "id,lon,lat,code,",
    "1,-1.259,51.752,EL ST,",
    "2,-1.258,51.752,EL,LS",
    "2,-1.258,51.752,EL,",
  ]
  expect run_rows(rows) == refusal([
    "row 3: column 5 has no heading, so its text may be part of the code",
    "row 4: this repeats row 3",
  ])
}

test "no-break spaces after the heading id and after an id don't hide a repeat" with scenarios {
  rows = [
    "id\u{a0},lon,lat,code",
    "1,-1.258,51.752,EL ST",
    "2,-1.257,51.752,EL LS",
    "3,-1.256,51.752,EL",
    "2\u{a0},-1.257,51.752,EL LS",
  ]
  expect run_rows(rows) == refusal(["row 5: this repeats row 3"])
}

test "rows that differ in code or position, or have no id, aren't repeats" with scenarios {
  rows = [
    "id,lon,lat,code",
    "1,-1.258,51.752,EL ST",
    "1,-1.258,51.752,GAS ST",
    "2,-1.257,51.752,EL",
    "2,-1.256,51.752,EL",
    ",-1.256,51.753,GAS",
    ",-1.256,51.753,GAS",
  ]
  mains = "[-1.258,51.752],[-1.257,51.752],[-1.256,51.752]"
  pipe = "[-1.258,51.752],[-1.256,51.753],[-1.256,51.753]"
  expect run_rows(rows) == map_of([
    line(electric("EL"), mains, "2,4,5", "null,null,null", ends: "open"),
    line(gas("GAS"), pipe, "3,6,7", "null,null,null", ends: "open"),
    point(2, "1", "-1.258,51.752", "EL ST", electric("EL")),
    point(3, "1", "-1.258,51.752", "GAS ST", gas("GAS")),
    point(4, "2", "-1.257,51.752", "EL", electric("EL")),
    point(5, "2", "-1.256,51.752", "EL", electric("EL")),
    point(6, none, "-1.256,51.753", "GAS", gas("GAS")),
    point(7, none, "-1.256,51.753", "GAS", gas("GAS")),
  ])
}

test "the row of an object or a poor fix is checked for damage like any other" with scenarios {
  code = each("MH1", "CP1", "EL PF")
  rows: List<Text> = [
    "id,lon,lat,code,note,",
    "1,1,2,{code},,",
    "1,1,2,{code},,",
    "2,0,0,{code},,",
    "3,1,2,{code},,D1",
    "4,1,2,{code},\",",
    "5,,,{code},\",",
  ]
  expect run_text(rows.join("\n")) == refusal([
    "row 3: this repeats row 2",
    "row 4: the position is 0,0, so the receiver had no fix",
    "row 5: column 6 has no heading, so its text may be part of the code",
    line_break_at(row: 6, column: 5),
  ])
}
