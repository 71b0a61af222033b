// These tests run the real main on a simulated machine.
import server/scenarios {
  CommandResult, check_all_or_nothing, read_file, run_command, start_command, write_file,
}
import ./end_to_end/expected { electric, gas, line, map_of, point, refusal }
import ./samples { line_break_at, sample_csv, sample_spec }

pub const site_spec = """
  line EL electric
  line SV electric
  line GAS gas
  line TEL telecom
  start ST
  end END
  branch BR:
  lost LS
  depth D m
  asset MH manhole
  asset VLV stop valve # on a pipe
  mark CP control point
  poor PF
  """

pub fn with_tool(scene: fn()) {
  files = [("codes", sample_spec), ("points", "lon,lat,code\n1,2,EL ST\n")]
  scenarios.run(main, autostart: false, files: files.map(x => (x.0, x.1.bytes)), scene)
}

// Runs the command on a new machine, with the points on its standard input.
pub fn run_text(input: Str, codes: Str = site_spec) -> CommandResult {
  var run = CommandResult {}
  with_tool(() => {
    write_file("codes", codes)
    run = run_command("codes", input)
  })

  run
}

pub fn run_rows(rows: [Str], codes: Str = site_spec) -> CommandResult {
  run_text(rows.join("\n") + "\n", codes)
}

test "lines come first, and a lone point has none" with scenarios {
  expected = [
    `{"type":"FeatureCollection","features":[`,
    `{"type":"Feature","geometry":{"type":"LineString","coordinates":[[0,50],[2,50]]},`
      + `"properties":{"cable":"EL","utility":"electric","begins":"start","ends":"end",`
      + `"branches_from":null,"rows":[2,4],"depths":[null,0.75],"depth_unit":"m"}},`,
    `{"type":"Feature","geometry":{"type":"Point","coordinates":[0,50]},`
      + `"properties":{"cable":"EL","utility":"electric","row":2,"id":"100","code":"EL ST",`
      + `"signal_lost":false,"depth":null,"depth_unit":"m"}},`,
    `{"type":"Feature","geometry":{"type":"Point","coordinates":[1,50]},`
      + `"properties":{"cable":"W","utility":"water","row":3,"id":"101","code":"W ST",`
      + `"signal_lost":false,"depth":null,"depth_unit":"m"}},`,
    `{"type":"Feature","geometry":{"type":"Point","coordinates":[2,50]},`
      + `"properties":{"cable":"EL","utility":"electric","row":4,"id":"102","code":"EL END D0.75",`
      + `"signal_lost":false,"depth":0.75,"depth_unit":"m"}}`,
    "]}\n",
  ]
  expect run_text(sample_csv(["EL ST", "W ST", "EL END D0.75"]), sample_spec)
    == CommandResult { stdout: expected.join("\n") }
}

test "a survey with no points gives an empty collection" with scenarios {
  expect run_text(sample_csv([]), sample_spec)
    == CommandResult { stdout: `{"type":"FeatureCollection","features":[` + "\n]}\n" }
}

test "a survey with problems gives no map" with scenarios {
  stderr = """
    locator: row 3: unknown code "LE"
    locator: row 4: unknown code "FIN"
    locator: 2 problems, so no map was written

    """
  expect run_text(sample_csv(["EL ST", "LE", "EL FIN"]), sample_spec)
    == CommandResult { exit_code: 1, stderr }
}

test "an unreadable start isn't also reported at the rows that follow it" with scenarios {
  stderr = "locator: row 2: unknown code \"TS\"\nlocator: 1 problem, so no map was written\n"
  expect run_text(sample_csv(["EL TS", "EL", "SV BR:EL"]), sample_spec)
    == CommandResult { exit_code: 1, stderr }
}

test "a file that's cut off inside a quote gives no map of the rows before it" with scenarios {
  stderr = "locator: line 4: a quote isn't closed\nlocator: 1 problem, so no map was written\n"
  expect run_text(sample_csv(["EL ST", "EL", "\"EL L"]), sample_spec)
    == CommandResult { exit_code: 1, stderr }
}

test "ditto marks in a note don't hide the row that marks a loss" with scenarios {
  input = "lon,lat,code,note\n0,50,EL ST,duct\n1,50,EL,\"\n2,50,EL LS,\"\n3,50,EL,\n"
  stderr = """
    locator: row 3: column 4 has a line break, so a stray quote may be hiding other rows
    locator: 1 problem, so no map was written

    """
  expect run_text(input, sample_spec) == CommandResult { exit_code: 1, stderr }
}

test "text that isn't UTF-8 is reported with its line" with scenarios {
  stderr = "locator: line 2: the text isn't UTF-8\nlocator: 1 problem, so no map was written\n"
  with_tool(() => {
    write_file("latin1", concat(["lon,lat,code\n1,2,", [0xe9], "\n"]))
    expect run_command("codes latin1") == CommandResult { exit_code: 1, stderr }
  })
}

test "a missing file or a bad spec exits with 2" with scenarios {
  with_tool(() => {
    expect run_command("codes x")
      == CommandResult { exit_code: 2, stderr: "locator: \"x\": no such file or folder\n" }
    write_file("bad", "start")
    expect run_command("bad points")
      == CommandResult { exit_code: 2, stderr: "locator: code spec: line 1: expected start CODE\n" }
  })
}

test "a reader that goes away ends the tool with 141" with scenarios {
  with_tool(() => {
    process = start_command("codes points")
    process.close_output()
    expect process.wait_for_exit(1m) == 141
  })
}

test "--out saves what would be printed, and a bad survey leaves it alone" with scenarios {
  with_tool(() => {
    printed = run_command("codes points").stdout
    expect run_command("codes points -o map") == CommandResult {}
    expect read_file("map") == printed
    expect run_command("codes -o map", input: sample_csv(["EL"])).exit_code == 1
    expect read_file("map") == printed
  })
}

fn overwrite_refusal() -> CommandResult {
  CommandResult { exit_code: 2, stderr: "locator: --out would overwrite an input\n" }
}

test "--out can't be an input" with scenarios {
  input = each("codes", "./points")
  with_tool(() => {
    expect run_command("codes points --out {input}") == overwrite_refusal()
  })
}

test "--out can't be the file that the points were piped from" with scenarios {
  input = "id,lon,lat,code\n1,-1.258,51.752,EL ST\n2,-1.257,51.752,EL END\n"
  with_tool(() => {
    write_file("site.codes", site_spec)
    write_file("p.csv", input)
    expect run_command("site.codes --out p.csv", input) == overwrite_refusal()
    expect read_file("p.csv") == input
  })
}

test "--out can't be a copy of an input, but may differ from one by a byte" with scenarios {
  (command, original) = (each("codes points -o out", "codes -o out"), each("codes", "points"))
  with_tool(() => {
    input = read_file("points") else panic("with_tool wrote it")
    text = read_file(original) else panic("with_tool wrote it")
    write_file("out", text)
    expect run_command(command, input) == overwrite_refusal()
    expect read_file("out") == text

    map = run_command("codes points").stdout
    others: List<Text> = ["", text[..text.size - 1], text[..text.size - 1] + "?", text + "\n"]
    for other in others {
      write_file("out", other)
      expect run_command(command, input) == CommandResult {}
      expect read_file("out") == map
    }
  })
}

test "an empty --out isn't a copy of an empty input" with scenarios {
  with_tool(() => {
    write_file("out", "")
    expect run_command("codes -o out") == refusal(["row 1: there is no header row"])
  })
}

test "a map that can't be saved exits with 3" with scenarios {
  with_tool(() => {
    expect run_command("codes points -o missing/map").exit_code == 3
  })
}

test "whatever fails, the saved map is the old one or the whole new one" with scenarios {
  with_tool(() => {
    write_file("map", "the old map")
    check_all_or_nothing("codes points -o map")
  })
}

const street_codes: [u8] = embed "../examples/street.codes"
const street_points: [u8] = embed "../examples/street.csv"

test "the README's example has branches, a gap, missing depths, objects and a poor fix"
    with scenarios {
  with_tool(() => {
    write_file("street.codes", street_codes)
    write_file("street.csv", street_points)
    map = run_command("street.codes street.csv").stdout
    expect map.count("LineString") == 5
    expect map.contains(`"rows":[2,4,6,10],"depths":[0.6,null,0.65,null]`)
    expect map.contains(`"ends":"signal_lost","branches_from":null,"rows":[3,5]`)
    expect map.contains(`"branches_from":"EL1","rows":[4,7],"depths":[null,0.45]`)
    expect map.contains(`"begins":"after_gap","ends":"end","branches_from":null,"rows":[8,9]`)
    expect map.contains(`"branches_from":"MH12","rows":[11,12,14],"depths":[null,0.6,null]`)
    expect map.contains(`"depth":1.1,"depth_unit":"m","object":"VLV3","object_type":"stop valve"`)
    expect map.contains(`"depth":1.8,"depth_unit":"m","object":"MH12","object_type":"manhole"`)
    expect map.contains(`"object":"CP1","object_type":"control point"`)
    expect map.contains(`"depth":0.55,"depth_unit":"m","poor_fix":true`)
  })
}

test "ditto marks don't move a cable and its depth to a pipe's point" with scenarios {
  rows = [
    "id,lon,lat,surface,duct,by,code",
    "1,-1.258,51.752,road,PVC,AB,EL ST",
    "2,-1.258,51.753,road,PE,AB,GAS ST",
    `3,-1.257,51.753,",",",GAS`,
    `4,-1.257,51.752,verge,",CD,EL D0.6 END`,
  ]
  expect run_rows(rows) == refusal([line_break_at(row: 4, column: 5)])
}

test "a note that's closed by a later inch mark doesn't hide a loss" with scenarios {
  rows = [
    "id,lon,lat,code,note",
    "1,-1.258,51.752,EL ST,",
    `2,-1.257,51.752,EL,"by wall, north`,
    "3,-1.256,51.752,EL LS,",
    `4,-1.255,51.752,EL,duct 4"`,
    "5,-1.254,51.752,EL END,",
  ]
  expect run_rows(rows) == refusal([line_break_at(row: 3, column: 5)])
}

test "a quote in the header doesn't hide a pipe" with scenarios {
  rows = [
    `id,lon,lat,code,"note`,
    "1,-1.258,51.753,GAS ST,",
    `2,-1.257,51.753,GAS END,4"`,
    "3,-1.256,51.752,EL ST,",
    "4,-1.255,51.752,EL END,",
  ]
  expect run_rows(rows) == refusal([line_break_at(row: 1, column: 5)])
}

test "a loss that falls under a blank heading isn't drawn across" with scenarios {
  rows = [
    "id,lon,lat,code,",
    "1,-1.258,51.752,EL ST,",
    "2,-1.257,51.752,EL,LS",
    "3,-1.256,51.752,EL END,",
  ]
  expect run_rows(rows)
    == refusal(["row 3: column 5 has no heading, so its text may be part of the code"])
}

test "a depth that's split by a comma isn't read as 0" with scenarios {
  rows = ["code,lon,lat, ", "EL ST D0,65,-1.258,51.752", "EL END,-1.257,51.752,"]
  expect run_rows(rows)
    == refusal(["row 2: column 4 has no heading, so its text may be part of the code"])
}

test "row numbers with no heading, notes with one and blank padding are ignored" with scenarios {
  rows = [
    ",id,lon,lat,code,note,",
    "0,1,-1.258,51.752,EL ST D0.65,by the gate,",
    "1,2,-1.257,51.752,EL END,, ",
  ]
  expect run_rows(rows) == map_of([
    line(electric("EL"), "[-1.258,51.752],[-1.257,51.752]", "2,3", "0.65,null", ends: "end"),
    point(2, "1", "-1.258,51.752", "EL ST D0.65", electric("EL"), depth: "0.65"),
    point(3, "2", "-1.257,51.752", "EL END", electric("EL")),
  ])
}

test "a point with no fix doesn't draw its cable out to 0,0" with scenarios {
  rows = ["id,lon,lat,code", "1,-1.258,51.752,EL ST", "2,-0.0,0.000,EL", "3,-1.256,51.752,EL END"]
  expect run_rows(rows) == refusal(["row 3: the position is 0,0, so the receiver had no fix"])
}

test "a point may be on the prime meridian or the equator" with scenarios {
  rows = ["lon,lat,code", "0,51.477,EL ST", "0.001,51.477,EL END", "32.58,0,GAS ST END"]
  expect run_rows(rows) == map_of([
    line(electric("EL"), "[0,51.477],[0.001,51.477]", "2,3", "null,null", ends: "end"),
    point(2, none, "0,51.477", "EL ST", electric("EL")),
    point(3, none, "0.001,51.477", "EL END", electric("EL")),
    point(4, none, "32.58,0", "GAS ST END", gas("GAS")),
  ])
}

test "exports that overlap don't draw a line back across a gap" with scenarios {
  overlap: List<Str> = ["2,-1.257,51.752,EL LS", "3,-1.256,51.752,EL", "4,-1.255,51.752,EL"]
  first: List<Str> = ["id,lon,lat,code", "1,-1.258,51.752,EL ST"]
  expect run_rows(first + overlap + overlap + ["5,-1.254,51.752,EL END"]) == refusal([
    "row 6: this repeats row 3",
    "row 7: this repeats row 4",
    "row 8: this repeats row 5",
  ])
}

test "a repeat may be written differently, and have another note" with scenarios {
  rows = [
    "id,lon,lat,code,note",
    "1,-1.258,51.752,EL ST,",
    "2,-1.257,51.752,EL,kerb",
    "3,-1.256,51.752,EL,",
    "2,-1.2570,51.75200, EL ,verge",
  ]
  expect run_rows(rows) == refusal(["row 5: this repeats row 3"])
}

test "rows that differ in code or position, or have no id, aren't repeats" with scenarios {
  rows = [
    "id,lon,lat,code",
    "1,-1.258,51.752,EL ST",
    "1,-1.258,51.752,GAS ST",
    "2,-1.257,51.752,EL",
    "2,-1.256,51.752,EL",
    ",-1.256,51.753,GAS",
    ",-1.256,51.753,GAS",
  ]
  mains = "[-1.258,51.752],[-1.257,51.752],[-1.256,51.752]"
  pipe = "[-1.258,51.752],[-1.256,51.753],[-1.256,51.753]"
  expect run_rows(rows) == map_of([
    line(electric("EL"), mains, "2,4,5", "null,null,null", ends: "open"),
    line(gas("GAS"), pipe, "3,6,7", "null,null,null", ends: "open"),
    point(2, "1", "-1.258,51.752", "EL ST", electric("EL")),
    point(3, "1", "-1.258,51.752", "GAS ST", gas("GAS")),
    point(4, "2", "-1.257,51.752", "EL", electric("EL")),
    point(5, "2", "-1.256,51.752", "EL", electric("EL")),
    point(6, none, "-1.256,51.753", "GAS", gas("GAS")),
    point(7, none, "-1.256,51.753", "GAS", gas("GAS")),
  ])
}

test "the row of an object or a poor fix is checked for damage like any other" with scenarios {
  code = each("MH1", "CP1", "EL PF")
  rows: List<Text> = [
    "id,lon,lat,code,note,",
    "1,1,2,{code},,",
    "1,1,2,{code},,",
    "2,0,0,{code},,",
    "3,1,2,{code},,D1",
    "4,1,2,{code},\",",
    "5,,,{code},\",",
  ]
  expect run_text(rows.join("\n")) == refusal([
    "row 3: this repeats row 2",
    "row 4: the position is 0,0, so the receiver had no fix",
    "row 5: column 6 has no heading, so its text may be part of the code",
    line_break_at(row: 6, column: 5),
  ])
}

test "no-break spaces after the heading id and after an id don't hide a repeat" with scenarios {
  rows = [
    "id\u{a0},lon,lat,code",
    "1,-1.258,51.752,EL ST",
    "2,-1.257,51.752,EL LS",
    "3,-1.256,51.752,EL",
    "2\u{a0},-1.257,51.752,EL LS",
  ]
  expect run_rows(rows) == refusal(["row 5: this repeats row 3"])
}

test "other spaces give the same map as ordinary ones, except inside a code" with scenarios {
  spec_lines = [
    "#1 crew's codes",
    "line EL electric # 11 kV",
    "line SV\u{a0}electric\u{a0} #service",
    "start ST #1",
    "end END",
    "branch BR:",
    "depth D m",
  ]
  rows = [
    "id,\u{a0}lon,lat,code\u{a0},note",
    "1\u{a0},-1.258\u{a0},51.752,EL\u{a0}ST D0.6,\"by wall, 4\"\" duct\"",
    "\u{a0},-1.257,51.752,EL\u{a0},",
    "\u{a0},-1.257,51.752,EL,",
    "4,-1.258,\u{202f}51.753,SV BR:1 END\u{3000},\"\"\"\"",
  ]
  mains = "[-1.258,51.752],[-1.257,51.752],[-1.257,51.752]"
  service = "[-1.258,51.752],[-1.258,51.753]"
  expect run_text(rows.join("\r\n") + "\r\n", codes: spec_lines.join("\n") + "\n") == map_of([
    line(electric("EL"), mains, "2,3,4", "0.6,null,null", ends: "open"),
    line(electric("SV"), service, "2,5", "null,null", ends: "end", begins: "branch", from: "EL"),
    point(2, "1", "-1.258,51.752", "EL\u{a0}ST D0.6", electric("EL"), depth: "0.6"),
    point(3, none, "-1.257,51.752", "EL", electric("EL")),
    point(4, none, "-1.257,51.752", "EL", electric("EL")),
    point(5, "4", "-1.258,51.753", "SV BR:1 END", electric("SV")),
  ])
}

test "two fuel oils that differ by a # number aren't mapped as one" with scenarios {
  codes = "line A fuel oil #2\nline B fuel oil #6\nstart ST\nbranch BR:\n"
  input = "id,lon,lat,code\n1,-1.258,51.752,A ST\n2,-1.257,51.752,B BR:A\n"
  stderr = "locator: code spec: line 1: a # before a digit could be part of the name or begin a "
    + "comment, so leave it out of a name, or put a space after it for a comment\n"
  expect run_text(input, codes) == CommandResult { exit_code: 2, stderr }
}
