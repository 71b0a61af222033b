// These tests run the real main on a simulated machine.
import server/scenarios {
  CommandResult, check_all_or_nothing, read_file, run_command, start_command, write_file,
}
import ./model { Paste, Shot, Slip, Stray, Survey }
import ./samples { line_break_at, sample_csv, sample_spec }

fn with_tool(scene: fn()) {
  files = [("codes", sample_spec), ("points", "lon,lat,code\n1,2,EL ST\n")]
  scenarios.run(main, autostart: false, files: files.map(x => (x.0, x.1.bytes)), scene)
}

test "lines come first, and a lone point has none" with scenarios {
  expected = [
    `{"type":"FeatureCollection","features":[`,
    `{"type":"Feature","geometry":{"type":"LineString","coordinates":[[0,50],[2,50]]},`
      + `"properties":{"cable":"EL","utility":"electric","begins":"start","ends":"end",`
      + `"branches_from":null,"rows":[2,4],"depths":[null,0.75],"depth_unit":"m"}},`,
    `{"type":"Feature","geometry":{"type":"Point","coordinates":[0,50]},`
      + `"properties":{"cable":"EL","utility":"electric","row":2,"id":"100","code":"EL ST",`
      + `"signal_lost":false,"depth":null,"depth_unit":"m"}},`,
    `{"type":"Feature","geometry":{"type":"Point","coordinates":[1,50]},`
      + `"properties":{"cable":"W","utility":"water","row":3,"id":"101","code":"W ST",`
      + `"signal_lost":false,"depth":null,"depth_unit":"m"}},`,
    `{"type":"Feature","geometry":{"type":"Point","coordinates":[2,50]},`
      + `"properties":{"cable":"EL","utility":"electric","row":4,"id":"102","code":"EL END D0.75",`
      + `"signal_lost":false,"depth":0.75,"depth_unit":"m"}}`,
    "]}\n",
  ]
  with_tool(() => {
    expect run_command("codes", input: sample_csv(["EL ST", "W ST", "EL END D0.75"]))
      == CommandResult { stdout: expected.join("\n") }
  })
}

test "a survey with no points gives an empty collection" with scenarios {
  with_tool(() => {
    expect run_command("codes", input: sample_csv([]))
      == CommandResult { stdout: `{"type":"FeatureCollection","features":[` + "\n]}\n" }
  })
}

test "a survey with problems gives no map" with scenarios {
  stderr = """
    locator: row 3: unknown code "LE"
    locator: row 4: unknown code "FIN"
    locator: 2 problems, so no map was written

    """
  with_tool(() => {
    expect run_command("codes", input: sample_csv(["EL ST", "LE", "EL FIN"]))
      == CommandResult { exit_code: 1, stderr }
  })
}

test "an unreadable start isn't also reported at the rows that follow it" with scenarios {
  stderr = "locator: row 2: unknown code \"TS\"\nlocator: 1 problem, so no map was written\n"
  with_tool(() => {
    expect run_command("codes", input: sample_csv(["EL TS", "EL", "SV BR:EL"]))
      == CommandResult { exit_code: 1, stderr }
  })
}

test "a file that's cut off inside a quote gives no map of the rows before it" with scenarios {
  stderr = "locator: line 4: a quote isn't closed\nlocator: 1 problem, so no map was written\n"
  with_tool(() => {
    expect run_command("codes", input: sample_csv(["EL ST", "EL", "\"EL L"]))
      == CommandResult { exit_code: 1, stderr }
  })
}

test "ditto marks in a note don't hide the row that marks a loss" with scenarios {
  input = "lon,lat,code,note\n0,50,EL ST,duct\n1,50,EL,\"\n2,50,EL LS,\"\n3,50,EL,\n"
  stderr = """
    locator: row 3: column 4 has a line break, so a stray quote may be hiding other rows
    locator: 1 problem, so no map was written

    """
  with_tool(() => {
    expect run_command("codes", input) == CommandResult { exit_code: 1, stderr }
  })
}

test "text that isn't UTF-8 is reported with its line" with scenarios {
  stderr = "locator: line 2: the text isn't UTF-8\nlocator: 1 problem, so no map was written\n"
  with_tool(() => {
    write_file("latin1", concat(["lon,lat,code\n1,2,", [0xe9], "\n"]))
    expect run_command("codes latin1") == CommandResult { exit_code: 1, stderr }
  })
}

test "a missing file or a bad spec exits with 2" with scenarios {
  with_tool(() => {
    expect run_command("codes x")
      == CommandResult { exit_code: 2, stderr: "locator: \"x\": no such file or folder\n" }
    write_file("bad", "start")
    expect run_command("bad points")
      == CommandResult { exit_code: 2, stderr: "locator: code spec: line 1: expected start CODE\n" }
  })
}

test "a reader that goes away ends the tool with 141" with scenarios {
  with_tool(() => {
    process = start_command("codes points")
    process.close_output()
    expect process.wait_for_exit(1m) == 141
  })
}

test "--out saves what would be printed, and a bad survey leaves it alone" with scenarios {
  with_tool(() => {
    printed = run_command("codes points").stdout
    expect run_command("codes points -o map") == CommandResult {}
    expect read_file("map") == printed
    expect run_command("codes -o map", input: sample_csv(["EL"])).exit_code == 1
    expect read_file("map") == printed
  })
}

fn overwrite_refusal() -> CommandResult {
  CommandResult { exit_code: 2, stderr: "locator: --out would overwrite an input\n" }
}

test "--out can't be an input" with scenarios {
  input = each("codes", "./points")
  with_tool(() => {
    expect run_command("codes points --out {input}") == overwrite_refusal()
  })
}

test "--out can't be the file that the points were piped from" with scenarios {
  input = "id,lon,lat,code\n1,-1.258,51.752,EL ST\n2,-1.257,51.752,EL END\n"
  with_tool(() => {
    write_file("site.codes", site_spec)
    write_file("p.csv", input)
    expect run_command("site.codes --out p.csv", input) == overwrite_refusal()
    expect read_file("p.csv") == input
  })
}

test "--out can't be a copy of an input, but may differ from one by a byte" with scenarios {
  (command, original) = (each("codes points -o out", "codes -o out"), each("codes", "points"))
  with_tool(() => {
    input = read_file("points") else panic("with_tool wrote it")
    text = read_file(original) else panic("with_tool wrote it")
    write_file("out", text)
    expect run_command(command, input) == overwrite_refusal()
    expect read_file("out") == text

    map = run_command("codes points").stdout
    others: List<Text> = ["", text[..text.size - 1], text[..text.size - 1] + "?", text + "\n"]
    for other in others {
      write_file("out", other)
      expect run_command(command, input) == CommandResult {}
      expect read_file("out") == map
    }
  })
}

test "an empty --out isn't a copy of an empty input" with scenarios {
  with_tool(() => {
    write_file("out", "")
    expect run_command("codes -o out") == refusal(["row 1: there is no header row"])
  })
}

test "a map that can't be saved exits with 3" with scenarios {
  with_tool(() => {
    expect run_command("codes points -o missing/map").exit_code == 3
  })
}

test "whatever fails, the saved map is the old one or the whole new one" with scenarios {
  with_tool(() => {
    write_file("map", "the old map")
    check_all_or_nothing("codes points -o map")
  })
}

fn run_on(generated: Survey, slips: [Slip] = [], strays: [Stray] = []) -> CommandResult {
  write_file("generated", generated.paperwork.spec_text())
  run_command("generated", input: generated.csv(slips, strays))
}

test "the map of a generated walk matches the model" (attempt: Survey) with scenarios {
  valid = attempt.mended()
  with_tool(() => {
    expect run_on(valid) == CommandResult { stdout: valid.expected_map() }
  })
}

test "a spec needn't define any object" (attempt: Survey) with scenarios {
  valid = attempt.without_objects().mended()
  with_tool(() => {
    write_file("generated", valid.paperwork.spec_text(defines_objects: false))
    expect run_command("generated", input: valid.csv([]))
      == CommandResult { stdout: valid.expected_map() }
  })
}

test "a spec needn't define a poor fix" (attempt: Survey) with scenarios {
  valid = attempt.without_poor_fixes().mended()
  with_tool(() => {
    write_file("generated", valid.paperwork.spec_text(defines_poor: false))
    expect run_command("generated", input: valid.csv([]))
      == CommandResult { stdout: valid.expected_map() }
  })
}

test "poor fixes and losses along one cable match the model" (attempt: Survey) with scenarios {
  valid = attempt.along_one_cable().mended()
  with_tool(() => {
    expect run_on(valid) == CommandResult { stdout: valid.expected_map() }
  })
}

// Returns the row that each problem is reported at.
fn reported_rows(stderr: Str) -> List<Int> {
  stderr.lines().filter_map(line => (try line.strip_prefix("locator: row ")).cut(':').0.to_int())
}

fn expect_modeled_answer(generated: Survey, slips: [Slip] = []) {
  run = run_on(generated, slips)
  complaints = generated.expected_complaints(slips)
  refused = generated.refused_rows()
  if not complaints.is_empty() {
    expect run == refusal(complaints)
  } else if refused.is_empty() {
    expect run == CommandResult { stdout: generated.expected_map() }
  } else {
    expect run.exit_code == 1 and run.stdout == ""
    expect reported_rows(run.stderr) == refused
    expect run.stderr.lines().size == refused.size + 1
  }
}

test "just the rows that the model refuses are reported, and give no map" (
  attempt: Survey,
  unchecked: List<Shot>,
) with scenarios {
  var generated = attempt.mended()
  generated.walk.extend(unchecked)
  with_tool(() => expect_modeled_answer(generated.undamaged()))
}

test "each unknown or ambiguous word is reported with its row, and gives no map" (
  attempt: Survey,
  last: Shot,
  slip: Slip,
  more: List<Slip>,
) with scenarios {
  generated = Survey { ..attempt, walk: attempt.walk + [last] }.mended()
  slips = [slip] + more
  with_tool(() => {
    expect run_on(generated, slips) == refusal(generated.expected_complaints(slips))
  })
}

test "each damaged row is reported, along with bad words and before starts and branches" (
  attempt: Survey,
  last: Shot,
  slips: List<Slip>,
) with scenarios {
  generated = Survey { ..attempt, walk: attempt.walk + [last] }
  with_tool(() => expect_modeled_answer(generated, slips))
}

test "a row that's pasted again is refused just when it's the same point" (
  attempt: Survey,
  last: Shot,
  pastes: List<Paste>,
  slip: Slip?,
) with scenarios {
  var generated = Survey { ..attempt, walk: attempt.walk + [last] }.mended()
  for paste in pastes { generated.paste(paste) }
  slips: List<Slip> = if slip is some(typed) { [typed] } else { [] }
  with_tool(() => expect_modeled_answer(generated, slips))
}

test "stray quotes give no map, even where they pair up around other rows" (
  attempt: Survey,
  last: Shot,
  pair: [Stray; 2],
  more: List<Stray>,
) with scenarios {
  generated = Survey { ..attempt, walk: attempt.walk + [last] }.mended()
  with_tool(() => {
    run = run_on(generated, strays: more + [pair[0], pair[1]])
    expect run.exit_code == 1 and run.stdout == ""
  })
}

const street_codes: [u8] = embed "../examples/street.codes"
const street_points: [u8] = embed "../examples/street.csv"

test "the README's example has branches, a gap, missing depths, objects and a poor fix"
    with scenarios {
  with_tool(() => {
    write_file("street.codes", street_codes)
    write_file("street.csv", street_points)
    map = run_command("street.codes street.csv").stdout
    expect map.count("LineString") == 5
    expect map.contains(`"rows":[2,4,6,10],"depths":[0.6,null,0.65,null]`)
    expect map.contains(`"ends":"signal_lost","branches_from":null,"rows":[3,5]`)
    expect map.contains(`"branches_from":"EL1","rows":[4,7],"depths":[null,0.45]`)
    expect map.contains(`"begins":"after_gap","ends":"end","branches_from":null,"rows":[8,9]`)
    expect map.contains(`"branches_from":"MH12","rows":[11,12,14],"depths":[null,0.6,null]`)
    expect map.contains(`"depth":1.1,"depth_unit":"m","object":"VLV3","object_type":"stop valve"`)
    expect map.contains(`"depth":1.8,"depth_unit":"m","object":"MH12","object_type":"manhole"`)
    expect map.contains(`"object":"CP1","object_type":"control point"`)
    expect map.contains(`"depth":0.55,"depth_unit":"m","poor_fix":true`)
  })
}

fn run_street(rows: [Str]) -> CommandResult {
  write_file("street.codes", street_codes)
  run_command("street.codes", input: rows.join("\n") + "\n")
}

fn refusal(problems: [Text]) -> CommandResult {
  count: Text = if problems.size == 1 { "1 problem" } else { "{problems.size} problems" }
  listed = problems.map(problem => "locator: {problem}\n").join("")
  CommandResult { exit_code: 1, stderr: "{listed}locator: {count}, so no map was written\n" }
}

test "ditto marks don't move a cable and its depth to a pipe's point" with scenarios {
  rows = [
    "id,lon,lat,surface,duct,by,code",
    "1,-1.258,51.752,road,PVC,AB,EL ST",
    "2,-1.258,51.753,road,PE,AB,GAS ST",
    `3,-1.257,51.753,",",",GAS`,
    `4,-1.257,51.752,verge,",CD,EL D0.6 END`,
  ]
  with_tool(() => {
    expect run_street(rows) == refusal([line_break_at(row: 4, column: 5)])
  })
}

test "a note that's closed by a later inch mark doesn't hide a loss" with scenarios {
  rows = [
    "id,lon,lat,code,note",
    "1,-1.258,51.752,EL ST,",
    `2,-1.257,51.752,EL,"by wall, north`,
    "3,-1.256,51.752,EL LS,",
    `4,-1.255,51.752,EL,duct 4"`,
    "5,-1.254,51.752,EL END,",
  ]
  with_tool(() => {
    expect run_street(rows) == refusal([line_break_at(row: 3, column: 5)])
  })
}

test "a quote in the header doesn't hide a pipe" with scenarios {
  rows = [
    `id,lon,lat,code,"note`,
    "1,-1.258,51.753,GAS ST,",
    `2,-1.257,51.753,GAS END,4"`,
    "3,-1.256,51.752,EL ST,",
    "4,-1.255,51.752,EL END,",
  ]
  with_tool(() => {
    expect run_street(rows) == refusal([line_break_at(row: 1, column: 5)])
  })
}

test "a loss that falls under a blank heading isn't drawn across" with scenarios {
  rows = [
    "id,lon,lat,code,",
    "1,-1.258,51.752,EL ST,",
    "2,-1.257,51.752,EL,LS",
    "3,-1.256,51.752,EL END,",
  ]
  with_tool(() => {
    expect run_street(rows)
      == refusal(["row 3: column 5 has no heading, so its text may be part of the code"])
  })
}

test "a depth that's split by a comma isn't read as 0" with scenarios {
  rows = ["code,lon,lat, ", "EL ST D0,65,-1.258,51.752", "EL END,-1.257,51.752,"]
  with_tool(() => {
    expect run_street(rows)
      == refusal(["row 2: column 4 has no heading, so its text may be part of the code"])
  })
}

fn street_map(features: [Text]) -> CommandResult {
  stdout = `{"type":"FeatureCollection","features":[` + "\n{features.join(",\n")}\n]}\n"
  CommandResult { stdout }
}

fn street_feature(kind: Str, cable: Str, coordinates: Str, properties: Str) -> Text {
  utility: Str = match cable {
    "GAS" | "GAS2" => "gas"
    "TEL" => "telecom"
    else => "electric"
  }

  "\{\"type\":\"Feature\",\"geometry\":\{\"type\":\"{kind}\",\"coordinates\":[{coordinates}]},"
    + "\"properties\":\{\"cable\":\"{cable}\",\"utility\":\"{utility}\",{properties},"
    + `"depth_unit":"m"}}`
}

fn street_line(
  cable: Str,
  coordinates: Str,
  ends: Str,
  rows: Str,
  depths: Str,
  begins: Str = "start",
  parent: Str = "null",
) -> Text {
  properties = "\"begins\":\"{begins}\",\"ends\":\"{ends}\",\"branches_from\":{parent},"
    + "\"rows\":[{rows}],\"depths\":[{depths}]"
  street_feature("LineString", cable, coordinates, properties)
}

fn street_point(row: Int, id: Str, coordinates: Str, code: Str, depth: Str = "null") -> Text {
  properties =
    "\"row\":{row},\"id\":{id},\"code\":\"{code}\",\"signal_lost\":false,\"depth\":{depth}"
  street_feature("Point", code.cut(' ').0, coordinates, properties)
}

test "row numbers with no heading, notes with one and blank padding are ignored" with scenarios {
  rows = [
    ",id,lon,lat,code,note,",
    "0,1,-1.258,51.752,EL ST D0.65,by the gate,",
    "1,2,-1.257,51.752,EL END,, ",
  ]
  with_tool(() => {
    expect run_street(rows) == street_map([
      street_line("EL", "[-1.258,51.752],[-1.257,51.752]", "end", "2,3", "0.65,null"),
      street_point(2, `"1"`, "-1.258,51.752", "EL ST D0.65", depth: "0.65"),
      street_point(3, `"2"`, "-1.257,51.752", "EL END"),
    ])
  })
}

test "a point with no fix doesn't draw its cable out to 0,0" with scenarios {
  rows = ["id,lon,lat,code", "1,-1.258,51.752,EL ST", "2,-0.0,0.000,EL", "3,-1.256,51.752,EL END"]
  with_tool(() => {
    expect run_street(rows) == refusal(["row 3: the position is 0,0, so the receiver had no fix"])
  })
}

test "a point may be on the prime meridian or the equator" with scenarios {
  rows = ["lon,lat,code", "0,51.477,EL ST", "0.001,51.477,EL END", "32.58,0,GAS ST END"]
  with_tool(() => {
    expect run_street(rows) == street_map([
      street_line("EL", "[0,51.477],[0.001,51.477]", "end", "2,3", "null,null"),
      street_point(2, "null", "0,51.477", "EL ST"),
      street_point(3, "null", "0.001,51.477", "EL END"),
      street_point(4, "null", "32.58,0", "GAS ST END"),
    ])
  })
}

test "exports that overlap don't draw a line back across a gap" with scenarios {
  overlap: List<Str> = ["2,-1.257,51.752,EL LS", "3,-1.256,51.752,EL", "4,-1.255,51.752,EL"]
  first: List<Str> = ["id,lon,lat,code", "1,-1.258,51.752,EL ST"]
  with_tool(() => {
    expect run_street(first + overlap + overlap + ["5,-1.254,51.752,EL END"]) == refusal([
      "row 6: this repeats row 3",
      "row 7: this repeats row 4",
      "row 8: this repeats row 5",
    ])
  })
}

test "a repeat may be written differently, and have another note" with scenarios {
  rows = [
    "id,lon,lat,code,note",
    "1,-1.258,51.752,EL ST,",
    "2,-1.257,51.752,EL,kerb",
    "3,-1.256,51.752,EL,",
    "2,-1.2570,51.75200, EL ,verge",
  ]
  with_tool(() => {
    expect run_street(rows) == refusal(["row 5: this repeats row 3"])
  })
}

test "rows that differ in code or position, or have no id, aren't repeats" with scenarios {
  rows = [
    "id,lon,lat,code",
    "1,-1.258,51.752,EL ST",
    "1,-1.258,51.752,GAS ST",
    "2,-1.257,51.752,EL",
    "2,-1.256,51.752,EL",
    ",-1.256,51.753,GAS",
    ",-1.256,51.753,GAS",
  ]
  unmeasured = "null,null,null"
  with_tool(() => {
    expect run_street(rows) == street_map([
      street_line(
        "EL",
        "[-1.258,51.752],[-1.257,51.752],[-1.256,51.752]",
        "open",
        "2,4,5",
        unmeasured,
      ),
      street_line(
        "GAS",
        "[-1.258,51.752],[-1.256,51.753],[-1.256,51.753]",
        "open",
        "3,6,7",
        unmeasured,
      ),
      street_point(2, `"1"`, "-1.258,51.752", "EL ST"),
      street_point(3, `"1"`, "-1.258,51.752", "GAS ST"),
      street_point(4, `"2"`, "-1.257,51.752", "EL"),
      street_point(5, `"2"`, "-1.256,51.752", "EL"),
      street_point(6, "null", "-1.256,51.753", "GAS"),
      street_point(7, "null", "-1.256,51.753", "GAS"),
    ])
  })
}

const site_spec = """
  line EL electric
  line SV electric
  line GAS gas
  line TEL telecom
  start ST
  end END
  branch BR:
  lost LS
  depth D m
  asset MH manhole
  asset VLV stop valve # on a pipe
  mark CP control point
  poor PF
  """

// The rows are given without their ids, which count from 1.
fn run_site(rows: [Str]) -> CommandResult {
  var input = "id,lon,lat,code\n"
  for at, row in rows { input.add("{at + 1},{row}\n") }
  write_file("site.codes", site_spec)
  run_command("site.codes", input)
}

test "a row can't have two objects" with scenarios {
  with_tool(() => {
    expect run_site(["-1.258,51.752,GAS ST", "-1.257,51.752,GAS MH1 VLV2"])
      == refusal(["row 3: ambiguous code: it has more than one object"])
  })
}

test "a loss at an asset with no cable isn't dropped" with scenarios {
  with_tool(() => {
    expect run_site(["-1.258,51.752,EL ST", "-1.257,51.752,MH1 LS", "-1.256,51.752,EL END"])
      == refusal(["row 3: the code has a start, end, loss or branch, but names no cable"])
  })
}

// Adds an object's properties to a Point.
fn with_object(point: Str, name: Str, object_type: Str) -> Text {
  point.trim_suffix("}}") + ",\"object\":\"{name}\",\"object_type\":\"{object_type}\"}}"
}

// The Point of an object with no cable, whose code begins with its name.
fn lone_point(
  row: Int,
  coordinates: Str,
  code: Str,
  object_type: Str,
  depth: Str = "null",
) -> Text {
  name = code.cut(' ').0
  point = street_point(row, "\"{row - 1}\"", coordinates, code, depth)
    .replace("\"cable\":\"{name}\",\"utility\":\"electric\"", `"cable":null,"utility":null`)
  with_object(point, name, object_type)
}

test "cables of any utility leave a manhole, by its name or its id" with scenarios {
  rows = [
    "-1.258,51.752,MH D2",
    "-1.256,51.752,MH D1.8",
    "-1.255,51.752,EL BR:MH D0.6",
    "-1.256,51.753,TEL BR:2 END",
    "-1.258,51.753,TEL BR:1 D0.35 END",
    "-1.254,51.752,EL END",
  ]
  mains = "[-1.256,51.752],[-1.255,51.752],[-1.254,51.752]"
  east = "[-1.256,51.752],[-1.256,51.753]"
  west = "[-1.258,51.752],[-1.258,51.753]"
  with_tool(() => {
    expect run_site(rows) == street_map([
      street_line("EL", mains, "end", "3,4,7", "null,0.6,null", "branch", `"MH"`),
      street_line("TEL", east, "end", "3,5", "null,null", "branch", `"MH"`),
      street_line("TEL", west, "end", "2,6", "null,0.35", "branch", `"MH"`),
      lone_point(2, "-1.258,51.752", "MH D2", "manhole", depth: "2"),
      lone_point(3, "-1.256,51.752", "MH D1.8", "manhole", depth: "1.8"),
      street_point(4, `"3"`, "-1.255,51.752", "EL BR:MH D0.6", depth: "0.6"),
      street_point(5, `"4"`, "-1.256,51.753", "TEL BR:2 END"),
      street_point(6, `"5"`, "-1.258,51.753", "TEL BR:1 D0.35 END", depth: "0.35"),
      street_point(7, `"6"`, "-1.254,51.752", "EL END"),
    ])
  })
}

test "a branch from a valve on a pipe has the pipe as its parent" with scenarios {
  rows = [
    "-1.258,51.752,GAS ST",
    "-1.257,51.752,GAS VLV3 D0.9",
    "-1.256,51.752,GAS END",
    "-1.257,51.753,GAS2 BR:VLV3 END",
  ]
  pipe = "[-1.258,51.752],[-1.257,51.752],[-1.256,51.752]"
  service = "[-1.257,51.752],[-1.257,51.753]"
  valve = street_point(3, `"2"`, "-1.257,51.752", "GAS VLV3 D0.9", depth: "0.9")
  with_tool(() => {
    expect run_site(rows) == street_map([
      street_line("GAS", pipe, "end", "2,3,4", "null,0.9,null"),
      street_line("GAS2", service, "end", "3,5", "null,null", "branch", `"GAS"`),
      street_point(2, `"1"`, "-1.258,51.752", "GAS ST"),
      with_object(valve, "VLV3", "stop valve"),
      street_point(4, `"3"`, "-1.256,51.752", "GAS END"),
      street_point(5, `"4"`, "-1.257,51.753", "GAS2 BR:VLV3 END"),
    ])
  })
}

test "a branch can't leave a manhole where its cable's signal was lost" with scenarios {
  rows = ["-1.258,51.752,EL ST", "-1.257,51.752,EL MH1 LS", "-1.257,51.753,SV BR:MH1 END"]
  with_tool(() => {
    expect run_site(rows)
      == refusal(["row 4: SV can't branch from row 3, where the signal was lost"])
  })
}

test "objects are mapped where they were shot, and leave a pipe and its gap alone" with scenarios {
  rows = [
    "-1.259,51.751,CP1",
    "-1.258,51.752,GAS ST",
    "-1.2575,51.753,MH12 D1.8",
    "-1.257,51.752,VLV3 GAS D0.9",
    "-1.256,51.752,GAS LS",
    "-1.255,51.752,VLV",
    "-1.254,51.752,GAS",
    "-1.253,51.752,GAS END",
  ]
  before_gap = "[-1.258,51.752],[-1.257,51.752],[-1.256,51.752]"
  valve = street_point(5, `"4"`, "-1.257,51.752", "GAS VLV3 D0.9", depth: "0.9")
    .replace("GAS VLV3", "VLV3 GAS")
  loss = street_point(6, `"5"`, "-1.256,51.752", "GAS LS")
    .replace(`"signal_lost":false`, `"signal_lost":true`)
  with_tool(() => {
    expect run_site(rows) == street_map([
      street_line("GAS", before_gap, "signal_lost", "3,5,6", "null,0.9,null"),
      street_line("GAS", "[-1.254,51.752],[-1.253,51.752]", "end", "8,9", "null,null", "after_gap"),
      lone_point(2, "-1.259,51.751", "CP1", "control point"),
      street_point(3, `"2"`, "-1.258,51.752", "GAS ST"),
      lone_point(4, "-1.2575,51.753", "MH12 D1.8", "manhole", depth: "1.8"),
      with_object(valve, "VLV3", "stop valve"),
      loss,
      lone_point(7, "-1.255,51.752", "VLV", "stop valve"),
      street_point(8, `"7"`, "-1.254,51.752", "GAS"),
      street_point(9, `"8"`, "-1.253,51.752", "GAS END"),
    ])
  })
}

test "a survey may have objects alone" with scenarios {
  with_tool(() => {
    expect run_site(["1,2,CP", "1,2,MH"]) == street_map([
      lone_point(2, "1,2", "CP", "control point"),
      lone_point(3, "1,2", "MH", "manhole"),
    ])
  })
}

test "a mark is never on a line" with scenarios {
  with_tool(() => {
    expect run_site(["-1.259,51.751,CP1", "-1.258,51.752,EL BR:1", "-1.257,51.752,EL END"])
      == refusal(["row 3: EL can't branch from row 2, which is a mark"])
    expect run_site(["-1.258,51.752,EL ST", "-1.257,51.752,EL CP1", "-1.256,51.752,EL END"])
      == refusal(["row 3: a mark has to be the only word in its code"])
  })
}

test "the row of an object or a poor fix is checked for damage like any other" with scenarios {
  code = each("MH1", "CP1", "EL PF")
  rows: List<Text> = [
    "id,lon,lat,code,note,",
    "1,1,2,{code},,",
    "1,1,2,{code},,",
    "2,0,0,{code},,",
    "3,1,2,{code},,D1",
    "4,1,2,{code},\",",
    "5,,,{code},\",",
  ]
  with_tool(() => {
    write_file("site.codes", site_spec)
    expect run_command("site.codes", input: rows.join("\n")) == refusal([
      "row 3: this repeats row 2",
      "row 4: the position is 0,0, so the receiver had no fix",
      "row 5: column 6 has no heading, so its text may be part of the code",
      line_break_at(row: 6, column: 5),
    ])
  })
}

test "a poor fix can't end a cable" with scenarios {
  with_tool(() => {
    expect run_site(["-1.259,51.752,EL ST", "-1.258,51.752,EL", "-1.257,51.7529,EL END PF"])
      == refusal([
        "row 4: a poor fix can't have a start, end or branch, which need a good position",
      ])
  })
}

test "a poor fix needs a cable that's open" with scenarios {
  with_tool(() => {
    expect run_site(["-1.259,51.752,EL ST", "-1.258,51.7529,MH1 PF"])
      == refusal(["row 3: the code has a poor fix, but names no cable"])
    expect run_site(["-1.259,51.752,EL ST", "-1.258,51.752,EL END", "-1.257,51.7529,EL PF"])
      == refusal(["row 4: EL hasn't been started, or has already ended"])
  })
}

test "a branch can't leave a poor fix, by its cable's name or its id" with scenarios {
  first: List<Str> = ["-1.259,51.752,EL1 ST", "-1.258,51.7529,EL1 PF"]
  with_tool(() => {
    expect run_site(first + ["-1.258,51.751,SV BR:EL1 END"])
      == refusal(["row 4: SV can't branch from row 3, which is a poor fix"])
    expect run_site(first + ["-1.257,51.752,EL1 END", "-1.258,51.751,SV BR:2 END"])
      == refusal(["row 5: SV can't branch from row 3, which is a poor fix"])
  })
}

fn with_poor_fix(point: Str) -> Text { point.trim_suffix("}}") + `,"poor_fix":true}}` }

test "a line runs straight past its poor fixes, without their depths" with scenarios {
  rows = [
    "-1.259,51.752,EL1 ST D0.6",
    "-1.259,51.753,GAS ST",
    "-1.258,51.7529,EL1 PF D0.7",
    "-1.258,51.753,GAS",
    "-1.257,51.7511,PF EL1",
    "-1.256,51.752,EL1 D0.65 END",
    "-1.256,51.753,GAS END",
  ]
  pipe = "[-1.259,51.753],[-1.258,51.753],[-1.256,51.753]"
  with_tool(() => {
    expect run_site(rows) == street_map([
      street_line("EL1", "[-1.259,51.752],[-1.256,51.752]", "end", "2,7", "0.6,0.65"),
      street_line("GAS", pipe, "end", "3,5,8", "null,null,null"),
      street_point(2, `"1"`, "-1.259,51.752", "EL1 ST D0.6", depth: "0.6"),
      street_point(3, `"2"`, "-1.259,51.753", "GAS ST"),
      with_poor_fix(street_point(4, `"3"`, "-1.258,51.7529", "EL1 PF D0.7", depth: "0.7")),
      street_point(5, `"4"`, "-1.258,51.753", "GAS"),
      with_poor_fix(street_point(6, `"5"`, "-1.257,51.7511", "EL1 PF").replace("EL1 PF", "PF EL1")),
      street_point(7, `"6"`, "-1.256,51.752", "EL1 D0.65 END", depth: "0.65"),
      street_point(8, `"7"`, "-1.256,51.753", "GAS END"),
    ])
  })
}

test "a line is left open at its last good point, and needs two of them" with scenarios {
  rows = [
    "-1.259,51.752,GAS ST",
    "-1.258,51.752,GAS D1",
    "-1.257,51.7529,GAS VLV3 D0.9 PF",
    "-1.259,51.754,EL ST",
    "-1.258,51.7549,EL PF",
  ]
  valve = street_point(4, `"3"`, "-1.257,51.7529", "GAS VLV3 D0.9 PF", depth: "0.9")
  with_tool(() => {
    expect run_site(rows) == street_map([
      street_line("GAS", "[-1.259,51.752],[-1.258,51.752]", "open", "2,3", "null,1"),
      street_point(2, `"1"`, "-1.259,51.752", "GAS ST"),
      street_point(3, `"2"`, "-1.258,51.752", "GAS D1", depth: "1"),
      with_poor_fix(with_object(valve, "VLV3", "stop valve")),
      street_point(5, `"4"`, "-1.259,51.754", "EL ST"),
      with_poor_fix(street_point(6, `"5"`, "-1.258,51.7549", "EL PF")),
    ])
  })
}

test "a poor fix may stray across longitude 180, or be on a branch" with scenarios {
  rows = [
    "179.9997,-16.8,EL ST",
    "-179.9999,-16.8,EL PF",
    "179.9999,-16.8,EL",
    "179.9999,-16.801,SV BR:EL",
    "179.9998,-16.802,SV PF D0.4",
    "179.9999,-16.803,SV END",
  ]
  service = "[179.9999,-16.8],[179.9999,-16.801],[179.9999,-16.803]"
  with_tool(() => {
    expect run_site(rows) == street_map([
      street_line("EL", "[179.9997,-16.8],[179.9999,-16.8]", "open", "2,4", "null,null"),
      street_line("SV", service, "end", "4,5,7", "null,null,null", "branch", `"EL"`),
      street_point(2, `"1"`, "179.9997,-16.8", "EL ST"),
      with_poor_fix(street_point(3, `"2"`, "-179.9999,-16.8", "EL PF")),
      street_point(4, `"3"`, "179.9999,-16.8", "EL"),
      street_point(5, `"4"`, "179.9999,-16.801", "SV BR:EL"),
      with_poor_fix(street_point(6, `"5"`, "179.9998,-16.802", "SV PF D0.4", depth: "0.4")),
      street_point(7, `"6"`, "179.9999,-16.803", "SV END"),
    ])
  })
}

test "no-break spaces after the heading id and after an id don't hide a repeat" with scenarios {
  rows = [
    "id\u{a0},lon,lat,code",
    "1,-1.258,51.752,EL ST",
    "2,-1.257,51.752,EL LS",
    "3,-1.256,51.752,EL",
    "2\u{a0},-1.257,51.752,EL LS",
  ]
  with_tool(() => {
    expect run_street(rows) == refusal(["row 5: this repeats row 3"])
  })
}

test "other spaces give the same map as ordinary ones, except inside a code" with scenarios {
  spec_lines = [
    "#1 crew's codes",
    "line EL electric # 11 kV",
    "line SV\u{a0}electric\u{a0} #service",
    "start ST #1",
    "end END",
    "branch BR:",
    "depth D m",
  ]
  rows = [
    "id,\u{a0}lon,lat,code\u{a0},note",
    "1\u{a0},-1.258\u{a0},51.752,EL\u{a0}ST D0.6,\"by wall, 4\"\" duct\"",
    "\u{a0},-1.257,51.752,EL\u{a0},",
    "\u{a0},-1.257,51.752,EL,",
    "4,-1.258,\u{202f}51.753,SV BR:1 END\u{3000},\"\"\"\"",
  ]
  mains = "[-1.258,51.752],[-1.257,51.752],[-1.257,51.752]"
  service = "[-1.258,51.752],[-1.258,51.753]"
  start = street_point(2, `"1"`, "-1.258,51.752", "EL ST D0.6", depth: "0.6")
  with_tool(() => {
    write_file("site.codes", spec_lines.join("\n") + "\n")
    expect run_command("site.codes", input: rows.join("\r\n") + "\r\n") == street_map([
      street_line("EL", mains, "open", "2,3,4", "0.6,null,null"),
      street_line("SV", service, "end", "2,5", "null,null", "branch", `"EL"`),
      start.replace("EL ST", "EL\u{a0}ST"),
      street_point(3, "null", "-1.257,51.752", "EL"),
      street_point(4, "null", "-1.257,51.752", "EL"),
      street_point(5, `"4"`, "-1.258,51.753", "SV BR:1 END"),
    ])
  })
}

test "two fuel oils that differ by a # number aren't mapped as one" with scenarios {
  input = "id,lon,lat,code\n1,-1.258,51.752,A ST\n2,-1.257,51.752,B BR:A\n"
  stderr = "locator: code spec: line 1: a # before a digit could be part of the name or begin a "
    + "comment, so leave it out of a name, or put a space after it for a comment\n"
  with_tool(() => {
    write_file("site.codes", "line A fuel oil #2\nline B fuel oil #6\nstart ST\nbranch BR:\n")
    expect run_command("site.codes", input) == CommandResult { exit_code: 2, stderr }
  })
}
