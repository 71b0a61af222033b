// These tests run the real main on a simulated machine.
import server/scenarios {
  CommandResult, check_all_or_nothing, read_file, run_command, start_command, write_file,
}
import ./end_to_end/expected { electric, line, map_of, point, refusal }
import ./samples { sample_csv, sample_spec }

pub const site_spec = """
  line EL electric
  line SV electric
  line GAS gas
  line TEL telecom
  start ST
  end END
  branch BR:
  lost LS
  depth D m
  asset MH manhole
  asset VLV stop valve # on a pipe
  mark CP control point
  poor PF
  """

pub fn with_tool(scene: fn()) {
  files = [("codes", sample_spec), ("points", "lon,lat,code\n1,2,EL ST\n")]
  scenarios.run(main, autostart: false, files: files.map(x => (x.0, x.1.bytes)), scene)
}

// Runs the command on a new machine, with the points on its standard input.
pub fn run_text(input: Str, codes: Str = site_spec) -> CommandResult {
  var run = CommandResult {}
  with_tool(() => {
    write_file("codes", codes)
    run = run_command("codes", input)
  })

  run
}

pub fn run_rows(rows: [Str], codes: Str = site_spec) -> CommandResult {
  run_text(rows.join("\n") + "\n", codes)
}

test "lines come first, and a lone point has none" with scenarios {
  expected = [
    `{"type":"FeatureCollection","features":[`,
    `{"type":"Feature","geometry":{"type":"LineString","coordinates":[[0,50],[2,50]]},`
      + `"properties":{"cable":"EL","utility":"electric","begins":"start","ends":"end",`
      + `"branches_from":null,"rows":[2,4],"depths":[null,0.75],"depth_unit":"m"}},`,
    `{"type":"Feature","geometry":{"type":"Point","coordinates":[0,50]},`
      + `"properties":{"cable":"EL","utility":"electric","row":2,"id":"100","code":"EL ST",`
      + `"signal_lost":false,"depth":null,"depth_unit":"m"}},`,
    `{"type":"Feature","geometry":{"type":"Point","coordinates":[1,50]},`
      + `"properties":{"cable":"W","utility":"water","row":3,"id":"101","code":"W ST",`
      + `"signal_lost":false,"depth":null,"depth_unit":"m"}},`,
    `{"type":"Feature","geometry":{"type":"Point","coordinates":[2,50]},`
      + `"properties":{"cable":"EL","utility":"electric","row":4,"id":"102","code":"EL END D0.75",`
      + `"signal_lost":false,"depth":0.75,"depth_unit":"m"}}`,
    "]}\n",
  ]
  expect run_text(sample_csv(["EL ST", "W ST", "EL END D0.75"]), sample_spec)
    == CommandResult { stdout: expected.join("\n") }
}

test "a survey with no points gives an empty collection" with scenarios {
  expect run_text(sample_csv([]), sample_spec)
    == CommandResult { stdout: `{"type":"FeatureCollection","features":[` + "\n]}\n" }
}

test "a survey with problems gives no map" with scenarios {
  stderr = """
    locator: row 3: unknown code "LE"
    locator: row 4: unknown code "FIN"
    locator: 2 problems, so no map was written

    """
  expect run_text(sample_csv(["EL ST", "LE", "EL FIN"]), sample_spec)
    == CommandResult { exit_code: 1, stderr }
}

test "an unreadable start isn't also reported at the rows that follow it" with scenarios {
  stderr = "locator: row 2: unknown code \"TS\"\nlocator: 1 problem, so no map was written\n"
  expect run_text(sample_csv(["EL TS", "EL", "SV BR:EL"]), sample_spec)
    == CommandResult { exit_code: 1, stderr }
}

test "text that isn't UTF-8 is reported with its line" with scenarios {
  stderr = "locator: line 2: the text isn't UTF-8\nlocator: 1 problem, so no map was written\n"
  with_tool(() => {
    write_file("latin1", concat(["lon,lat,code\n1,2,", [0xe9], "\n"]))
    expect run_command("codes latin1") == CommandResult { exit_code: 1, stderr }
  })
}

test "a missing file or a bad spec exits with 2" with scenarios {
  with_tool(() => {
    expect run_command("codes x")
      == CommandResult { exit_code: 2, stderr: "locator: \"x\": no such file or folder\n" }
    write_file("bad", "start")
    expect run_command("bad points")
      == CommandResult { exit_code: 2, stderr: "locator: code spec: line 1: expected start CODE\n" }
  })
}

test "a reader that goes away ends the tool with 141" with scenarios {
  with_tool(() => {
    process = start_command("codes points")
    process.close_output()
    expect process.wait_for_exit(1m) == 141
  })
}

test "--out saves what would be printed, and a bad survey leaves it alone" with scenarios {
  with_tool(() => {
    printed = run_command("codes points").stdout
    expect run_command("codes points -o map") == CommandResult {}
    expect read_file("map") == printed
    expect run_command("codes -o map", input: sample_csv(["EL"])).exit_code == 1
    expect read_file("map") == printed
  })
}

fn overwrite_refusal() -> CommandResult {
  CommandResult { exit_code: 2, stderr: "locator: --out would overwrite an input\n" }
}

test "--out can't be an input" with scenarios {
  input = each("codes", "./points")
  with_tool(() => {
    expect run_command("codes points --out {input}") == overwrite_refusal()
  })
}

test "--out can't be the file that the points were piped from" with scenarios {
  input = "id,lon,lat,code\n1,-1.258,51.752,EL ST\n2,-1.257,51.752,EL END\n"
  with_tool(() => {
    write_file("site.codes", site_spec)
    write_file("p.csv", input)
    expect run_command("site.codes --out p.csv", input) == overwrite_refusal()
    expect read_file("p.csv") == input
  })
}

test "--out can't be a copy of an input, but may differ from one by a byte" with scenarios {
  (command, original) = (each("codes points -o out", "codes -o out"), each("codes", "points"))
  with_tool(() => {
    input = read_file("points") else panic("with_tool wrote it")
    text = read_file(original) else panic("with_tool wrote it")
    write_file("out", text)
    expect run_command(command, input) == overwrite_refusal()
    expect read_file("out") == text

    map = run_command("codes points").stdout
    others: List<Text> = ["", text[..text.size - 1], text[..text.size - 1] + "?", text + "\n"]
    for other in others {
      write_file("out", other)
      expect run_command(command, input) == CommandResult {}
      expect read_file("out") == map
    }
  })
}

test "an empty --out isn't a copy of an empty input" with scenarios {
  with_tool(() => {
    write_file("out", "")
    expect run_command("codes -o out") == refusal(["row 1: there is no header row"])
  })
}

test "a map that can't be saved exits with 3" with scenarios {
  with_tool(() => {
    expect run_command("codes points -o missing/map").exit_code == 3
  })
}

test "whatever fails, the saved map is the old one or the whole new one" with scenarios {
  with_tool(() => {
    write_file("map", "the old map")
    check_all_or_nothing("codes points -o map")
  })
}

const street_codes: [u8] = embed "../examples/street.codes"
const street_points: [u8] = embed "../examples/street.csv"

test "the README's example has branches, a gap, missing depths, objects and a poor fix"
    with scenarios {
  with_tool(() => {
    write_file("street.codes", street_codes)
    write_file("street.csv", street_points)
    map = run_command("street.codes street.csv").stdout
    expect map.count("LineString") == 5
    expect map.contains(`"rows":[2,4,6,10],"depths":[0.6,null,0.65,null]`)
    expect map.contains(`"ends":"signal_lost","branches_from":null,"rows":[3,5]`)
    expect map.contains(`"branches_from":"EL1","rows":[4,7],"depths":[null,0.45]`)
    expect map.contains(`"begins":"after_gap","ends":"end","branches_from":null,"rows":[8,9]`)
    expect map.contains(`"branches_from":"MH12","rows":[11,12,14],"depths":[null,0.6,null]`)
    expect map.contains(`"depth":1.1,"depth_unit":"m","object":"VLV3","object_type":"stop valve"`)
    expect map.contains(`"depth":1.8,"depth_unit":"m","object":"MH12","object_type":"manhole"`)
    expect map.contains(`"object":"CP1","object_type":"control point"`)
    expect map.contains(`"depth":0.55,"depth_unit":"m","poor_fix":true`)
  })
}

test "other spaces give the same map as ordinary ones, except inside a code" with scenarios {
  spec_lines = [
    "#1 crew's codes",
    "line EL electric # 11 kV",
    "line SV\u{a0}electric\u{a0} #service",
    "start ST #1",
    "end END",
    "branch BR:",
    "depth D m",
  ]
  rows = [
    "id,\u{a0}lon,lat,code\u{a0},note",
    "1\u{a0},-1.258\u{a0},51.752,EL\u{a0}ST D0.6,\"by wall, 4\"\" duct\"",
    "\u{a0},-1.257,51.752,EL\u{a0},",
    "\u{a0},-1.257,51.752,EL,",
    "4,-1.258,\u{202f}51.753,SV BR:1 END\u{3000},\"\"\"\"",
  ]
  mains = "[-1.258,51.752],[-1.257,51.752],[-1.257,51.752]"
  service = "[-1.258,51.752],[-1.258,51.753]"
  expect run_text(rows.join("\r\n") + "\r\n", codes: spec_lines.join("\n") + "\n") == map_of([
    line(electric("EL"), mains, "2,3,4", "0.6,null,null", ends: "open"),
    line(electric("SV"), service, "2,5", "null,null", ends: "end", begins: "branch", from: "EL"),
    point(2, "1", "-1.258,51.752", "EL\u{a0}ST D0.6", electric("EL"), depth: "0.6"),
    point(3, none, "-1.257,51.752", "EL", electric("EL")),
    point(4, none, "-1.257,51.752", "EL", electric("EL")),
    point(5, "4", "-1.258,51.753", "SV BR:1 END", electric("SV")),
  ])
}

test "two fuel oils that differ by a # number aren't mapped as one" with scenarios {
  codes = "line A fuel oil #2\nline B fuel oil #6\nstart ST\nbranch BR:\n"
  input = "id,lon,lat,code\n1,-1.258,51.752,A ST\n2,-1.257,51.752,B BR:A\n"
  stderr = "locator: code spec: line 1: a # before a digit could be part of the name or begin a "
    + "comment, so leave it out of a name, or put a space after it for a comment\n"
  expect run_text(input, codes) == CommandResult { exit_code: 2, stderr }
}
