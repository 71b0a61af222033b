// Whole maps of ordinary surveys.
import server/scenarios { CommandResult, run_command, write_file }
import ../main { run_rows, run_text, with_tool }
import ../samples { sample_csv, sample_spec }
import ./expected { Cable, electric, line, map_of, point }

const readme: [u8] = embed "../../README.md"
const gap_codes: [u8] = embed "../../examples/gap.codes"
const gap_points: [u8] = embed "../../examples/gap.csv"
const street_codes: [u8] = embed "../../examples/street.codes"
const street_points: [u8] = embed "../../examples/street.csv"

// Whether README.md has these lines, as a block of their own.
fn readme_shows(text: [u8]) -> Bool {
  block = text.utf8_lossy().lines().map(each => "    {each}\n").join("")
  readme.contains("\n\n{block}\n")
}

test "lines come first, and a lone point has none" with scenarios {
  expected = [
    `{"type":"FeatureCollection","features":[`,
    `{"type":"Feature","geometry":{"type":"LineString","coordinates":[[0,50],[2,50]]},`
      + `"properties":{"cable":"EL","utility":"electric","begins":"start","ends":"end",`
      + `"branches_from":null,"rows":[2,4],"depths":[null,0.75],"depth_unit":"m"}},`,
    `{"type":"Feature","geometry":{"type":"Point","coordinates":[0,50]},`
      + `"properties":{"cable":"EL","utility":"electric","row":2,"id":"100","code":"EL ST",`
      + `"signal_lost":false,"depth":null,"depth_unit":"m"}},`,
    `{"type":"Feature","geometry":{"type":"Point","coordinates":[1,50]},`
      + `"properties":{"cable":"W","utility":"water","row":3,"id":"101","code":"W ST",`
      + `"signal_lost":false,"depth":null,"depth_unit":"m"}},`,
    `{"type":"Feature","geometry":{"type":"Point","coordinates":[2,50]},`
      + `"properties":{"cable":"EL","utility":"electric","row":4,"id":"102","code":"EL END D0.75",`
      + `"signal_lost":false,"depth":0.75,"depth_unit":"m"}}`,
    "]}\n",
  ]
  expect run_text(sample_csv(["EL ST", "W ST", "EL END D0.75"]), sample_spec)
    == CommandResult { stdout: expected.join("\n") }
}

test "a survey with no points gives an empty collection" with scenarios {
  expect run_text(sample_csv([]), sample_spec)
    == CommandResult { stdout: `{"type":"FeatureCollection","features":[` + "\n]}\n" }
}

test "a name is free after an end with a loss, and W01 is another cable than W1" with scenarios {
  codes = "line W storm water\nstart ST\nstart B\nend END\nlost LS\n"
  rows = [
    "CODE,Latitude,Longitude",
    "W1 ST,51.752,-1.259",
    ",,",
    "W1 END LS,51.752,-1.258",
    "W1 B,51.753,-1.257",
    "W01 ST,51.754,-1.257",
    "W1,51.753,-1.256",
  ]
  w1 = Cable { name: "W1", utility: "storm water" }
  w01 = Cable { name: "W01", utility: "storm water" }
  expect run_rows(rows, codes) == map_of([
    line(w1, "[-1.259,51.752],[-1.258,51.752]", "2,4", "null,null", "signal_lost", unit: none),
    line(w1, "[-1.257,51.753],[-1.256,51.753]", "5,7", "null,null", "open", unit: none),
    point(2, none, "-1.259,51.752", "W1 ST", w1, unit: none),
    point(4, none, "-1.258,51.752", "W1 END LS", w1, signal_lost: true, unit: none),
    point(5, none, "-1.257,51.753", "W1 B", w1, unit: none),
    point(6, none, "-1.257,51.754", "W01 ST", w01, unit: none),
    point(7, none, "-1.256,51.753", "W1", w1, unit: none),
  ])
}

test "the README's first map is what its codes and points give" with scenarios {
  with_tool(() => {
    write_file("gap.codes", gap_codes)
    write_file("gap.csv", gap_points)
    run = run_command("gap.codes gap.csv")
    expect run.exit_code == 0
    expect readme_shows(gap_codes) and readme_shows(gap_points) and readme_shows(run.stdout)
  })
}

test "the README's street has branches, a gap, missing depths, objects and a poor fix"
    with scenarios {
  with_tool(() => {
    write_file("street.codes", street_codes)
    write_file("street.csv", street_points)
    map = run_command("street.codes street.csv").stdout
    expect map.count("LineString") == 5
    expect map.contains(`"rows":[2,4,6,10],"depths":[0.6,null,0.65,null]`)
    expect map.contains(`"ends":"signal_lost","branches_from":null,"rows":[3,5]`)
    expect map.contains(`"branches_from":"EL1","rows":[4,7],"depths":[null,0.45]`)
    expect map.contains(`"begins":"after_gap","ends":"end","branches_from":null,"rows":[8,9]`)
    expect map.contains(`"branches_from":"MH12","rows":[11,12,14],"depths":[null,0.6,null]`)
    expect map.contains(`"depth":1.1,"depth_unit":"m","object":"VLV3","object_type":"stop valve"`)
    expect map.contains(`"depth":1.8,"depth_unit":"m","object":"MH12","object_type":"manhole"`)
    expect map.contains(`"object":"CP1","object_type":"control point"`)
    expect map.contains(`"depth":0.55,"depth_unit":"m","poor_fix":true`)
  })
}

test "other spaces give the same map as ordinary ones, except inside a code" with scenarios {
  spec_lines = [
    "#1 crew's codes",
    "line EL electric # 11 kV",
    "line SV\u{a0}electric\u{a0} #service",
    "start ST #1",
    "end END",
    "branch BR:",
    "depth D m",
  ]
  rows = [
    "id,\u{a0}lon,lat,code\u{a0},note",
    "1\u{a0},-1.258\u{a0},51.752,EL\u{a0}ST D0.6,\"by wall, 4\"\" duct\"",
    "\u{a0},-1.257,51.752,EL\u{a0},",
    "\u{a0},-1.257,51.752,EL,",
    "4,-1.258,\u{202f}51.753,SV BR:1 END\u{3000},\"\"\"\"",
  ]
  mains = "[-1.258,51.752],[-1.257,51.752],[-1.257,51.752]"
  service = "[-1.258,51.752],[-1.258,51.753]"
  expect run_text(rows.join("\r\n") + "\r\n", codes: spec_lines.join("\n") + "\n") == map_of([
    line(electric("EL"), mains, "2,3,4", "0.6,null,null", ends: "open"),
    line(electric("SV"), service, "2,5", "null,null", ends: "end", begins: "branch", from: "EL"),
    point(2, "1", "-1.258,51.752", "EL\u{a0}ST D0.6", electric("EL"), depth: "0.6"),
    point(3, none, "-1.257,51.752", "EL", electric("EL")),
    point(4, none, "-1.257,51.752", "EL", electric("EL")),
    point(5, "4", "-1.258,51.753", "SV BR:1 END", electric("SV")),
  ])
}
