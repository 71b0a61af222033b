// Shots that keep their Points, but are left out of their lines.
import server/scenarios
import ../main { run_rows, site_spec }
import ./expected { electric, gas, line, map_of, point, refusal }

test "a line runs straight past its poor fixes, without their depths" with scenarios {
  rows = [
    "id,lon,lat,code",
    "1,-1.259,51.752,EL1 ST D0.6",
    "2,-1.259,51.753,GAS ST",
    "3,-1.258,51.7529,EL1 PF D0.7",
    "4,-1.258,51.753,GAS",
    "5,-1.257,51.7511,PF EL1",
    "6,-1.256,51.752,EL1 D0.65 END",
    "7,-1.256,51.753,GAS END",
  ]
  pipe = "[-1.259,51.753],[-1.258,51.753],[-1.256,51.753]"
  expect run_rows(rows) == map_of([
    line(electric("EL1"), "[-1.259,51.752],[-1.256,51.752]", "2,7", "0.6,0.65", ends: "end"),
    line(gas("GAS"), pipe, "3,5,8", "null,null,null", ends: "end"),
    point(2, "1", "-1.259,51.752", "EL1 ST D0.6", electric("EL1"), depth: "0.6"),
    point(3, "2", "-1.259,51.753", "GAS ST", gas("GAS")),
    point(4, "3", "-1.258,51.7529", "EL1 PF D0.7", electric("EL1"), depth: "0.7", poor_fix: true),
    point(5, "4", "-1.258,51.753", "GAS", gas("GAS")),
    point(6, "5", "-1.257,51.7511", "PF EL1", electric("EL1"), poor_fix: true),
    point(7, "6", "-1.256,51.752", "EL1 D0.65 END", electric("EL1"), depth: "0.65"),
    point(8, "7", "-1.256,51.753", "GAS END", gas("GAS")),
  ])
}

test "a line is left open at its last good point, and needs two of them" with scenarios {
  rows = [
    "id,lon,lat,code",
    "1,-1.259,51.752,GAS ST",
    "2,-1.258,51.752,GAS D1",
    "3,-1.257,51.7529,GAS VLV3 D0.9 PF",
    "4,-1.259,51.754,EL ST",
    "5,-1.258,51.7549,EL PF",
  ]
  expect run_rows(rows) == map_of([
    line(gas("GAS"), "[-1.259,51.752],[-1.258,51.752]", "2,3", "null,1", ends: "open"),
    point(2, "1", "-1.259,51.752", "GAS ST", gas("GAS")),
    point(3, "2", "-1.258,51.752", "GAS D1", gas("GAS"), depth: "1"),
    point(
      4,
      "3",
      "-1.257,51.7529",
      "GAS VLV3 D0.9 PF",
      gas("GAS"),
      depth: "0.9",
      object: ("VLV3", "stop valve"),
      poor_fix: true,
    ),
    point(5, "4", "-1.259,51.754", "EL ST", electric("EL")),
    point(6, "5", "-1.258,51.7549", "EL PF", electric("EL"), poor_fix: true),
  ])
}

test "a poor fix may stray across longitude 180, or be on a branch" with scenarios {
  rows = [
    "id,lon,lat,code",
    "1,179.9997,-16.8,EL ST",
    "2,-179.9999,-16.8,EL PF",
    "3,179.9999,-16.8,EL",
    "4,179.9999,-16.801,SV BR:EL",
    "5,179.9998,-16.802,SV PF D0.4",
    "6,179.9999,-16.803,SV END",
  ]
  service = "[179.9999,-16.8],[179.9999,-16.801],[179.9999,-16.803]"
  expect run_rows(rows) == map_of([
    line(electric("EL"), "[179.9997,-16.8],[179.9999,-16.8]", "2,4", "null,null", ends: "open"),
    line(
      electric("SV"),
      service,
      "4,5,7",
      "null,null,null",
      ends: "end",
      begins: "branch",
      from: "EL",
    ),
    point(2, "1", "179.9997,-16.8", "EL ST", electric("EL")),
    point(3, "2", "-179.9999,-16.8", "EL PF", electric("EL"), poor_fix: true),
    point(4, "3", "179.9999,-16.8", "EL", electric("EL")),
    point(5, "4", "179.9999,-16.801", "SV BR:EL", electric("SV")),
    point(6, "5", "179.9998,-16.802", "SV PF D0.4", electric("SV"), depth: "0.4", poor_fix: true),
    point(7, "6", "179.9999,-16.803", "SV END", electric("SV")),
  ])
}

test "a loss at a poor fix leaves a gap, and a branch may leave the point before" with scenarios {
  rows = [
    "id,lon,lat,code",
    "1,-1.259,51.752,EL ST D2",
    "2,-1.258,51.752,EL",
    "3,-1.257,51.7529,EL PF LS D2.5",
    "4,-1.256,51.752,EL D0",
    "5,-1.255,51.752,EL END",
    "6,-1.258,51.751,SV BR:2 END",
  ]
  (el, sv) = (electric("EL"), electric("SV"))
  before_gap = "[-1.259,51.752],[-1.258,51.752]"
  after_gap = "[-1.256,51.752],[-1.255,51.752]"
  service = "[-1.258,51.752],[-1.258,51.751]"
  expect run_rows(rows, codes: site_spec.replace("depth D m", "depth D ft")) == map_of([
    line(el, before_gap, "2,3", "2,null", ends: "signal_lost", unit: "ft"),
    line(el, after_gap, "5,6", "0,null", ends: "end", begins: "after_gap", unit: "ft"),
    line(sv, service, "3,7", "null,null", ends: "end", begins: "branch", from: "EL", unit: "ft"),
    point(2, "1", "-1.259,51.752", "EL ST D2", el, depth: "2", unit: "ft"),
    point(3, "2", "-1.258,51.752", "EL", el, unit: "ft"),
    point(
      4,
      "3",
      "-1.257,51.7529",
      "EL PF LS D2.5",
      el,
      depth: "2.5",
      signal_lost: true,
      poor_fix: true,
      unit: "ft",
    ),
    point(5, "4", "-1.256,51.752", "EL D0", el, depth: "0", unit: "ft"),
    point(6, "5", "-1.255,51.752", "EL END", el, unit: "ft"),
    point(7, "6", "-1.258,51.751", "SV BR:2 END", sv, unit: "ft"),
  ])
}

test "a poor fix can't end a cable" with scenarios {
  rows = [
    "id,lon,lat,code",
    "1,-1.259,51.752,EL ST",
    "2,-1.258,51.752,EL",
    "3,-1.257,51.7529,EL END PF",
  ]
  expect run_rows(rows)
    == refusal(["row 4: a poor fix can't have a start, end or branch, which need a good position"])
}

test "a poor fix needs a cable that's open" with scenarios {
  no_cable = ["id,lon,lat,code", "1,-1.259,51.752,EL ST", "2,-1.258,51.7529,MH1 PF"]
  expect run_rows(no_cable) == refusal(["row 3: the code has a poor fix, but names no cable"])

  after_end = [
    "id,lon,lat,code",
    "1,-1.259,51.752,EL ST",
    "2,-1.258,51.752,EL END",
    "3,-1.257,51.7529,EL PF",
  ]
  expect run_rows(after_end) == refusal(["row 4: EL hasn't been started, or has already ended"])
}

test "a branch can't leave a poor fix, by its cable's name or its id" with scenarios {
  first: List<Str> = ["id,lon,lat,code", "1,-1.259,51.752,EL1 ST", "2,-1.258,51.7529,EL1 PF"]
  expect run_rows(first + ["3,-1.258,51.751,SV BR:EL1 END"])
    == refusal(["row 4: SV can't branch from row 3, which is a poor fix"])
  expect run_rows(first + ["3,-1.257,51.752,EL1 END", "4,-1.258,51.751,SV BR:2 END"])
    == refusal(["row 5: SV can't branch from row 3, which is a poor fix"])
}

test "an id that a good point shares with a poor fix is an ambiguous target" with scenarios {
  rows = [
    "id,lon,lat,code",
    "1,-1.259,51.752,EL ST",
    "1,-1.258,51.7529,EL PF",
    "2,-1.258,51.751,SV BR:1",
  ]
  expect run_rows(rows)
    == refusal([`row 4: ambiguous branch: "1" names more than one earlier point`])
}
