// Assets and marks, on and off cables.
import server/scenarios
import ../main { run_rows }
import ./expected { Cable, electric, gas, line, map_of, point, refusal }

test "objects are mapped where they were shot, and leave a pipe and its gap alone" with scenarios {
  rows = [
    "id,lon,lat,code",
    "1,-1.259,51.751,CP1",
    "2,-1.258,51.752,GAS ST",
    "3,-1.2575,51.753,MH12 D1.8",
    "4,-1.257,51.752,VLV3 GAS D0.9",
    "5,-1.256,51.752,GAS LS",
    "6,-1.255,51.752,VLV",
    "7,-1.254,51.752,GAS",
    "8,-1.253,51.752,GAS END",
  ]
  before_gap = "[-1.258,51.752],[-1.257,51.752],[-1.256,51.752]"
  after_gap = "[-1.254,51.752],[-1.253,51.752]"
  manhole = ("MH12", "manhole")
  valve = ("VLV3", "stop valve")
  expect run_rows(rows) == map_of([
    line(gas("GAS"), before_gap, "3,5,6", "null,0.9,null", ends: "signal_lost"),
    line(gas("GAS"), after_gap, "8,9", "null,null", ends: "end", begins: "after_gap"),
    point(2, "1", "-1.259,51.751", "CP1", cable: none, object: ("CP1", "control point")),
    point(3, "2", "-1.258,51.752", "GAS ST", gas("GAS")),
    point(4, "3", "-1.2575,51.753", "MH12 D1.8", cable: none, depth: "1.8", object: manhole),
    point(5, "4", "-1.257,51.752", "VLV3 GAS D0.9", gas("GAS"), depth: "0.9", object: valve),
    point(6, "5", "-1.256,51.752", "GAS LS", gas("GAS"), signal_lost: true),
    point(7, "6", "-1.255,51.752", "VLV", cable: none, object: ("VLV", "stop valve")),
    point(8, "7", "-1.254,51.752", "GAS", gas("GAS")),
    point(9, "8", "-1.253,51.752", "GAS END", gas("GAS")),
  ])
}

test "a survey may have objects alone" with scenarios {
  expect run_rows(["id,lon,lat,code", "1,1,2,CP", "2,1,2,MH"]) == map_of([
    point(2, "1", "1,2", "CP", cable: none, object: ("CP", "control point")),
    point(3, "2", "1,2", "MH", cable: none, object: ("MH", "manhole")),
  ])
}

test "a row can't have two objects" with scenarios {
  rows = ["id,lon,lat,code", "1,-1.258,51.752,GAS ST", "2,-1.257,51.752,GAS MH1 VLV2"]
  expect run_rows(rows) == refusal(["row 3: ambiguous code: it has more than one object"])
}

test "a loss at an asset with no cable isn't dropped" with scenarios {
  rows = [
    "id,lon,lat,code",
    "1,-1.258,51.752,EL ST",
    "2,-1.257,51.752,MH1 LS",
    "3,-1.256,51.752,EL END",
  ]
  expect run_rows(rows)
    == refusal(["row 3: the code has a start, end, loss or branch, but names no cable"])
}

test "cables of any utility leave a manhole, by its name or its id" with scenarios {
  rows = [
    "id,lon,lat,code",
    "1,-1.258,51.752,MH D2",
    "2,-1.256,51.752,MH D1.8",
    "3,-1.255,51.752,EL BR:MH D0.6",
    "4,-1.256,51.753,TEL BR:2 END",
    "5,-1.258,51.753,TEL BR:1 D0.35 END",
    "6,-1.254,51.752,EL END",
  ]
  telecom = Cable { name: "TEL", utility: "telecom" }
  mains = "[-1.256,51.752],[-1.255,51.752],[-1.254,51.752]"
  east = "[-1.256,51.752],[-1.256,51.753]"
  west = "[-1.258,51.752],[-1.258,51.753]"
  expect run_rows(rows) == map_of([
    line(
      electric("EL"),
      mains,
      "3,4,7",
      "null,0.6,null",
      ends: "end",
      begins: "branch",
      from: "MH",
    ),
    line(telecom, east, "3,5", "null,null", ends: "end", begins: "branch", from: "MH"),
    line(telecom, west, "2,6", "null,0.35", ends: "end", begins: "branch", from: "MH"),
    point(2, "1", "-1.258,51.752", "MH D2", cable: none, depth: "2", object: ("MH", "manhole")),
    point(3, "2", "-1.256,51.752", "MH D1.8", cable: none, depth: "1.8", object: ("MH", "manhole")),
    point(4, "3", "-1.255,51.752", "EL BR:MH D0.6", electric("EL"), depth: "0.6"),
    point(5, "4", "-1.256,51.753", "TEL BR:2 END", telecom),
    point(6, "5", "-1.258,51.753", "TEL BR:1 D0.35 END", telecom, depth: "0.35"),
    point(7, "6", "-1.254,51.752", "EL END", electric("EL")),
  ])
}

test "a branch from a valve on a pipe has the pipe as its parent" with scenarios {
  rows = [
    "id,lon,lat,code",
    "1,-1.258,51.752,GAS ST",
    "2,-1.257,51.752,GAS VLV3 D0.9",
    "3,-1.256,51.752,GAS END",
    "4,-1.257,51.753,GAS2 BR:VLV3 END",
  ]
  pipe = "[-1.258,51.752],[-1.257,51.752],[-1.256,51.752]"
  service = "[-1.257,51.752],[-1.257,51.753]"
  valve = ("VLV3", "stop valve")
  expect run_rows(rows) == map_of([
    line(gas("GAS"), pipe, "2,3,4", "null,0.9,null", ends: "end"),
    line(gas("GAS2"), service, "3,5", "null,null", ends: "end", begins: "branch", from: "GAS"),
    point(2, "1", "-1.258,51.752", "GAS ST", gas("GAS")),
    point(3, "2", "-1.257,51.752", "GAS VLV3 D0.9", gas("GAS"), depth: "0.9", object: valve),
    point(4, "3", "-1.256,51.752", "GAS END", gas("GAS")),
    point(5, "4", "-1.257,51.753", "GAS2 BR:VLV3 END", gas("GAS2")),
  ])
}

test "a branch can't leave a manhole where its cable's signal was lost" with scenarios {
  rows = [
    "id,lon,lat,code",
    "1,-1.258,51.752,EL ST",
    "2,-1.257,51.752,EL MH1 LS",
    "3,-1.257,51.753,SV BR:MH1 END",
  ]
  expect run_rows(rows) == refusal(["row 4: SV can't branch from row 3, where the signal was lost"])
}

test "a mark is never on a line" with scenarios {
  as_junction = [
    "id,lon,lat,code",
    "1,-1.259,51.751,CP1",
    "2,-1.258,51.752,EL BR:1",
    "3,-1.257,51.752,EL END",
  ]
  expect run_rows(as_junction) == refusal(["row 3: EL can't branch from row 2, which is a mark"])

  on_cable = [
    "id,lon,lat,code",
    "1,-1.258,51.752,EL ST",
    "2,-1.257,51.752,EL CP1",
    "3,-1.256,51.752,EL END",
  ]
  expect run_rows(on_cable) == refusal(["row 3: a mark has to be the only word in its code"])
}

test "a branch from a mark is reported as that, even if its cable is open" with scenarios {
  rows = [
    "id,lon,lat,code",
    "1,-1.259,51.751,CP1",
    "2,-1.259,51.752,EL ST",
    "3,-1.258,51.752,EL BR:CP1",
  ]
  expect run_rows(rows) == refusal(["row 4: EL can't branch from row 2, which is a mark"])
}

test "a mark with a poor fix is reported for its mark" with scenarios {
  expect run_rows(["id,lon,lat,code", "1,-1.259,51.751,CP1 PF"])
    == refusal(["row 2: a mark has to be the only word in its code"])
}
