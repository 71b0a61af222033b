import ./samples { sample_points }

fn line_features(codes: [Str]) -> List<LineFeature> {
  points = sample_points(codes)
  lines.trace_cables(points).filter_map(line => line_feature(points, line, "m"))
}

test "a signal loss leaves a gap between two lines" {
  features = line_features(["EL ST", "EL LS", "EL", "EL"])
  expect features.map(each => each.geometry.coordinates.map(position => position[0]))
    == [[0.0, 1.0], [2.0, 3.0]]
  expect features.map(each => (each.properties.begins, each.properties.ends))
    == [(:start, :signal_lost), (:after_gap, :open)]
}

test "a loss is shown even where the cable is ended" {
  expect line_features(["EL ST", "EL END LS"])[0].properties.ends == :signal_lost
  expect point_feature(sample_points(["EL END LS"])[0], "m").properties.signal_lost
}

test "a missing depth isn't carried forward, interpolated or taken for zero" {
  features = line_features(["EL ST D1", "W ST D9", "EL", "EL D3", "EL D0", "EL"])
  expect json.encode(features[0].properties.depths) == "[1,null,3,0,null]"
}

test "a branch is drawn from its junction, without the parent's depth" {
  [parent, branch] =
    line_features(["EL ST", "EL D1", "EL", "SV BR:101 D0.5 END"]) else panic("there are two lines")
  expect parent.properties.rows == [2, 3, 4] and parent.properties.branches_from is none
  expect branch.geometry.coordinates == [[1.0, 50.0], [3.0, 50.0]]
  expect branch.properties.cable == "SV" and branch.properties.branches_from == "EL"
  expect branch.properties.begins == :branch
  expect json.encode(branch.properties.depths) == "[null,0.5]"
}

test "a branch from an asset with no cable has its name, and not its depth" {
  [branch] = line_features(["MH7 D2", "EL BR:100 D0.5"]) else panic("there is one line")
  expect branch.properties.rows == [2, 3] and branch.properties.branches_from == "MH7"
  expect json.encode(branch.properties.depths) == "[null,0.5]"
}

test "only a poor fix's Point has poor_fix, which comes last" {
  shown = sample_points(["EL D1", "EL D1 PF", "EL MH1 PF"])
    .map(point => json.encode(point_feature(point, "m").properties))
  expect shown[0].ends_with(`"depth":1,"depth_unit":"m"}`)
  expect shown[1].ends_with(`"depth":1,"depth_unit":"m","poor_fix":true}`)
  expect shown[2].ends_with(`"object":"MH1","object_type":"manhole","poor_fix":true}`)
}

test "a line stops before a loss at a poor fix, and says that the signal was lost" {
  features = line_features(["EL ST", "EL", "EL PF LS", "EL", "EL", "EL PF", "EL PF LS"])
  expect features.map(each => (each.properties.rows, each.properties.begins, each.properties.ends))
    == [([2, 3], :start, :signal_lost), ([5, 6], :after_gap, :signal_lost)]
}

test "poor fixes after a gap don't change how the line before it ends, or make a line" {
  [line] = line_features(["EL ST", "EL LS", "EL PF", "EL PF"]) else panic("there is one line")
  expect line.properties.rows == [2, 3] and line.properties.ends == :signal_lost
}

test "lines are in the order of their first good points" {
  features = line_features(["EL ST LS", "EL PF", "W ST", "EL", "EL", "W"])
  expect features.map(each => each.properties.rows) == [[4, 7], [5, 6]]
}
