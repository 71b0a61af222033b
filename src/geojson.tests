import ./samples { sample_points }

fn line_features(codes: [Str]) -> List<LineFeature> {
  points = sample_points(codes)
  lines.gather(joins.find(points)).filter_map(line => line_feature(points, line, "m"))
}

test "a signal loss leaves a gap between two lines" {
  features = line_features(["EL ST", "EL LS", "EL", "EL"])
  expect features.map(each => each.geometry.coordinates.map(position => position[0]))
    == [[0.0, 1.0], [2.0, 3.0]]
  expect features.map(each => (each.properties.begins, each.properties.ends))
    == [(:start, :signal_lost), (:after_gap, :open)]
}

test "a loss is shown even where the cable is ended" {
  expect line_features(["EL ST", "EL END LS"])[0].properties.ends == :signal_lost
  expect point_feature(sample_points(["EL END LS"])[0], "m").properties.signal_lost
}

test "a missing depth isn't carried forward, interpolated or taken for zero" {
  features = line_features(["EL ST D1", "W ST D9", "EL", "EL D3", "EL D0", "EL"])
  expect json.encode(features[0].properties.depths) == "[1,null,3,0,null]"
}
