import ./samples { sample_points }

fn joins_of(codes: [Str]) -> List<Join> { find(sample_points(codes)) }

fn problems_in(codes: [Str]) -> List<Text> {
  _ = joins_of(codes) catch Rejected(rejected) { return rejected.problems.map(each => each.text()) }

  []
}

test "interleaved points follow their own cable" {
  expect joins_of(["EL1 ST", "W1 ST", "EL2 ST", "EL1", "EL2", "W1", "EL1 END"]) == [
    :opens(:start),
    :opens(:start),
    :opens(:start),
    :follows(0),
    :follows(2),
    :follows(1),
    :follows(3),
  ]
}

test "a name can be used again after its cable has ended" {
  expect joins_of(["EL ST END", "EL ST", "EL"]) == [:opens(:start), :opens(:start), :follows(1)]
}

test "a cable that isn't started is reported once" {
  expect problems_in(["EL1 ST", "EL11", "EL11", "EL1 END", "EL1", "EL1"]) == [
    "row 3: EL11 hasn't been started, or has already ended",
    "row 6: EL1 hasn't been started, or has already ended",
  ]
}

test "two open cables can't share a name" {
  expect problems_in(["EL1 ST", "EL1", "EL1 ST"])
    == ["row 4: EL1 is started again, but it wasn't ended at row 3"]
}

test "a signal loss breaks its own cable and no other" {
  expect joins_of(["EL ST", "W ST", "EL LS", "W", "EL", "EL"])
    == [:opens(:start), :opens(:start), :follows(0), :follows(1), :opens(:after_gap), :follows(4)]
}

test "after a loss, a start code is optional unless the cable has also ended" {
  expect joins_of(["EL ST LS", "EL LS", "EL ST"])
    == [:opens(:start), :opens(:after_gap), :opens(:start)]
  expect problems_in(["EL ST LS END", "EL"])
    == ["row 3: EL hasn't been started, or has already ended"]
}
