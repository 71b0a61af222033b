import ./samples { sample_points }

fn joins_of(codes: [Str]) -> List<Join> { find(sample_points(codes)) }

fn problems_in(codes: [Str]) -> List<Text> {
  _ = joins_of(codes) catch Rejected(rejected) { return rejected.problems.map(each => each.text()) }

  []
}

test "interleaved points follow their own cable" {
  expect joins_of(["EL1 ST", "W1 ST", "EL2 ST", "EL1", "EL2", "W1", "EL1 END"]) == [
    :opens(:start),
    :opens(:start),
    :opens(:start),
    :follows(0),
    :follows(2),
    :follows(1),
    :follows(3),
  ]
}

test "a name can be used again after its cable has ended" {
  expect joins_of(["EL ST END", "EL ST", "EL"]) == [:opens(:start), :opens(:start), :follows(1)]
}

test "a cable that isn't started is reported once" {
  expect problems_in(["EL1 ST", "EL11", "EL11", "EL1 END", "EL1", "EL1"]) == [
    "row 3: EL11 hasn't been started, or has already ended",
    "row 6: EL1 hasn't been started, or has already ended",
  ]
}

test "two open cables can't share a name" {
  expect problems_in(["EL1 ST", "EL1", "EL1 ST"])
    == ["row 4: EL1 is started again, but it wasn't ended at row 3"]
}

test "a signal loss breaks its own cable and no other" {
  expect joins_of(["EL ST", "W ST", "EL LS", "W", "EL", "EL"])
    == [:opens(:start), :opens(:start), :follows(0), :follows(1), :opens(:after_gap), :follows(4)]
}

test "after a loss, a start code is optional unless the cable has also ended" {
  expect joins_of(["EL ST LS", "EL LS", "EL ST"])
    == [:opens(:start), :opens(:after_gap), :opens(:start)]
  expect problems_in(["EL ST LS END", "EL"])
    == ["row 3: EL hasn't been started, or has already ended"]
}

test "a branch attaches at the point with its id, or at a cable's latest point" {
  expect joins_of(["EL ST", "EL", "W ST", "SV1 BR:100", "SV2 ST BR:EL", "EL", "SV1"])[3..]
    == [:opens(:branch(0)), :opens(:branch(1)), :follows(1), :follows(3)]
}

test "a branch may leave a branch, or a cable that has ended" {
  expect joins_of(["EL ST END", "SV1 BR:EL", "SV2 BR:SV1"])
    == [:opens(:start), :opens(:branch(0)), :opens(:branch(1))]
}

test "a branch's target has to come before it" {
  target = each("101", "102", "SV", "EL2", "999")
  expect problems_in(["EL ST", "SV BR:{target}", "EL2 ST"])
    == ["row 3: unknown branch: no earlier point or cable is called \"{target}\""]
}

test "a target that names two points is reported" {
  var points = sample_points(["EL ST", "EL", "SV BR:101"])
  points[0].id = "101"
  expect find(points) fails Rejected {
    problems: [
      Problem { message: `ambiguous branch: "101" names more than one earlier point`, .. },
    ],
  }

  points = sample_points(["EL ST", "EL", "SV BR:EL"])
  points[0].id = "EL"
  expect find(points) fails Rejected {
    problems: [Problem { message: `ambiguous branch: "EL" names more than one earlier point`, .. }],
  }
}

test "a branch can't leave itself, another utility or a signal loss" {
  expect problems_in(["EL ST END", "EL BR:100"])
    == ["row 3: EL can't branch from itself: give the branch a name of its own"]
  expect problems_in(["W ST", "EL BR:W"])
    == ["row 3: EL can't branch from row 2, which is another utility (water)"]
  expect problems_in(["EL ST LS", "SV BR:EL"])
    == ["row 3: SV can't branch from row 2, where the signal was lost"]
}

test "a branch code can't bridge a gap in its own cable" {
  expect problems_in(["EL ST", "SV BR:EL LS", "SV BR:EL"])
    == ["row 4: SV is started again, but it wasn't ended at row 3"]
}

test "a line isn't drawn the long way round the globe" {
  var points = sample_points(["EL ST", each("EL", "SV BR:EL")])
  points[0].position.longitude = 179.9999
  points[1].position.longitude = -179.9999
  expect find(points) fails Rejected { problems: [Problem { place: :row(3), .. }] }
}

test "a cable may go on across longitude 180 if no segment is drawn there" {
  var points = sample_points(each(["EL ST LS", "EL"], ["EL ST END", "EL ST"]))
  points[0].position.longitude = 179.9999
  points[1].position.longitude = -179.9999
  expect find(points)[1] is :opens(_)
}

test "an asset with no cable neither breaks a cable nor bridges its gap" {
  expect joins_of(["EL ST", "MH1", "MH1", "EL LS", "MH2", "EL"])
    == [:opens(:start), :no_cable, :no_cable, :follows(0), :no_cable, :opens(:after_gap)]
  expect problems_in(["EL ST LS", "MH1", "EL BR:101"])
    == ["row 4: EL is started again, but it wasn't ended at row 2"]
}

test "any utility may leave an asset with no cable, but not one on another utility's cable" {
  expect joins_of(["MH1", "EL BR:100", "W BR:100"])
    == [:no_cable, :opens(:branch(0)), :opens(:branch(0))]
  expect problems_in(["EL ST MH1 END", "W BR:100"])
    == ["row 3: W can't branch from row 2, which is another utility (electric)"]
}

test "a branch from an asset isn't drawn the long way round the globe" {
  var points = sample_points(["MH1", "EL BR:100"])
  points[0].position.longitude = 179.9999
  points[1].position.longitude = -179.9999
  expect find(points) fails Rejected {
    problems: [Problem { message: "EL can't be drawn from row 2 across longitude 180", .. }],
  }
}

test "an object's name means the latest earlier row with just that name" {
  expect joins_of(["MH", "MH", "MH1", "EL MH BR:MH", "SV BR:MH", "MH"])[3..5]
    == [:opens(:branch(1)), :opens(:branch(3))]
  expect problems_in(["MH12", "EL BR:MH1 MH1"])
    == [`row 3: unknown branch: no earlier point or cable is called "MH1"`]
}

test "an earlier row isn't tried if a branch can't leave the object's latest one" {
  expect problems_in(["MH1", "W ST MH1", "EL BR:MH1"])
    == ["row 4: EL can't branch from row 3, which is another utility (water)"]
}

test "an object's name is ambiguous if it's the id of another row" {
  var points = sample_points(["MH1", "MH1", "EL BR:MH1"])
  points[1].id = "MH1"
  expect find(points)[2] == :opens(:branch(1))

  swap(edit points[0].id, edit points[1].id)
  expect find(points) fails Rejected {
    problems: [
      Problem { message: `ambiguous branch: "MH1" names more than one earlier point`, .. },
    ],
  }
}

test "a branch can't leave a mark, whether or not its cable is open" {
  expect problems_in(["CP1", each("EL ST", "EL ST END"), "EL BR:{each("CP1", "100")}"])
    == ["row 4: EL can't branch from row 2, which is a mark"]
}

test "a branch from a poor fix is reported as that, whatever else is wrong with it" {
  poor = each("EL MH1 PF", "EL MH1 PF LS")
  branch = each("SV1", "SV2", "EL", "W")
  expect problems_in(["SV1 ST", "EL ST", poor, "{branch} BR:{each("102", "EL", "MH1")}"])
    == ["row 5: {branch} can't branch from row 4, which is a poor fix"]
}

test "a branch may leave the good points on either side of a poor fix" {
  codes = ["EL ST", each("EL PF", "EL PF LS"), "EL", "SV1 BR:100", "SV2 BR:EL"]
  expect joins_of(codes)[3..] == [:opens(:branch(0)), :opens(:branch(2))]
}

test "a point follows its cable's last good one, past any poor fixes" {
  expect joins_of(["EL ST", "W ST", "EL PF", "W PF", "EL PF", "EL", "W", "EL PF", "EL"])[2..]
    == [:skipped, :skipped, :skipped, :follows(0), :follows(1), :skipped, :follows(5)]
}

test "a loss at a poor fix cuts its line once, and leaves a gap" {
  expect joins_of(["EL ST", "EL PF", "EL PF LS", each("EL PF", "EL PF LS"), "EL"])
    == [:opens(:start), :skipped, :cuts(0), :skipped, :opens(:after_gap)]
}

test "a poor fix doesn't close the gap before it" {
  expect joins_of(["EL ST LS", each("EL PF", "EL PF LS"), "EL PF", "EL"])
    == [:opens(:start), :skipped, :skipped, :opens(:after_gap)]
}

test "a start code has to come straight after a loss, which may be at a poor fix" {
  expect joins_of(["EL ST", "EL PF LS", "EL ST"]) == [:opens(:start), :cuts(0), :opens(:start)]
  expect problems_in([each("EL ST", "EL ST LS"), "EL PF", "EL ST"])
    == ["row 4: EL is started again, but it wasn't ended at row 3"]
}

test "a cable that isn't started is reported once, at its poor fix" {
  expect problems_in([each("W ST", "EL ST END", "EL ST END LS"), "EL PF", "EL PF", "EL"])
    == ["row 3: EL hasn't been started, or has already ended"]
}

test "a poor fix doesn't carry a line across longitude 180" {
  var points = sample_points(["EL ST", "EL PF", "EL"])
  points[0].position.longitude = 179.9999
  points[2].position.longitude = -179.9999
  expect find(points) fails Rejected {
    problems: [
      Problem { place: :row(4), message: "EL can't be drawn from row 2 across longitude 180" },
    ],
  }
}
