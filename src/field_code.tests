// W1 is both a water pipe and an end code.
const sample_spec = """
  line EL electric
  line W water
  start ST
  end END
  end W1
  depth D m
  branch BR:
  lost LS
  asset MH manhole
  asset VLV stop valve
  mark CP control point
  mark MH9 nail
  poor PF
  poor EL9
  """

fn read_sample(code: Str) -> FieldCode { read(code_spec.parse(sample_spec), code.words().list()) }

fn messages(code: Str) -> List<Text> {
  _ = read_sample(code) catch BadCode(bad) { return bad.problems.map(each => each.message()) }
  []
}

test "words may come in any order" {
  code = read_sample(each("EL2 ST", "ST EL2"))
  expect code.cable == Cable { name: "EL2", utility: "electric" }
  expect code.is_start and not code.is_end
  expect read_sample("END W2").is_end
}

test "every unknown or ambiguous word is reported" {
  expect messages("LE1 ST W1 st") == [
    `unknown code "LE1"`,
    `ambiguous code "W1": it could be a cable (water) or an end`,
    `unknown code "st"`,
  ]
}

test "an ambiguous word is reported with all that it could be" {
  codes = code_spec.parse("start D12\nlost D13\nbranch D1\ndepth D m\nline EL electric")
  (word, choices) =
    each(("D12", "a start or a branch from 2"), ("D13", "a signal loss or a branch from 3"))
  expect CodeProblem.ambiguous(word, codes.meanings(word)).message()
    == "ambiguous code \"{word}\": it could be {choices} or a depth"
}

test "a code with no object names exactly one cable" {
  expect messages(each("", "END")) == ["the code names no cable"]
  expect messages("EL1 W2") == ["ambiguous code: it has more than one cable"]
}

test "a point has one depth or none" {
  expect read_sample("EL D1.25").depth == 1.25
  expect read_sample("EL").depth is none
  expect messages("EL D1 D2") == ["ambiguous code: it has more than one depth"]
  expect messages("EL D 1") == [`unknown code "D"`, `unknown code "1"`]
}

test "a branch names one target" {
  expect read_sample("EL2 BR:104").branch_target == "104"
  expect messages("EL2 BR:") == [`unknown code "BR:"`]
  expect messages("EL2 BR:104 BR:EL1") == ["ambiguous code: it has more than one branch"]
}

test "a cable's point may have one object" {
  expect read_sample("VLV3 W D0.9").object?.value
    == Object { name: "VLV3", object_type: "stop valve", is_mark: false }
  expect read_sample("W").object is none
  expect messages(each("W MH1 VLV2", "W MH1 MH1", "MH1 VLV2"))
    == ["ambiguous code: it has more than one object"]
}

test "an asset with no cable may have a depth, and nothing that acts on a cable" {
  code = read_sample("D1.8 MH12")
  expect code.cable is none and code.object?.name == "MH12" and code.depth == 1.8
  expect messages("MH12 D1 D2") == ["ambiguous code: it has more than one depth"]
  expect messages("MH12 {each("ST", "END", "LS", "BR:1", "BR:1 BR:2", "D1 D2 ST")}")
    == ["the code has a start, end, loss or branch, but names no cable"]
}

test "a mark stands alone" {
  crowded = "a mark has to be the only word in its code"
  expect read_sample("CP1").is_mark() and not read_sample("MH1").is_mark()
  expect messages("CP1 {each("EL", "ST", "END", "LS", "BR:1", "D1", "EL W", "D1 D2")}") == [crowded]
  expect messages("CP1 nail") == [`unknown code "nail"`, crowded]
  expect messages(each("CP1 MH1", "CP1 CP1 EL")) == ["ambiguous code: it has more than one object"]
}

test "a word that fits an asset and a mark is ambiguous" {
  expect messages("MH90")
    == [`ambiguous code "MH90": it could be an asset (manhole) or a mark (nail)`]
}

test "a poor fix may have a depth, an asset and a loss" {
  code = read_sample("PF W VLV3 D0.9 LS")
  expect code.is_poor_fix and code.loses_signal and code.depth == 0.9
  expect code.cable?.name == "W" and code.object?.name == "VLV3"
  expect not read_sample("W").is_poor_fix
}

test "a poor fix can't have a start, end or branch" {
  expect messages("EL PF {each("ST", "END", "BR:1", "LS END", "BR:1 BR:2")}")
    == ["a poor fix can't have a start, end or branch, which need a good position"]
}

test "a poor fix needs a cable" {
  expect messages("PF {each("", "D1", "ST", "MH1", "MH1 D1", "MH1 LS", "MH1 END")}")
    == ["the code has a poor fix, but names no cable"]
  expect messages("PF CP1") == ["a mark has to be the only word in its code"]
}

test "a word that fits a cable and a poor fix is ambiguous" {
  expect messages("W EL9") == [`ambiguous code "EL9": it could be a cable (electric) or a poor fix`]
}

test "words that break several rules are reported for the first" {
  (code, message) = each(
    ("MH1 CP1 EL W PF BR:1 BR:2 D1 D2", "ambiguous code: it has more than one object"),
    ("CP1 EL W PF BR:1 BR:2 D1 D2", "a mark has to be the only word in its code"),
    ("EL W PF BR:1 BR:2 D1 D2", "ambiguous code: it has more than one cable"),
    ("MH1 PF BR:1 BR:2 D1 D2", "the code has a poor fix, but names no cable"),
    ("EL PF ST D1 D2", "a poor fix can't have a start, end or branch, which need a good position"),
    ("MH1 BR:1 BR:2 D1 D2", "the code has a start, end, loss or branch, but names no cable"),
    ("BR:1 BR:2 D1 D2", "ambiguous code: it has more than one branch"),
    ("D1 D2", "ambiguous code: it has more than one depth"),
    ("D1", "the code names no cable"),
  )
  expect messages(code) == [message]
}
