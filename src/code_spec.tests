import ./samples { spaces, zero_widths }

fn refusal(text: Str) -> Text {
  _ = parse(text) catch e { return e.message() }
  "accepted"
}

test "a spec may have comments, blank lines, CR LF and a byte-order mark" {
  codes = parse("\u{feff}# Our codes\r\n\r\nline\tSW  storm water  # not foul\r\nstart S#\r\n")
  expect codes.definitions == [
    Definition { code: "SW", role: :line("storm water") },
    Definition { code: "S#", role: :start },
  ]
}

test "a comment straight after a utility isn't part of its name" {
  codes = parse("line EL electric# the mains\nstart ST")
  expect codes.definitions[0] == Definition { code: "EL", role: :line("electric") }
}

test "any space parts a line's words, and isn't kept in a utility" {
  text = "~\n~line~SW~storm~~water~ #foul\n~#note\nstart~ST~#first"
  expect parse(text.replace("~", "{each(spaces.char_list())}")).definitions == [
    Definition { code: "SW", role: :line("storm water") },
    Definition { code: "ST", role: :start },
  ]
}

test "a zero-width character doesn't part a line's words" {
  expect refusal("line EL{each(zero_widths.char_list())}electric")
    == "line 1: expected line CODE UTILITY"
}

type Form = line | long_line | start | end | branch | lost | poor | depth | asset | mark

table Gap | text: Str {
  nothing | ""
  space   | " "
  tab     | "\t"
}

table Remark | text: Str {
  bare       | "#"
  prose      | "# the mains"
  doubled    | "## see #2"
  old_code   | "#end X"
  spaced     | "# 2"
  two_hashes | "##2"
  lettered   | "#B2"
}

data SpecLine { form: Form, code_has_hash: Bool, gap: Gap, remark: Remark? }

// Returns the line as it's typed, and what it defines.
fn SpecLine.written(self, number: Int) -> (Text, Definition) {
  code: Text = if @code_has_hash { "C#{number}" } else { "C{number}" }
  (text, role): (Text, Role) = match @form {
    :line => ("line {code} gas", :line("gas"))
    :long_line => ("line {code} storm  water", :line("storm water"))
    :start => ("start {code}", :start)
    :end => ("end {code}", :end)
    :branch => ("branch {code}", :branch)
    :lost => ("lost {code}", :lost)
    :poor => ("poor {code}", :poor)
    :depth => ("depth {code} ft", :depth("ft"))
    :asset => ("asset {code} stop  valve", :asset("stop valve"))
    :mark => ("mark {code} control point", :mark("control point"))
  }

  // A # that touches a code is part of it.
  gap = if @gap is :nothing and text.ends_with(code) { Gap.space } else { @gap }
  (text + gap.text + (@remark?.text else ""), Definition { code, role })
}

test "a spec defines just what its lines say, whatever their comments" (drawn: List<SpecLine>) {
  var text = "line EL electric\nstart ST\n"
  var expected: List<Definition> = [
    Definition { code: "EL", role: :line("electric") },
    Definition { code: "ST", role: :start },
  ]
  for number, line in drawn {
    (typed, definition) = line.written(number)
    text.add("{typed}\n")
    expected.push(definition)
  }

  expect parse(text).definitions == expected
}

test "a # number is never dropped from a name, and is a comment anywhere else" (
  above: List<SpecLine>,
  last: SpecLine,
  grade: u8,
) {
  var text = "#{grade} crew\nline EL electric\nstart ST\n"
  for number, line in above { text.add("{line.written(number).0}\n") }
  (typed, definition) = SpecLine { ..last, remark: :bare }.written(above.size)
  text.add("{typed}{grade}{last.gap.text}{last.remark?.text else ""}")
  if last.form is :line | :long_line | :asset | :mark {
    message = refusal(text)
    expect message.starts_with("line {above.size + 4}: ") and message.contains("comment")
  } else {
    expect parse(text).definitions.last() == definition
  }
}

test "a mistake in a spec is reported with its line" {
  expect refusal(each("line EL", "line EL #2")) == "line 1: expected line CODE UTILITY"
  expect refusal("\nstart ST B") == "line 2: expected start CODE"
  expect refusal("asset MH # a manhole") == "line 1: expected asset CODE TYPE"
  expect refusal("mark CP") == "line 1: expected mark CODE TYPE"
  expect refusal("polygon P")
    == "line 1: expected line, start, end, branch, lost, poor, depth, asset or mark"
  expect refusal("asset P pole\nmark P peg") == `line 2: "P" is already defined`
  expect refusal("line E electric\nend E") == `line 2: "E" is already defined`
  expect refusal("line E electric\nasset E earth rod") == `line 2: "E" is already defined`
  expect refusal("poor PF\n{each("poor", "lost")} PF") == `line 2: "PF" is already defined`
}

test "a code with the wrong number of words is reported with its form" {
  keyword = each("start", "end", "branch", "lost", "poor")
  expect refusal(keyword + each("", " A B")) == "line 1: expected {keyword} CODE"
}

test "a spec needs a line code and a start code" {
  expect refusal(each("start ST", "start ST\nasset MH manhole")) == `there is no "line" code`
  expect refusal("line EL electric") == `there is no "start" code`
}

test "a line code may be followed by a number, and nothing else" {
  codes = parse("line EL electric\nstart ST")
  name = each("EL", "EL2", "EL007")
  expect codes.meanings(name) == [:cable(Cable { name, utility: "electric" })]
  expect codes.meanings(each("E", "el", "ELX", "EL1.5", "EL-1", "ST1", "XEL")).is_empty()
}

test "an object's code may be followed by a number, and nothing else" {
  (keyword, is_mark) = each(("asset", false), ("mark", true))
  codes = parse("line EL electric\nstart ST\n{keyword} MH manhole")
  name = each("MH", "MH12", "MH007")
  expect codes.meanings(name) == [:object(Object { name, object_type: "manhole", is_mark })]
  expect codes.meanings(each("M", "mh", "MHX", "MH1.5", "MH-1")).is_empty()
}

test "a poor fix takes no number" {
  codes = parse("line EL electric\nstart ST\npoor PF")
  expect codes.meanings("PF") == [:poor]
  expect codes.meanings(each("P", "pf", "PF1", "PFX")).is_empty()
}

test "a word that fits two codes has both meanings" {
  codes = parse("line W water\nstart W1")
  expect codes.meanings("W1") == [:cable(Cable { name: "W1", utility: "water" }), :start]
}

test "a spec has one known unit of depth" {
  expect refusal("depth D yd")
    == "line 1: expected depth CODE UNIT, where UNIT is m, cm, mm, ft or in"
  expect refusal("depth D m\ndepth DP m\ndepth DF ft") == "line 3: depths are already in m"
}

test "a depth code is followed by a plain number" {
  codes = parse("line EL electric\nstart ST\ndepth D m")
  expect codes.meanings(each("D0.5", "D.5", "D00.50")) == [:depth(0.5)]
  expect codes.meanings("D0") == [:depth(0.0)]
  expect codes.meanings(each("D", "D.", "D-1", "D1e2", "D1,5", "D1.2.3", "D1m", "Dnan")).is_empty()
  expect codes.meanings("D" + "9".repeat(400)).is_empty()
}
