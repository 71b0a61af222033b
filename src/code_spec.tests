fn refusal(text: Str) -> Text {
  _ = parse(text) catch e { return e.message() }
  "accepted"
}

test "a spec may have comments, blank lines, CR LF and a byte-order mark" {
  codes = parse("\u{feff}# Our codes\r\n\r\nline\tSW  storm water  # not foul\r\nstart S#\r\n")
  expect codes.definitions == [
    Definition { code: "SW", role: :line("storm water") },
    Definition { code: "S#", role: :start },
  ]
}

test "a mistake in a spec is reported with its line" {
  expect refusal("line EL") == "line 1: expected line CODE UTILITY"
  expect refusal("\nstart ST B") == "line 2: expected start CODE"
  expect refusal("polygon P") == "line 1: expected line, start, end or lost"
  expect refusal("line E electric\nend E") == `line 2: "E" is already defined`
}

test "a spec needs a line code and a start code" {
  expect refusal("start ST") == `there is no "line" code`
  expect refusal("line EL electric") == `there is no "start" code`
}

test "a line code may be followed by a number, and nothing else" {
  codes = parse("line EL electric\nstart ST")
  name = each("EL", "EL2", "EL007")
  expect codes.meanings(name) == [:cable(Cable { name, utility: "electric" })]
  expect codes.meanings(each("E", "el", "ELX", "EL1.5", "EL-1", "ST1", "XEL")).is_empty()
}

test "a word that fits two codes has both meanings" {
  codes = parse("line W water\nstart W1")
  expect codes.meanings("W1") == [:cable(Cable { name: "W1", utility: "water" }), :start]
}
