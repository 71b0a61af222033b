// The user's code spec, which says what each word of a field code means.

// What a code does to the point that it's typed on.
pub type Role = line(utility: Text) | start | end | lost

pub data Definition { code: Text, role: Role }
pub data CodeSpec { definitions: List<Definition> }

// A cable's name is its line code, with any number after it, such as EL or EL2.
pub data Cable { name: Text, utility: Text }

// One way to read a word of a field code.
pub type Meaning = cable(Cable) | start | end | lost

pub fn Meaning.as_cable(self) -> Cable? {
  if self is :cable(cable) { cable } else { none }
}

pub type SpecError = bad_line(number: Int, reason: Text) | missing_role(keyword: Text)

pub fn SpecError.message(self) -> Text {
  match self {
    :bad_line(number, reason) => "line {number}: {reason}"
    :missing_role(keyword) => "there is no \"{keyword}\" code"
  }
}

pub fn parse(text: Str) -> CodeSpec {
  var definitions = List<Definition>()
  for index, line in text.trim_prefix("\u{feff}").lines() {
    words = words_before_comment(line)
    if words.is_empty() { continue }

    definition = parse_definition(words, index + 1)
    if definitions.any(earlier => earlier.code == definition.code) {
      fail SpecError.bad_line(index + 1, "\"{definition.code}\" is already defined")
    }

    definitions.push(definition)
  }

  if not definitions.any(each => each.role is :line(_)) { fail SpecError.missing_role("line") }
  if not definitions.any(each => each.role is :start) { fail SpecError.missing_role("start") }
  CodeSpec { definitions }
}

fn words_before_comment(line: Str) -> List<Str> {
  var words = line.words().list()
  if words.find_where(word => word.starts_with("#")) is some(comment) { words.truncate(comment) }
  words
}

fn parse_definition(words: [Str], line_number: Int) -> Definition {
  match words {
    ["line", code, _, ..] => Definition { code, role: :line(words[2..].join(" ")) }
    ["start", code] => Definition { code, role: :start }
    ["end", code] => Definition { code, role: :end }
    ["lost", code] => Definition { code, role: :lost }
    else => fail SpecError.bad_line(line_number, "expected {expected_form(words[0])}")
  }
}

table expected_form(keyword: Str) -> Str {
  "line"  => "line CODE UTILITY"
  "start" => "start CODE"
  "end"   => "end CODE"
  "lost"  => "lost CODE"
  else    => "line, start, end or lost"
}

// Returns every way to read a word. No code takes precedence over another, so that a word which
// fits two of them can be reported.
pub fn CodeSpec.meanings(self, word: Str) -> List<Meaning> {
  @definitions.filter_map(definition => definition.meaning_of(word))
}

fn Definition.meaning_of(self, word: Str) -> Meaning? {
  suffix = try word.strip_prefix(@code)
  match @role {
    :line(utility) if is_all_digits(suffix) => :cable(Cable { name: word, utility })
    :start if suffix.is_empty() => :start
    :end if suffix.is_empty() => :end
    :lost if suffix.is_empty() => :lost
    else => none
  }
}

fn is_all_digits(text: Str) -> Bool { text.bytes.all(byte => byte.is_digit()) }
