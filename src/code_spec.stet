// The user's code spec, which says what each word of a field code means.
import unicode

const depth_units: List<Text> = ["m", "cm", "mm", "ft", "in"]

// What a code does to the point that it's typed on.
pub type Role =
  | line(utility: Text)
  | start
  | end
  | branch
  | lost
  | poor
  | depth(unit: Text)
  | asset(object_type: Text)
  | mark(object_type: Text)

pub data Definition { code: Text, role: Role }

// A spec has at most one unit of depth, so that the depths on a map can be compared.
pub data CodeSpec { definitions: List<Definition>, depth_unit: Text? }

// A cable's name is its line code, with any number after it, such as EL or EL2.
pub data Cable { name: Text, utility: Text }

// An object is an asset, which is part of the buried network, or else a mark. Its name is its code,
// with any number after it, such as MH or MH12.
pub data Object { name: Text, object_type: Text, is_mark: Bool }

// One way to read a word of a field code.
pub type Meaning =
  | cable(Cable)
  | start
  | end
  | branch(target: Text)
  | lost
  | poor
  | depth(F64)
  | object(Object)

pub fn Meaning.as_cable(self) -> Cable? {
  if self is :cable(cable) { cable } else { none }
}

pub fn Meaning.as_branch(self) -> Text? {
  if self is :branch(target) { target } else { none }
}

pub fn Meaning.as_depth(self) -> F64? {
  if self is :depth(depth) { depth } else { none }
}

pub fn Meaning.as_object(self) -> Object? {
  if self is :object(object) { object } else { none }
}

pub type SpecError = bad_line(number: Int, reason: Text) | missing_role(keyword: Text)

pub fn SpecError.message(self) -> Text {
  match self {
    :bad_line(number, reason) => "line {number}: {reason}"
    :missing_role(keyword) => "there is no \"{keyword}\" code"
  }
}

pub fn parse(text: Str) -> CodeSpec {
  // The unit on the map is that of every depth code.
  claim if succeeds {
    every definition in result.definitions {
      if definition.role is :depth(unit) { result.depth_unit == unit }
    }
  }

  var definitions = List<Definition>(), depth_unit: Text? = none
  for index, line in text.trim_prefix("\u{feff}").lines() {
    definition = parse_line(line, index + 1) else continue
    if definitions.any(earlier => earlier.code == definition.code) {
      fail SpecError.bad_line(index + 1, "\"{definition.code}\" is already defined")
    }

    if definition.role is :depth(unit) {
      if depth_unit is some(earlier) and earlier != unit {
        fail SpecError.bad_line(index + 1, "depths are already in {earlier}")
      }

      depth_unit = unit
    }

    definitions.push(definition)
  }

  if not definitions.any(each => each.role is :line(_)) { fail SpecError.missing_role("line") }
  if not definitions.any(each => each.role is :start) { fail SpecError.missing_role("start") }
  CodeSpec { definitions, depth_unit }
}

// Checks all that one line shows by itself. Returns none if it's blank, or only a comment.
fn parse_line(text: Str, line_number: Int) -> Definition? {
  line = cut_at_comment(text)
  if line.words.is_empty() { return none }

  definition = parse_definition(line.words, line_number)
  ends_in_name = definition.role is :line(_) | :asset(_) | :mark(_)
  if ends_in_name and line.comment_starts_with_digit {
    reason = "a # before a digit could be part of the name or begin a comment, "
      + "so leave it out of a name, or put a space after it for a comment"
    fail SpecError.bad_line(line_number, reason)
  }

  definition
}

// A line's words before any comment, and whether a digit comes straight after the comment's #.
data CutLine { words: List<Str>, comment_starts_with_digit: Bool }

// A # begins a comment, unless it's part of the code, which is the second word, as in `branch BR#`.
fn cut_at_comment(line: Str) -> CutLine {
  var words = List<Str>()
  for word in unicode.words(line) {
    is_code = words.size == 1 and not word.starts_with("#")
    if not is_code and word.cut('#') is (before, some(comment)) {
      if not before.is_empty() { words.push(before) }
      return CutLine { words, comment_starts_with_digit: starts_with_digit(comment) }
    }

    words.push(word)
  }

  CutLine { words, comment_starts_with_digit: false }
}

fn starts_with_digit(text: Str) -> Bool { text.get(0) is some(byte) and byte.is_digit() }

fn parse_definition(words: [Str], line_number: Int) -> Definition {
  match words {
    ["line", code, _, ..] => Definition { code, role: :line(words[2..].join(" ")) }
    ["start", code] => Definition { code, role: :start }
    ["end", code] => Definition { code, role: :end }
    ["branch", code] => Definition { code, role: :branch }
    ["lost", code] => Definition { code, role: :lost }
    ["poor", code] => Definition { code, role: :poor }
    ["depth", code, unit] if depth_units.has(unit) => Definition { code, role: :depth(unit) }
    ["asset", code, _, ..] => Definition { code, role: :asset(words[2..].join(" ")) }
    ["mark", code, _, ..] => Definition { code, role: :mark(words[2..].join(" ")) }
    else => fail SpecError.bad_line(line_number, "expected {expected_form(words[0])}")
  }
}

table expected_form(keyword: Str) -> Str {
  "line"   => "line CODE UTILITY"
  "start"  => "start CODE"
  "end"    => "end CODE"
  "branch" => "branch CODE"
  "lost"   => "lost CODE"
  "poor"   => "poor CODE"
  "depth"  => "depth CODE UNIT, where UNIT is m, cm, mm, ft or in"
  "asset"  => "asset CODE TYPE"
  "mark"   => "mark CODE TYPE"
  else     => "line, start, end, branch, lost, poor, depth, asset or mark"
}

// Whether the word is this code, followed by just what its role allows.
spec fn Definition.fits(self, word: Str) -> Bool {
  word.strip_prefix(@code) is some(suffix) and match @role {
    :line(_) | :asset(_) | :mark(_) => every byte in suffix.bytes { '0' <= byte <= '9' }
    :start | :end | :lost | :poor => word == @code
    :branch => word != @code
    :depth(_) => (every byte in suffix.bytes { '0' <= byte <= '9' or byte == '.' })
      and suffix.to_float() is not none
  }
}

// Whether this code gives the word this meaning.
spec fn Definition.gives(self, word: Str, meaning: Meaning) -> Bool {
  @fits(word) and match meaning {
    :cable(cable) => @role is :line(utility) and cable.utility == utility and cable.name == word
    :start => @role is :start
    :end => @role is :end
    :branch(target) => @role is :branch and word == @code + target
    :lost => @role is :lost
    :poor => @role is :poor
    :depth(depth) => @role is :depth(_)
      and word.strip_prefix(@code) is some(suffix)
      and suffix.to_float() is some(typed)
      and identical(depth, typed)
    :object(object) => object.name == word
      and @role
        == if object.is_mark { :mark(object.object_type) } else { :asset(object.object_type) }
  }
}

// A word is unknown if this is 0, and ambiguous if it's more than 1.
pub spec fn CodeSpec.fit_count(self, word: Str) -> Int {
  @definitions.count(definition => definition.fits(word))
}

pub spec fn CodeSpec.gives(self, word: Str, meaning: Meaning) -> Bool {
  any definition in @definitions { definition.gives(word, meaning) }
}

// Returns every way to read a word. No code takes precedence over another, so that a word which
// fits two of them can be reported.
pub fn CodeSpec.meanings(self, word: Str) -> List<Meaning> {
  claim result.size == @fit_count(word)
  claim every meaning: Meaning {
    @gives(word, meaning) == any found in result { identical(found, meaning) }
  }

  @definitions.filter_map(definition => definition.meaning_of(word))
}

fn Definition.meaning_of(self, word: Str) -> Meaning? {
  claim if result is some(meaning) { @gives(word, meaning) } else { not @fits(word) }

  suffix = try word.strip_prefix(@code)
  match @role {
    :line(utility) if is_all_digits(suffix) => :cable(Cable { name: word, utility })
    :start if suffix.is_empty() => :start
    :end if suffix.is_empty() => :end
    :branch if not suffix.is_empty() => :branch(suffix)
    :lost if suffix.is_empty() => :lost
    :poor if suffix.is_empty() => :poor
    :depth(_) => :depth(try parse_depth(suffix))
    :asset(object_type) | :mark(object_type) if is_all_digits(suffix) =>
      :object(Object { name: word, object_type, is_mark: @role is :mark(_) })
    else => none
  }
}

// Accepts digits with an optional decimal point. A sign or an exponent is more likely a slip.
fn parse_depth(text: Str) -> F64? {
  if not text.bytes.all(byte => byte.is_digit() or byte == '.') { return none }
  depth = try text.to_float()
  if depth.is_finite() { depth } else { none }
}

fn is_all_digits(text: Str) -> Bool { text.bytes.all(byte => byte.is_digit()) }
