// A slow, plain model of the whole command. It calls none of the program's code, and finds
// everything by searching the walk again.
import ./paperwork {
  BadWord, BlankRows, Codes, Jottings, Notation, Paperwork, StrayQuote, usual_codes,
}

// There are few names, so that a generated walk often returns to one.
type Name = main | feeder | service | water

fn Name.text(self, codes: Codes) -> Text {
  match self {
    :main => "{codes.main}1"
    :feeder => "{codes.main}11"
    :service => "{codes.service}"
    :water => "{codes.water}1"
  }
}

fn Name.utility(self, codes: Codes) -> Str {
  if self is :water { codes.water_utility } else { "electric" }
}

type Object = manhole | numbered_manhole | valve | control_point

fn Object.text(self, codes: Codes) -> Text {
  match self {
    :manhole => "{codes.manhole}"
    :numbered_manhole => "{codes.manhole}1"
    :valve => "{codes.valve}12"
    :control_point => "{codes.control_point}1"
  }
}

fn Object.type_text(self, codes: Codes) -> Str {
  match self {
    :manhole | :numbered_manhole => "manhole"
    :valve => codes.valve_type
    :control_point => "control point"
  }
}

// What was shot. Two cases mean the same, so that most shots are on a cable.
type Subject = cable | just_cable | on_cable(Object) | alone(Object) | two_on_cable(Object, Object)

// What a branch code can name. Any of these may also be a point's id.
type Label = cable(Name) | object(Object) | point(ShotIndex) | shared

// One of the walk's first few shots.
type ShotIndex = Int where 0 <= it <= 5

fn Label.text(self, codes: Codes) -> Text {
  match self {
    :cable(name) => name.text(codes)
    :object(object) => object.text(codes)
    :point(at) => "P{at}"
    :shared => "7"
  }
}

type Beginning = plain | start | branch(Label) | start_and_branch(Label)

// A point's own id comes from its index in the walk.
type Id = own | missing | other(Label)

// A shot's own longitude or latitude comes from its index in the walk.
type Degrees = own | zero | minus_zero | of(ShotIndex)

// Two cases mean the same, so that more of the generated lines are long.
type Stop = carry_on | keep_going | end | lost | lost_and_end

pub data Shot {
  subject: Subject,
  name: Name,  // This isn't typed if the subject is alone.
  beginning: Beginning,
  stop: Stop,
  is_poor: Bool,
  quarter_metres: u8?,
  id: Id,
  east: Degrees,
  north: Degrees,
  notation: Notation,
  uses_second_codes: Bool,
  first_word: u8,  // The code's words are rotated by this many places.
  blank_rows_above: BlankRows,
  jottings: Jottings,
}

fn Shot.cable(self) -> Name? {
  if @subject is :alone(_) { none } else { @name }
}

fn Shot.objects(self) -> List<Object> {
  match @subject {
    :cable | :just_cable => []
    :on_cable(object) | :alone(object) => [object]
    :two_on_cable(one, other) => [one, other]
  }
}

fn Shot.has_mark(self) -> Bool { @objects().has(:control_point) }

const crowded_mark = "a mark has to be the only word in its code"

// Returns why the shot's words don't go together.
fn Shot.misfit(self) -> Str? {
  if @objects().size > 1 { return "ambiguous code: it has more than one object" }
  if @has_mark() and @code(usual_codes).contains(" ") { return crowded_mark }
  if @is_poor and @cable() is none { return "the code has a poor fix, but names no cable" }
  if @is_poor and (@beginning is not :plain or @ends()) {
    return "a poor fix can't have a start, end or branch, which need a good position"
  }

  if @cable() is none and (@beginning is not :plain or @ends() or @is_lost()) {
    return "the code has a start, end, loss or branch, but names no cable"
  }

  none
}

fn Shot.ends(self) -> Bool { @stop is :end | :lost_and_end }
fn Shot.is_lost(self) -> Bool { @stop is :lost | :lost_and_end }

fn Shot.target(self, codes: Codes) -> Text? {
  match @beginning {
    :plain | :start => none
    :branch(label) | :start_and_branch(label) => label.text(codes)
  }
}

fn Shot.depth(self) -> Text {
  if @quarter_metres is some(n) { "{F64(n) / 4.0}" } else { "null" }
}

fn Shot.code(self, codes: Codes) -> Text {
  suffix: Str = if @uses_second_codes { "!" } else { "" }
  var words = List<Text>()
  if @cable() is some(name) { words.push(name.text(codes)) }
  for object in @objects() { words.push(object.text(codes)) }
  if @beginning is :start | :start_and_branch(_) { words.push("{codes.start}{suffix}") }
  if @target(codes) is some(target) { words.push("{codes.branch}{target}") }
  if @ends() { words.push("{codes.end}{suffix}") }
  if @is_lost() { words.push("{codes.lost}{suffix}") }
  if @is_poor { words.push("{codes.poor}{suffix}") }
  if @quarter_metres is not none { words.push("{codes.depth}{suffix}{@depth()}") }
  first = Int(@first_word) % words.size
  (words[first..] + words[..first]).join(" ")
}

fn json_text(text: Text?) -> Text {
  if text is some(plain) { `"` + plain.replace(`"`, `\"`) + `"` } else { "null" }
}

// Interpolation alone would drop the sign of a zero.
fn json_number(number: F64) -> Text {
  if number.bits() == (-0.0).bits() { "-0.0" } else { "{number}" }
}

pub data Survey { paperwork: Paperwork, blank_rows_on_top: BlankRows, walk: List<Shot> }

fn Survey.codes(self) -> Codes { @paperwork.dialect.codes }

fn Survey.id(self, at: Int) -> Text? {
  if not @paperwork.has_ids { return none }
  match @walk[at].id {
    :own => "P{at}"
    :missing => none
    :other(label) => label.text(@codes())
  }
}

fn Degrees.value(self, at: Int, first: F64, step: F64) -> F64 {
  match self {
    :own => first + F64(at) * step
    :of(other) => first + F64(other) * step
    :zero => 0.0
    :minus_zero => -0.0
  }
}

fn Survey.longitude(self, at: Int) -> F64 { @walk[at].east.value(at, 0.0, 0.125) }
fn Survey.latitude(self, at: Int) -> F64 { @walk[at].north.value(at, 50.0, -0.0625) }
fn Survey.lacks_fix(self, at: Int) -> Bool { @longitude(at) == 0.0 and @latitude(at) == 0.0 }

// Returns the shot's place on the globe, as GeoJSON writes it.
fn Survey.position(self, at: Int) -> Text {
  "{json_number(@longitude(at))},{json_number(@latitude(at))}"
}

fn Survey.row(self, at: Int) -> Int {
  @blank_rows_on_top.size + 1 + @walk[..=at].sum(shot => shot.blank_rows_above.size + 1)
}

// A bad word that's typed among a shot's good ones. `shot` wraps round the walk.
pub data Slip { shot: u8, word: BadWord, comes_first: Bool }

fn Survey.bad_words(self, slips: [Slip], at: Int, comes_first: Bool) -> List<BadWord> {
  slips
    .filter(slip => Int(slip.shot) % @walk.size == at and slip.comes_first == comes_first)
    .map(slip => slip.word)
}

// One of the first shots, exported again. It may be written differently, or differ in one thing.
pub data Paste { of: ShotIndex, change: Change?, notation: Notation, jottings: Jottings }

type Change = id(Id) | east(Degrees) | north(Degrees) | stop(Stop) | first_word(u8)

pub fn Survey.paste(edit self, paste: Paste) {
  at = paste.of % @walk.size
  var shot = Shot { ..@walk[at], notation: paste.notation, jottings: paste.jottings }
  if shot.id is :own { shot.id = :other(:point(at)) }
  if shot.east is :own { shot.east = :of(at) }
  if shot.north is :own { shot.north = :of(at) }
  match paste.change {
    none => {}
    some(:id(id)) => shot.id = id
    some(:east(east)) => shot.east = east
    some(:north(north)) => shot.north = north
    some(:stop(stop)) => shot.stop = stop
    some(:first_word(first_word)) => shot.first_word = first_word
  }

  @walk.push(shot)
}

// Returns the first shot that this one repeats. A shot whose code can't be read isn't a point.
fn Survey.original(self, slips: [Slip], at: Int) -> Int? {
  id = try @id(at)
  if @walk[at].misfit() is not none { return none }
  for earlier in 0..at {
    if @id(earlier) == id
        and @longitude(earlier) == @longitude(at)
        and @latitude(earlier) == @latitude(at)
        and @walk[earlier].code(@codes()) == @walk[at].code(@codes())
        and not slips.any(slip => [earlier, at].has(Int(slip.shot) % @walk.size)) {
      return earlier
    }
  }

  none
}

// Returns what's wrong with the rows that can't be read.
pub fn Survey.expected_complaints(self, slips: [Slip]) -> List<Text> {
  var complaints = List<Text>()
  for at, shot in @walk {
    if @paperwork.spilled_column(shot.jottings) is some(column) {
      complaints.push(
        "row {@row(at)}: column {column} has no heading, so its text may be part of the code"
      )
    }

    if @lacks_fix(at) {
      complaints.push("row {@row(at)}: the position is 0,0, so the receiver had no fix")
    }

    bad_words = @bad_words(slips, at, true) + @bad_words(slips, at, false)
    for word in bad_words {
      complaints.push("row {@row(at)}: {@paperwork.complaint(word)}")
    }

    if not bad_words.is_empty() and shot.has_mark() {
      complaints.push("row {@row(at)}: {crowded_mark}")
    }

    if bad_words.is_empty() and shot.misfit() is some(reason) {
      complaints.push("row {@row(at)}: {reason}")
    }

    if @original(slips, at) is some(first) {
      complaints.push("row {@row(at)}: this repeats row {@row(first)}")
    }
  }

  complaints
}

// A quote that's typed in a shot's ignored column. `shot` wraps round the walk.
pub data Stray { shot: u8, quote: StrayQuote }

pub fn Survey.csv(self, slips: [Slip], strays: [Stray] = []) -> Text {
  codes = @codes()
  var rows = @blank_rows_on_top.map(blank => "{blank.text}")
  rows.push(@paperwork.header())
  for at, shot in @walk {
    for blank in shot.blank_rows_above { rows.push(blank.text) }
    code = (
      @bad_words(slips, at, true).map(word => word.text(codes))
        + [shot.code(codes)]
        + @bad_words(slips, at, false).map(word => word.text(codes))
    ).join(" ")
    stray = strays.first_where(each => Int(each.shot) % @walk.size == at)?.quote
    longitude = shot.notation.write(json_number(@longitude(at)))
    latitude = shot.notation.write(json_number(@latitude(at)))
    rows.push(@paperwork.row(@id(at) else "", longitude, latitude, code, shot.jottings, stray))
  }

  @paperwork.file_of(rows)
}

// Returns the shot before this one on its cable, unless that ended the cable.
fn Survey.open_tip(self, at: Int) -> Shot? {
  tip = try @walk[..at].last_where(shot => shot.cable() == @walk[at].name)
  if tip.ends() { none } else { tip }
}

// Returns the point that the shot's branch code names, if it names just one.
fn Survey.junction(self, at: Int) -> Int? {
  target = try @walk[at].target(@codes())
  codes = @codes()
  latest = @walk[..at].find_last_where(shot => {
    shot.cable()?.text(codes) == target or shot.objects().any(each => each.text(codes) == target)
  })

  var named = List<Int>()
  for earlier in 0..at {
    if @id(earlier) == target or latest == earlier { named.push(earlier) }
  }

  if named.size == 1 { named[0] } else { none }
}

fn Survey.accepts(self, at: Int) -> Bool {
  shot = @walk[at]
  if shot.cable() is none { return true }

  tip = @open_tip(at)
  if shot.beginning is :plain { return tip is not none }
  if shot.beginning is :start { return tip?.is_lost() else true }

  parent = @walk[@junction(at) else return false]
  if parent.cable() is none { return tip is none and not parent.has_mark() }

  tip is none
    and parent.name != shot.name
    and parent.name.utility(@codes()) == shot.name.utility(@codes())
    and not parent.is_lost()
    and not parent.is_poor
}

pub fn Survey.refused_rows(self) -> List<Int> {
  var rows = List<Int>()
  for at in 0..@walk.size {
    if not @accepts(at) { rows.push(@row(at)) }
  }

  rows
}

fn Survey.undo_damage(edit self, at: Int) {
  if @walk[at].objects().size > 1 { @walk[at].subject = :cable }
  if @walk[at].has_mark() {
    @walk[at].subject = :alone(:control_point)
    @walk[at].quarter_metres = none
  }

  if @walk[at].cable() is none {
    @walk[at].beginning = :plain
    @walk[at].stop = :carry_on
  }

  if @walk[at].misfit() is not none { @walk[at].is_poor = false }
  if @paperwork.spilled_column(@walk[at].jottings) is not none { @walk[at].jottings = Jottings {} }
  if @lacks_fix(at) { @walk[at].north = :own }
  if @original([], at) is not none { @walk[at].id = :missing }
}

// Makes every row readable, and leaves the cables' starts and branches as they are.
pub fn Survey.undamaged(take self) -> Survey {
  for at in 0..@walk.size { @undo_damage(at) }
  self
}

pub fn Survey.without_objects(take self) -> Survey {
  for edit shot in @walk { shot.subject = :cable }
  self
}

pub fn Survey.without_poor_fixes(take self) -> Survey {
  for edit shot in @walk { shot.is_poor = false }
  self
}

// Puts the walk on one cable that's never ended, so that poor fixes and losses come together.
pub fn Survey.along_one_cable(take self) -> Survey {
  for edit shot in @walk {
    shot.name = :main
    shot.beginning = :plain
    if shot.ends() { shot.stop = :carry_on }
  }

  self
}

// Makes the walk valid, by also changing the beginning of each shot that would be refused.
pub fn Survey.mended(take self) -> Survey {
  for at in 0..@walk.size {
    if not @accepts(at) { @walk[at].beginning = :plain }
    if not @accepts(at) { @walk[at].beginning = :start }
    @undo_damage(at)
  }

  self
}

fn Survey.feature(self, kind: Str, coordinates: Str, shot: Shot, properties: Str) -> Text {
  codes = @codes()
  var object_properties = ""
  if kind == "Point" and shot.objects() is [object] {
    object_properties = ",\"object\":{json_text(object.text(codes))},"
      + "\"object_type\":{json_text(object.type_text(codes))}"
  }

  `{"type":"Feature","geometry":{"type":"`
    + kind
    + `","coordinates":[`
    + coordinates
    + `]},"properties":{"cable":`
    + json_text(shot.cable()?.text(codes))
    + `,"utility":`
    + json_text(shot.cable()?.utility(codes))
    + `,`
    + properties
    + `,"depth_unit":`
    + json_text(codes.unit)
    + object_properties
    + (if kind == "Point" and shot.is_poor { `,"poor_fix":true` } else { "" })
    + `}}`
}

// Whether the shot's cable has lost its signal, at its last good shot or at a poor fix since.
fn Survey.is_after_gap(self, at: Int) -> Bool {
  for shot in reverse @walk[..at] {
    if shot.cable() != @walk[at].name { continue }
    if shot.is_lost() { return true }
    if not shot.is_poor { break }
  }

  false
}

// Returns the line whose first shot is `first`, by walking on until its cable stops.
fn Survey.line_from(self, first: Int) -> Text? {
  shot = @walk[first]
  if shot.cable() is none or shot.is_poor { return none }
  if shot.beginning is :plain and not @is_after_gap(first) { return none }

  var path = List<Int>(), depths = List<Text>(), ends: Str = "open", parent = "null"
  var begins: Str = if shot.beginning is :start { "start" } else { "after_gap" }
  if @junction(first) is some(at) {
    path.push(at)
    depths.push("null")
    begins = "branch"
    codes = @codes()
    parent = json_text(match @walk[at].subject {
      :alone(asset) => asset.text(codes)
      else => @walk[at].name.text(codes)
    })
  }

  for at in first..@walk.size {
    if @walk[at].cable() != shot.name { continue }
    if not @walk[at].is_poor {
      path.push(at)
      depths.push(@walk[at].depth())
    }

    if @walk[at].ends() { ends = "end" }
    if @walk[at].is_lost() { ends = "signal_lost" }
    if ends != "open" { break }
  }

  if path.size < 2 { return none }
  rows = path.map(at => "{@row(at)}").join(",")
  properties = "\"begins\":\"{begins}\",\"ends\":\"{ends}\",\"branches_from\":{parent},"
    + "\"rows\":[{rows}],\"depths\":[{depths.join(",")}]"
  @feature("LineString", path.map(at => "[{@position(at)}]").join(","), shot, properties)
}

pub fn Survey.expected_map(self) -> Text {
  var features = List<Text>()
  for first in 0..@walk.size {
    if @line_from(first) is some(line) { features.push("\n{line}") }
  }

  for at, shot in @walk {
    properties = "\"row\":{@row(at)},\"id\":{json_text(@id(at))},"
      + "\"code\":{json_text(shot.code(@codes()))},"
      + "\"signal_lost\":{shot.is_lost()},\"depth\":{shot.depth()}"
    features.push("\n{@feature("Point", @position(at), shot, properties)}")
  }

  `{"type":"FeatureCollection","features":[` + features.join(",") + "\n]}\n"
}
