// A slow, plain model of the whole command, for the codes in `samples.sample_spec`. It calls none
// of the program's code, and finds everything by searching the walk again.

// There are few names, so that a generated walk often returns to one.
table Name | text: Str | utility: Str {
  main     | "EL1"     | "electric"
  feeder   | "EL11"    | "electric"
  service  | "SV"      | "electric"
  water    | "W1"      | "water"
}

// What a branch code can name. Any of these may also be a point's id.
type Label = cable(Name) | point(Position) | shared
type Position = Int where 0 <= it <= 5

fn Label.text(self) -> Text {
  match self {
    :cable(name) => name.text
    :point(at) => "P{at}"
    :shared => "7"
  }
}

type Mark = plain | start | branch(Label) | start_and_branch(Label)

// A point's own id is that of its position in the walk.
type Id = own | missing | other(Label)

// Two cases mean the same, so that more of the generated lines are long.
type Stop = carry_on | keep_going | end | lost | lost_and_end

pub data Shot { name: Name, mark: Mark, stop: Stop, quarter_metres: u8?, id: Id }

fn Shot.ends(self) -> Bool { @stop is :end | :lost_and_end }
fn Shot.is_lost(self) -> Bool { @stop is :lost | :lost_and_end }

fn Shot.target(self) -> Text? {
  match @mark {
    :plain | :start => none
    :branch(label) | :start_and_branch(label) => label.text()
  }
}

fn Shot.id_at(self, at: Int) -> Text? {
  match @id {
    :own => "P{at}"
    :missing => none
    :other(label) => label.text()
  }
}

fn Shot.depth(self) -> Text {
  if @quarter_metres is some(n) { "{F64(n) / 4.0}" } else { "null" }
}

fn Shot.code(self) -> Text {
  var code = "{@name.text}"
  if @mark is :start | :start_and_branch(_) { code += " ST" }
  if @target() is some(target) { code += " BR:{target}" }
  if @ends() { code += " END" }
  if @is_lost() { code += " LS" }
  if @quarter_metres is not none { code += " D{@depth()}" }
  code
}

fn position(at: Int) -> Text { "{F64(at) / 8.0},{50.0 - F64(at) / 16.0}" }

pub fn survey_csv(walk: [Shot]) -> Text {
  var text = "id,lon,lat,code\n"
  for at, shot in walk {
    text.add("{shot.id_at(at) else ""},{position(at)},{shot.code()}\n")
  }

  text
}

// Returns the latest shot of a cable that hasn't ended.
fn open_tip(earlier: [Shot], name: Name) -> Shot? {
  tip = try earlier.last_where(shot => shot.name == name)
  if tip.ends() { none } else { tip }
}

// Returns the point that the shot's branch code names, if it names just one.
fn junction(earlier: [Shot], shot: Shot) -> Int? {
  target = try shot.target()
  latest = earlier.find_last_where(each => each.name.text == target)
  var named = List<Int>()
  for at, each in earlier {
    if each.id_at(at) == target or latest == at { named.push(at) }
  }

  if named.size == 1 { named[0] } else { none }
}

fn accepts(earlier: [Shot], shot: Shot) -> Bool {
  tip = open_tip(earlier, shot.name)
  if shot.mark is :plain { return tip is not none }
  if shot.mark is :start { return tip?.is_lost() else true }

  parent = earlier[junction(earlier, shot) else return false]
  tip is none
    and parent.name != shot.name
    and parent.name.utility == shot.name.utility
    and not parent.is_lost()
}

pub fn refused_rows(walk: [Shot]) -> List<Int> {
  var rows = List<Int>()
  for at, shot in walk {
    if not accepts(walk[..at], shot) { rows.push(at + 2) }
  }

  rows
}

// Makes a valid walk, by changing the mark of each attempt that would be refused.
pub fn valid_walk(attempts: [Shot]) -> List<Shot> {
  var walk = List<Shot>()
  for attempt in attempts {
    choices = [attempt, Shot { ..attempt, mark: :plain }, Shot { ..attempt, mark: :start }]
    shot = choices.first_where(choice => accepts(walk, choice)) else panic("one of them fits")
    walk.push(shot)
  }

  walk
}

fn feature(kind: Str, coordinates: Str, shot: Shot, properties: Str) -> Text {
  `{"type":"Feature","geometry":{"type":"`
    + kind
    + `","coordinates":[`
    + coordinates
    + `]},"properties":{"cable":"`
    + shot.name.text
    + `","utility":"`
    + shot.name.utility
    + `",`
    + properties
    + `,"depth_unit":"m"}}`
}

// Returns the line whose first shot is `first`, by walking on until its cable stops.
fn line_from(walk: [Shot], first: Int) -> Text? {
  shot = walk[first]
  is_after_gap = open_tip(walk[..first], shot.name)?.is_lost() else false
  if shot.mark is :plain and not is_after_gap { return none }

  var path = List<Int>(), depths = List<Text>(), ends: Str = "open", parent = "null"
  var begins: Str = if shot.mark is :start { "start" } else { "after_gap" }
  if junction(walk[..first], shot) is some(at) {
    path.push(at)
    depths.push("null")
    begins = "branch"
    parent = "\"{walk[at].name.text}\""
  }

  for at in first..walk.size {
    if walk[at].name != shot.name { continue }
    path.push(at)
    depths.push(walk[at].depth())
    if walk[at].ends() { ends = "end" }
    if walk[at].is_lost() { ends = "signal_lost" }
    if ends != "open" { break }
  }

  if path.size < 2 { return none }
  rows = path.map(at => "{at + 2}").join(",")
  properties = "\"begins\":\"{begins}\",\"ends\":\"{ends}\",\"branches_from\":{parent},"
    + "\"rows\":[{rows}],\"depths\":[{depths.join(",")}]"
  feature("LineString", path.map(at => "[{position(at)}]").join(","), shot, properties)
}

pub fn expected_map(walk: [Shot]) -> Text {
  var features = List<Text>()
  for first in 0..walk.size {
    if line_from(walk, first) is some(line) { features.push("\n{line}") }
  }

  for at, shot in walk {
    id = if shot.id_at(at) is some(text) { "\"{text}\"" } else { "null" }
    properties = "\"row\":{at + 2},\"id\":{id},\"code\":\"{shot.code()}\","
      + "\"signal_lost\":{shot.is_lost()},\"depth\":{shot.depth()}"
    features.push("\n{feature("Point", position(at), shot, properties)}")
  }

  `{"type":"FeatureCollection","features":[` + features.join(",") + "\n]}\n"
}
