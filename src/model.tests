// A slow, plain model of the whole command, for the codes in `samples.sample_spec`. It calls none
// of the program's code, and finds everything by searching the walk again.

// There are few names, so that a generated walk often returns to one.
table Name | text: Str | utility: Str {
  main     | "EL1"     | "electric"
  feeder   | "EL11"    | "electric"
  service  | "SV"      | "electric"
  water    | "W1"      | "water"
}

type Mark = plain | start | from_cable(Name) | from_point(Position)
type Position = Int where 0 <= it <= 5

// Two cases mean the same, so that more of the generated lines are long.
type Stop = carry_on | keep_going | end | lost | lost_and_end

pub data Shot { name: Name, mark: Mark, stop: Stop, quarter_metres: u8? }

fn Shot.ends(self) -> Bool { @stop is :end | :lost_and_end }
fn Shot.is_lost(self) -> Bool { @stop is :lost | :lost_and_end }

fn Shot.depth(self) -> Text {
  if @quarter_metres is some(n) { "{F64(n) / 4.0}" } else { "null" }
}

fn Shot.code(self) -> Text {
  var code = "{@name.text}"
  match @mark {
    :plain => {}
    :start => code += " ST"
    :from_cable(parent) => code += " BR:{parent.text}"
    :from_point(at) => code += " BR:P{at}"
  }

  if @ends() { code += " END" }
  if @is_lost() { code += " LS" }
  if @quarter_metres is not none { code += " D{@depth()}" }
  code
}

fn position(at: Int) -> Text { "{F64(at) / 8.0},{50.0 - F64(at) / 16.0}" }

pub fn survey_csv(walk: [Shot]) -> Text {
  var text = "id,lon,lat,code\n"
  for at, shot in walk { text.add("P{at},{position(at)},{shot.code()}\n") }
  text
}

// Returns the latest shot of a cable that hasn't ended.
fn open_tip(earlier: [Shot], name: Name) -> Shot? {
  tip = try earlier.last_where(shot => shot.name == name)
  if tip.ends() { none } else { tip }
}

fn junction(earlier: [Shot], shot: Shot) -> Int? {
  match shot.mark {
    :plain | :start => none
    :from_cable(parent) => try earlier.find_last_where(each => each.name == parent)
    :from_point(at) => if at < earlier.size { at } else { none }
  }
}

pub fn accepts(earlier: [Shot], shot: Shot) -> Bool {
  tip = open_tip(earlier, shot.name)
  if shot.mark is :plain { return tip is not none }
  if shot.mark is :start { return tip?.is_lost() else true }

  parent = earlier[junction(earlier, shot) else return false]
  tip is none
    and parent.name != shot.name
    and parent.name.utility == shot.name.utility
    and not parent.is_lost()
}

// Makes a valid walk, by changing the mark of each attempt that would be refused.
pub fn valid_walk(attempts: [Shot]) -> List<Shot> {
  var walk = List<Shot>()
  for attempt in attempts {
    choices = [attempt, Shot { ..attempt, mark: :plain }, Shot { ..attempt, mark: :start }]
    shot = choices.first_where(choice => accepts(walk, choice)) else panic("one of them fits")
    walk.push(shot)
  }

  walk
}

fn feature(kind: Str, coordinates: Str, shot: Shot, properties: Str) -> Text {
  `{"type":"Feature","geometry":{"type":"`
    + kind
    + `","coordinates":[`
    + coordinates
    + `]},"properties":{"cable":"`
    + shot.name.text
    + `","utility":"`
    + shot.name.utility
    + `",`
    + properties
    + `,"depth_unit":"m"}}`
}

// Returns the line whose first shot is `first`, by walking on until its cable stops.
fn line_from(walk: [Shot], first: Int) -> Text? {
  shot = walk[first]
  is_after_gap = open_tip(walk[..first], shot.name)?.is_lost() else false
  if shot.mark is :plain and not is_after_gap { return none }

  var path = List<Int>(), depths = List<Text>(), ends: Str = "open", parent = "null"
  var begins: Str = if shot.mark is :start { "start" } else { "after_gap" }
  if junction(walk[..first], shot) is some(at) {
    path.push(at)
    depths.push("null")
    begins = "branch"
    parent = "\"{walk[at].name.text}\""
  }

  for at in first..walk.size {
    if walk[at].name != shot.name { continue }
    path.push(at)
    depths.push(walk[at].depth())
    if walk[at].ends() { ends = "end" }
    if walk[at].is_lost() { ends = "signal_lost" }
    if ends != "open" { break }
  }

  if path.size < 2 { return none }
  rows = path.map(at => "{at + 2}").join(",")
  properties = "\"begins\":\"{begins}\",\"ends\":\"{ends}\",\"branches_from\":{parent},"
    + "\"rows\":[{rows}],\"depths\":[{depths.join(",")}]"
  feature("LineString", path.map(at => "[{position(at)}]").join(","), shot, properties)
}

pub fn expected_map(walk: [Shot]) -> Text {
  var features = List<Text>()
  for first in 0..walk.size {
    if line_from(walk, first) is some(line) { features.push("\n{line}") }
  }

  for at, shot in walk {
    properties = "\"row\":{at + 2},\"id\":\"P{at}\",\"code\":\"{shot.code()}\","
      + "\"signal_lost\":{shot.is_lost()},\"depth\":{shot.depth()}"
    features.push("\n{feature("Point", position(at), shot, properties)}")
  }

  `{"type":"FeatureCollection","features":[` + features.join(",") + "\n]}\n"
}
