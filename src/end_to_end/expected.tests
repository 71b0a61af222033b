// Builds the answers that tests expect from the command. Nothing here is worked out from a point's
// code, so a test states each property of its features.
import server/scenarios { CommandResult }

pub fn refusal(problems: [Text]) -> CommandResult {
  count: Text = if problems.size == 1 { "1 problem" } else { "{problems.size} problems" }
  listed = problems.map(problem => "locator: {problem}\n").join("")
  CommandResult { exit_code: 1, stderr: "{listed}locator: {count}, so no map was written\n" }
}

pub fn map_of(features: [Text]) -> CommandResult {
  listed = features.map(feature => "\n{feature}").join(",")
  CommandResult { stdout: `{"type":"FeatureCollection","features":[` + "{listed}\n]}\n" }
}

pub data Cable { name: Text, utility: Text }

pub fn electric(name: Str) -> Cable { Cable { name, utility: "electric" } }
pub fn gas(name: Str) -> Cable { Cable { name, utility: "gas" } }

// The positions, rows and depths are the items of their lists, written as JSON.
pub fn line(
  cable: Cable,
  positions: Str,
  rows: Str,
  depths: Str,
  ends: Str,
  begins: Str = "start",
  from: Str? = none,  // What a branch leaves.
  unit: Str? = "m",
) -> Text {
  feature("LineString", positions, cable, [
    ("begins", quoted(begins)),
    ("ends", quoted(ends)),
    ("branches_from", quoted(from)),
    ("rows", "[{rows}]"),
    ("depths", "[{depths}]"),
    ("depth_unit", quoted(unit)),
  ])
}

// An object is given as its name and its type.
pub fn point(
  row: Int,
  id: Str?,
  position: Str,
  code: Str,
  cable: Cable?,
  depth: Str = "null",
  signal_lost: Bool = false,
  object: (Str, Str)? = none,
  poor_fix: Bool = false,
  unit: Str? = "m",
) -> Text {
  var properties: List<Member> = [
    ("row", "{row}"),
    ("id", quoted(id)),
    ("code", quoted(code)),
    ("signal_lost", "{signal_lost}"),
    ("depth", depth),
    ("depth_unit", quoted(unit)),
  ]
  if object is some((name, object_type)) {
    properties.push(("object", quoted(name)))
    properties.push(("object_type", quoted(object_type)))
  }

  if poor_fix { properties.push(("poor_fix", "true")) }
  feature("Point", position, cable, properties)
}

// A name in a JSON object, and its value as JSON.
type Member = (Text, Text)

fn feature(kind: Str, coordinates: Str, cable: Cable?, properties: [Member]) -> Text {
  geometry = json_object([("type", quoted(kind)), ("coordinates", "[{coordinates}]")])
  labels: List<Member> = [("cable", quoted(cable?.name)), ("utility", quoted(cable?.utility))]
  json_object([
    ("type", quoted("Feature")),
    ("geometry", geometry),
    ("properties", json_object(labels + properties)),
  ])
}

fn json_object(members: [Member]) -> Text {
  `{` + members.map(((name, value)) => "\"{name}\":{value}").join(",") + `}`
}

fn quoted(text: Str?) -> Text {
  if text is some(plain) { "\"{plain}\"" } else { "null" }
}
