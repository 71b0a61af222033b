// The ways that a crew may write the same walk down: its codes, and the layout of its CSV.

// A crew's codes, and then the unit and the names that its spec gives them.
pub data Codes {
  main: Text,
  service: Text,
  water: Text,
  start: Text,
  end: Text,
  branch: Text,
  lost: Text,
  poor: Text,
  depth: Text,
  manhole: Text,
  valve: Text,
  control_point: Text,
  unit: Text,
  water_utility: Text,
  valve_type: Text,
}

pub const usual_codes = Codes {
  main: "EL",
  service: "SV",
  water: "W",
  start: "ST",
  end: "END",
  branch: "BR:",
  lost: "LS",
  poor: "PF",
  depth: "D",
  manhole: "MH",
  valve: "VLV",
  control_point: "CP",
  unit: "m",
  water_utility: "water",
  valve_type: "stop valve",
}

// Some of these begin with others.
const terse_codes = Codes {
  main: "E",
  service: "ES",
  water: "EW",
  start: "+",
  end: "-",
  branch: "<",
  lost: "E?",
  poor: "E??",
  depth: "@",
  manhole: "EM",
  valve: "EWV",
  control_point: "EMC",
  unit: "ft",
  water_utility: "storm water",
  valve_type: "stop valve",
}

// Some of these have a #, and the names have to be escaped in JSON.
const foreign_codes = Codes {
  main: "Ström",
  service: "H",
  water: "VA-",
  start: "A",
  end: "Z",
  branch: "von",
  lost: "weg#",
  poor: "ungenau",
  depth: "T",
  manhole: "Schacht#",
  valve: "V-",
  control_point: "Festpunkt",
  unit: "cm",
  water_utility: "6\" main",
  valve_type: "6\" valve",
}

// A generated survey draws one of these, since codes of random text wouldn't make a spec.
pub table Dialect | codes: Codes {
  usual           | usual_codes
  terse           | terse_codes
  foreign         | foreign_codes
}

// The last two have a blank heading.
type Column = id | longitude | latitude | code | depth | margin | padding

type Headings = short | long | shouted

pub data Paperwork {
  dialect: Dialect,
  is_spec_reversed: Bool,
  column_ranks: [u8; 7],  // The columns are sorted by these.
  has_ids: Bool,
  margin_heading: Blank?,  // Where one of these two is none, its column is left out.
  padding_heading: Blank?,
  headings: Headings,
  is_from_excel: Bool,  // It has a byte-order mark, and CR LF.
}

// The start, end, loss, poor fix and depth each have a second code, which ends in "!".
pub fn Paperwork.spec_text(self, defines_objects: Bool = true, defines_poor: Bool = true) -> Text {
  codes = @dialect.codes
  var lines: List<Text> = [
    "line {codes.main} electric",
    "line {codes.service} electric  # may branch from {codes.main}",
    "line {codes.water} {codes.water_utility}",
    "branch {codes.branch}",
  ]
  for suffix in ["", "!"] {
    lines.push("start {codes.start}{suffix}")
    lines.push("end {codes.end}{suffix}")
    lines.push("lost {codes.lost}{suffix}")
    lines.push("depth {codes.depth}{suffix} {codes.unit}")
  }

  // These overlap the codes above, but only in the words of a BadWord.
  lines.push("end {codes.water}9")
  lines.push("line {codes.depth}99 drain")
  lines.push("lost {codes.branch}X")
  if defines_poor {
    lines.push("poor {codes.poor}")
    lines.push("poor {codes.poor}!")
    lines.push("poor {codes.service}7")  // This overlaps too.
  }

  if defines_objects {
    lines.push("asset {codes.manhole} manhole")
    lines.push("asset {codes.valve} {codes.valve_type}# on a pipe")
    lines.push("mark {codes.control_point} control point")
    lines.push("asset {codes.main}8 pole")  // This overlaps too.
  }

  if @is_spec_reversed { lines.reverse() }
  @file_of(lines)
}

pub fn Paperwork.file_of(self, lines: [Text]) -> Text {
  if @is_from_excel { "\u{feff}" + lines.join("\r\n") + "\r\n" } else { lines.join("\n") }
}

fn Paperwork.columns(self) -> List<Column> {
  Column.all
    .filter(column => match column {
      :id => @has_ids
      :margin => @margin_heading is not none
      :padding => @padding_heading is not none
      :longitude | :latitude | :code | :depth => true
    })
    .sorted_by(column => @column_ranks[Int(column)])
}

// Takes a cell for each of the cases of Column.
fn Paperwork.arrange(self, cells: [Str]) -> Text {
  @columns().map(column => "{cells[Int(column)]}").join(",")
}

pub fn Paperwork.header(self) -> Text {
  named: List<Str> = match @headings {
    :short => ["id", "lon", "lat", "code", "depth"]
    :long => ["Id", "Longitude", "Latitude", "\"Code\"", "\"Depth, guessed\""]
    :shouted => [" ID", "LON ", " LATITUDE ", "CODE", "Z"]
  }

  @arrange(named + [@margin_heading?.text else "", @padding_heading?.text else ""])
}

// The column of depths isn't a code, so it must never reach the map.
pub fn Paperwork.row(
  self,
  id: Str,
  longitude: Str,
  latitude: Str,
  code: Str,
  jottings: Jottings,
  stray: StrayQuote?,
) -> Text {
  usual: Str = if @is_from_excel { "\"1,5 m\"" } else { "1.5" }
  @arrange([
    " {id}",
    longitude,
    latitude,
    " {code} ",
    stray?.text else usual,
    jottings.margin.text(),
    jottings.padding.text(),
  ])
}

pub type Notation = shortest | padded | exponent

pub fn Notation.write(self, shortest: Str) -> Text {
  match self {
    :shortest => shortest
    :padded => if shortest.contains(".") { " {shortest}00" } else { " {shortest}.000" }
    :exponent => if shortest.starts_with("-") { "{shortest}e0" } else { "+{shortest}E0" }
  }
}

table Blank | text: Str {
  empty     | ""
  spaces    | "  "
  no_break  | "\u{a0}"
}

type Jotting = blank(Blank) | loss | decimals

table Jotting.text(self) -> Str {
  :blank(blank) => blank.text
  :loss         => "LS"
  :decimals     => " 65"
}

// What a row has under the two blank headings.
pub data Jottings { margin: Jotting = :blank(:empty), padding: Jotting = :blank(:empty) }

// Returns the number of the first column after the codes that has text and no heading.
pub fn Paperwork.spilled_column(self, jottings: Jottings) -> Int? {
  var is_past_codes = false
  for at, column in @columns() {
    has_text = (column is :margin and jottings.margin is not :blank(_))
      or (column is :padding and jottings.padding is not :blank(_))
    if is_past_codes and has_text { return at + 1 }
    if column is :code { is_past_codes = true }
  }

  none
}

// A cell with a lone quote, as a logger that doesn't escape them writes it.
pub table StrayQuote | text: Str {
  ditto              | `"`
  opening            | `"about 1.5`
  inches             | `18"`
}

pub table BlankRow | text: Str {
  empty            | ""
  spaces           | " \t"
  line_break       | "\"\n\","
  commas           | ",\"\", ,"
}

pub type BlankRows = List<BlankRow> where it.size <= 2

pub type BadWord =
  | nonsense
  | wrong_case
  | lettered_cable
  | numbered_loss
  | bare_branch
  | bare_depth
  | negative_depth
  | cable_or_end
  | depth_or_cable
  | branch_or_loss
  | lettered_asset
  | cable_or_asset
  | numbered_poor_fix
  | cable_or_poor_fix

pub fn BadWord.text(self, codes: Codes) -> Text {
  match self {
    :nonsense => "XYZ"
    :wrong_case => codes.main.lower_ascii()
    :lettered_cable => "{codes.main}1a"
    :numbered_loss => "{codes.lost}1"
    :bare_branch => codes.branch
    :bare_depth => codes.depth
    :negative_depth => "{codes.depth}-1"
    :cable_or_end => "{codes.water}9"
    :depth_or_cable => "{codes.depth}99"
    :branch_or_loss => "{codes.branch}X"
    :lettered_asset => "{codes.manhole}1a"
    :cable_or_asset => "{codes.main}81"
    :numbered_poor_fix => "{codes.poor}1"
    :cable_or_poor_fix => "{codes.service}7"
  }
}

// An ambiguous word's meanings are listed in the order of the spec.
pub fn Paperwork.complaint(self, word: BadWord) -> Text {
  typed = word.text(@dialect.codes)
  var meanings: List<Text> = match word {
    :cable_or_end => ["a cable ({@dialect.codes.water_utility})", "an end"]
    :depth_or_cable => ["a depth", "a cable (drain)"]
    :branch_or_loss => ["a branch from X", "a signal loss"]
    :cable_or_asset => ["a cable (electric)", "an asset (pole)"]
    :cable_or_poor_fix => ["a cable (electric)", "a poor fix"]
    else => return "unknown code \"{typed}\""
  }

  if @is_spec_reversed { meanings.reverse() }
  "ambiguous code \"{typed}\": it could be {meanings.join(" or ")}"
}
