// The ways that a crew may write the same walk down: its codes, and the layout of its CSV.

// In `terse`, some codes begin with others. In `foreign`, a utility has to be escaped in JSON.
pub table Dialect | main: Str | service: Str | water: Str | start: Str | end: Str | branch: Str
    | lost: Str | depth: Str | unit: Str | water_utility: Str {
  usual   | "EL"    | "SV" | "W"   | "ST" | "END" | "BR:" | "LS"   | "D" | "m"  | "water"
  terse   | "E"     | "ES" | "EW"  | "+"  | "-"   | "<"   | "E?"   | "@" | "ft" | "storm water"
  foreign | "Ström" | "H"  | "VA-" | "A"  | "Z"   | "von" | "weg#" | "T" | "cm" | "6\" main"
}

type Column = id | longitude | latitude | code | depth

type Headings = short | long | shouted

pub data Paperwork {
  dialect: Dialect,
  is_spec_reversed: Bool,
  column_ranks: [u8; 5],  // The columns are sorted by these.
  has_ids: Bool,
  headings: Headings,
  is_from_excel: Bool,  // It has a byte-order mark, and CR LF.
}

// The start, end, loss and depth each have a second code, which ends in "!".
pub fn Paperwork.spec_text(self) -> Text {
  codes = @dialect
  var lines: List<Text> = [
    "line {codes.main} electric",
    "line {codes.service} electric  # may branch from {codes.main}",
    "line {codes.water} {codes.water_utility}",
    "branch {codes.branch}",
  ]
  for suffix in ["", "!"] {
    lines.push("start {codes.start}{suffix}")
    lines.push("end {codes.end}{suffix}")
    lines.push("lost {codes.lost}{suffix}")
    lines.push("depth {codes.depth}{suffix} {codes.unit}")
  }

  // These overlap the codes above, but only in the words of a BadWord.
  lines.push("end {codes.water}9")
  lines.push("line {codes.depth}99 drain")
  lines.push("lost {codes.branch}X")
  if @is_spec_reversed { lines.reverse() }
  @file_of(lines)
}

pub fn Paperwork.file_of(self, lines: [Text]) -> Text {
  if @is_from_excel { "\u{feff}" + lines.join("\r\n") + "\r\n" } else { lines.join("\n") }
}

// Takes a cell for each of the cases of Column.
fn Paperwork.arrange(self, cells: [Str]) -> Text {
  columns = Column.all.filter(column => @has_ids or column is not :id)
  columns
    .sorted_by(column => @column_ranks[Int(column)])
    .map(column => "{cells[Int(column)]}")
    .join(",")
}

pub fn Paperwork.header(self) -> Text {
  match @headings {
    :short => @arrange(["id", "lon", "lat", "code", "depth"])
    :long => @arrange(["Id", "Longitude", "Latitude", "\"Code\"", "\"Depth, guessed\""])
    :shouted => @arrange([" ID", "LON ", " LATITUDE ", "CODE", "Z"])
  }
}

// The column of depths isn't a code, so it must never reach the map. Its line break isn't a new
// row.
pub fn Paperwork.row(
  self,
  id: Str,
  longitude: Str,
  latitude: Str,
  code: Str,
  stray: StrayQuote?,
) -> Text {
  usual: Str = if @is_from_excel { "\"1,5\nm\"" } else { "1.5" }
  @arrange([" {id}", longitude, latitude, " {code} ", stray?.text else usual])
}

// A cell with a lone quote, as a logger that doesn't escape them writes it.
pub table StrayQuote | text: Str {
  ditto              | `"`
  opening            | `"about 1.5`
  inches             | `18"`
}

pub table BlankRow | text: Str {
  empty            | ""
  spaces           | " \t"
  commas           | ",\"\", ,"
}

pub type BlankRows = List<BlankRow> where it.size <= 2

pub type BadWord =
  | nonsense
  | wrong_case
  | lettered_cable
  | numbered_loss
  | bare_branch
  | bare_depth
  | negative_depth
  | cable_or_end
  | depth_or_cable
  | branch_or_loss

pub fn BadWord.text(self, codes: Dialect) -> Text {
  match self {
    :nonsense => "XYZ"
    :wrong_case => codes.main.lower_ascii()
    :lettered_cable => "{codes.main}1a"
    :numbered_loss => "{codes.lost}1"
    :bare_branch => codes.branch
    :bare_depth => codes.depth
    :negative_depth => "{codes.depth}-1"
    :cable_or_end => "{codes.water}9"
    :depth_or_cable => "{codes.depth}99"
    :branch_or_loss => "{codes.branch}X"
  }
}

// An ambiguous word's meanings are listed in the order of the spec.
pub fn Paperwork.complaint(self, word: BadWord) -> Text {
  typed = word.text(@dialect)
  var meanings: List<Text> = match word {
    :cable_or_end => ["a cable ({@dialect.water_utility})", "an end"]
    :depth_or_cable => ["a depth", "a cable (drain)"]
    :branch_or_loss => ["a branch from X", "a signal loss"]
    else => return "unknown code \"{typed}\""
  }

  if @is_spec_reversed { meanings.reverse() }
  "ambiguous code \"{typed}\": it could be {meanings.join(" or ")}"
}
