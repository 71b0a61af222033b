// Reads the surveyed points from CSV.
import ./code_spec { CodeSpec }
import ./field_code { BadCode, FieldCode }
import ./problem { Problem, Rejected }
import ./sheet

pub data Position { longitude: F64, latitude: F64 }

pub data Point { row: Int, id: Text?, position: Position, typed_code: Text, code: FieldCode }

// The table's columns are matched in any order and any case, and others are ignored.
table Heading | names: List<Text> {
  id          | ["id"]
  longitude   | ["longitude", "lon"]
  latitude    | ["latitude", "lat"]
  code        | ["code"]
}

data Columns { count: Size, id: Size?, longitude: Size, latitude: Size, code: Size }

// Returns the points in the order that they were walked, or fails with the problems of every row.
pub fn read(codes: CodeSpec, text: Str) -> List<Point> {
  var reader = sheet.Reader(text), points = List<Point>(), problems = List<Problem>()
  if not next_row(edit reader, edit problems, proof_only(text)) {
    if problems.is_empty() { problems.push(problem.at_row(1, "there is no header row")) }
    fail Rejected { problems }
  }

  columns = find_columns(reader.records.row, reader.row_number)
  while next_row(edit reader, edit problems, proof_only(text)) {
    invariant reader.is_reading(text)

    point = read_point(codes, columns, reader.records.row, reader.row_number) catch rejected {
      problems.extend(rejected.problems)
      continue
    }

    points.push(point)
  }

  if not problems.is_empty() { fail Rejected { problems } }
  points
}

// Returns false at the end, and after adding a problem where the text stops being CSV.
fn next_row(edit reader: sheet.Reader, edit problems: List<Problem>, text: ProofOnly<Str>) -> Bool {
  proved require reader.is_reading(text)

  reader.next(text) catch e {
    problems.push(Problem { place: :line(e.line), message: "{e.kind.message()}" })
    false
  }
}

fn find_columns(header: [Text], row: Int) -> Columns {
  Columns {
    count: header.size,
    id: find_column(header, row, :id),
    longitude: require_column(header, row, :longitude),
    latitude: require_column(header, row, :latitude),
    code: require_column(header, row, :code),
  }
}

fn require_column(header: [Text], row: Int, heading: Heading) -> Size {
  find_column(header, row, heading) else fail rejection(row, "there is no {heading.name} column")
}

fn find_column(header: [Text], row: Int, heading: Heading) -> Size? {
  is_match = header.map(name => heading.names.has(name.trim().lower_ascii()))
  if is_match.count(each => each) > 1 {
    fail rejection(row, "there is more than one {heading.name} column")
  }

  is_match.find(true)
}

fn rejection(row: Int, message: Str) -> Rejected {
  Rejected { problems: [problem.at_row(row, message)] }
}

fn read_point(codes: CodeSpec, columns: Columns, cells: [Text], row: Int) -> Point {
  if cells.size != columns.count {
    fail rejection(row, "expected {columns.count} cells, but found {cells.size}")
  }

  var problems = List<Problem>()
  longitude = read_degrees(cells[columns.longitude], 180.0)
  if longitude is none {
    problems.push(problem.at_row(row, "the longitude isn't a number from -180 to 180"))
  }

  latitude = read_degrees(cells[columns.latitude], 90.0)
  if latitude is none {
    problems.push(problem.at_row(row, "the latitude isn't a number from -90 to 90"))
  }

  typed_code = cells[columns.code].trim()
  code = field_code.read(codes, typed_code.words().list()) catch BadCode(bad) {
    for each in bad.problems { problems.push(problem.at_row(row, each.message())) }
    fail Rejected { problems }
  }

  (some(x), some(y)) = (longitude, latitude) else fail Rejected { problems }
  position = Position { longitude: x, latitude: y }
  Point { row, id: read_id(columns, cells), position, typed_code, code }
}

fn read_degrees(cell: Str, limit: F64) -> F64? {
  degrees = try cell.trim().to_float()
  if -limit <= degrees <= limit { degrees } else { none }
}

fn read_id(columns: Columns, cells: [Text]) -> Text? {
  id = cells[try columns.id].trim()
  if id.is_empty() { none } else { id }
}
