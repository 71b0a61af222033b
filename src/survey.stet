// Reads the surveyed points from CSV.
import ./code_spec { CodeSpec }
import ./field_code { BadCode, FieldCode }
import ./problem { Problem, Rejected }
import ./sheet { Row, Sheet }

pub data Position { longitude: F64, latitude: F64 }

pub data Point { row: Int, id: Text?, position: Position, typed_code: Text, code: FieldCode }

// The table's columns are matched in any order and any case, and others are ignored.
table Heading | names: List<Text> {
  id          | ["id"]
  longitude   | ["longitude", "lon"]
  latitude    | ["latitude", "lat"]
  code        | ["code"]
}

data Columns { count: Size, id: Size?, longitude: Size, latitude: Size, code: Size }

// Whether this column, and no other, has one of these names.
spec fn is_column(header: [Text], names: [Text], column: Size?) -> Bool {
  (if column is some(at) { at < header.size })
    and every at, cell in header { names.has(cell.trim().lower_ascii()) == (column == at) }
}

spec fn Columns.describes(self, header: [Text]) -> Bool {
  @count == header.size
    and is_column(header, ["id"], @id)
    and is_column(header, ["longitude", "lon"], @longitude)
    and is_column(header, ["latitude", "lat"], @latitude)
    and is_column(header, ["code"], @code)
}

spec fn Columns.are_within(self, cells: [Text]) -> Bool {
  cells.size == @count
    and @longitude < @count
    and @latitude < @count
    and @code < @count
    and if @id is some(at) { at < @count }
}

spec fn is_point_of(codes: CodeSpec, columns: Columns, cells: [Text], point: Point) -> Bool {
  columns.are_within(cells)
    and identical(cells[columns.longitude].trim().to_float(), some(point.position.longitude))
    and identical(cells[columns.latitude].trim().to_float(), some(point.position.latitude))
    and point.id
      == (if columns.id is some(at) and cells[at].trim() != "" {
        some(cells[at].trim())
      } else {
        none
      })
    and point.typed_code == cells[columns.code].trim()
    and field_code.is_reading(codes, point.typed_code.words().list(), point.code)
}

// Where a survey's cells are in its sheet.
spec data Layout { header_row: Int, columns: Columns }

// Whether the header is the first row that isn't blank, and has these columns.
spec fn Layout.fits(self, rows: [Row]) -> Bool {
  1 <= @header_row <= rows.size
    and (every above in 0..@header_row - 1 { not rows[above].is_filled() })
    and @columns.describes(rows[@header_row - 1].cells)
}

spec fn Layout.is_entry(self, rows: [Row], row: Int) -> Bool {
  0 <= @header_row < row <= rows.size and rows[row - 1].is_filled()
}

// Whether each row below the header that isn't blank has one point, in order, and no other has any.
spec fn are_points_of(codes: CodeSpec, layout: Layout, rows: [Row], points: [Point]) -> Bool {
  (every at in 1..points.size { points[at - 1].row < points[at].row })
    and (every point in points {
      layout.is_entry(rows, point.row)
        and is_point_of(codes, layout.columns, rows[point.row - 1].cells, point)
    })
    and every row in 1..=rows.size {
      if layout.is_entry(rows, row) {
        any point in points { point.row == row }
      }
    }
}

// Returns the points in the order that they were walked, or fails with the problems of every row.
pub fn read(codes: CodeSpec, text: Str) -> List<Point> {
  claim if succeeds {
    any whole: Sheet, layout: Layout {
      whole.is_all_of(text)
        and layout.fits(whole.rows)
        and are_points_of(codes, layout, whole.rows, result)
    }
  }

  var reader = sheet.Reader(text), points = List<Point>(), problems = List<Problem>()
  if not next_row(edit reader, edit problems, proof_only(text)) {
    if problems.is_empty() { problems.push(problem.at_row(1, "there is no header row")) }
    fail Rejected { problems }
  }

  columns = find_columns(reader.records.row, reader.row_number)
  spec layout = Layout { header_row: reader.row_number, columns }
  while next_row(edit reader, edit problems, proof_only(text)) {
    invariant reader.is_reading(text) and layout.fits(reader.seen.rows)
    invariant if problems.is_empty() { are_points_of(codes, layout, reader.seen.rows, points) }

    point = read_point(codes, columns, reader.records.row, reader.row_number) catch rejected {
      problems.extend(rejected.problems)
      continue
    }

    points.push(point)
  }

  if not problems.is_empty() { fail Rejected { problems } }
  prove reader.seen.is_all_of(text)
    and layout.fits(reader.seen.rows)
    and are_points_of(codes, layout, reader.seen.rows, points)
  points
}

// Returns false at the end, and after adding a problem where the text stops being CSV.
fn next_row(edit reader: sheet.Reader, edit problems: List<Problem>, text: ProofOnly<Str>) -> Bool {
  proved require reader.is_reading(text)

  reader.next(text) catch e {
    problems.push(Problem { place: :line(e.line), message: "{e.kind.message()}" })
    false
  }
}

fn find_columns(header: [Text], row: Int) -> Columns {
  claim if succeeds { result.describes(header) }

  Columns {
    count: header.size,
    id: find_column(header, row, :id),
    longitude: require_column(header, row, :longitude),
    latitude: require_column(header, row, :latitude),
    code: require_column(header, row, :code),
  }
}

fn require_column(header: [Text], row: Int, heading: Heading) -> Size {
  find_column(header, row, heading) else fail rejection(row, "there is no {heading.name} column")
}

fn find_column(header: [Text], row: Int, heading: Heading) -> Size? {
  claim if succeeds { is_column(header, heading.names, result) }

  is_match = header.map(name => heading.names.has(name.trim().lower_ascii()))
  if is_match.count(each => each) > 1 {
    fail rejection(row, "there is more than one {heading.name} column")
  }

  is_match.find(true)
}

fn rejection(row: Int, message: Str) -> Rejected {
  Rejected { problems: [problem.at_row(row, message)] }
}

fn read_point(codes: CodeSpec, columns: Columns, cells: [Text], row: Int) -> Point {
  claim if succeeds {
    result.row == row and is_point_of(codes, columns, cells, result)
  }

  claim if fails Rejected(rejected) { rejected.problems.size > 0 }

  if cells.size != columns.count {
    fail rejection(row, "expected {columns.count} cells, but found {cells.size}")
  }

  var problems = List<Problem>()
  longitude = read_degrees(cells[columns.longitude], 180.0)
  if longitude is none {
    problems.push(problem.at_row(row, "the longitude isn't a number from -180 to 180"))
  }

  latitude = read_degrees(cells[columns.latitude], 90.0)
  if latitude is none {
    problems.push(problem.at_row(row, "the latitude isn't a number from -90 to 90"))
  }

  typed_code = cells[columns.code].trim()
  code = field_code.read(codes, typed_code.words().list()) catch BadCode(bad) {
    for each in bad.problems { problems.push(problem.at_row(row, each.message())) }
    fail Rejected { problems }
  }

  (some(x), some(y)) = (longitude, latitude) else fail Rejected { problems }
  position = Position { longitude: x, latitude: y }
  Point { row, id: read_id(columns, cells), position, typed_code, code }
}

fn read_degrees(cell: Str, limit: F64) -> F64? {
  degrees = try cell.trim().to_float()
  if -limit <= degrees <= limit { degrees } else { none }
}

fn read_id(columns: Columns, cells: [Text]) -> Text? {
  id = cells[try columns.id].trim()
  if id.is_empty() { none } else { id }
}
