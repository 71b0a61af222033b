// Reads the surveyed points from CSV.
part survey_terms, proofs/survey

import csv
import unicode
import ./code_spec { CodeSpec }
import ./field_code { BadCode, FieldCode }
import ./problem { Problem, Rejected }
import ./sheet { Row, Sheet }

pub data Position { longitude: F64, latitude: F64 }

pub data Point { row: Int, id: Text?, position: Position, typed_code: Text, code: FieldCode }

// The table's columns are matched in any order and any case, and others are ignored.
table Heading | names: List<Text> {
  id          | ["id"]
  longitude   | ["longitude", "lon"]
  latitude    | ["latitude", "lat"]
  code        | ["code"]
}

data Columns {
  count: Size,
  id: Size?,
  longitude: Size,
  latitude: Size,
  code: Size,
  // Those right of the code with a blank heading. A comma in a code moves the rest of its row to
  // the right, and a spreadsheet pads the header to fit, so the cells still add up.
  padding: List<Size>,
}

// A row below the header, as it reads by itself. It has a point if its position and code can be
// read, even if it has other faults, so that a repeat of a damaged row is reported too.
data Entry { point: Point?, faults: List<Text> }

// What a repeated row has in common with its original. A key can't hold a float, so the position
// is kept as bits.
data Identity { id: Text, longitude: u64, latitude: u64, typed_code: Text }

// Returns the points in the order that they were walked, or fails with the problems of every row.
pub fn read(codes: CodeSpec, text: Str) -> List<Point> {
  // No row is dropped, repeated, moved or mixed with another, and none hides a line of the file.
  claim if succeeds {
    any whole: Sheet, layout: Layout {
      whole.is_all_of(text)
        and layout.fits(whole.rows)
        and are_points_of(codes, layout, whole.rows, result)
        and every row in whole.rows {
          if row.is_filled() { is_one_line(row.cells) }
        }
    }
  }

  claim if succeeds { has_one_utility_per_cable(result) }

  // No point with an id is there twice, and none is at 0,0.
  claim if succeeds {
    has_no_repeats(result) and every point in result { point.has_fix() }
  }

  // A good table is never refused, and each bad row is reported by its number.
  claim if fails Rejected(rejected) {
    rejected.problems.size > 0 and any seen: Sheet {
      lacks_header(text, seen) or any layout: Layout {
        blames_bad_rows(codes, text, seen, layout, rejected.problems)
      }
    }
  }

  var reader = sheet.Reader(text)
  columns = read_header(edit reader, proof_only(text))
  spec layout = Layout { header_row: reader.row_number, columns }
  points = read_entries(codes, columns, edit reader, proof_only(text))
  proof names_decide_utilities(codes, layout, reader.seen.rows, points)
  proof points_are_undamaged(codes, layout, reader.seen.rows, points)
  points
}

fn read_header(edit reader: sheet.Reader, text: ProofOnly<Str>) -> Columns {
  proved require reader.is_reading(text) and reader.row_number == 0
  claim if succeeds {
    reader.is_reading(text)
      and Layout { header_row: reader.row_number, columns: result }.fits(reader.seen.rows)
  }

  claim if fails Rejected(rejected) {
    rejected.problems.size > 0 and lacks_header(text, reader.seen)
  }

  has_row = reader.next(text) catch e { fail Rejected { problems: [not_csv(e)] } }
  if not has_row { fail rejection(1, "there is no header row") }

  find_columns(reader.records.row, reader.row_number)
}

fn read_entries(
  codes: CodeSpec,
  columns: Columns,
  edit reader: sheet.Reader,
  text: ProofOnly<Str>,
) -> List<Point> {
  spec layout = Layout { header_row: old reader.row_number, columns }
  proved require reader.is_reading(text) and layout.fits(reader.seen.rows)
  claim layout.fits(reader.seen.rows)
  claim if succeeds {
    reader.seen.is_all_of(text) and are_points_of(codes, layout, reader.seen.rows, result)
  }

  claim if fails Rejected(rejected) {
    rejected.problems.size > 0
      and blames_bad_rows(codes, text, reader.seen, layout, rejected.problems)
  }

  var points = List<Point>(), problems = List<Problem>(), first_rows = Map<Identity, Int>()
  loop {
    // `reader.seen` has the rows so far, and the points and problems account for all of them.
    invariant reader.is_reading(text) and layout.fits(reader.seen.rows)
    invariant if problems.is_empty() { are_points_of(codes, layout, reader.seen.rows, points) }
    invariant lists_bad_rows(codes, layout, reader.seen.rows, problems)
    invariant indexes_points(codes, layout, reader.seen.rows, first_rows)

    spec before = reader.seen.rows
    has_row = reader.next(text) catch e {
      problems.push(not_csv(e))
      fail Rejected { problems }
    }

    if not has_row { break }

    spec above = reader.seen.rows[..reader.row_number - 1]
    proof blank_rows_change_nothing(codes, layout, before, above, points, problems, first_rows)
    proof repeat_is_found(codes, layout, reader.seen.rows, first_rows)
    cells = reader.records.row
    point = accept_row(codes, columns, cells, reader.row_number, edit first_rows) catch rejected {
      proof bad_row_is_listed(codes, layout, reader.seen.rows, problems, rejected.problems)
      problems.append(rejected.problems)
      continue
    }

    proof good_row_is_added(codes, layout, reader.seen.rows, points, problems, point)
    points.push(point)
  }

  if not problems.is_empty() { fail Rejected { problems } }
  points
}

fn not_csv(error: csv.ParseError) -> Problem {
  Problem { place: :line(error.line), message: "{error.kind.message()}" }
}

fn find_columns(header: [Text], row: Int) -> Columns {
  claim if succeeds { result.describes(header) }
  claim if fails Rejected(rejected) {
    rejected.problems.size > 0 and every columns: Columns { not columns.describes(header) }
  }

  if line_break_fault(header) is some(fault) { fail rejection(row, fault) }

  id = find_column(header, row, :id)
  longitude = require_column(header, row, :longitude)
  latitude = require_column(header, row, :latitude)
  code = require_column(header, row, :code)
  var padding = List<Size>()
  for at in code + 1..header.size {
    if header[at].is_blank() { padding.push(at) }
  }

  Columns { count: header.size, id, longitude, latitude, code, padding }
}

fn require_column(header: [Text], row: Int, heading: Heading) -> Size {
  claim if succeeds { is_column(header, heading.names, result) }
  claim if fails Rejected(rejected) {
    rejected.problems.size > 0
      and every column: Size { not is_column(header, heading.names, column) }
  }

  find_column(header, row, heading) else fail rejection(row, "there is no {heading.name} column")
}

fn find_column(header: [Text], row: Int, heading: Heading) -> Size? {
  claim if succeeds { is_column(header, heading.names, result) }
  claim if fails Rejected(rejected) {
    rejected.problems.size > 0
      and every column: Size? { not is_column(header, heading.names, column) }
  }

  is_match = header.map(name => heading.names.has(unicode.trim(name).lower_ascii()))
  if is_match.count(each => each) > 1 {
    fail rejection(row, "there is more than one {heading.name} column")
  }

  is_match.find(true)
}

// Stray quotes in two rows, such as ditto marks, make one cell of all that lies between them. That
// can't be told from a note of several lines, so both are refused.
fn line_break_fault(cells: [Text]) -> Text? {
  at = try cells.find_where(cell => cell.has('\n') or cell.has('\r'))
  "column {at + 1} has a line break, so a stray quote may be hiding other rows"
}

fn rejection(row: Int, message: Str) -> Rejected {
  Rejected { problems: [problem.at_row(row, message)] }
}

// Returns the row's point, or fails with the row's own faults and then with any row that it
// repeats. Either way its point is recorded in `first_rows`, for the rows below.
fn accept_row(
  codes: CodeSpec,
  columns: Columns,
  cells: [Text],
  row: Int,
  edit first_rows: Map<Identity, Int>,
) -> Point {
  spec key = identity_in(codes, columns, cells)
  spec is_repeat = key is some(found) and (old first_rows).has(found)
  proved require columns.are_in_range()
  claim succeeds == (is_sound(codes, columns, cells) and not is_repeat)
  claim every other: Identity {
    first_rows.get(other)
      == if key == other and not is_repeat { some(row) } else { (old first_rows).get(other) }
  }

  claim if succeeds {
    result.row == row and is_point_of(codes, columns, cells, result)
  }

  claim if fails Rejected(rejected) {
    rejected.problems.size > 0 and every each in rejected.problems { each.place == :row(row) }
  }

  var entry = read_entry(codes, columns, cells, row)
  if entry.point is some(point) and record_first_row(edit first_rows, point) is some(first) {
    entry.faults.push("this repeats row {first}")
  }

  if entry.faults.is_empty() and entry.point is some(point) { return point }
  fail Rejected { problems: entry.faults.map(fault => problem.at_row(row, fault)) }
}

// A row of the wrong shape has that fault alone, since its cells may be under the wrong headings.
// Any other row has all of its faults, in the order that they're found here.
fn read_entry(codes: CodeSpec, columns: Columns, cells: [Text], row: Int) -> Entry {
  if shape_fault(columns, cells) is some(fault) { return Entry { point: none, faults: [fault] } }

  var faults = List<Text>()
  if padding_fault(columns, cells) is some(fault) { faults.push(fault) }

  typed_code = unicode.trim(cells[columns.code])
  position = read_position(cells[columns.longitude], cells[columns.latitude], edit faults)
  code = read_code(codes, typed_code, edit faults)
  (some(place), some(reading)) = (position, code) else return Entry { point: none, faults }
  point = Point { row, id: read_id(columns, cells), position: place, typed_code, code: reading }
  Entry { point, faults }
}

fn shape_fault(columns: Columns, cells: [Text]) -> Text? {
  if line_break_fault(cells) is some(fault) { return fault }
  if cells.size != columns.count {
    return "expected {columns.count} cells, but found {cells.size}"
  }

  none
}

fn padding_fault(columns: Columns, cells: [Text]) -> Text? {
  at = try columns.padding.first_where(column => not cells[column].is_blank())
  "column {at + 1} has no heading, so its text may be part of the code"
}

// 0,0 is a fault, but it's still a position.
fn read_position(longitude_cell: Str, latitude_cell: Str, edit faults: List<Text>) -> Position? {
  longitude = read_degrees(longitude_cell, 180.0)
  latitude = read_degrees(latitude_cell, 90.0)
  if longitude is none { faults.push("the longitude isn't a number from -180 to 180") }
  if latitude is none { faults.push("the latitude isn't a number from -90 to 90") }
  if longitude == 0.0 and latitude == 0.0 {
    faults.push("the position is 0,0, so the receiver had no fix")
  }

  Position { longitude: try longitude, latitude: try latitude }
}

fn read_degrees(cell: Str, limit: F64) -> F64? {
  degrees = try unicode.trim(cell).to_float()
  if -limit <= degrees <= limit { degrees } else { none }
}

fn read_code(codes: CodeSpec, typed_code: Str, edit faults: List<Text>) -> FieldCode? {
  field_code.read(codes, unicode.words(typed_code)) catch BadCode(bad) {
    for each in bad.problems { faults.push(each.message()) }
    none
  }
}

fn read_id(columns: Columns, cells: [Text]) -> Text? {
  cell = cells[try columns.id]
  if cell.is_blank() { none } else { unicode.trim(cell) }
}

// Records the point's row as the first with its identity, or returns the row that already is. A
// point with no id has no identity, and never repeats.
fn record_first_row(edit first_rows: Map<Identity, Int>, point: Point) -> Int? {
  identity = Identity {
    id: try point.id,
    longitude: bits_of(point.position.longitude),
    latitude: bits_of(point.position.latitude),
    typed_code: point.typed_code,
  }

  if first_rows.get(identity) is some(first) { return first }

  first_rows.put(identity, point.row)
  none
}

// Zero and minus zero are the only two floats that are equal and have different bits.
fn bits_of(degrees: F64) -> u64 {
  if degrees == 0.0 { 0 } else { degrees.bits() }
}
