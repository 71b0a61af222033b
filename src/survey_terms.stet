// The terms that the claims in survey.stet are written in.
part of survey

// Whether this column, and no other, has one of these names.
spec fn is_column(header: [Text], names: [Text], column: Size?) -> Bool {
  (if column is some(at) { at < header.size }) and every at, cell in header {
    names.has(unicode.trim(cell).lower_ascii()) == (column == at)
  }
}

spec fn is_one_line(cells: [Text]) -> Bool {
  every cell in cells { not cell.has('\n') and not cell.has('\r') }
}

spec fn Columns.describes(self, header: [Text]) -> Bool {
  @count == header.size
    and is_one_line(header)
    and is_column(header, ["id"], @id)
    and is_column(header, ["longitude", "lon"], @longitude)
    and is_column(header, ["latitude", "lat"], @latitude)
    and is_column(header, ["code"], @code)
    and every at: Size {
      @padding.has(at) == (@code < at < header.size and header[at].is_blank())
    }
}

spec fn Columns.are_in_range(self) -> Bool {
  @longitude < @count
    and @latitude < @count
    and @code < @count
    and (every at in @padding { at < @count })
    and if @id is some(at) { at < @count }
}

// Whether the row's position and code can be read.
spec fn has_point(codes: CodeSpec, columns: Columns, cells: [Text]) -> Bool {
  opaque
  columns.are_in_range()
    and cells.size == columns.count
    and is_one_line(cells)
    and (number_in(cells[columns.longitude]) is some(east) and -180.0 <= east <= 180.0)
    and (number_in(cells[columns.latitude]) is some(north) and -90.0 <= north <= 90.0)
    and field_code.is_readable(codes, unicode.words(unicode.trim(cells[columns.code])))
}

spec fn number_in(cell: Str) -> F64? { unicode.trim(cell).to_float() }

// Whether the row has a point, with a fix and with no text under a blank heading after its code.
spec fn is_sound(codes: CodeSpec, columns: Columns, cells: [Text]) -> Bool {
  opaque
  has_point(codes, columns, cells)
    and (every at in columns.padding { cells[at].is_blank() })
    and not (number_in(cells[columns.longitude]) == 0.0
      and number_in(cells[columns.latitude]) == 0.0)
}

// Whether both rows have a point with an id, and agree in id, position and code.
spec fn are_same_point(codes: CodeSpec, columns: Columns, one: [Text], other: [Text]) -> Bool {
  opaque
  has_point(codes, columns, one)
    and has_point(codes, columns, other)
    and (columns.id is some(at)
      and not one[at].is_blank()
      and not other[at].is_blank()
      and unicode.trim(one[at]) == unicode.trim(other[at]))
    and number_in(one[columns.longitude]) == number_in(other[columns.longitude])
    and number_in(one[columns.latitude]) == number_in(other[columns.latitude])
    and unicode.trim(one[columns.code]) == unicode.trim(other[columns.code])
}

// The key that the row's point is kept under, if it has a point with an id.
spec fn identity_in(codes: CodeSpec, columns: Columns, cells: [Text]) -> Identity? {
  opaque
  if not has_point(codes, columns, cells) { return none }

  Identity {
    id: try read_id(columns, cells),
    longitude: bits_of(try number_in(cells[columns.longitude])),
    latitude: bits_of(try number_in(cells[columns.latitude])),
    typed_code: unicode.trim(cells[columns.code]),
  }
}

// Whether the point has this row's position, id and code.
spec fn is_point_of(codes: CodeSpec, columns: Columns, cells: [Text], point: Point) -> Bool {
  opaque
  is_sound(codes, columns, cells)
    and identical(unicode.trim(cells[columns.longitude]).to_float(), some(point.position.longitude))
    and identical(unicode.trim(cells[columns.latitude]).to_float(), some(point.position.latitude))
    and (if columns.id is some(at) and not cells[at].is_blank() {
      point.id == unicode.trim(cells[at])
    } else {
      point.id is none
    })
    and point.typed_code == unicode.trim(cells[columns.code])
    and field_code.is_reading(codes, unicode.words(point.typed_code), point.code)
}

// Where a survey's cells are in its sheet.
spec data Layout { header_row: Int, columns: Columns }

// Whether the header is the first row that isn't blank, and has these columns.
spec fn Layout.fits(self, rows: [Row]) -> Bool {
  1 <= @header_row <= rows.size
    and (every above in 0..@header_row - 1 { not rows[above].is_filled() })
    and rows[@header_row - 1].is_filled()
    and @columns.describes(rows[@header_row - 1].cells)
}

spec fn Layout.is_entry(self, rows: [Row], row: Int) -> Bool {
  0 <= @header_row < row <= rows.size and rows[row - 1].is_filled()
}

// Whether the row is sound, and doesn't repeat a point above it.
spec fn Layout.is_good(self, codes: CodeSpec, rows: [Row], row: Int) -> Bool {
  @is_entry(rows, row)
    and is_sound(codes, @columns, rows[row - 1].cells)
    and every earlier in 1..row {
      if @is_entry(rows, earlier) {
        not are_same_point(codes, @columns, rows[earlier - 1].cells, rows[row - 1].cells)
      }
    }
}

// Whether `first_rows` has the identity of each of these rows, and no other.
spec fn indexes_points(
  codes: CodeSpec,
  layout: Layout,
  rows: [Row],
  first_rows: Map<Identity, Int>,
) -> Bool {
  (every identity, row in first_rows {
    layout.is_entry(rows, row)
      and identity_in(codes, layout.columns, rows[row - 1].cells) == identity
  })
    and every row in 1..=rows.size {
      if layout.is_entry(rows, row)
          and identity_in(codes, layout.columns, rows[row - 1].cells) is some(identity) {
        first_rows.has(identity)
      }
    }
}

// Whether each row below the header that isn't blank has one point, in order, and no other has any.
spec fn are_points_of(codes: CodeSpec, layout: Layout, rows: [Row], points: [Point]) -> Bool {
  (every at in 1..points.size { points[at - 1].row < points[at].row })
    and (every point in points {
      layout.is_good(codes, rows, point.row)
        and is_point_of(codes, layout.columns, rows[point.row - 1].cells, point)
    })
    and every row in 1..=rows.size {
      if layout.is_entry(rows, row) {
        any point in points { point.row == row }
      }
    }
}

pub spec fn Point.is_on(self, cable: Str) -> Bool { @code.cable is some(own) and own.name == cable }

pub spec fn Point.has_object(self, name: Str) -> Bool {
  @code.object is some(own) and own.name == name
}

pub spec fn Point.is_mark(self) -> Bool { @code.object is some(own) and own.is_mark }

// Two points with no cable don't share one.
pub spec fn Point.shares_cable_with(self, other: Point) -> Bool {
  other.code.cable is some(cable) and @is_on(cable.name)
}

pub spec fn has_one_utility_per_cable(points: [Point]) -> Bool {
  every one in points {
    every other in points {
      if one.shares_cable_with(other) { one.code.cable == other.code.cable }
    }
  }
}

spec fn Point.has_fix(self) -> Bool { @position.longitude != 0.0 or @position.latitude != 0.0 }

spec fn Point.repeats(self, other: Point) -> Bool {
  @id is not none
    and @id == other.id
    and @position == other.position
    and @typed_code == other.typed_code
}

spec fn has_no_repeats(points: [Point]) -> Bool {
  every at, point in points {
    every earlier in 0..at { not point.repeats(points[earlier]) }
  }
}

// Whether these first rows show that the text has no header with the columns that a survey needs.
spec fn lacks_header(text: Str, seen: Sheet) -> Bool {
  seen.begins(text)
    and (seen.is_all_of(text)
      or seen.breaks_off_in(text)
      or any row in seen.rows { row.is_filled() })
    and every layout: Layout { not layout.fits(seen.rows) }
}

// Whether there's a problem at each row that isn't good, and at no other.
spec fn lists_bad_rows(codes: CodeSpec, layout: Layout, rows: [Row], problems: [Problem]) -> Bool {
  every row: Int {
    problem.names_row(problems, row)
      == (layout.is_entry(rows, row) and not layout.is_good(codes, rows, row))
  }
}

// Whether the problems are at just the text's bad rows, as far as it's CSV, and at a line only if
// it stops being CSV.
spec fn blames_bad_rows(
  codes: CodeSpec,
  text: Str,
  seen: Sheet,
  layout: Layout,
  problems: [Problem],
) -> Bool {
  layout.fits(seen.rows)
    and lists_bad_rows(codes, layout, seen.rows, problems)
    and if problem.names_line(problems) { seen.breaks_off_in(text) } else { seen.is_all_of(text) }
}
