part of survey

// The first three lemmas show how each kind of row keeps the invariants of `read_entries`.
proof fn blank_rows_change_nothing(
  codes: CodeSpec,
  layout: Layout,
  before: [Row],
  rows: [Row],
  points: [Point],
  problems: [Problem],
  first_rows: Map<Identity, Int>,
) {
  require layout.fits(before), before.is_prefix_of(rows)
  require every at in before.size..rows.size { not rows[at].is_filled() }
  claim layout.fits(rows)
  claim if are_points_of(codes, layout, before, points) {
    are_points_of(codes, layout, rows, points)
  }

  claim if lists_bad_rows(codes, layout, before, problems) {
    lists_bad_rows(codes, layout, rows, problems)
  }

  claim if indexes_points(codes, layout, before, first_rows) {
    indexes_points(codes, layout, rows, first_rows)
  }
}

proof fn bad_row_is_listed(
  codes: CodeSpec,
  layout: Layout,
  rows: [Row],
  problems: [Problem],
  added: [Problem],
) {
  spec last = rows.size - 1

  require rows.size > 0, layout.fits(rows[..last]), rows[last].is_filled()
  require lists_bad_rows(codes, layout, rows[..last], problems)
  require not layout.is_good(codes, rows, rows.size)
  require added.size > 0, every each in added { each.place is :row(row) and row == rows.size }

  claim layout.fits(rows) and lists_bad_rows(codes, layout, rows, problems + added)

  prove every row: Int {
    problem.names_row(problems + added, row)
      == (problem.names_row(problems, row) or row == rows.size)
  }
}

proof fn good_row_is_added(
  codes: CodeSpec,
  layout: Layout,
  rows: [Row],
  points: [Point],
  problems: [Problem],
  point: Point,
) {
  spec last = rows.size - 1

  require rows.size > 0, layout.fits(rows[..last]), rows[last].is_filled()
  require lists_bad_rows(codes, layout, rows[..last], problems)
  require layout.is_good(codes, rows, rows.size)
  require point.row == rows.size, is_point_of(codes, layout.columns, rows[last].cells, point)

  claim layout.fits(rows) and lists_bad_rows(codes, layout, rows, problems)
  claim if are_points_of(codes, layout, rows[..last], points) {
    are_points_of(codes, layout, rows, points + [point])
  }
}

// Looking the last row up in `first_rows` is as good as comparing it with every row above.
proof fn repeat_is_found(
  codes: CodeSpec,
  layout: Layout,
  rows: [Row],
  first_rows: Map<Identity, Int>,
) {
  spec last = rows.size - 1

  require rows.size > 0, layout.fits(rows[..last]), rows[last].is_filled()
  require indexes_points(codes, layout, rows[..last], first_rows)

  claim layout.is_good(codes, rows, rows.size)
    == (is_sound(codes, layout.columns, rows[last].cells)
      and not (identity_in(codes, layout.columns, rows[last].cells) is some(key)
        and first_rows.has(key)))

  prove every earlier in 0..last {
    are_same_point(codes, layout.columns, rows[earlier].cells, rows[last].cells)
      == (identity_in(codes, layout.columns, rows[last].cells) is some(key)
        and identity_in(codes, layout.columns, rows[earlier].cells) == key)
  } by {
    // Two rows have the same point just when they have the same key.
    identities_match(codes, layout.columns, rows[earlier].cells, rows[last].cells)
  }
}

proof fn identities_match(codes: CodeSpec, columns: Columns, one: [Text], other: [Text]) {
  claim are_same_point(codes, columns, one, other)
    == (identity_in(codes, columns, other) is some(key) and identity_in(codes, columns, one) == key)
}

proof fn names_decide_utilities(codes: CodeSpec, layout: Layout, rows: [Row], points: [Point]) {
  require are_points_of(codes, layout, rows, points)
  claim has_one_utility_per_cable(points)

  // A cable's name is one of its point's words, and a word fits only one code.
  prove every point in points {
    if point.code.cable is some(cable) {
      codes.fit_count(cable.name) == 1 and codes.gives(cable.name, :cable(cable))
    }
  } by {
    unfold is_point_of(codes, layout.columns, rows[point.row - 1].cells, point)
  }
}

proof fn points_are_undamaged(codes: CodeSpec, layout: Layout, rows: [Row], points: [Point]) {
  require are_points_of(codes, layout, rows, points)
  claim every point in points { point.has_fix() }
  claim has_no_repeats(points)

  prove every point in points { point.has_fix() }

  prove every at, point in points {
    every earlier in 0..at { not point.repeats(points[earlier]) }
  } by {
    rows_show_repeats(
      codes,
      layout.columns,
      rows[points[earlier].row - 1].cells,
      rows[point.row - 1].cells,
      points[earlier],
      point,
    )
  }
}

proof fn rows_show_repeats(
  codes: CodeSpec,
  columns: Columns,
  earlier_cells: [Text],
  cells: [Text],
  earlier: Point,
  point: Point,
) {
  require is_point_of(codes, columns, earlier_cells, earlier),
    is_point_of(codes, columns, cells, point)
  claim point.repeats(earlier) == are_same_point(codes, columns, earlier_cells, cells)
}
