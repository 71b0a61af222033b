part of survey

// The first three lemmas show how each kind of row keeps the invariants of `read_entries`.
proof fn blank_rows_change_nothing(
  codes: CodeSpec,
  layout: Layout,
  before: [Row],
  rows: [Row],
  points: [Point],
  problems: [Problem],
) {
  require layout.fits(before), before.is_prefix_of(rows)
  require every at in before.size..rows.size { not rows[at].is_filled() }
  claim layout.fits(rows)
  claim if are_points_of(codes, layout, before, points) {
    are_points_of(codes, layout, rows, points)
  }

  claim if lists_bad_rows(codes, layout, before, problems) {
    lists_bad_rows(codes, layout, rows, problems)
  }
}

proof fn bad_row_is_listed(
  codes: CodeSpec,
  layout: Layout,
  rows: [Row],
  problems: [Problem],
  added: [Problem],
) {
  spec last = rows.size - 1

  require rows.size > 0, layout.fits(rows[..last]), rows[last].is_filled()
  require lists_bad_rows(codes, layout, rows[..last], problems)
  require not is_good_row(codes, layout.columns, rows[last].cells)
  require added.size > 0, every each in added { each.place is :row(row) and row == rows.size }

  claim layout.fits(rows) and lists_bad_rows(codes, layout, rows, problems + added)

  prove every row: Int {
    problem.names_row(problems + added, row)
      == (problem.names_row(problems, row) or row == rows.size)
  }
}

proof fn good_row_is_added(
  codes: CodeSpec,
  layout: Layout,
  rows: [Row],
  points: [Point],
  problems: [Problem],
  point: Point,
) {
  spec last = rows.size - 1

  require rows.size > 0, layout.fits(rows[..last]), rows[last].is_filled()
  require lists_bad_rows(codes, layout, rows[..last], problems)
  require is_good_row(codes, layout.columns, rows[last].cells)
  require point.row == rows.size, is_point_of(codes, layout.columns, rows[last].cells, point)

  claim layout.fits(rows) and lists_bad_rows(codes, layout, rows, problems)
  claim if are_points_of(codes, layout, rows[..last], points) {
    are_points_of(codes, layout, rows, points + [point])
  }
}

proof fn names_decide_utilities(codes: CodeSpec, layout: Layout, rows: [Row], points: [Point]) {
  require are_points_of(codes, layout, rows, points)
  claim has_one_utility_per_cable(points)

  // A cable's name is one of its point's words, and a word fits only one code.
  prove every point in points {
    codes.fit_count(point.code.cable.name) == 1
      and codes.gives(point.code.cable.name, :cable(point.code.cable))
  } by {
    unfold is_point_of(codes, layout.columns, rows[point.row - 1].cells, point)
  }
}
