part of lines

proof fn chain_is_stretch(points: [Point], all_joins: [Join], line: Line) {
  require all_joins.size == points.size
  require every at, join in all_joins { joins.is_right_join(points, at, join) }
  require line.is_chain(all_joins), line.is_finished(all_joins), line.records_cut(all_joins)
  claim line.is_stretch(points)

  prove every step in 1..line.points.size {
    joins.is_continuation(points, line.points[step - 1], line.points[step])
  }

  // If the cable had a later good point or loss, the first of them would follow this one or cut it.
  last = line.points[line.points.size - 1]
  if not stops(points[last])
      and points[last + 1..].find_where(
        point => point.shares_cable_with(points[last])
          and (point.code.loses_signal or not point.code.is_poor_fix)
      ) is some(offset) {
    next = last + 1 + offset
    if points[next].code.is_poor_fix {
      prove joins.is_cut(points, last, next)
    } else {
      // That contradicts `is_finished`.
      prove joins.is_continuation(points, last, next)
    }
  }
}
