part of lines

proof fn chain_is_stretch(points: [Point], all_joins: [Join], line: Line) {
  require all_joins.size == points.size
  require every at, join in all_joins { joins.is_right_join(points, at, join) }
  require line.is_chain(all_joins), line.is_finished(all_joins)
  claim line.is_stretch(points)

  prove every step in 1..line.points.size {
    joins.is_continuation(points, line.points[step - 1], line.points[step])
  }

  // If the cable had later points, the first of them would follow this one.
  last = line.points[line.points.size - 1]
  if not stops(points[last])
      and points[last + 1..].find_where(point => point.shares_cable_with(points[last]))
        is some(offset) {
    // That contradicts `is_finished`.
    prove joins.is_continuation(points, last, last + 1 + offset)
    prove all_joins[last + 1 + offset] == :follows(last)
  }
}
