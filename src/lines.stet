// Gathers joined points into the lines that are drawn.
part proofs/lines

import ./joins { Join, Opening }
import ./problem { Rejected }
import ./survey { Point }

// An unbroken stretch of one cable. Its points are indexes into the survey, in walking order. It's
// cut if the signal was lost at a poor fix, after its last point.
pub data Line { opening: Opening, points: List<Size>, is_cut: Bool = false }

// Returns the points that the line is drawn through: a branch's junction, and then its own.
pub fn Line.path(self) -> List<Size> {
  claim every from: Int, to: Int {
    @has_segment(from, to)
      == any step in 1..result.size { result[step - 1] == from and result[step] == to }
  }

  if @opening is :branch(junction) { [junction] + @points } else { @points }
}

// Whether the line is drawn straight from one of these points to the other.
spec fn Line.has_segment(self, from: Int, to: Int) -> Bool {
  (@opening is :branch(junction) and junction == from and @points.size > 0 and @points[0] == to)
    or any step in 1..@points.size { @points[step - 1] == from and @points[step] == to }
}

// Whether each point of the path was walked after all those before it.
spec fn Line.goes_forward(self) -> Bool {
  every step, at in @points {
    (if @opening is :branch(junction) { junction < at })
      and every earlier in 0..step { @points[earlier] < at }
  }
}

// Whether the line is one whole stretch of one cable's good points. It passes no end or loss, and
// it stops at one, or is cut by a loss, unless the survey has no more good points on that cable.
pub spec fn Line.is_stretch(self, points: [Point]) -> Bool {
  @points.size > 0
    and (every at in @points { at < points.size })
    and joins.is_right_opening(points, @points[0], @opening)
    and (every at in @points { points[at].shares_cable_with(points[@points[0]]) })
    and (every step in 0..@points.size - 1 { not stops(points[@points[step]]) })
    and (every at in @points { not points[at].code.is_poor_fix })
    and @is_cut
      == (any loss in 0..points.size { joins.is_cut(points, @points[@points.size - 1], loss) })
    and (@is_cut or is_last_of_stretch(points, @points[@points.size - 1]))
}

spec fn stops(point: Point) -> Bool { point.code.is_end or point.code.loses_signal }

spec fn is_last_of_stretch(points: [Point], last: Int) -> Bool {
  0 <= last < points.size
    and (stops(points[last]) or every later in last + 1..points.size {
      if points[later].shares_cable_with(points[last]) {
        points[later].code.is_poor_fix and not points[later].code.loses_signal
      }
    })
}

// Returns the survey's lines in the order that they were begun, or fails with every conflict.
pub fn trace_cables(points: [Point]) -> List<Line> {
  proved require survey.has_one_utility_per_cable(points)

  // A survey is refused for just the points whose codes don't fit, which are reported by their
  // rows.
  claim succeeds == every at in 0..points.size { joins.is_allowed(points, at) }
  claim if fails Rejected(rejected) {
    joins.lists_conflicts(points, points.size, rejected.problems)
  }

  // A segment either continues a cable, or attaches a branch where its code says.
  claim if succeeds {
    every line in result {
      every from: Int, to: Int {
        if line.has_segment(from, to) {
          joins.is_continuation(points, from, to) or joins.is_branch(points, from, to)
        }
      }
    }
  }

  // Every such segment is drawn.
  claim if succeeds {
    every from: Int, to: Int {
      if joins.is_continuation(points, from, to) or joins.is_branch(points, from, to) {
        any line in result { line.has_segment(from, to) }
      }
    }
  }

  claim if succeeds {
    every line in result { line.is_stretch(points) }
  }

  // No segment is drawn twice: lines share none, and a line never comes back to a point.
  claim if succeeds {
    every later, line in result {
      line.goes_forward() and every earlier in 0..later {
        every from: Int, to: Int {
          not (line.has_segment(from, to) and result[earlier].has_segment(from, to))
        }
      }
    }
  }

  // Whatever the codes say, no segment joins two utilities, leaves a point where the signal was
  // lost, or spans a loss on its cable.
  claim if succeeds {
    every line in result {
      every from: Int, to: Int {
        if line.has_segment(from, to) { is_harmless(points, from, to) }
      }
    }
  }

  // A point with no cable is on a line only as the junction of a branch that names it, and a
  // mark is never on one.
  claim if succeeds {
    every line in result {
      every step, at in line.path() {
        not points[at].is_mark()
          and if points[at].code.cable is none {
            step == 0 and joins.is_branch(points, at, line.points[0])
          }
      }
    }
  }

  // A poor fix is on no line, not even as a junction, and no good point of a cable is left out.
  claim if succeeds {
    every line in result {
      every at in line.path() { not points[at].code.is_poor_fix }
    }
  }

  claim if succeeds {
    every at, point in points {
      if point.code.cable is not none and not point.code.is_poor_fix {
        any line in result { line.points.has(at) }
      }
    }
  }

  all_joins = joins.find(points)
  lines = gather(all_joins)
  prove every line in lines { line.is_stretch(points) } by {
    chain_is_stretch(points, all_joins, line)
  }

  lines
}

spec fn is_harmless(points: [Point], from: Int, to: Int) -> Bool {
  0 <= from < to < points.size
    and points[to].code.cable is some(cable)
    and (if points[from].code.cable is some(parent) { parent.utility == cable.utility })
    and not points[from].code.loses_signal
    and every between in from..to {
      not (points[between].code.loses_signal
        and points[between].shares_cable_with(points[from])
        and points[between].shares_cable_with(points[to]))
    }
}

// Whether the line's points are linked by these joins, from one that opens a line.
spec fn Line.is_chain(self, all_joins: [Join]) -> Bool {
  @points.size > 0
    and (every at in @points { at < all_joins.size })
    and all_joins[@points[0]] == :opens(@opening)
    and every step in 1..@points.size { all_joins[@points[step]] == :follows(@points[step - 1]) }
}

// Whether the line is cut just if one of these joins cuts it.
spec fn Line.records_cut(self, all_joins: [Join]) -> Bool {
  @is_cut == any join in all_joins { join is :cuts(last) and @points.has(last) }
}

spec fn is_drawn(join: Join) -> Bool { join is :opens(_) | :follows(_) }

// Whether no point follows the line's last one.
spec fn Line.is_finished(self, all_joins: [Join]) -> Bool {
  @points.size > 0 and every join in all_joins { join != :follows(@points[@points.size - 1]) }
}

fn gather(all_joins: [Join]) -> List<Line> {
  // A point is followed by one later point at most, and is followed or cut only if it's on a line.
  proved require every at, join in all_joins {
    (if join is :follows(from) | :cuts(from) { from < at and is_drawn(all_joins[from]) })
      and if join is :follows(from) {
        every other in 0..at { all_joins[other] != :follows(from) }
      }
  }

  claim every line in result { line.is_chain(all_joins) }
  claim every at in 0..all_joins.size {
    if is_drawn(all_joins[at]) {
      any line in result { line.points.has(at) }
    }
  }

  claim every later, line in result {
    (every step, at in line.points {
      every earlier in 0..step { line.points[earlier] < at }
    })
      and every earlier in 0..later {
        every at in line.points { not result[earlier].points.has(at) }
      }
  }

  claim every line in result { line.is_finished(all_joins) }
  claim every line in result { line.records_cut(all_joins) }

  var lines = List<Line>(), line_of_point = List<Size?>()
  for at, join in all_joins {
    invariant line_of_point.size == at
    invariant every line in lines {
      line.is_chain(all_joins) and every own in line.points { own < at }
    }

    invariant every done, found in line_of_point {
      if found is some(line) {
        line < lines.size and lines[line].points.has(done)
      } else {
        not is_drawn(all_joins[done])
      }
    }

    invariant every index, line in lines {
      every step, own in line.points {
        line_of_point[own] == index and every earlier in 0..step { line.points[earlier] < own }
      }
    }

    match join {
      :opens(opening) => {
        line_of_point.push(lines.size)
        lines.push(Line { opening, points: [at] })
      }
      :follows(previous) => {
        line = line_of_point[previous] else panic("a point that's followed is on a line")
        line_of_point.push(line)
        lines[line].points.push(at)
      }
      :cuts(last) => {
        line = line_of_point[last] else panic("a point where a line is cut is on that line")
        line_of_point.push(none)
        lines[line].is_cut = true
      }
      :no_cable | :skipped => line_of_point.push(none)
    }
  }

  lines
}

test "interleaved points are separated" {
  lines = gather([:opens(:start), :opens(:start), :follows(0), :follows(1), :follows(2)])
  expect lines.map(line => line.points) == [[0, 2, 4], [1, 3]]
}
