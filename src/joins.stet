// Decides what each point is joined to. Points are named by their index in the survey.
import ./problem { Problem, Rejected }
import ./survey { Point }

pub type Join = opens(Opening) | follows(Size)

// Why a new line begins at a point.
pub type Opening = start | after_gap

// Why a point's code doesn't fit the points before it.
type Conflict = not_started | not_ended(last_row: Int)

fn Conflict.message(self, cable: Str) -> Text {
  match self {
    :not_started => "{cable} hasn't been started, or has already ended"
    :not_ended(last_row) => "{cable} is started again, but it wasn't ended at row {last_row}"
  }
}

// Returns a join for each point, or fails with every conflict.
pub fn find(points: [Point]) -> List<Join> {
  var joins = List<Join>(), problems = List<Problem>(), latest_of_cable = Map<Text, Size>()
  for at, point in points {
    cable = point.code.cable.name
    previous = latest_of_cable.get(cable)
    latest_of_cable[cable] = at
    join = join_for(points, at, previous) catch conflict {
      problems.push(problem.at_row(point.row, conflict.message(cable)))
      continue
    }

    joins.push(join)
  }

  if not problems.is_empty() { fail Rejected { problems } }
  joins
}

// `previous` is the latest earlier point with the same cable name. A cable never starts by itself,
// so that a mistyped number, such as EL11 for EL1, is reported and doesn't become a new cable.
fn join_for(points: [Point], at: Size, previous: Size?) -> Join {
  code = points[at].code
  if previous is some(last) and not points[last].code.is_end {
    if points[last].code.loses_signal {
      return :opens(if code.is_start { :start } else { :after_gap })
    }

    if code.is_start { fail Conflict.not_ended(points[last].row) }
    return :follows(last)
  }

  if not code.is_start { fail Conflict.not_started }
  :opens(:start)
}
