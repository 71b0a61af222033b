// Decides what each point is joined to. Points are named by their index in the survey.
import ./code_spec { Cable }
import ./problem { Problem, Rejected }
import ./survey { Point }

// A poor fix is on no line. But if the signal was lost at it, it `cuts` its cable's line short, at
// the good point before it.
pub type Join = opens(Opening) | follows(Size) | no_cable | skipped | cuts(Size)

// Why a new line begins at a point.
pub type Opening = start | after_gap | branch(junction: Size)

// Whether `last` is the latest point with this cable name before `at`.
pub spec fn is_latest_of(points: [Point], cable: Str, last: Int, at: Int) -> Bool {
  0 <= last < at <= points.size
    and points[last].is_on(cable)
    and every between in last + 1..at { not points[between].is_on(cable) }
}

// Whether `last` is the latest point with this object before `at`.
spec fn is_latest_with(points: [Point], object: Str, last: Int, at: Int) -> Bool {
  0 <= last < at <= points.size
    and points[last].has_object(object)
    and every between in last + 1..at { not points[between].has_object(object) }
}

// Whether `from` is this cable's latest good point before `at`, and the cable has neither ended nor
// lost its signal there or since.
spec fn is_loose_end(points: [Point], cable: Str, from: Int, at: Int) -> Bool {
  0 <= from < at <= points.size
    and points[from].is_on(cable)
    and not points[from].code.is_poor_fix
    and not points[from].code.is_end
    and not points[from].code.loses_signal
    and every between in from + 1..at {
      if points[between].is_on(cable) {
        points[between].code.is_poor_fix and not points[between].code.loses_signal
      }
    }
}

// Whether `to` is the next good point of `from`'s cable, with no end or loss before it.
pub spec fn is_continuation(points: [Point], from: Int, to: Int) -> Bool {
  0 <= to < points.size
    and points[to].code.cable is some(cable)
    and is_loose_end(points, cable.name, from, to)
    and not points[to].code.is_poor_fix
}

// Whether the line that has reached `from` stops there, since its signal is lost at a poor fix.
pub spec fn is_cut(points: [Point], from: Int, loss: Int) -> Bool {
  0 <= loss < points.size
    and points[loss].code.cable is some(cable)
    and is_loose_end(points, cable.name, from, loss)
    and points[loss].code.is_poor_fix
    and points[loss].code.loses_signal
}

// Whether `at`'s cable lost its signal at `loss` without ending, and has had no good point since.
spec fn is_after_loss(points: [Point], loss: Int, at: Int) -> Bool {
  0 <= loss < at < points.size
    and points[at].code.cable is some(cable)
    and points[loss].is_on(cable.name)
    and points[loss].code.loses_signal
    and not points[loss].code.is_end
    and every between in loss + 1..at {
      if points[between].is_on(cable.name) { points[between].code.is_poor_fix }
    }
}

// Whether a branch code at `at` could mean the point `named` by this target.
pub spec fn is_named(points: [Point], target: Str, named: Int, at: Int) -> Bool {
  0 <= named < at <= points.size
    and ((points[named].id is some(id) and id == target)
      or is_latest_of(points, target, named, at)
      or is_latest_with(points, target, named, at))
}

// Whether `to` has a branch code that names `from`, and no other point.
pub spec fn is_branch(points: [Point], from: Int, to: Int) -> Bool {
  0 <= to < points.size
    and points[to].code.branch_target is some(target)
    and is_named(points, target, from, to)
    and every other in 0..to {
      if is_named(points, target, other, to) { other == from }
    }
}

// Whether a branch may leave `from`: it's another cable of the same utility, with a signal and a
// good fix, or an asset with no cable.
pub spec fn is_safe_junction(points: [Point], from: Int, to: Int) -> Bool {
  0 <= from < to < points.size
    and points[to].code.cable is some(branch)
    and not points[from].code.loses_signal
    and not points[from].code.is_poor_fix
    and not points[from].is_mark()
    and if points[from].code.cable is some(parent) {
      parent.name != branch.name and parent.utility == branch.utility
    }
}

// Whether this is the reason for a line to begin at `at`. A branch code outranks a start code.
pub spec fn is_right_opening(points: [Point], at: Int, opening: Opening) -> Bool {
  0 <= at < points.size and not points[at].code.is_poor_fix and match opening {
    :branch(from) => is_branch(points, from, at) and is_safe_junction(points, from, at)
    :start => points[at].code.branch_target is none and points[at].code.is_start
    :after_gap => points[at].code.branch_target is none
      and not points[at].code.is_start
      and any loss in 0..at { is_after_loss(points, loss, at) }
  }
}

pub spec fn is_right_join(points: [Point], at: Int, join: Join) -> Bool {
  0 <= at < points.size and match join {
    :follows(from) => is_continuation(points, from, at) and points[at].code.branch_target is none
    :opens(opening) => is_right_opening(points, at, opening) and has_no_predecessor(points, at)
    :no_cable => points[at].code.cable is none
    :skipped => points[at].code.is_poor_fix and every from in 0..at { not is_cut(points, from, at) }
    :cuts(from) => is_cut(points, from, at)
  }
}

pub spec fn has_no_predecessor(points: [Point], at: Int) -> Bool {
  every from in 0..at { not is_continuation(points, from, at) }
}

// Whether `last` is the latest point of `at`'s cable before it, and didn't end that cable.
pub spec fn is_open_tip(points: [Point], last: Int, at: Int) -> Bool {
  0 <= at < points.size
    and points[at].code.cable is some(cable)
    and is_latest_of(points, cable.name, last, at)
    and not points[last].code.is_end
}

spec fn crosses_antimeridian(from: Point, to: Point) -> Bool {
  (from.position.longitude - to.position.longitude).abs() > 180.0
}

// Whether a point's code fits the points before it.
pub spec fn is_allowed(points: [Point], at: Int) -> Bool {
  0 <= at < points.size
    and if points[at].code.cable is none {
      true
    } else if points[at].code.branch_target is not none {
      (every last in 0..at { not is_open_tip(points, last, at) }) and any from in 0..at {
        is_branch(points, from, at)
          and is_safe_junction(points, from, at)
          and not crosses_antimeridian(points[from], points[at])
      }
    } else if points[at].code.is_start {
      every last in 0..at {
        if is_open_tip(points, last, at) { points[last].code.loses_signal }
      }
    } else {
      (any last in 0..at { is_open_tip(points, last, at) }) and every from in 0..at {
        if is_continuation(points, from, at) { not crosses_antimeridian(points[from], points[at]) }
      }
    }
}

// Whether the problems are at the rows of just the points before `end` that aren't allowed.
pub spec fn lists_conflicts(points: [Point], end: Int, problems: [Problem]) -> Bool {
  0 <= end <= points.size and every row: Int {
    problem.names_row(problems, row)
      == any at in 0..end { points[at].row == row and not is_allowed(points, at) }
  }
}

// Why a point's code doesn't fit the points before it.
type Conflict =
  | not_started
  | not_ended(last_row: Int)
  | unknown_target(Text)
  | ambiguous_target(Text)
  | branch_from_itself
  | branch_from_other_utility(junction_row: Int, utility: Text)
  | branch_from_loss(junction_row: Int)
  | branch_from_mark(junction_row: Int)
  | branch_from_poor_fix(junction_row: Int)
  | crosses_antimeridian(from_row: Int)

fn Conflict.message(self, cable: Str) -> Text {
  match self {
    :not_started => "{cable} hasn't been started, or has already ended"
    :not_ended(last_row) => "{cable} is started again, but it wasn't ended at row {last_row}"
    :unknown_target(target) => "unknown branch: no earlier point or cable is called \"{target}\""
    :ambiguous_target(target) => "ambiguous branch: \"{target}\" names more than one earlier point"
    :branch_from_itself => "{cable} can't branch from itself: give the branch a name of its own"
    :branch_from_other_utility(row, utility) =>
      "{cable} can't branch from row {row}, which is another utility ({utility})"
    :branch_from_loss(row) => "{cable} can't branch from row {row}, where the signal was lost"
    :branch_from_mark(row) => "{cable} can't branch from row {row}, which is a mark"
    :branch_from_poor_fix(row) => "{cable} can't branch from row {row}, which is a poor fix"
    :crosses_antimeridian(row) => "{cable} can't be drawn from row {row} across longitude 180"
  }
}

// What a later point needs to know of those that have been walked so far.
type Walked {
  // The points, by the names that a later code can call them.
  latest_of_cable: Map<Text, Size> = Map(),
  latest_with_object: Map<Text, Size> = Map(),
  latest_with_id: Map<Text, Size> = Map(),
  repeated_ids: Set<Text> = Set(),
  // For a poor fix, the good point before it that its line will go on from, so that a long run of
  // poor fixes isn't searched again. There's none if the signal was lost at that point or since.
  loose_end_at_poor_fix: Map<Size, Size> = Map(),
}

// Whether this describes exactly the points before `at`.
spec fn Walked.covers(self, points: [Point], at: Int) -> Bool {
  0 <= at <= points.size
    and (every cable, last in @latest_of_cable { is_latest_of(points, cable, last, at) })
    and (every object, last in @latest_with_object { is_latest_with(points, object, last, at) })
    and (every id, last in @latest_with_id { last < at and points[last].id == id })
    and (every id in @repeated_ids {
      @latest_with_id.get(id) is some(last) and any first in 0..last { points[first].id == id }
    })
    and (every poor, _ in @loose_end_at_poor_fix { poor < at })
    and (every cable, last in @latest_of_cable {
      if points[last].code.is_poor_fix {
        every from: Int {
          is_loose_end(points, cable, from, at)
            == (@loose_end_at_poor_fix.get(last) is some(kept) and kept == from)
        }
      }
    })
    and every earlier in 0..at {
      (if points[earlier].code.cable is some(cable) { @latest_of_cable.has(cable.name) })
        and (if points[earlier].code.object is some(object) {
          @latest_with_object.has(object.name)
        })
        and if points[earlier].id is some(id) {
          @latest_with_id.get(id) == earlier or @repeated_ids.has(id)
        }
    }
}

fn Walked.add(edit self, points: [Point], at: Size) {
  proved require at < points.size and @covers(points, at)
  claim @covers(points, at + 1)

  point = points[at]
  if point.code.cable is some(cable) {
    if point.code.is_poor_fix
        and not point.code.loses_signal
        and @latest_of_cable.get(cable.name) is some(last)
        and @loose_end(points, last) is some(from) {
      @loose_end_at_poor_fix[at] = from
    }

    @latest_of_cable[cable.name] = at
  }

  if point.code.object is some(object) { @latest_with_object[object.name] = at }
  if point.id is some(id) {
    if @latest_with_id.has(id) { @repeated_ids.add(id) }
    @latest_with_id[id] = at
  }
}

// Returns the cable's latest point, unless it has none or has ended there.
fn Walked.open_tip(self, points: [Point], cable: Str) -> Size? {
  last = try @latest_of_cable.get(cable)
  if points[last].code.is_end { none } else { last }
}

// Returns the good point that a cable's line would go on from, if `last` is its latest point.
fn Walked.loose_end(self, points: [Point], last: Size) -> Size? {
  code = points[last].code
  if code.is_poor_fix { return @loose_end_at_poor_fix.get(last) }
  if code.is_end or code.loses_signal { none } else { last }
}

// Returns the one point that a branch's target names.
fn Walked.resolve(self, target: Str) -> Size {
  if @repeated_ids.has(target) { fail Conflict.ambiguous_target(target) }

  by_id = @latest_with_id.get(target)
  by_cable = @latest_of_cable.get(target)
  by_object = @latest_with_object.get(target)
  named = by_id else by_cable else by_object else fail Conflict.unknown_target(target)
  if [by_cable, by_object].any(other => other is some(at) and at != named) {
    fail Conflict.ambiguous_target(target)
  }

  named
}

// Returns a join for each point, or fails with every conflict.
pub fn find(points: [Point]) -> List<Join> {
  claim if succeeds {
    result.size == points.size and every at, join in result { is_right_join(points, at, join) }
  }

  claim succeeds == every at in 0..points.size { is_allowed(points, at) }
  claim if fails Rejected(rejected) { lists_conflicts(points, points.size, rejected.problems) }

  var joins = List<Join>(), problems = List<Problem>(), walked = Walked {}
  for at, point in points {
    invariant if problems.is_empty() {
      joins.size == at and every done, join in joins { is_right_join(points, done, join) }
    }

    invariant problems.is_empty() == every done in 0..at { is_allowed(points, done) }
    invariant lists_conflicts(points, at, problems)

    if point.code.cable is some(cable) {
      joins.push(join_for(points, at, cable, walked)) catch conflict {
        problems.push(problem.at_row(point.row, conflict.message(cable.name)))
      }
    } else {
      joins.push(:no_cable)
    }

    walked.add(points, at)
  }

  if not problems.is_empty() { fail Rejected { problems } }
  joins
}

fn join_for(points: [Point], at: Size, cable: Cable, walked: Walked) -> Join {
  proved require at < points.size and points[at].code.cable == cable and walked.covers(points, at)
  claim succeeds == is_allowed(points, at)

  // A refused point is still walked, so that its mistake is reported only once. If that's a poor
  // fix on a cable that wasn't started, the cable then has neither a loose end nor a loss, and its
  // next good point is wrongly `after_gap`. That does no harm, since such a survey gets no map.
  claim if succeeds and (every earlier in 0..at { is_allowed(points, earlier) }) {
    is_right_join(points, at, result)
  }

  tip = walked.open_tip(points, cable.name) else return join_new_cable(points, at, cable, walked)
  if points[at].code.is_poor_fix {
    return join_poor_fix(points[at], walked.loose_end(points, tip))
  }

  proof open_cable_has_loose_end_or_loss(points, cable.name, tip, at)
  join_open_cable(points, at, tip, walked)
}

// A cable never starts by itself, so that a mistyped number, such as EL11 for EL1, is reported and
// doesn't become a new cable.
fn join_new_cable(points: [Point], at: Size, cable: Cable, walked: Walked) -> Join {
  code = points[at].code
  if code.branch_target is some(target) {
    junction = walked.resolve(target)
    if conflict_for_any_branch(points[junction]) is some(conflict) { fail conflict }
    if conflict_with_parent(points[junction], cable) is some(conflict) { fail conflict }
    check_span(points[junction], points[at])
    return :opens(:branch(junction))
  }

  if not code.is_start { fail Conflict.not_started }
  :opens(:start)
}

fn join_poor_fix(point: Point, loose_end: Size?) -> Join {
  if point.code.loses_signal and loose_end is some(from) { :cuts(from) } else { :skipped }
}

// Joins a good point to its cable, whose latest point is `tip`.
fn join_open_cable(points: [Point], at: Size, tip: Size, walked: Walked) -> Join {
  code = points[at].code
  if code.branch_target is some(target) {
    fail conflict_for_open_branch(points, tip, target, walked)
  }

  if code.is_start {
    if not points[tip].code.loses_signal { fail Conflict.not_ended(points[tip].row) }
    return :opens(:start)
  }

  from = walked.loose_end(points, tip) else return :opens(:after_gap)
  check_span(points[from], points[at])
  :follows(from)
}

// An open cable can never branch, so this only chooses the message. Ending the cable wouldn't mend
// a branch from a mark or a poor fix, so those come first.
fn conflict_for_open_branch(points: [Point], tip: Size, target: Str, walked: Walked) -> Conflict {
  not_ended = Conflict.not_ended(points[tip].row)
  junction = walked.resolve(target) catch _ { return not_ended }
  conflict_for_any_branch(points[junction]) else not_ended
}

// Returns why no cable at all may branch from this point.
fn conflict_for_any_branch(junction: Point) -> Conflict? {
  if junction.code.is_mark() { return :branch_from_mark(junction.row) }
  if junction.code.is_poor_fix { return :branch_from_poor_fix(junction.row) }
  none
}

// Returns why this branch can't leave the cable that its junction is on.
fn conflict_with_parent(junction: Point, branch: Cable) -> Conflict? {
  parent = try junction.code.cable  // Any cable may leave an asset that has none.
  if parent.name == branch.name { return :branch_from_itself }
  if parent.utility != branch.utility {
    return :branch_from_other_utility(junction.row, parent.utility)
  }

  // The code doesn't say which way the signal was lost, so the branch might cross the gap.
  if junction.code.loses_signal { return :branch_from_loss(junction.row) }
  none
}

// GeoJSON would draw such a segment the long way round the globe.
fn check_span(from: Point, to: Point) {
  if (from.position.longitude - to.position.longitude).abs() > 180.0 {
    fail Conflict.crosses_antimeridian(from.row)
  }
}

// Going back over an open cable's poor fixes leads to a loss or a good point, since no cable begins
// with a poor fix.
proof fn open_cable_has_loose_end_or_loss(points: [Point], cable: Str, last: Int, at: Int) {
  require 0 <= last < at < points.size, points[last].is_on(cable), points[at].is_on(cable)
  require not points[last].code.is_end
  require every between in last + 1..at {
    if points[between].is_on(cable) {
      points[between].code.is_poor_fix and not points[between].code.loses_signal
    }
  }

  claim if every earlier in 0..at { is_allowed(points, earlier) } {
    any from in 0..at {
      is_loose_end(points, cable, from, at) or is_after_loss(points, from, at)
    }
  }

  decreases last

  if points[last].code.is_poor_fix
      and not points[last].code.loses_signal
      and points[..last].find_last_where(point => point.is_on(cable)) is some(previous)
      and not points[previous].code.is_end {
    open_cable_has_loose_end_or_loss(points, cable, previous, at)
  }
}
