// Gathers joined points into the lines that are drawn.
import ./joins { Join, Opening }

// An unbroken stretch of one cable. Its points are indexes into the survey, in walking order.
pub data Line { opening: Opening, points: List<Size> }

// Returns the points that the line is drawn through: a branch's junction, and then its own.
pub fn Line.path(self) -> List<Size> {
  if @opening is :branch(junction) { [junction] + @points } else { @points }
}

// Returns the lines in the order that they were begun.
pub fn gather(all_joins: [Join]) -> List<Line> {
  var lines = List<Line>(), line_of_point = List<Size>()
  for at, join in all_joins {
    match join {
      :opens(opening) => {
        line_of_point.push(lines.size)
        lines.push(Line { opening, points: [at] })
      }
      :follows(previous) => {
        line = line_of_point[previous]
        line_of_point.push(line)
        lines[line].points.push(at)
      }
    }
  }

  lines
}

test "interleaved points are separated" {
  lines = gather([:opens(:start), :opens(:start), :follows(0), :follows(1), :follows(2)])
  expect lines.map(line => line.points) == [[0, 2, 4], [1, 3]]
}
