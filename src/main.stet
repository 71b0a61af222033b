// locator CODES [POINTS]
//
// Reads a code spec and a CSV file of coded points, and prints the utilities' lines as GeoJSON.
import cli
import io
import system
import ./code_spec { SpecError }
import ./geojson
import ./joins
import ./lines
import ./problem { Problem, Rejected }
import ./survey

// Turns a utility locator's coded survey points into GeoJSON lines.
data Options {
  codes: cli.File,    // the spec that says what each code means
  points: cli.File?,  // CSV with longitude, latitude and code columns (default: standard input)
}

Options is cli.Cli { codes as "CODES", points as "POINTS" }

const exit_bad_survey: u8 = 1
const exit_bad_input: u8 = 2
const exit_output_lost: u8 = 3

data OutputLost { cause: io.Error }

fn convert(options: Options) {
  codes = code_spec.parse(io.read_text(options.codes.path()))
  points = survey.read(codes, read_points_text(options.points))
  all_lines = lines.gather(joins.find(points))
  io.with_stdout(add => geojson.write(points, all_lines, codes.depth_unit, add)) catch cause {
    fail OutputLost { cause }
  }
}

fn read_points_text(file: cli.File?) -> Text {
  bytes = io.reader_or_stdin(file?.path()).read_all()
  if bytes.utf8() is some(text) { return text }

  index = bytes.split('\n').list().find_where(line => line.utf8() is none)
    else panic("invalid UTF-8 lies within a line")
  fail Rejected { problems: [Problem { place: :line(index + 1), message: "the text isn't UTF-8" }] }
}

fn report(exit_code: u8, message: Str) -> u8 {
  io.report(exit_code, "locator: {system.unquoted_line(message)}")
}

fn report_problems(problems: [Problem]) -> u8 {
  for each in problems { _ = report(exit_bad_survey, each.text()) }
  report(exit_bad_survey, "{problems.size.with_noun("problem", "problems")}, so no map was written")
}

fn main() -> u8 {
  options = cli.read<Options>("locator") catch e { return cli.report(e) }
  convert(options) catch failure {
    return match failure {
      Rejected(rejected) => report_problems(rejected.problems)
      SpecError(e) => report(exit_bad_input, "code spec: {e.message()}")
      io.Error(e) => report(exit_bad_input, "{e}")
      OutputLost(lost) => report(exit_output_lost, "the map couldn't be written: {lost.cause}")
    }
  }

  0
}
