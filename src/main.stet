// locator CODES [POINTS] [-o FILE]
//
// Reads a code spec and a CSV file of coded points, and writes the utilities' lines as GeoJSON.
import cli
import io
import system
import ./code_spec { SpecError }
import ./geojson
import ./lines { Line }
import ./problem { Problem, Rejected }
import ./survey { Point }

// Turns a utility locator's coded survey points into GeoJSON lines.
data Options {
  codes: cli.File,    // the spec that says what each code means
  points: cli.File?,  // CSV with longitude, latitude and code columns (default: standard input)
  out: cli.File?,     // save the map here instead of printing it
}

Options is cli.Cli { codes as "CODES", points as "POINTS", out as "-o --out FILE" }

const exit_bad_survey: u8 = 1
const exit_bad_input: u8 = 2
const exit_output_lost: u8 = 3

data OutputIsInput {}
data OutputLost { cause: io.Error }

// There's one way to write a map, so a survey with a problem gets none.
claim never uses files except [files.read, write_map]
claim never uses Stdout except [write_map, cli.read, cli.report]  // The last two print --help.

// It's given all the points that were read, and all the lines that were traced through them.
claim before write_map(points, all_lines, depth_unit, _) {
  (any survey.read(codes, _) returned surveyed {
    identical(surveyed, points) and codes.depth_unit == depth_unit
  })
    and any lines.trace_cables(walked) returned traced {
      identical(walked, points) and identical(traced, all_lines)
    }
}

// However the spec and the points arrived, it's never saved over a file that has either of them.
claim before write_map(_, _, _, out) {
  if out is some(file) {
    (every code_spec.parse(text) returned _ { was_seen_to_lack(file.path(), text) })
      and every survey.read(_, text) returned _ { was_seen_to_lack(file.path(), text) }
  }
}

// Whether the path was found not to be a regular file with these bytes, if there are any.
spec fn was_seen_to_lack(path: Path, input: [u8]) -> Bool {
  input.is_empty()
    or (any io.stat(seen) returned found {
      identical(seen, path)
        and not (found is some(stat) and stat.kind is :file and stat.size == input.size)
    })
    or any io.read(seen, _) returned contents { identical(seen, path) and contents != input }
}

fn convert(options: Options) {
  claim if succeeds { write_map returned _ }

  codes = code_spec.parse(read_spec(options))
  points = survey.read(codes, decode_points(read_points(options)))
  all_lines = lines.trace_cables(points)
  write_map(points, all_lines, codes.depth_unit, options.out)
}

fn write_map(points: [Point], all_lines: [Line], depth_unit: Text?, out: cli.File?) {
  proved require survey.has_one_utility_per_cable(points)
  proved require every line in all_lines { line.is_stretch(points) }
  claim before geojson.write(shown, drawn, unit, _) {
    identical(shown, points) and identical(drawn, all_lines) and unit == depth_unit
  }

  io.save_or_print(
    out?.path(),
    add => geojson.write(points, all_lines, depth_unit, add),
  ) catch cause {
    fail OutputLost { cause }
  }
}

fn read_spec(options: Options) -> Text {
  refuse_to_overwrite(io.stat(options.codes.path()), options.out)
  text = io.read_text(options.codes.path())
  refuse_to_overwrite_copy(text, options.out)
  text
}

fn read_points(options: Options) -> List<u8> {
  bytes = if options.points is some(named) {
    refuse_to_overwrite(io.stat(named.path()), options.out)
    io.reader(named.path()).read_all()
  } else if io.open_stdin() is some(redirected) {
    refuse_to_overwrite(redirected.stat(), options.out)
    redirected.read_all()
  } else {
    io.read_stdin()
  }

  refuse_to_overwrite_copy(bytes, options.out)
  bytes
}

fn refuse_to_overwrite(input: io.Stat?, out: cli.File?) {
  (some(input_stat), some(out_file)) = (input, out) else return
  if io.stat(out_file.path()) is some(out_stat) and out_stat.is_same_file(input_stat) {
    fail OutputIsInput {}
  }
}

// A pipe doesn't say which file its bytes came from, so any file that has just those is kept.
fn refuse_to_overwrite_copy(input: [u8], out: cli.File?) {
  path = out?.path() else return
  stat = io.stat(path) else return
  if stat.kind is :file and 0 < stat.size and stat.size == input.size and io.read(path) == input {
    fail OutputIsInput {}
  }
}

fn decode_points(bytes: [u8]) -> Str {
  if bytes.utf8() is some(text) { return text }

  index = bytes.split('\n').list().find_where(line => line.utf8() is none)
    else panic("invalid UTF-8 lies within a line")
  fail Rejected { problems: [Problem { place: :line(index + 1), message: "the text isn't UTF-8" }] }
}

fn report(exit_code: u8, message: Str) -> u8 {
  io.report(exit_code, "locator: {system.unquoted_line(message)}")
}

fn report_problems(problems: [Problem]) -> u8 {
  for each in problems { _ = report(exit_bad_survey, each.text()) }
  report(exit_bad_survey, "{problems.size.with_noun("problem", "problems")}, so no map was written")
}

fn main() -> u8 {
  options = cli.read<Options>("locator") catch e { return cli.report(e) }
  convert(options) catch failure {
    return match failure {
      Rejected(rejected) => report_problems(rejected.problems)
      SpecError(e) => report(exit_bad_input, "code spec: {e.message()}")
      io.Error(e) => report(exit_bad_input, "{e}")
      OutputIsInput(_) => report(exit_bad_input, "--out would overwrite an input")
      OutputLost(lost) => report(exit_output_lost, "the map couldn't be written: {lost.cause}")
    }
  }

  0
}
