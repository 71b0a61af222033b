// locator CODES [POINTS] [-o FILE]
//
// Reads a code spec and a CSV file of coded points, and writes the utilities' lines as GeoJSON.
import cli
import io
import system
import ./code_spec { SpecError }
import ./geojson
import ./lines { Line }
import ./problem { Problem, Rejected }
import ./survey { Point }

// Turns a utility locator's coded survey points into GeoJSON lines.
data Options {
  codes: cli.File,    // the spec that says what each code means
  points: cli.File?,  // CSV with longitude, latitude and code columns (default: standard input)
  out: cli.File?,     // save the map here instead of printing it
}

Options is cli.Cli { codes as "CODES", points as "POINTS", out as "-o --out FILE" }

const exit_bad_survey: u8 = 1
const exit_bad_input: u8 = 2
const exit_output_lost: u8 = 3

data OutputIsInput {}
data OutputLost { cause: io.Error }

// There's one way to write a map, so a survey with a problem gets none.
claim never uses files except [files.read, write_map]
claim never uses Stdout except [write_map, cli.read, cli.report]  // The last two print --help.

// It's given all the points that were read, and all the lines that were traced through them.
claim before write_map(points, all_lines, depth_unit, _) {
  (any survey.read(codes, _) returned surveyed {
    identical(surveyed, points) and codes.depth_unit == depth_unit
  })
    and any lines.trace_cables(walked) returned traced {
      identical(walked, points) and identical(traced, all_lines)
    }
}

// However the spec and the points arrived, it's never saved over a file that has either of them.
claim before write_map(_, _, _, out) {
  if out is some(file) {
    (every code_spec.parse(text) returned _ { was_seen_to_lack(file.path(), text) })
      and every survey.read(_, text) returned _ { was_seen_to_lack(file.path(), text) }
  }
}

// Whether the path was found not to be a regular file with these bytes, if there are any.
spec fn was_seen_to_lack(path: Path, input: [u8]) -> Bool {
  input.is_empty()
    or (any io.stat(seen) returned found {
      identical(seen, path)
        and not (found is some(stat) and stat.kind is :file and stat.size == input.size)
    })
    or any io.read(seen, _) returned contents { identical(seen, path) and contents != input }
}

fn convert(options: Options) {
  claim if succeeds { write_map returned _ }

  codes = code_spec.parse(read_spec(options))
  points = survey.read(codes, decode_points(read_points(options)))
  all_lines = lines.trace_cables(points)
  write_map(points, all_lines, codes.depth_unit, options.out)
}

fn write_map(points: [Point], all_lines: [Line], depth_unit: Text?, out: cli.File?) {
  proved require survey.has_one_utility_per_cable(points)
  proved require every line in all_lines { line.is_stretch(points) }
  claim before geojson.write(shown, drawn, unit, _) {
    identical(shown, points) and identical(drawn, all_lines) and unit == depth_unit
  }

  io.save_or_print(
    out?.path(),
    add => geojson.write(points, all_lines, depth_unit, add),
  ) catch cause {
    fail OutputLost { cause }
  }
}

fn read_spec(options: Options) -> Text {
  bytes = read_input(:text_file(options.codes.path()), options.out)
  bytes.into_text() else panic("a text file's UTF-8 is checked as it's read")
}

fn read_points(options: Options) -> List<u8> {
  input: Input = if options.points is some(named) {
    :file(named.path())
  } else if io.open_stdin() is some(file) {
    :redirected(file)
  } else {
    :piped
  }

  read_input(input, options.out)
}

// Reads an input, and fails if saving the map would replace it. That takes two checks:
// - A pipe doesn't say which file its bytes came from, so only comparing the bytes can find it.
// - The bytes don't find a file that's empty, isn't a regular file or has changed since it was
//   read. So where the input's own file is known, that's compared too, before any error in reading
//   it.
fn read_input(input: Input, out: cli.File?) -> List<u8> {
  if is_same_file(out, input.stat()) { fail OutputIsInput {} }

  bytes = input.read_all()
  if has_same_bytes(out, bytes) { fail OutputIsInput {} }
  bytes
}

fn is_same_file(out: cli.File?, input: io.Stat?) -> Bool {
  (some(out_file), some(input_stat)) = (out, input) else return false
  io.stat(out_file.path()) is some(out_stat) and out_stat.is_same_file(input_stat)
}

fn has_same_bytes(out: cli.File?, input: [u8]) -> Bool {
  path = out?.path() else return false
  stat = io.stat(path) else return false
  stat.kind is :file and 0 < stat.size and stat.size == input.size and io.read(path) == input
}

// The last two are standard input.
type Input = text_file(Path) | file(Path) | redirected(io.File) | piped

fn Input.stat(self) -> io.Stat? {
  match self {
    :text_file(path) | :file(path) => io.stat(path)
    :redirected(file) => file.stat()
    :piped => none
  }
}

fn Input.read_all(self) -> List<u8> {
  match self {
    :text_file(path) => io.read_text(path).into_bytes()
    :file(path) => io.reader(path).read_all()
    :redirected(file) => file.read_all()
    :piped => io.read_stdin()
  }
}

fn decode_points(bytes: [u8]) -> Str {
  if bytes.utf8() is some(text) { return text }

  index = bytes.split('\n').list().find_where(line => line.utf8() is none)
    else panic("invalid UTF-8 lies within a line")
  fail Rejected { problems: [Problem { place: :line(index + 1), message: "the text isn't UTF-8" }] }
}

fn report(exit_code: u8, message: Str) -> u8 {
  io.report(exit_code, "locator: {system.unquoted_line(message)}")
}

fn report_problems(problems: [Problem]) -> u8 {
  for each in problems { _ = report(exit_bad_survey, each.text()) }
  report(exit_bad_survey, "{problems.size.with_noun("problem", "problems")}, so no map was written")
}

fn main() -> u8 {
  options = cli.read<Options>("locator") catch e { return cli.report(e) }
  convert(options) catch failure {
    return match failure {
      Rejected(rejected) => report_problems(rejected.problems)
      SpecError(e) => report(exit_bad_input, "code spec: {e.message()}")
      io.Error(e) => report(exit_bad_input, "{e}")
      OutputIsInput(_) => report(exit_bad_input, "--out would overwrite an input")
      OutputLost(lost) => report(exit_output_lost, "the map couldn't be written: {lost.cause}")
    }
  }

  0
}
