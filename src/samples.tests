// Helpers that build small surveys for other tests.
import ./code_spec
import ./survey { Point }

pub const sample_spec = """
  line EL electric
  line SV electric
  line W water
  start ST
  end END
  branch BR:
  lost LS
  poor PF
  depth D m
  asset MH manhole
  mark CP control point
  """

// Unicode's White_Space characters, except CR and LF.
pub const spaces = " \t\u{b}\u{c}\u{85}\u{a0}\u{1680}\u{2000}\u{2001}\u{2002}\u{2003}\u{2004}"
  + "\u{2005}\u{2006}\u{2007}\u{2008}\u{2009}\u{200a}\u{2028}\u{2029}\u{202f}\u{205f}\u{3000}"

pub const zero_widths = "\u{200b}\u{200c}\u{200d}\u{2060}\u{feff}"

// Returns a CSV file with a point for each code. The ids count from 100, and the rows from 2.
pub fn sample_csv(codes: [Str]) -> Text {
  var text = "id,lon,lat,code\n"
  for at, code in codes { text.add("{100 + at},{at},50,{code}\n") }
  text
}

pub fn sample_points(codes: [Str]) -> List<Point> {
  survey.read(code_spec.parse(sample_spec), sample_csv(codes))
}

pub fn line_break_at(row: Int, column: Int) -> Text {
  "row {row}: column {column} has a line break, so a stray quote may be hiding other rows"
}
