import ./samples { line_break_at, spaces, zero_widths }

fn read_sample(text: Str) -> List<Point> {
  read(code_spec.parse("line EL electric\nstart ST"), text)
}

fn problems_in(text: Str) -> List<Text> {
  _ = read_sample(text) catch Rejected(rejected) {
    return rejected.problems.map(each => each.text())
  }

  []
}

test "columns are found by name" {
  points = read_sample("\u{feff}Code,note, LAT,Lon,ID\r\n EL1 ST ,\"a, b\", 51.5,-0.125,P7\r\n")
  expect points.size == 1
  expect points[0].row == 2 and points[0].id == "P7" and points[0].typed_code == "EL1 ST"
  expect points[0].position == Position { longitude: -0.125, latitude: 51.5 }
}

test "an id is optional" {
  text = each("lon,lat,code\n1,2,EL", "id,lon,lat,code\n ,1,2,EL")
  expect read_sample(text)[0].id is none
}

test "rows are numbered as in a spreadsheet, and a blank one may have a line break" {
  points = read_sample("lon,lat,code,note\n\n1,2,EL,\n,,,\" \r\n\"\n3,4,EL,\n")
  expect points.map(point => point.row) == [3, 5]
}

test "a row between stray quotes is noticed, whatever is in it" {
  hidden = each("1,2,XX", ",,EL", "")
  expect problems_in("lon,lat,code,note\n0,0,EL ST,\"\n{hidden},\"\n")
    == [line_break_at(row: 2, column: 4)]
}

test "a note may have commas, numbers and quotes" {
  note = each("1,2,EL,", `by wall, 4"" duct`, `""`, "by the gate\u{2028}old\u{85}wet")
  expect read_sample("lon,lat,code,note\n0,1,EL ST,\"{note}\"\n").size == 1
}

test "a note can't have several lines" {
  note = each("by the wall\nring first", "depths:\r\n0.5, 0.6, 0.7", "old\rwet", "\n")
  expect problems_in("lon,lat,code,note\n0,1,EL ST,\"{note}\"\n")
    == [line_break_at(row: 2, column: 4)]
}

test "a row with a line break is reported for that alone, at the first, and isn't a point" {
  rows = [
    "id,lon,lat,code", "1,1,2,\"EL\n\"", "1,1,2,EL", "\"1\r\",1,2,EL", "2,\"0\n\",\"0\n\",XX",
    "3,\"a\nb\"", "4,1,2,EL,,\"\n\"", "5,1,2,XX",
  ]
  expect problems_in(rows.join("\n")) == [
    line_break_at(row: 2, column: 4),
    line_break_at(row: 4, column: 1),
    line_break_at(row: 5, column: 2),
    line_break_at(row: 6, column: 2),
    line_break_at(row: 7, column: 6),
    `row 8: unknown code "XX"`,
  ]
}

test "a header with a line break is reported for that alone" {
  header = each("lon,\"lat\n\",code", "lon,\"lat,code\r1,2\"", "id,\"\n\",id")
  expect problems_in("\n{header}\n1,2,EL\n") == [line_break_at(row: 2, column: 2)]
}

table Note | text: Str {
  plain    | "verge"
  ditto    | `"`
  opening  | `"by wall, north`
  inches   | `duct 4"`
  quoted   | `"by wall, 4"" duct"`
}

// Three notes for the header, and for each of three rows.
type Notes = [Note; 12]

// Expects the survey to be accepted just when each line is a whole row by itself, with every point.
fn expect_a_point_for_each_line(notes: Notes) {
  rows: List<List<Str>> = [
    ["lon", "lat", "code"],
    ["1", "50", "EL1"],
    ["2", "50", "EL2"],
    ["3", "50", "EL3"],
  ]
  for column in 0..=3 {
    var lines = List<Text>()
    for at, cells in rows {
      typed = notes[3 * at..3 * at + 3].map(note => note.text)
      lines.push((cells[..column] + typed + cells[column..]).join(","))
    }

    widths = lines.map(line => csv.rows(line, ',')[0].size catch _ { 0 })
    if widths.all(width => width > 0 and width == widths[0]) {
      expect read_sample(lines.join("\n"))
          .map(point => "{point.row}: {point.position.longitude} {point.typed_code}")
        == ["2: 1 EL1", "3: 2 EL2", "4: 3 EL3"]
    } else {
      expect read_sample(lines.join("\n")) fails Rejected { .. }
    }
  }
}

test "wherever there are ditto marks, each line is a point or the survey is refused" {
  for dittos in 0..1 << 12 {
    var notes: Notes = [:plain; 12]
    for at in 0..12 {
      if ((dittos >> at) & 1) == 1 { notes[at] = :ditto }
    }

    expect_a_point_for_each_line(notes)
  }
}

test "whatever quotes its notes have, each line is a point or the survey is refused" (
  placed: List<(u8, Note)>,
) {
  var notes: Notes = [:plain; 12]
  for (at, note) in placed { notes[at % 12] = note }
  expect_a_point_for_each_line(notes)
}

test "a header needs each column once" {
  expect problems_in("") == ["row 1: there is no header row"]
  expect problems_in("lon,code") == ["row 1: there is no latitude column"]
  expect problems_in("lon,lat,code,longitude") == ["row 1: there is more than one longitude column"]
}

test "a position has to be on the globe" {
  expect problems_in("lon,lat,code\n-180,90,EL\n180,-90,EL").is_empty()
  expect problems_in("lon,lat,code\n{each("180.01", "-181", "", "nan", "inf", "1W")},0,EL")
    == ["row 2: the longitude isn't a number from -180 to 180"]
}

test "a position too small to tell from 0,0 has no fix, and the next larger one is fine" {
  expect problems_in("lon,lat,code\n{each("1e-999", "-1e-999", ".0", "00.")},0,EL")
    == ["row 2: the position is 0,0, so the receiver had no fix"]
  expect problems_in("lon,lat,code\n5e-324,0,EL\n0,-5e-324,EL").is_empty()
}

test "every row's problems are reported, up to where the CSV is broken" {
  expect problems_in("lon,lat,code\n0,91,XX\n0,0\n0,1,EL\n0,1,\n0,0,\"EL") == [
    "row 2: the latitude isn't a number from -90 to 90",
    `row 2: unknown code "XX"`,
    "row 3: expected 3 cells, but found 2",
    "row 5: the code names no cable",
    "line 6: a quote isn't closed",
  ]
}

test "damage that can't be told from a good survey isn't guessed at" {
  expect read_sample("lon,lat,code,note\n1,2,EL,ST\n").map(point => point.typed_code) == ["EL"]
  expect read_sample("lon,lat,code\n1,2,EL\n1,2,EL\n").map(point => point.row) == [2, 3]
  expect read_sample("lon,lat,code\n1,2,EL12 ST\n1,3,EL1").map(point => point.typed_code)
    == ["EL12 ST", "EL1"]
}

test "a position that's cut short, or that a code spills into, is read as it stands" {
  expect read_sample("code,lon,lat\nEL,-1.257,5")[0].position
    == Position { longitude: -1.257, latitude: 5.0 }
  expect read_sample("code,lon,lat,height\nEL1,65,-1.257,51.752")[0].position
    == Position { longitude: 65.0, latitude: -1.257 }
}

test "a copy that was rewritten, or whose ids have another heading, isn't a repeat" {
  (heading, again) =
    each(("id", "2,-1.25700004"), ("id", "002,-1.2570000"), ("Point ID", "002,-1.25700004"))
  expect read_sample("{heading},lon,lat,code\n002,-1.25700004,51,EL\n{again},51,EL").size == 2
}

test "a repeat goes by the numbers in a position, and by the text of an id and a code" {
  rows = [
    "id,lon,lat,code", "1,0,2,EL ST", "01,0,2,EL ST", "1,0,2,EL  ST", "1,0,2,ST EL", "1,2,0,EL ST",
    " 1,-0,2.0,EL ST ", "1,0,2,EL ST",
  ]
  expect problems_in(rows.join("\n")) == ["row 7: this repeats row 2", "row 8: this repeats row 2"]
}

test "one kind of damage doesn't hide another, or an unknown code" {
  expect problems_in("id,lon,lat,code,,\n1,1,2,EL,a,b\n1,1,2,EL,,\n1,0,0,XX,,c\n") == [
    "row 2: column 5 has no heading, so its text may be part of the code",
    "row 3: this repeats row 2",
    "row 4: column 6 has no heading, so its text may be part of the code",
    "row 4: the position is 0,0, so the receiver had no fix",
    `row 4: unknown code "XX"`,
  ]
}

test "any space may be around a heading, id, position or code, or between a code's words" {
  space = "{each(spaces.char_list())}"
  text = "~id~,~lon~,~lat~,~code~\n~P~1~,~1~,~2~,~EL~~ST~\n~,1,2,EL\n~,1,2,EL\n".replace("~", space)
  points = read_sample(text)
  expect points.map(point => point.id) == [some("P{space}1"), none, none]
  expect points[0].position == Position { longitude: 1.0, latitude: 2.0 }
  expect points[0].typed_code == "EL{space}{space}ST" and points[0].code.is_start
  expect problems_in(text + "P~1,1,2,EL~~ST".replace("~", space)) == ["row 5: this repeats row 2"]
}

test "codes with different kinds of space inside aren't repeats" {
  expect read_sample("id,lon,lat,code\n1,1,2,EL ST\n1,1,2,EL\u{a0}ST").size == 2
}

test "a zero-width character isn't a space, though an id of nothing else is blank" {
  unseen = each(zero_widths.char_list())
  code = each("EL{unseen}ST", "EL{unseen}")
  expect problems_in("lon,lat,code\n1,2,{code}") == ["row 2: unknown code \"{code}\""]
  expect read_sample("id,lon,lat,code\n1{unseen},1,2,EL\n {unseen},1,2,EL").map(point => point.id)
    == [some("1{unseen}"), none]
}
