type Piece = letter | space | comma | quote | lf | cr_lf | cr | byte_order_mark

table text_of(piece: Piece) -> Str {
  :letter          => "a"
  :space           => " "
  :comma           => ","
  :quote           => "\""
  :lf              => "\n"
  :cr_lf           => "\r\n"
  :cr              => "\r"
  :byte_order_mark => "\u{feff}"
}

fn numbered_rows(text: Str) -> List<Text> {
  var reader = Reader(text), found = List<Text>()
  while reader.next(proof_only(text)) catch e { return found + ["{e}"] } {
    found.push("{reader.row_number}: {reader.records.row}")
  }

  found
}

fn numbered_by_library(text: Str) -> List<Text> {
  var reader = csv.reader(text, ','), found = List<Text>()
  while reader.next() catch e { return found + ["{e}"] } {
    if not reader.row.join("").is_blank() { found.push("{reader.row_number}: {reader.row}") }
  }

  found
}

test "rows and mistakes are numbered as the csv library numbers them" (pieces: List<Piece>) {
  text = pieces.map(piece => text_of(piece)).join("")
  expect numbered_rows(text) == numbered_by_library(text)
}
