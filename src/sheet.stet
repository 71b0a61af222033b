// Reads CSV a row at a time, and numbers the rows as a spreadsheet does.
import csv
import system

// This isn't a spec type, so that claims can pass its cells to ordinary code.
pub data Row { cells: List<Text> }

// The rows of a text, including the blank ones. Row n is at index n - 1.
pub spec data Sheet { rows: List<Row> }

// What's left of the text after this many rows, going by the csv library's model of RFC 4180.
spec fn after_rows(text: Str, count: Int) -> List<u8> {
  csv.after_records(csv.without_bom(text, true), ',', true, count)
}

// Whether these are the first rows of the text.
pub spec fn Sheet.begins(self, text: Str) -> Bool {
  every at, row in @rows { csv.is_next_row(row.cells, after_rows(text, at), ',', true) }
}

// Whether these are all the rows of the text.
pub spec fn Sheet.is_all_of(self, text: Str) -> Bool {
  @begins(text) and after_rows(text, @rows.size) == ""
}

// Whether the text has these rows, and then something that isn't a row of CSV.
pub spec fn Sheet.breaks_off_in(self, text: Str) -> Bool {
  @begins(text)
    and after_rows(text, @rows.size) != ""
    and not csv.is_record(after_rows(text, @rows.size), ',', system.no_limit)
}

pub spec fn Row.is_filled(self) -> Bool {
  any cell in @cells { not cell.is_blank() }
}

// The library can skip blank lines and number the rows, but it has no claim about that number. So
// this has it return the blank lines too, and counts them all.
pub type Reader {
  pub readonly records: csv.Reader,
  pub readonly row_number: Size = 0,
  pub readonly seen: ProofOnly<Sheet> = proof_only(Sheet { rows: [] }),
}

// Whether this has read the rows in `seen` from the text, and can go on to the next.
pub spec fn Reader.is_reading(self, text: Str) -> Bool {
  @seen.begins(text)
    and @row_number == @seen.rows.size
    and @records.remaining() == after_rows(text, @row_number)
    and @records.separator_byte() == ','
    and @records.is_exact()
    and @records.names.size == 0
    and @records.max_cells == system.no_limit
    and not @records.has_failed()
}

pub fn Reader.new(text: Str) -> Reader {
  claim result.is_reading(text) and result.row_number == 0

  Reader { records: csv.reader_with_blank_lines(text.trim_prefix("\u{feff}"), ',') }
}

// Moves to the next row that has anything in it. Returns false at the end.
pub fn Reader.next(edit self, text: ProofOnly<Str>) -> Bool {
  proved require @is_reading(text)
  claim (old @seen).rows.is_prefix_of(@seen.rows)
  claim if fails {
    @seen.breaks_off_in(text)
  } else if result {
    @is_reading(text)
      and @row_number > old @row_number
      and @seen.rows[@row_number - 1].cells == @records.row
      and @seen.rows[@row_number - 1].is_filled()
  } else {
    @seen.is_all_of(text)
  }

  // Only blank rows are skipped.
  claim every at in old @row_number..@seen.rows.size {
    if @seen.rows[at].is_filled() { succeeds and result and at == @row_number - 1 }
  }

  while @records.next() {
    invariant @is_reading(text) and (old @seen).rows.is_prefix_of(@seen.rows)
    invariant every at in old @row_number..@row_number { not @seen.rows[at].is_filled() }

    @row_number += 1
    @seen = proof_only(Sheet { rows: @seen.rows + [Row { cells: @records.row }] })
    if @records.row.any(cell => not cell.is_blank()) { return true }
  }

  false
}
