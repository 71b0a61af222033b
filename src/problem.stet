// What is wrong with a survey, and where.

// Rows are numbered as a spreadsheet shows them, so the header is row 1. A file that can't be
// split into rows has its problem at a line.
pub type Place = row(Int) | line(Int)

pub data Problem { place: Place, message: Text }

// The failure for a survey that can't be mapped.
pub data Rejected { problems: List<Problem> }

pub spec fn names_row(problems: [Problem], row: Int) -> Bool {
  any each in problems { each.place is :row(named) and named == row }
}

pub spec fn names_line(problems: [Problem]) -> Bool {
  any each in problems { each.place is :line(_) }
}

pub fn at_row(row: Int, message: Str) -> Problem { Problem { place: :row(row), message } }

pub fn Problem.text(self) -> Text {
  match @place {
    :row(number) => "row {number}: {@message}"
    :line(number) => "line {number}: {@message}"
  }
}
