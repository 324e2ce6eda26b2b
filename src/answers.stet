// Reads the file of answers, which is a review list that has been through a spreadsheet.
import csv
import unicode

// One of my rows. `row` is its number in a spreadsheet, and `places` is its `where`.
pub data Answer { row: Int, topic: Text, entry: Text, places: Text, text: Text }

// Why the answers can't be used, and the rows that are concerned.
pub data Problem { rows: List<Int> = [], reason: Text }

pub fn Problem.message(self) -> Text {
  if @rows.is_empty() { return @reason }
  "{Set.of(@rows.sorted()).keys().map(row => "row {row}").join(", ")}: {@reason}"
}

pub data Refusal { problems: List<Problem> }

// Returns the rows that have an answer.
pub fn read(file: Str) -> List<Answer> {
  var reader = csv.reader(file, ',')
  header = if next_row(edit reader) {
    reader.row.map(name => name.trim().lower_ascii())
  } else {
    []
  }

  columns = ["topic", "entry", "where", "answer"].map(name => column_of(header, name))
  var answers = List<Answer>(), problems = List<Problem>()
  while next_row(edit reader) {
    cells = columns.map(at => cell_at(reader.row, at))
    if cells[3].is_empty() { continue }
    row = reader.row_number
    answers.push(Answer { row, topic: cells[0], entry: cells[1], places: cells[2], text: cells[3] })

    // A comma that wasn't quoted would otherwise cut a title short.
    if reader.row.size > header.size
        and reader.row[header.size..].any(cell => not cell.is_blank()) {
      problems.push(Problem { rows: [row], reason: "it has more cells than there are columns" })
    }
  }

  if not problems.is_empty() { fail Refusal { problems } }
  answers
}

fn next_row(edit reader: csv.Reader) -> Bool {
  reader.next() catch e {
    fail Refusal { problems: [Problem { reason: "it isn't CSV: {e}" }] }
  }
}

fn column_of(header: [Text], name: Str) -> Int {
  count = header.count(each => each == name)
  if count == 1 and header.find_where(each => each == name) is some(at) { return at }
  reason = "it has {if count == 0 { "no" } else { "more than one" }} column called {name}"
  fail Refusal { problems: [Problem { reason }] }
}

// A row may leave out the empty cells at its end.
fn cell_at(row: [Text], at: Int) -> Text {
  unicode.trim(csv.unescape_formula(row.get(at) else return ""))
}
