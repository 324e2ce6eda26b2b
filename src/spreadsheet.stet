// Writes the CSV files. Someone is bound to open one in a spreadsheet, so no cell may be a formula.
import csv

const mark = "\u{feff}"  // Without it, Excel doesn't read the file as UTF-8.

// Whether no cell begins a formula, whichever of the usual separators a spreadsheet is set to.
pub spec fn is_safe(file: Str) -> Bool {
  file.starts_with(mark) and csv.is_formula_free(file.bytes[mark.size..])
}

pub type Spreadsheet { writer: csv.Writer }
  claim @writer.is_for_spreadsheet()

pub fn Spreadsheet.new(header: [Text]) -> Spreadsheet {
  var writer = csv.Writer.for_people(',')
  writer.write_row(header)
  Spreadsheet { writer }
}

pub fn Spreadsheet.add(edit self, cells: [Text]) { @writer.write_row(cells) }

pub fn Spreadsheet.into_text(take self) -> Text {
  claim is_safe(result)

  mark + @writer.take_text()
}
