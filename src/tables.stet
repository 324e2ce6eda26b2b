// Makes one block of each row of a table of data, such as service times. A table that lays out the
// page is left as it is.
import ./blocks { Block, Span }
import ./lines

// The offsets in the source of a table's row and of a cell in it. They're 0 outside a table.
pub data Cell { row: Int = 0, start: Int = 0 }

// The blocks of one row, or those between two tables.
data Row {
  blocks: [Block],
  cell_count: Int = 0,
  date_cell: Int? = none,  // The first that has nothing but a date.
  has_time_cell: Bool = false,
}

// `cells` has the cell of each block.
pub fn join_rows(blocks: [Block], cells: [Cell]) -> List<Block> {
  var rows = List<Row>(), start = 0
  for run in cells.chunks_by(cell => cell.row) {
    rows.push(row_of(blocks[start..start + run.size], run))
    start += run.size
  }

  var joined = List<Block>()
  for at, row in rows {
    is_beside_date = [at - 1, at + 1].any(other => rows.get(other)?.date_cell is not none)
    if row.is_short() or row.is_one_event(is_beside_date) {
      separator: List<Span> = [Span { text: " | " }]
      spans = row.blocks.map(block => block.spans).join(separator)
      joined.push(Block { ..row.blocks[0], spans, cell_count: row.cell_count })
    } else {
      joined.extend(row.blocks)
    }
  }

  joined
}

fn row_of(blocks: [Block], cells: [Cell]) -> Row {
  var row = Row { blocks }, first = 0
  if cells[0].row == 0 { return row }
  for cell in cells.chunks_by(each => each.start) {
    line = lines.parse(blocks[first].text(), none)
    if cell.size == 1 and line.other_words().is_empty() {
      if not line.dates.is_empty() { row.date_cell = row.date_cell else row.cell_count }
      if not line.times.is_empty() { row.has_time_cell = true }
    }

    row.cell_count += 1
    first += cell.size
  }

  row
}

const longest_data_cell = 200  // In bytes. A longer cell is taken to be a column of the page.

fn Row.is_short(self) -> Bool {
  @cell_count == @blocks.size
    and @blocks.all(
      block => block.text().size <= longest_data_cell and block.link_labels().size <= 1
    )
}

const longest_event_row = 8  // In blocks.

// Whether a longer row has a time or a date that, left by itself, would be parted from its event.
// A date in the first cell stands over the rest, and one in a row by itself may be a banner's.
fn Row.is_one_event(self, is_beside_date: Bool) -> Bool {
  has_late_date = @date_cell is some(at) and at > 0 and is_beside_date
  (@has_time_cell or has_late_date)
    and @cell_count > 1
    and @blocks.size <= longest_event_row
    and @blocks.all(block => block.role is not :heading(_))
}
