// Makes one block of each row of a table of data, such as service times. A table that lays out the
// page is left as it is.
import ./blocks { Block, Span }
import ./lines

// The offsets in the source of a table's row and of a cell in it. They're 0 outside a table.
pub data Cell { row: Int = 0, start: Int = 0 }

// A cell as its tag gives it, whether or not it has text. `start` is its offset in the source.
pub data Slot { start: Int, columns: Int, rows: Int }

// The rows of one table.
pub data Grid { rows: List<List<Slot>> = [] }

// The blocks of one row, or those between two tables.
data Row {
  blocks: [Block],
  cells: [Cell],
  cell_count: Int = 0,
  date_cell: Int? = none,  // The first that has nothing but a date.
  has_time_cell: Bool = false,
}

// `cells` has the cell of each block.
pub fn join_rows(blocks: [Block], cells: [Cell], grids: [Grid]) -> List<Block> {
  with_text = Set.of(cells.map(cell => cell.start))
  gaps = Map.of_pairs(grids.flat_map(grid => grid.gaps(with_text)))
  var rows = List<Row>(), start = 0
  for run in cells.chunks_by(cell => cell.row) {
    rows.push(row_of(blocks[start..start + run.size], run))
    start += run.size
  }

  var joined = List<Block>()
  for at, row in rows {
    is_beside_date = [at - 1, at + 1].any(other => rows.get(other)?.date_cell is not none)
    if row.is_short() or row.is_one_event(is_beside_date) {
      joined.push(Block { ..row.blocks[0], spans: row.spans(gaps), cell_count: row.cell_count })
    } else {
      joined.extend(row.blocks)
    }
  }

  joined
}

// The position of each cell's grid, by the cell's offset.
pub fn positions(grids: [Grid]) -> Map<Int, Int> {
  var found = Map<Int, Int>()
  for at, grid in grids {
    for slot in grid.rows.flat_map(row => row) { found[slot.start] = at }
  }

  found
}

// For each cell with text, its offset and how many empty cells come straight before it. A column
// that's empty in every row is only a spacer, and doesn't count.
fn Grid.gaps(self, with_text: Set<Int>) -> List<(Int, Int)> {
  first_columns = @first_columns()
  slots = @rows.flat_map(row => row)
  used =
    Set.of(slots.filter(slot => with_text.has(slot.start)).map(slot => first_columns[slot.start]))

  var gaps = List<(Int, Int)>()
  for row in @rows {
    var empty = 0
    for slot in row {
      if with_text.has(slot.start) {
        gaps.push((slot.start, replace(edit empty, 0)))
        continue
      }

      first = first_columns[slot.start]
      for column in first..first + slot.columns {
        if used.has(column) { empty += 1 }
      }
    }
  }

  gaps
}

// The column that each cell begins in, by its offset. A cell of an earlier row may push it along.
fn Grid.first_columns(self) -> Map<Int, Int> {
  var found = Map<Int, Int>(), reaching_down = Map<Int, (Int, Slot)>()
  for at, row in @rows {
    var column = 0
    for slot in row {
      while reaching_down.get(column) is some((top, above)) and at < top + above.rows {
        column += above.columns
      }

      found[slot.start] = column
      if slot.rows > 1 { reaching_down[column] = (at, slot) }
      column += slot.columns
    }
  }

  found
}

fn Row.spans(self, gaps: Map<Int, Int>) -> List<Span> {
  var spans = copy @blocks[0].spans
  for at in 1..@blocks.size {
    start = @cells[at].start

    // Text may stand in a row, and in none of its cells.
    empty_cells = if start == @cells[at - 1].start { 0 } else { gaps.get(start) else 0 }
    spans.push(Span { text: " | ", empty_cells })
    spans.extend(@blocks[at].spans)
  }

  spans
}

fn row_of(blocks: [Block], cells: [Cell]) -> Row {
  var row = Row { blocks, cells }, first = 0
  if cells[0].row == 0 { return row }
  for cell in cells.chunks_by(each => each.start) {
    line = lines.parse(blocks[first].text(), none)
    if cell.size == 1 and line.other_words().is_empty() {
      if not line.dates.is_empty() { row.date_cell = row.date_cell else row.cell_count }
      if not line.times.is_empty() { row.has_time_cell = true }
    }

    row.cell_count += 1
    first += cell.size
  }

  row
}

const longest_data_cell = 200  // In bytes. A longer cell is taken to be a column of the page.

fn Row.is_short(self) -> Bool {
  @cell_count == @blocks.size
    and @blocks.all(
      block => block.text().size <= longest_data_cell and block.link_labels().size <= 1
    )
}

const longest_event_row = 8  // In blocks.

// Whether a longer row has a time or a date that, left by itself, would be parted from its event.
// A date in the first cell stands over the rest, and one in a row by itself may be a banner's.
fn Row.is_one_event(self, is_beside_date: Bool) -> Bool {
  has_late_date = @date_cell is some(at) and at > 0 and is_beside_date
  (@has_time_cell or has_late_date)
    and @cell_count > 1
    and @blocks.size <= longest_event_row
    and @blocks.all(block => block.role is not :heading(_))
}
