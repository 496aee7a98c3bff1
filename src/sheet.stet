// Writes rows as lines of CSV. The csv library isn't used, since it also quotes a cell that starts
// with a byte-order mark, as a file's name may.
import ./csv_reader { Reader, after, at_cell_start, goes_on }

// A cell borrows its text, so a long name or address costs no memory for each row that has it.
pub type Cell = number(Int) | text([u8])

pub spec fn Cell.content(self) -> [u8] {
  match self {
    :number(number) => signed_decimal(number)
    :text(text) => text
  }
}

pub spec fn is_one_line(text: [u8]) -> Bool {
  every byte in text { byte is not '\r' | '\n' }
}

// A line break isn't quoted, so no cell may have one.
pub spec fn is_writable(cells: [Cell]) -> Bool {
  not cells.is_empty() and every cell in cells {
    if cell is :text(text) { is_one_line(text) }
  }
}

spec fn doubled(text: [u8]) -> [u8] {
  text.flat_map(byte => if byte == '"' { ['"', '"'] } else { [byte] })
}

spec fn quoted(text: [u8]) -> [u8] {
  if text.has(',') or text.has('"') { ['"'] + doubled(text) + ['"'] } else { text }
}

spec fn joined(cells: [Cell]) -> [u8] {
  last = cells.last() else return []
  if cells.size == 1 { return quoted(last.content()) }
  joined(cells[..cells.size - 1]) + [','] + quoted(last.content())
}

pub spec fn format_line_spec(cells: [Cell]) -> [u8] { joined(cells) + ['\n'] }

pub fn format_line(cells: [Cell]) -> List<u8> {
  proved require is_writable(cells)
  claim result == format_line_spec(cells)

  var line = List<u8>()
  for index, cell in cells {
    if index > 0 { line.push(',') }
    match cell {
      :number(number) => line.extend("{number}")
      :text(text) => add_quoted(edit line, text)
    }
  }

  line.push('\n')
  line
}

fn add_quoted(edit line: List<u8>, text: [u8]) {
  claim line == old line + quoted(text)

  if not text.has(',') and not text.has('"') {
    line.extend(text)
    return
  }

  line.push('"')
  for byte in text {
    if byte == '"' { line.push('"') }
    line.push(byte)
  }

  line.push('"')
}

// After any rows, a CSV reader finds one more in the line, with exactly these cells.
pub proof fn line_reads_back(rows: [[[u8]]], cells: [Cell]) {
  require is_writable(cells)
  claim after(at_cell_start(rows, []), format_line_spec(cells))
    == at_cell_start(rows + [cells.map(cell => cell.content())], [])

  cells_read_back(rows, cells)
}

// The reader has all of the cell, and a comma or a line end would finish it.
spec fn is_at_cell_end(reader: Reader, rows: [[[u8]]], row: [[u8]], cell: [u8]) -> Bool {
  reader.rows == rows
    and reader.row == row
    and reader.cell == cell
    and reader.place is :cell_start | :bare | :after_quote
}

proof fn cells_read_back(rows: [[[u8]]], cells: [Cell]) {
  require is_writable(cells)

  spec earlier = cells[..cells.size - 1]
  spec row = earlier.map(cell => cell.content())
  spec last = cells[cells.size - 1].content()
  claim is_at_cell_end(after(at_cell_start(rows, []), joined(cells)), rows, row, last)

  cell_reads_back(rows, row, last)
  if cells.size > 1 {
    cells_read_back(rows, earlier)

    // The comma finishes the earlier cells, so the reader meets the last one afresh.
    prove after(at_cell_start(rows, []), joined(earlier) + [',']) == at_cell_start(rows, row)
    goes_on(at_cell_start(rows, []), joined(earlier) + [','], quoted(last))
  }
}

proof fn cell_reads_back(rows: [[[u8]]], row: [[u8]], text: [u8]) {
  require is_one_line(text)
  claim is_at_cell_end(after(at_cell_start(rows, row), quoted(text)), rows, row, text)

  if text.has(',') or text.has('"') {
    doubling_reads_back(rows, row, text)
  } else {
    bare_text_reads_back(rows, row, text)
  }
}

proof fn bare_text_reads_back(rows: [[[u8]]], row: [[u8]], text: [u8]) {
  require every byte in text { byte is not ',' | '"' | '\r' | '\n' }
  claim after(at_cell_start(rows, row), text)
    == Reader { rows, row, cell: text, place: if text.is_empty() { :cell_start } else { :bare } }

  if text.size > 0 { bare_text_reads_back(rows, row, text[..text.size - 1]) }
}

proof fn doubling_reads_back(rows: [[[u8]]], row: [[u8]], text: [u8]) {
  claim after(at_cell_start(rows, row), ['"'] + doubled(text))
    == Reader { rows, row, cell: text, place: :in_quotes }

  if text.size > 0 {
    earlier = text[..text.size - 1]
    doubling_reads_back(rows, row, earlier)
    goes_on(at_cell_start(rows, row), ['"'] + doubled(earlier), doubled(text[text.size - 1..]))
  }
}
