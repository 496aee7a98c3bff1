// Writes rows as lines of CSV. The csv library isn't used, since it also quotes a cell that starts
// with a byte-order mark, as a file's name may.

// A cell borrows its text, so a long name or address costs no memory for each row that repeats it.
pub type Cell = number(Int) | text([u8])

pub spec fn Cell.content(self) -> [u8] {
  match self {
    :number(number) => signed_decimal(number)
    :text(text) => text
  }
}

spec fn doubled(text: [u8]) -> [u8] {
  text.flat_map(byte => if byte == '"' { ['"', '"'] } else { [byte] })
}

spec fn quoted(text: [u8]) -> [u8] {
  if text.has(',') or text.has('"') { ['"'] + doubled(text) + ['"'] } else { text }
}

spec fn joined(cells: [Cell]) -> [u8] {
  last = cells.last() else return []
  if cells.size == 1 { return quoted(last.content()) }
  joined(cells[..cells.size - 1]) + [','] + quoted(last.content())
}

pub spec fn line_of(cells: [Cell]) -> [u8] { joined(cells) + ['\n'] }

pub fn format_line(cells: [Cell]) -> List<u8> {
  claim result == line_of(cells)

  var line = List<u8>()
  for index, cell in cells {
    if index > 0 { line.push(',') }
    match cell {
      :number(number) => line.extend("{number}")
      :text(text) => add_text(edit line, text)
    }
  }

  line.push('\n')
  line
}

fn add_text(edit line: List<u8>, text: [u8]) {
  claim line == old line + quoted(text)

  if not text.has(',') and not text.has('"') {
    line.extend(text)
    return
  }

  line.push('"')
  for byte in text {
    if byte == '"' { line.push('"') }
    line.push(byte)
  }

  line.push('"')
}
