// Reads CSV strictly, a byte at a time, as RFC 4180 does but with LF for a line end. It's only for
// claims, and shares no code with the writer that it judges.

pub type Place = cell_start | bare | in_quotes | after_quote | broken

// `rows` are the whole rows so far, and `row` is the whole cells of the next.
pub spec data Reader { rows: [[[u8]]], row: [[u8]], cell: [u8], place: Place }

pub spec fn at_cell_start(rows: [[[u8]]], row: [[u8]]) -> Reader {
  Reader { rows, row, cell: [], place: :cell_start }
}

pub spec fn after_byte(reader: Reader, byte: u8) -> Reader {
  Reader { rows, row, cell, place } = reader
  match place {
    :broken => reader
    :in_quotes if byte == '"' => Reader { ..reader, place: :after_quote }
    :in_quotes => Reader { ..reader, cell: cell + [byte] }
    :after_quote if byte == '"' => Reader { ..reader, cell: cell + [byte], place: :in_quotes }
    :cell_start if byte == '"' => Reader { ..reader, place: :in_quotes }
    _ if byte == ',' => at_cell_start(rows, row + [cell])
    _ if byte == '\n' => at_cell_start(rows + [row + [cell]], [])
    :cell_start | :bare if byte is not '"' | '\r' => Reader {
      ..reader,
      cell: cell + [byte],
      place: :bare,
    }
    else => Reader { ..reader, place: :broken }
  }
}

pub spec fn after(reader: Reader, bytes: [u8]) -> Reader {
  last = bytes.last() else return reader
  after_byte(after(reader, bytes[..bytes.size - 1]), last)
}

pub proof fn goes_on(reader: Reader, first: [u8], second: [u8]) {
  claim after(reader, first + second) == after(after(reader, first), second)

  if second.size > 0 { goes_on(reader, first, second[..second.size - 1]) }
}
