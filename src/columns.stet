// Lays out a message's readings as a table.
import ./parser { Reading }

// The longest value that the standard allows. A longer cell is shown whole, but doesn't widen its
// column, since every other row would have to be padded to match.
const max_width = 128
const min_padding = 2

type Width = Int where 0 <= it <= max_width
type Widths { address: Width, value: Width }

// The line has just these bytes, and spaces that keep them apart. Padding never dwarfs the data:
// 130 is `max_width + min_padding`, which follows an empty cell in the widest column. The numbers
// are written out so that a slip in those constants breaks the proof.
spec fn is_line_of(line: Str, address: [u8], value: [u8], unit: [u8]) -> Bool {
  any address_padding in 0..=130 {
    any value_padding in 0..=130 {
      line.bytes
          == address + spaces(address_padding) + value + spaces(value_padding) + unit + ['\n']
        and (address_padding >= 2 or (value.is_empty() and unit.is_empty()))
        and (value_padding >= 2 or unit.is_empty())
    }
  }
}

spec fn spaces(count: Int) -> [u8] { " ".repeat(count).bytes }

spec fn are_lines_of(lines: [Text], readings: [Reading]) -> Bool {
  lines.size == readings.size + 1
    and is_line_of(lines[0], "ADDRESS", "VALUE", "UNIT")
    and every i, reading in readings {
      is_line_of(lines[i + 1], reading.address, reading.value, reading.unit else [])
    }
}

pub spec fn is_table_of(table: Str, readings: [Reading]) -> Bool {
  opaque
  any lines: List<Text> { are_lines_of(lines, readings) and lines.join("") == table }
}

pub fn format_table(readings: [Reading]) -> Text {
  proved require every reading in readings { reading.is_printable() }
  claim is_table_of(result, readings)

  widths = measure(readings)
  var lines: List<Text> = [format_line("ADDRESS", "VALUE", "UNIT", widths)]
  for reading in readings {
    lines.push(format_line(reading.address, reading.value, reading.unit else [], widths))
  }

  lines.join("")
}

fn measure(readings: [Reading]) -> Widths {
  var widths = Widths { address: "ADDRESS".size, value: "VALUE".size }
  for reading in readings {
    if Width.of(reading.address.size) is some(width) { widths.address = max(widths.address, width) }
    if Width.of(reading.value.size) is some(width) { widths.value = max(widths.value, width) }
  }

  widths
}

// Nothing pads the end of a line, so any spaces there are the meter's.
fn format_line(address: [u8], value: [u8], unit: [u8], widths: Widths) -> Text {
  proved require parser.is_printable(address) and parser.is_printable(value)
  proved require parser.is_printable(unit)
  claim is_line_of(result, address, value, unit)

  address_padding = if value.is_empty() and unit.is_empty() {
    0
  } else {
    padding_after(address, widths.address)
  }

  value_padding = if unit.is_empty() { 0 } else { padding_after(value, widths.value) }

  var line = address.utf8_lossy()
  line.add(" ".repeat(address_padding))
  line.add(value.utf8_lossy())
  line.add(" ".repeat(value_padding))
  line.add(unit.utf8_lossy())
  line.push('\n')
  line
}

fn padding_after(cell: [u8], width: Width) -> Int { max(width - cell.size, 0) + min_padding }
