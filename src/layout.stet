// Turns what a capture holds into the pieces that are printed for it.
import ./columns
import ./parts
import ./report { Item, Readout }
import ./sheet { Cell }

// A table for each readout, or CSV with a row for each value.
pub type Layout = tables | values

// Each is printed after the name of its capture, which is a row's first cell.
pub type Piece = table(heading: Str, table: Text) | row(List<Cell>) | problem(Str)

// The titles of the CSV's columns, or none if the layout isn't CSV.
pub fn Layout.titles(self) -> List<Text>? {
  common: List<Text> = ["capture", "message", "meter"]
  match self {
    :tables => none
    :values => common + ["address", "part", "value", "unit"]
  }
}

// There's one row for each reading, in order, under the address of its register.
spec fn are_value_rows(pieces: [Piece], readout: Readout) -> Bool {
  pieces.size == readout.readings.size and every at, reading in readout.readings {
    start = parts.register_start(readout.readings, at)
    pieces[at] is :row([
      :number(message),
      :text(meter),
      :text(address),
      :number(part),
      :text(value),
      :text(unit),
    ])
      and message == readout.number
      and meter == readout.meter
      and address == readout.readings[start].address
      and part == at - start + 1
      and value == reading.value
      and unit == (reading.unit else [])
  }
}

// The pieces show all of the item, and nothing else.
spec fn shows(pieces: [Piece], item: Item, layout: Layout) -> Bool {
  match item {
    :readout(readout) => match layout {
      :tables => pieces is [:table(heading, table)]
        and heading == readout.heading
        and columns.is_table_of(table, readout.readings)
      :values => are_value_rows(pieces, readout)
    }
    :problem(_, words) => pieces is [:problem(problem)] and problem == words
  }
}

pub fn arrange(items: [Item], layout: Layout) -> List<Piece> {
  proved require report.are_printable(items)
  claim result == items.flat_map(item => arrange_item(item, layout))
  claim never panics
  claim terminates

  items.flat_map(item => arrange_item(item, layout))
}

fn arrange_item(item: Item, layout: Layout) -> List<Piece> {
  proved require if item is :readout(readout) { readout.is_printable() }
  claim shows(result, item, layout)

  match item {
    :readout(readout) => match layout {
      :tables => [:table(readout.heading, columns.format_table(readout.readings))]
      :values => value_rows(readout)
    }
    :problem(_, words) => [:problem(words)]
  }
}

fn value_rows(readout: Readout) -> List<Piece> {
  claim are_value_rows(result, readout)

  parts.list(readout.readings).map(part => Piece.row([
    :number(readout.number),
    :text(readout.meter),
    :text(part.address),
    :number(part.number),
    :text(part.value),
    :text(part.unit),
  ]))
}
