// Turns what a capture holds into the pieces that are printed for it.
import ./columns
import ./registers
import ./picks { Unresolved, Name, Pick }
import ./report { Item, Readout }
import ./sheet { Cell }

// A table for each readout, CSV with a row for each value, or CSV with a row for each readout.
pub type Layout = tables | values | picked(List<Name>)

// Each is printed after the name of its capture, which is a row's first cell.
pub type Piece =
  | table(heading: Str, table: Text)
  | row(List<Cell>)
  | problem(Str)
  | unresolved(heading: Str, reason: Unresolved, name: Str)

// The titles of the CSV's columns, or none if the layout isn't CSV.
pub fn Layout.titles(self) -> List<Text>? {
  claim (result is none) == (self is :tables)
  claim if result is some(titles) { sheet.is_writable(titles.map(title => Cell.text(title))) }

  common: List<Text> = ["capture", "message", "meter"]
  match self {
    :tables => none
    :values => common + ["address", "part", "value", "unit"]
    :picked(names) => common + names.flat_map(name => [name.text, "{name.text} unit"])
  }
}

// There's one row for each reading, in order, under the address of its register.
spec fn are_value_rows(pieces: [Piece], readout: Readout) -> Bool {
  pieces.size == readout.readings.size and every at, reading in readout.readings {
    start = registers.register_start(readout.readings, at)
    pieces[at] is :row([
      :number(message),
      :text(meter),
      :text(address),
      :number(part),
      :text(value),
      :text(unit),
    ])
      and message == readout.number
      and meter == readout.meter
      and address == readout.readings[start].address
      and part == at - start + 1
      and value == reading.value
      and unit == (reading.unit else [])
  }
}

spec fn are_cells_of(value: Cell, unit: Cell, pick: Pick) -> Bool {
  match pick {
    :found(sent_value, sent_unit) => value == :text(sent_value) and unit == :text(sent_unit)
    :unresolved(_) => value == :text([]) and unit == :text([])
  }
}

spec fn unresolved_pieces(readout: Readout, names: [Name]) -> [Piece] {
  names.flat_map(name => if picks.find(readout.readings, name) is :unresolved(reason) {
    [Piece.unresolved(readout.heading, reason, name.text)]
  } else {
    []
  })
}

// There's one row, with two cells for each name, and then a report of each name that has no value.
spec fn is_picked_row(pieces: [Piece], readout: Readout, names: [Name]) -> Bool {
  pieces is [:row(cells), ..]
    and cells.size == 2 + 2 * names.size
    and cells[0] == :number(readout.number)
    and cells[1] == :text(readout.meter)
    and (every i, name in names {
      are_cells_of(cells[2 + 2 * i], cells[3 + 2 * i], picks.find(readout.readings, name))
    })
    and pieces[1..] == unresolved_pieces(readout, names)
}

// The pieces show all of the item, and nothing else.
spec fn shows(pieces: [Piece], item: Item, layout: Layout) -> Bool {
  match item {
    :readout(readout) => match layout {
      :tables => pieces is [:table(heading, table)]
        and heading == readout.heading
        and columns.is_table_of(table, readout.readings)
      :values => are_value_rows(pieces, readout)
      :picked(names) => is_picked_row(pieces, readout, names)
    }
    :problem(_, words) => pieces is [:problem(problem)] and problem == words
  }
}

pub spec fn has_problem(pieces: [Piece]) -> Bool {
  any piece in pieces { piece is :problem(_) | :unresolved(_, _, _) }
}

// It's a problem, or a readout that has no one value for a name that's picked.
spec fn needs_report(item: Item, layout: Layout) -> Bool {
  item is :problem(_, _)
    or (item is :readout(readout)
      and layout is :picked(names)
      and any name in names { picks.find(readout.readings, name) is :unresolved(_) })
}

pub spec fn are_writable(pieces: [Piece]) -> Bool {
  every piece in pieces {
    if piece is :row(cells) { sheet.is_writable(cells) }
  }
}

pub fn arrange(items: [Item], layout: Layout) -> List<Piece> {
  proved require report.are_printable(items)
  claim result == items.flat_map(item => arrange_item(item, layout))
  claim has_problem(result) == any item in items { needs_report(item, layout) }
  claim are_writable(result)
  claim never panics
  claim terminates

  items.flat_map(item => arrange_item(item, layout))
}

fn arrange_item(item: Item, layout: Layout) -> List<Piece> {
  proved require if item is :readout(readout) { readout.is_printable() }
  claim shows(result, item, layout)
  claim has_problem(result) == needs_report(item, layout)
  claim are_writable(result)

  match item {
    :readout(readout) => match layout {
      :tables => [:table(readout.heading, columns.format_table(readout.readings))]
      :values => value_rows(readout)
      :picked(names) => picked_row(readout, names)
    }
    :problem(_, words) => [:problem(words)]
  }
}

fn value_rows(readout: Readout) -> List<Piece> {
  claim are_value_rows(result, readout)

  registers.list(readout.readings).map(part => Piece.row([
    :number(readout.number),
    :text(readout.meter),
    :text(part.address),
    :number(part.number),
    :text(part.value),
    :text(part.unit),
  ]))
}

fn picked_row(readout: Readout, names: [Name]) -> List<Piece> {
  claim is_picked_row(result, readout, names)

  var cells: List<Cell> = [:number(readout.number), :text(readout.meter)]
  var unresolved = List<Piece>()
  for name in names {
    match picks.find(readout.readings, name) {
      :found(value, unit) => cells.extend([:text(value), :text(unit)])
      :unresolved(reason) => {
        cells.extend([:text([]), :text([])])
        unresolved.push(:unresolved(readout.heading, reason, name.text))
      }
    }
  }

  [Piece.row(cells)] + unresolved
}
