// Turns what a capture holds into the pieces that are printed for it.
import ./columns
import ./report { Item }

pub type Piece = table(heading: Str, table: Text) | problem(Str)

// The pieces show all of the item, and nothing else.
spec fn shows(pieces: [Piece], item: Item) -> Bool {
  match item {
    :readout(readout) => pieces is [:table(heading, table)]
      and heading == readout.heading
      and columns.is_table_of(table, readout.readings)
    :problem(_, words) => pieces is [:problem(problem)] and problem == words
  }
}

pub fn arrange(items: [Item]) -> List<Piece> {
  proved require report.are_printable(items)
  claim result == items.flat_map(item => arrange_item(item))
  claim never panics
  claim terminates

  items.flat_map(item => arrange_item(item))
}

fn arrange_item(item: Item) -> List<Piece> {
  proved require if item is :readout(readout) { readout.is_printable() }
  claim shows(result, item)

  match item {
    :readout(readout) => [:table(readout.heading, columns.format_table(readout.readings))]
    :problem(_, words) => [:problem(words)]
  }
}
