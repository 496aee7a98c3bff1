// Words what a capture holds: a table for each readout, and a line for each problem.
import unicode
import ./messages { Message, Refusal }
import ./registers { Reading }
import ./strays

pub type Item = readout(heading: Text, table: Text) | problem(Text)

pub fn describe(capture: [u8]) -> List<Item> {
  // No capture, however damaged, crashes or hangs the decoder.
  claim never panics
  claim terminates

  var items = List<Item>(), described = 0
  decoded = messages.decode(capture)
  for index, message in decoded {
    if describe_gap(capture, described, message.start()) is some(item) { items.push(item) }
    items.push(describe_message(index + 1, message))
    described = message.end()
  }

  if describe_gap(capture, described, capture.size) is some(item) { items.push(item) }
  if decoded.is_empty() { items.push(:problem("no readout found")) }
  items
}

fn describe_gap(capture: [u8], start: Int, end: Int) -> Item? {
  // A message that was cut off runs on into the next one's identification line.
  if start > end { return none }

  stray = try strays.find(capture[start..end])
  :problem(
    "at byte {end - stray.size}: skipped {stray.size.with_noun("byte", "bytes")} outside any message"
  )
}

fn describe_message(number: Int, message: Message) -> Item {
  var heading = "message {number} at byte {message.start()}"
  if message.meter is some(meter) { heading.add(" from {meter.line.utf8_lossy()}") }

  match message.outcome {
    :accepted(readings) => :readout(heading, format_readings(readings))
    :refused(refusal) => :problem("{heading}: refused: {explain(refusal, message.block.start + 1)}")
  }
}

fn explain(refusal: Refusal, data_start: Int) -> Text {
  match refusal {
    :unverified(:no_etx) => "cut off before ETX"
    :unverified(:no_check_character) => "cut off before the check character"
    :unverified(:mismatch(sent, computed)) =>
      "the check character is 0x{sent.hex(2)}, but the data gives 0x{computed.hex(2)}"
    :no_identification => "no identification line"
    :malformed(malformed) => "byte {data_start + malformed.at}: {malformed.mistake.message}"
  }
}

fn format_readings(readings: [Reading]) -> Text {
  var rows: List<List<Text>> = [["ADDRESS", "VALUE", "UNIT"]]
  for reading in readings {
    var row: List<Text> = [reading.address.utf8_lossy(), reading.value.utf8_lossy()]
    if reading.unit is some(unit) { row.push(unit.utf8_lossy()) }
    rows.push(row)
  }

  unicode.format_table(rows, [])
}
