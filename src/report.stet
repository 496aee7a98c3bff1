// Says what a capture holds: its accepted readouts, and a line for each problem.
part report_spec

import ./messages { Message, Refusal }
import ./noise
import ./parser { Reading }
import ./protocol { etx }
import ./repeats
import ./strays

pub type Item = readout(Readout) | problem(about: Span, words: Text)

// An accepted message. `meter` is its identification line.
pub data Readout { number: Int, heading: Text, meter: [u8], readings: List<Reading> }

// The bytes of a capture from `start` up to `end`.
pub data Span { start: Int, end: Int }

// Lists the readouts and the problems in the order that the capture has them.
pub fn describe(capture: [u8]) -> List<Item> {
  spec decoded = messages.decode(capture)

  claim are_readouts_of(result, decoded)
  claim are_printable(result)
  claim are_refusals_reported(result, decoded)
  claim is_noise_reported(capture, result, decoded)

  // No byte goes unmentioned, and nor does a capture that has no readout.
  claim every at in 0..capture.size { is_accounted_for(capture, decoded, result, at) }

  claim not result.is_empty()

  // There are no false alarms.
  claim if is_clean(capture, decoded) {
    every item in result { item is :readout(_) }
  }

  // No capture, however damaged, crashes or hangs the decoder.
  claim never panics
  claim terminates

  // The loop takes each message, so that its readings move into its item and aren't copied.
  var items = List<Item>(), gap_start = 0
  for index, message in take messages.decode(capture) {
    // Each gap starts where the message before it ended.
    invariant gap_start == if index == 0 { 0 } else { decoded[index - 1].end() }
    invariant are_readouts_of(items, decoded[..index])
    invariant every at in 0..gap_start { is_accounted_for(capture, decoded, items, at) }

    // The gap before a repeat has only filler and its NAK.
    prove if message.is_repeat() {
      repeats.has_lone_nak_spec(capture, gap_start, message.block.start)
    }

    prove if message.is_repeat() {
      every at in gap_start..message.start() { is_expected(capture, decoded, at) }
    }

    if not message.is_repeat() {
      proof clean_gap(capture, decoded, index, gap_start, message.start())
      if describe_gap(capture, gap_start, message.start()) is some(item) { items.push(item) }
      if describe_noise(capture, message) is some(item) { items.push(item) }
    }

    gap_start = message.end()
    items.push(describe_message(index + 1, message))
  }

  proof clean_gap(capture, decoded, decoded.size, gap_start, capture.size)
  if describe_gap(capture, gap_start, capture.size) is some(item) { items.push(item) }

  // The last gap is the whole capture only if there was no message.
  if gap_start == 0 {
    items.push(:problem(Span { start: 0, end: capture.size }, "no readout found"))
  }

  items
}

fn describe_gap(capture: [u8], start: Int, end: Int) -> Item? {
  require 0 <= start and end <= capture.size
  claim result is not some(:readout(_))
  claim every at in start..end {
    strays.is_skippable(capture, at)
      or (result is some(:problem(about, _)) and about.start <= at < about.end)
  }

  claim if start > end or is_quiet(capture, start, end) { result is none }

  // A message that was cut off runs on into the next one's identification line.
  if start > end { return none }

  stray = try strays.find(capture[start..end])
  span = Span { start: end - stray.size, end }
  amount = stray.size.with_noun("byte", "bytes")
  :problem(span, "at byte {span.start}: skipped {amount} outside any message")
}

fn describe_noise(capture: [u8], message: Message) -> Item? {
  proved require message.block.start <= capture.size
  proved require if message.own_line() is some(own) { own.start < own.end() <= message.block.start }

  claim (result is not none) == has_noise(capture, message)
  claim if result is some(item) { reports_noise(capture, item, message) }

  line_end = (try message.own_line()).end()
  found = noise.measure(capture[line_end..message.block.start])
  if found.bytes == 0 { return none }

  span = Span { start: line_end + found.start, end: line_end + found.end }
  amount = found.bytes.with_noun("byte", "bytes")
  :problem(span, "at byte {span.start}: skipped {amount} between a meter's line and STX")
}

fn describe_message(number: Int, take message: Message) -> Item {
  proved require is_printable(message)
  claim if message.outcome is :accepted(_, _) {
    shows(result, message)
  } else {
    reports_refusal(result, message)
  }

  claim (result is :readout(_)) == (message.outcome is :accepted(_, _))

  var heading = "message {number} at byte {message.start()}"
  if message.origin() is some(origin) { heading.add(" from {origin.meter().utf8_lossy()}") }

  span = Span { start: message.start(), end: message.end() }
  match take message.outcome {
    :accepted(origin, readings) =>
      :readout(Readout { number, heading, meter: origin.meter(), readings })
    :refused(_, refusal) =>
      :problem(span, "{heading}: refused: {explain(refusal, message.block.start + 1)}")
  }
}

fn explain(refusal: Refusal, data_start: Int) -> Text {
  match refusal {
    :unverified(:no_etx) => "cut off before ETX"
    :unverified(:no_check_character) => "cut off before the check character"
    :unverified(:mismatch(sent, computed)) =>
      "the check character is 0x{sent.hex(2)}, but the data gives 0x{computed.hex(2)}"
    :no_identification => "no identification line"
    :no_closing_mark => "the closing ! is missing"
    :malformed(malformed) => "byte {data_start + malformed.at}: {malformed.mistake.message}"
  }
}
