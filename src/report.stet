// Says what a capture holds: its accepted readouts, and a line for each problem.
import ./messages { Message, Refusal }
import ./noise
import ./parser { Reading }
import ./protocol { etx }
import ./repeats
import ./strays

pub type Item = readout(Readout) | problem(about: Span, words: Text)

// An accepted message. `meter` is its identification line.
pub data Readout { number: Int, heading: Text, meter: [u8], readings: List<Reading> }

// Such bytes are turned into text with no change.
pub spec fn Readout.is_printable(self) -> Bool {
  parser.is_printable(@meter) and every reading in @readings { reading.is_printable() }
}

pub spec fn are_printable(items: [Item]) -> Bool {
  every item in items {
    if item is :readout(readout) { readout.is_printable() }
  }
}

// The bytes of a capture from `start` up to `end`.
pub data Span { start: Int, end: Int }

// The item has all of the message's readings, under the name of its meter.
spec fn shows(item: Item, message: Message) -> Bool {
  opaque
  item is :readout(readout)
    and message.outcome is :accepted(readings)
    and message.meter is some(meter)
    and readout.heading.bytes.ends_with(" from ".bytes + meter.line)
    and readout.meter == meter.line
    and readout.readings == readings
}

// There's one readout for each accepted message, in order, and no other.
spec fn are_readouts_of(items: [Item], decoded: [Message]) -> Bool {
  readouts = items.filter(item => item is :readout(_))
  accepted = decoded.filter(message => message.outcome is :accepted(_))
  readouts.size == accepted.size and every i in 0..readouts.size { shows(readouts[i], accepted[i]) }
}

spec fn is_reported(items: [Item], at: Int) -> Bool {
  any item in items { item is :problem(about, _) and about.start <= at < about.end }
}

// From the meter's slash, or a repeat's STX, to the check character. It leaves `start` and `end` to
// the code, so that a slip in them can't hide a byte.
spec fn is_in_accepted(decoded: [Message], at: Int) -> Bool {
  any message in decoded {
    message.outcome is :accepted(_)
      and message.meter is some(meter)
      and (if message.is_repeat { message.block.start } else { meter.start }) <= at
      and at <= message.block.end + 1
  }
}

// The byte at `at` is a NAK, and only filler lies between it and a repeat's STX.
spec fn is_nak_of_repeat(capture: [u8], decoded: [Message], at: Int) -> Bool {
  capture.get(at) == 0x15 and any message in decoded {
    message.is_repeat and repeats.has_lone_nak_spec(capture, at, message.block.start)
  }
}

// The byte at `at` needs no report.
spec fn is_expected(capture: [u8], decoded: [Message], at: Int) -> Bool {
  is_in_accepted(decoded, at)
    or strays.is_skippable(capture, at)
    or is_nak_of_repeat(capture, decoded, at)
}

spec fn is_accounted_for(capture: [u8], decoded: [Message], items: [Item], at: Int) -> Bool {
  is_expected(capture, decoded, at) or is_reported(items, at)
}

spec fn reports_refusal(item: Item, message: Message) -> Bool {
  message.outcome is :refused(_)
    and item is :problem(about, _)
    and about.start == message.start()
    and about.end == message.end()
}

spec fn are_refusals_reported(items: [Item], decoded: [Message]) -> Bool {
  every message in decoded {
    if message.outcome is :refused(_) {
      any item in items { reports_refusal(item, message) }
    }
  }
}

// The byte at `at` is noise between the message's own line and its STX.
spec fn is_noise_in(capture: [u8], message: Message, at: Int) -> Bool {
  not message.is_repeat
    and message.meter is some(meter)
    and meter.start + meter.line.size <= at < message.block.start <= capture.size
    and noise.is_noise(
      capture[meter.start + meter.line.size..message.block.start],
      at - meter.start - meter.line.size,
    )
}

// The item is a problem of its own, which lies inside the message and covers all of its noise.
spec fn reports_noise(capture: [u8], item: Item, message: Message) -> Bool {
  item is :problem(about, _) and message.start() < about.start and every at in 0..capture.size {
    if is_noise_in(capture, message, at) { about.start <= at < about.end <= message.block.start }
  }
}

spec fn has_noise(capture: [u8], message: Message) -> Bool {
  any at in 0..capture.size { is_noise_in(capture, message, at) }
}

spec fn is_noise_reported(capture: [u8], items: [Item], decoded: [Message]) -> Bool {
  every message in decoded {
    if has_noise(capture, message) {
      any item in items { reports_noise(capture, item, message) }
    }
  }
}

// The capture has readouts, all of them accepted and free of noise, and nothing else but filler,
// requests and the NAK before each repeat.
spec fn is_clean(capture: [u8], decoded: [Message]) -> Bool {
  not decoded.is_empty()
    and (every message in decoded {
      message.outcome is :accepted(_) and not has_noise(capture, message)
    })
    and every at in 0..capture.size { is_expected(capture, decoded, at) }
}

pub fn describe(capture: [u8]) -> List<Item> {
  claim are_readouts_of(result, messages.decode(capture))
  claim are_printable(result)
  claim are_refusals_reported(result, messages.decode(capture))
  claim is_noise_reported(capture, result, messages.decode(capture))

  // No byte goes unmentioned, and nor does a capture that has no readout.
  claim every at in 0..capture.size {
    is_accounted_for(capture, messages.decode(capture), result, at)
  }

  claim not result.is_empty()

  // There are no false alarms.
  claim if is_clean(capture, messages.decode(capture)) {
    every item in result { item is :readout(_) }
  }

  // No capture, however damaged, crashes or hangs the decoder.
  claim never panics
  claim terminates

  var items = List<Item>(), described = 0
  found = messages.decode(capture)
  spec decoded = found
  is_empty = found.is_empty()
  for index, message in take found {
    // Each gap starts where the message before it ended.
    invariant described == if index == 0 { 0 } else { decoded[index - 1].end() }
    invariant are_readouts_of(items, decoded[..index])
    invariant every at in 0..described { is_accounted_for(capture, decoded, items, at) }

    // The gap before a repeat has only filler and its NAK.
    prove if message.is_repeat {
      repeats.has_lone_nak_spec(capture, described, message.block.start)
    }

    prove if message.is_repeat {
      every at in described..message.start() { is_expected(capture, decoded, at) }
    }

    if not message.is_repeat {
      proof clean_gap(capture, decoded, index, described, message.start())
      if describe_gap(capture, described, message.start()) is some(item) { items.push(item) }
      if describe_noise(capture, message) is some(item) { items.push(item) }
    }

    described = message.end()
    items.push(describe_message(index + 1, message))
  }

  proof clean_gap(capture, decoded, decoded.size, described, capture.size)
  if describe_gap(capture, described, capture.size) is some(item) { items.push(item) }
  if is_empty {
    items.push(:problem(Span { start: 0, end: capture.size }, "no readout found"))
  }

  items
}

fn describe_gap(capture: [u8], start: Int, end: Int) -> Item? {
  require 0 <= start and end <= capture.size
  claim result is not some(:readout(_))
  claim every at in start..end {
    strays.is_skippable(capture, at)
      or (result is some(:problem(about, _)) and about.start <= at < about.end)
  }

  claim if start > end or is_quiet(capture, start, end) { result is none }

  // A message that was cut off runs on into the next one's identification line.
  if start > end { return none }

  stray = try strays.find(capture[start..end])
  span = Span { start: end - stray.size, end }
  amount = stray.size.with_noun("byte", "bytes")
  :problem(span, "at byte {span.start}: skipped {amount} outside any message")
}

fn describe_noise(capture: [u8], message: Message) -> Item? {
  proved require not message.is_repeat and message.block.start <= capture.size
  proved require if message.meter is some(meter) {
    meter.start < meter.end() <= message.block.start
  }

  claim (result is not none) == has_noise(capture, message)
  claim if result is some(item) { reports_noise(capture, item, message) }

  line_end = (try message.meter).end()
  found = noise.measure(capture[line_end..message.block.start])
  if found.bytes == 0 { return none }

  span = Span { start: line_end + found.start, end: line_end + found.end }
  amount = found.bytes.with_noun("byte", "bytes")
  :problem(span, "at byte {span.start}: skipped {amount} between a meter's line and STX")
}

spec fn is_printable(message: Message) -> Bool {
  if message.outcome is :accepted(readings) {
    message.meter is some(meter)
      and parser.is_printable(meter.line)
      and every reading in readings { reading.is_printable() }
  }
}

fn describe_message(number: Int, take message: Message) -> Item {
  proved require is_printable(message)
  claim if message.outcome is :accepted(_) {
    shows(result, message)
  } else {
    reports_refusal(result, message)
  }

  claim (result is :readout(_)) == (message.outcome is :accepted(_))

  var heading = "message {number} at byte {message.start()}"
  if message.meter is some(meter) { heading.add(" from {meter.line.utf8_lossy()}") }

  span = Span { start: message.start(), end: message.end() }
  match take message.outcome {
    :accepted(readings) => {
      meter = message.meter else panic("an accepted message has a meter")
      :readout(Readout { number, heading, meter: meter.line, readings })
    }
    :refused(refusal) =>
      :problem(span, "{heading}: refused: {explain(refusal, message.block.start + 1)}")
  }
}

fn explain(refusal: Refusal, data_start: Int) -> Text {
  match refusal {
    :unverified(:no_etx) => "cut off before ETX"
    :unverified(:no_check_character) => "cut off before the check character"
    :unverified(:mismatch(sent, computed)) =>
      "the check character is 0x{sent.hex(2)}, but the data gives 0x{computed.hex(2)}"
    :no_identification => "no identification line"
    :no_closing_mark => "the closing ! is missing"
    :malformed(malformed) => "byte {data_start + malformed.at}: {malformed.mistake.message}"
  }
}

// The bytes from `start` up to `end` are filler and whole requests.
spec fn is_quiet(capture: [u8], start: Int, end: Int) -> Bool {
  0 <= start <= end <= capture.size
    and every at in 0..end - start { strays.is_skippable(capture[start..end], at) }
}

// In a clean capture, the gap before each message has only filler and whole requests.
proof fn clean_gap(capture: [u8], decoded: [Message], index: Int, start: Int, end: Int) {
  require decoded == messages.decode(capture)
  require 0 <= index <= decoded.size and (index == decoded.size or not decoded[index].is_repeat)
  require start == if index == 0 { 0 } else { decoded[index - 1].end() }
  require end == if index == decoded.size { capture.size } else { decoded[index].start() }
  claim if is_clean(capture, decoded) { is_quiet(capture, start, end) }

  if is_clean(capture, decoded) {
    prove every i in 0..decoded.size { decoded[i].start() < decoded[i].end() }
    prove every i in 0..index { decoded[i].end() <= start }
    prove every i in index..decoded.size { end <= decoded[i].start() }
    prove every at in start..end { not is_nak_of_repeat(capture, decoded, at) }

    // No request reaches into the gap from a check character.
    prove start == 0 or capture[start - 2] == etx

    // Nor does one reach out of it, into a meter's line.
    prove end == capture.size or (capture[end] == '/' and capture[end + 1] != '?')
    prove every from in 0..end {
      every to in start + 1..=capture.size {
        if protocol.is_request(capture, from, to) {
          start <= from
            and to <= end
            and protocol.is_request(capture[start..end], from - start, to - start)
        }
      }
    }
  }
}
