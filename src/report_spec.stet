// The terms in which the report's claims say what it has to hold, and one lemma about them.
part of report

// Such bytes are turned into text with no change.
pub spec fn Readout.is_printable(self) -> Bool {
  parser.is_printable(@meter) and every reading in @readings { reading.is_printable() }
}

pub spec fn are_printable(items: [Item]) -> Bool {
  every item in items {
    if item is :readout(readout) { readout.is_printable() }
  }
}

spec fn is_printable(message: Message) -> Bool {
  if message.outcome is :accepted(origin, readings) {
    parser.is_printable(origin.meter()) and every reading in readings { reading.is_printable() }
  }
}

// The item has all of the message's readings, under the name of its meter.
spec fn shows(item: Item, message: Message) -> Bool {
  opaque
  item is :readout(readout)
    and message.outcome is :accepted(origin, readings)
    and readout.heading.bytes.ends_with(" from ".bytes + origin.meter())
    and readout.meter == origin.meter()
    and readout.readings == readings
}

// There's one readout for each accepted message, in order, and no other.
spec fn are_readouts_of(items: [Item], decoded: [Message]) -> Bool {
  readouts = items.filter(item => item is :readout(_))
  accepted = decoded.filter(message => message.outcome is :accepted(_, _))
  readouts.size == accepted.size and every i in 0..readouts.size { shows(readouts[i], accepted[i]) }
}

spec fn is_reported(items: [Item], at: Int) -> Bool {
  any item in items { item is :problem(about, _) and about.start <= at < about.end }
}

// From the meter's slash, or a repeat's STX, to the check character. It leaves `start` and `end` to
// the code, so that a slip in them can't hide a byte.
spec fn is_in_accepted(decoded: [Message], at: Int) -> Bool {
  any message in decoded {
    message.outcome is :accepted(origin, _)
      and (if origin is :own_line(own) { own.start } else { message.block.start }) <= at
      and at <= message.block.end + 1
  }
}

// The byte at `at` is a NAK, and only filler lies between it and a repeat's STX.
spec fn is_nak_of_repeat(capture: [u8], decoded: [Message], at: Int) -> Bool {
  capture.get(at) == 0x15 and any message in decoded {
    message.is_repeat() and repeats.has_lone_nak_spec(capture, at, message.block.start)
  }
}

// The byte at `at` needs no report.
spec fn is_expected(capture: [u8], decoded: [Message], at: Int) -> Bool {
  is_in_accepted(decoded, at)
    or strays.is_skippable(capture, at)
    or is_nak_of_repeat(capture, decoded, at)
}

spec fn is_accounted_for(capture: [u8], decoded: [Message], items: [Item], at: Int) -> Bool {
  is_expected(capture, decoded, at) or is_reported(items, at)
}

spec fn reports_refusal(item: Item, message: Message) -> Bool {
  message.outcome is :refused(_, _)
    and item is :problem(about, _)
    and about.start == message.start()
    and about.end == message.end()
}

spec fn are_refusals_reported(items: [Item], decoded: [Message]) -> Bool {
  every message in decoded {
    if message.outcome is :refused(_, _) {
      any item in items { reports_refusal(item, message) }
    }
  }
}

// The byte at `at` is noise between the message's own line and its STX.
spec fn is_noise_in(capture: [u8], message: Message, at: Int) -> Bool {
  message.own_line() is some(own)
    and own.start + own.line.size <= at < message.block.start <= capture.size
    and noise.is_noise(
      capture[own.start + own.line.size..message.block.start],
      at - own.start - own.line.size,
    )
}

// The item is a problem of its own, which lies inside the message and covers all of its noise.
spec fn reports_noise(capture: [u8], item: Item, message: Message) -> Bool {
  item is :problem(about, _) and message.start() < about.start and every at in 0..capture.size {
    if is_noise_in(capture, message, at) { about.start <= at < about.end <= message.block.start }
  }
}

spec fn has_noise(capture: [u8], message: Message) -> Bool {
  any at in 0..capture.size { is_noise_in(capture, message, at) }
}

spec fn is_noise_reported(capture: [u8], items: [Item], decoded: [Message]) -> Bool {
  every message in decoded {
    if has_noise(capture, message) {
      any item in items { reports_noise(capture, item, message) }
    }
  }
}

// The capture has readouts, all of them accepted and free of noise, and nothing else but filler,
// requests and the NAK before each repeat.
spec fn is_clean(capture: [u8], decoded: [Message]) -> Bool {
  not decoded.is_empty()
    and (every message in decoded {
      message.outcome is :accepted(_, _) and not has_noise(capture, message)
    })
    and every at in 0..capture.size { is_expected(capture, decoded, at) }
}

// The bytes from `start` up to `end` are filler and whole requests.
spec fn is_quiet(capture: [u8], start: Int, end: Int) -> Bool {
  0 <= start <= end <= capture.size
    and every at in 0..end - start { strays.is_skippable(capture[start..end], at) }
}

// In a clean capture, the gap before each message has only filler and whole requests.
proof fn clean_gap(capture: [u8], decoded: [Message], index: Int, start: Int, end: Int) {
  require decoded == messages.decode(capture)
  require 0 <= index <= decoded.size and (index == decoded.size or not decoded[index].is_repeat())
  require start == if index == 0 { 0 } else { decoded[index - 1].end() }
  require end == if index == decoded.size { capture.size } else { decoded[index].start() }
  claim if is_clean(capture, decoded) { is_quiet(capture, start, end) }

  if is_clean(capture, decoded) {
    prove every i in 0..decoded.size { decoded[i].start() < decoded[i].end() }
    prove every i in 0..index { decoded[i].end() <= start }
    prove every i in index..decoded.size { end <= decoded[i].start() }
    prove every at in start..end { not is_nak_of_repeat(capture, decoded, at) }

    // No request reaches into the gap from a check character.
    prove start == 0 or capture[start - 2] == etx

    // Nor does one reach out of it, into a meter's line.
    prove end == capture.size or (capture[end] == '/' and capture[end + 1] != '?')
    prove every from in 0..end {
      every to in start + 1..=capture.size {
        if protocol.is_request(capture, from, to) {
          start <= from
            and to <= end
            and protocol.is_request(capture[start..end], from - start, to - start)
        }
      }
    }
  }
}
