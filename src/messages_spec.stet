// The terms in which the decoder's claims say what each message has to be.
part of messages

// The byte at `at` is the slash of a request, or of some block's identification line.
spec fn starts_next_message_spec(capture: [u8], at: Int) -> Bool {
  (any end in 0..=capture.size { protocol.is_request(capture, at, end) })
    or any opening in 0..capture.size {
      capture[opening] == stx
        and any end in 0..opening { identification.identifies(capture[..opening], at, end) }
    }
}

// The block ends with ETX, and the next byte is the exclusive-or of every byte after STX up to and
// including that ETX. That byte doesn't belong to the next message.
spec fn passes_check(capture: [u8], block: Block) -> Bool {
  block.start < block.end < capture.size - 1
    and capture[block.end] == etx
    and capture[block.end + 1]
      == framing.check_character_spec(capture[block.start + 1..block.end + 1])
    and not starts_next_message_spec(capture, block.end + 1)
}

spec fn is_faithful(capture: [u8], block: Block, outcome: Outcome) -> Bool {
  match outcome {
    :accepted(_, readings) => passes_check(capture, block)
      and is_well_formed(capture[block.start + 1..block.end])
      and parser.are_readings_of(capture[block.start + 1..block.end], readings)
      and grammar.has_closing_mark(capture[block.start + 1..block.end])
    :refused(_, :unverified(:no_etx)) => capture.get(block.end) != etx
    :refused(_, :unverified(:no_check_character)) => capture.get(block.end) == etx
      and (block.end + 1 == capture.size or starts_next_message_spec(capture, block.end + 1))
    :refused(_, :unverified(:mismatch(_, _))) => not passes_check(capture, block)
      and not starts_next_message_spec(capture, block.end + 1)
      and capture.get(block.end) == etx
      and block.end + 1 < capture.size
    :refused(origin, :no_identification) => passes_check(capture, block) and origin is none
    :refused(_, :malformed(_)) =>
      passes_check(capture, block) and not is_well_formed(capture[block.start + 1..block.end])
    :refused(origin, :no_closing_mark) => passes_check(capture, block)
      and origin is not none
      and is_well_formed(capture[block.start + 1..block.end])
      and not grammar.has_closing_mark(capture[block.start + 1..block.end])
  }
}

// The earlier message has a line, an ETX and a byte after that. One NAK then leads to the block.
// If that message was refused, there's no sign of another meter inside it.
spec fn repeated_line_spec(capture: [u8], earlier: Message, block: Block) -> [u8]? {
  Block { start, end } = earlier.block
  line = (try earlier.origin()).meter()
  is_repeat = start < end < capture.size
    and capture[end] == etx
    and repeats.has_lone_nak_spec(capture, end + 2, block.start)
    and (earlier.outcome is :accepted(_, _)
      or not repeats.may_hold_other_meter_spec(capture[start + 1..end], line))
  if is_repeat { line } else { none }
}

// A repeat has the earlier message's line. Any other message has the line before its block, if any.
spec fn is_attributed(capture: [u8], earlier: Message?, message: Message) -> Bool {
  if earlier is some(repeated)
      and repeated_line_spec(capture, repeated, message.block) is some(line) {
    message.is_repeat() and message.origin() == Origin.repeat(line)
  } else {
    not message.is_repeat()
      and identification.is_meter_of(capture[..message.block.start], message.own_line())
  }
}
