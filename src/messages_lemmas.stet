// What follows from the decoder's claims, for good readouts and repeats and for damaged ones.
part of messages

// A block and its right check character, with STX at `open` and ETX at `close`.
spec fn is_good_block(capture: [u8], open: Int, close: Int) -> Bool {
  0 <= open < close < capture.size - 1
    and capture[open] == stx
    and is_well_formed(capture[open + 1..close])
    and capture[close] == etx
    and capture[close + 1] == framing.check_character_spec(capture[open + 1..close + 1])
}

// A readout as the standard gives it. Its meter's name is `start..end`, and spaces may pad that.
// Slight noise may lie between the line's CR LF and STX.
spec fn is_good_readout(capture: [u8], start: Int, end: Int, open: Int, close: Int) -> Bool {
  0 <= start
    and start + 5 <= end <= open - 2
    and is_good_block(capture, open, close)
    and grammar.has_closing_mark(capture[open + 1..close])
    and capture[start] == '/'
    and capture[start + 1] is 'A'..='Z'
    and (every at in start + 2..start + 4 { capture[at] is 'A'..='Z' | 'a'..='z' })
    and capture[start + 4] is '0'..='9' | 'A'..='Z' | ' '
    and (every at in start + 5..end { capture[at] is ' '..='~' and capture[at] != '/' })
    and capture[end - 1] != ' '
    and (any feed in end + 1..open {
      (every at in end..feed - 1 { capture[at] == ' ' })
        and capture[feed - 1] == '\r'
        and capture[feed] == '\n'
    })
    and (every at in end..open { capture[at] is not '/' | 0x02 | 0x03 | 0x15 })
    and noise.is_slight(capture[end..open])
}

// The check character at `at` is a slash that could also start a request or a meter's line. That's
// the only way in which what follows a good block can lose it.
spec fn may_start_message(capture: [u8], at: Int) -> Bool {
  0 <= at < capture.size - 1
    and capture[at] == '/'
    and capture[at + 1] is '?' | 'A'..='Z' | 'a'..='z'
}

// Whatever comes before a good readout, and whatever slight noise comes before its STX, it gives
// its readings under its meter's name.
pub proof fn good_readout_is_never_lost(
  capture: [u8],
  start: Size,
  end: Size,
  open: Size,
  close: Size,
) {
  require is_good_readout(capture, start, end, open, close)

  // A name that closes the parenthesis of a reading that was cut off looks just like a reading.
  require not identification.is_opened_earlier_spec(capture[..open], start)
    or every at in start..end { capture[at] != ')' }

  require not may_start_message(capture, close + 1)

  claim any message in decode(capture) {
    message.outcome is :accepted(origin, readings)
      and parser.are_readings_of(capture[open + 1..close], readings)
      and origin is :own_line(own)
      and own.start == start
      and origin.meter() == capture[start..end]
  }

  prove identification.identifies(capture[..open], start, end)

  grammar.has_no_control_byte(capture[open + 1..close])
}

// A block that has a line of its own is never taken for a repeat, and shown under another name.
pub proof fn own_line_is_kept(capture: [u8], open: Size, start: Size, end: Size) {
  require open < capture.size and identification.identifies(capture[..open], start, end)
  claim every message in decode(capture) {
    if message.block.start == open {
      not message.is_repeat()
        and message.origin() is some(origin)
        and origin.meter() == capture[start..end]
    }
  }
}

// A request starts a new session, so no repeat follows a refused block that holds one.
pub proof fn request_rules_out_repeat(capture: [u8], index: Size, start: Size, end: Size) {
  spec decoded = decode(capture)

  require index + 1 < decoded.size and decoded[index].outcome is :refused(_, _)

  spec data = capture[decoded[index].block.start + 1..decoded[index].block.end]

  require protocol.is_request(data, start, end)

  claim not decoded[index + 1].is_repeat()
}

// However the first block's data and check character were damaged, a good block that's sent after
// NAK gives its own readings, under the line `start..end` that came before the first.
pub proof fn good_repeat_is_never_lost(
  capture: [u8],
  start: Size,
  end: Size,
  first: Block,
  open: Size,
  close: Size,
) {
  require framing.is_block(capture, first) and capture.get(first.end) == etx
  require identification.identifies(capture[..first.start], start, end)
  require not repeats.may_hold_other_meter_spec(
    capture[first.start + 1..first.end],
    capture[start..end],
  )
  require repeats.has_lone_nak_spec(capture, first.end + 2, open)
  require is_good_block(capture, open, close) and grammar.has_closing_mark(capture[open + 1..close])
  require not may_start_message(capture, close + 1)

  claim any message in decode(capture) {
    message.block.start == open
      and message.outcome is :accepted(origin, readings)
      and parser.are_readings_of(capture[open + 1..close], readings)
      and origin.meter() == capture[start..end]
  }

  own_line_is_kept(capture, first.start, start, end)
  grammar.has_no_control_byte(capture[open + 1..close])

  decoded = decode(capture)
  prove framing.opens_block(capture, open)

  // No block opens between the two, so they're neighbors.
  prove every at in first.start + 1..open { not framing.opens_block(capture, at) }
  prove every j in 0..decoded.size {
    every i in 0..j { decoded[i].block.start < decoded[j].block.start }
  }

  prove every i in 0..decoded.size {
    if decoded[i].block.start == open { i > 0 and decoded[i - 1].block.start == first.start }
  }
}

// A changed byte in a block gives no table, even if it looks like STX or ETX. The one exception is
// an ETX after the closing !, which leaves the table as it was sent.
pub proof fn changed_byte_is_caught(sent: [u8], capture: [u8], open: Size, close: Size, at: Size) {
  require open < at < close < sent.size - 1 and is_good_block(sent, open, close)
  require capture.size == sent.size
  require every other in 0..sent.size { (capture[other] != sent[other]) == (other == at) }

  claim every message in decode(capture) {
    if message.block.start == open and message.outcome is :accepted(_, _) {
      capture[at] == etx
        and grammar.has_closing_mark(sent[open + 1..at])
        and every later in at..close { sent[later] != '(' }
    }
  }

  data = sent[open + 1..close]
  grammar.has_no_control_byte(data)

  // An ETX ends the block early. An STX cuts it off, and any other byte fails the check.
  if capture[at] == etx {
    block = Block { start: open, end: at }
    prove every other: Block {
      if other.start == open and framing.is_block(capture, other) { other == block }
    }

    if grammar.has_closing_mark(capture[open + 1..at]) {
      if is_well_formed(capture[open + 1..at]) { grammar.mark_is_last(data, at - open - 1) }
    }
  } else {
    framing.xor_shows_change(sent[open + 1..close + 1], capture[open + 1..close + 1], at - open - 1)
    prove every other: Block {
      if other.start == open and framing.is_block(capture, other) {
        not passes_check(capture, other)
      }
    }
  }
}
