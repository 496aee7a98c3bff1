// Decodes a capture into messages, each of which gives all of its readings or none.
import ./framing { Block }
import ./grammar { is_well_formed }
import ./identification { Identification }
import ./noise
import ./parser { Malformed, Reading }
import ./protocol { etx, stx }
import ./repeats

// A repeat has no identification line of its own, so its `meter` is that of the message before it.
pub data Message { block: Block, meter: Identification?, is_repeat: Bool, outcome: Outcome }
pub type Outcome = accepted(List<Reading>) | refused(Refusal)

pub type Refusal =
  | unverified(CheckFailure)
  | no_identification
  | malformed(Malformed)  // Its offset counts from the byte after STX.
  | no_closing_mark

pub type CheckFailure = no_etx | no_check_character | mismatch(sent: u8, computed: u8)

// The offset of the message's own identification line, or of STX if it has none.
pub fn Message.start(self) -> Size {
  if @is_repeat { @block.start } else { @meter?.start else @block.start }
}

// The offset after the check character, or where the message was cut off.
pub fn Message.end(self) -> Int {
  match @outcome {
    :refused(:unverified(:no_etx)) => @block.end
    :refused(:unverified(:no_check_character)) => @block.end + 1
    else => @block.end + 2
  }
}

// The byte at `at` is the slash of a request, or of some block's identification line.
spec fn starts_next_message_spec(capture: [u8], at: Int) -> Bool {
  (any end in 0..=capture.size { protocol.is_request(capture, at, end) })
    or any opening in 0..capture.size {
      capture[opening] == stx
        and any end in 0..opening { identification.identifies(capture[..opening], at, end) }
    }
}

// The block ends with ETX, and the next byte is the exclusive-or of every byte after STX up to and
// including that ETX. That byte doesn't belong to the next message.
spec fn passes_check(capture: [u8], block: Block) -> Bool {
  block.start < block.end < capture.size - 1
    and capture[block.end] == etx
    and capture[block.end + 1]
      == framing.check_character_spec(capture[block.start + 1..block.end + 1])
    and not starts_next_message_spec(capture, block.end + 1)
}

spec fn is_faithful(capture: [u8], block: Block, meter: Identification?, outcome: Outcome) -> Bool {
  match outcome {
    :accepted(readings) => passes_check(capture, block)
      and meter is not none
      and is_well_formed(capture[block.start + 1..block.end])
      and parser.are_readings_of(capture[block.start + 1..block.end], readings)
      and grammar.has_closing_mark(capture[block.start + 1..block.end])
    :refused(:unverified(:no_etx)) => capture.get(block.end) != etx
    :refused(:unverified(:no_check_character)) => capture.get(block.end) == etx
      and (block.end + 1 == capture.size or starts_next_message_spec(capture, block.end + 1))
    :refused(:unverified(:mismatch(_, _))) => not passes_check(capture, block)
      and not starts_next_message_spec(capture, block.end + 1)
      and capture.get(block.end) == etx
      and block.end + 1 < capture.size
    :refused(:no_identification) => passes_check(capture, block) and meter is none
    :refused(:malformed(_)) =>
      passes_check(capture, block) and not is_well_formed(capture[block.start + 1..block.end])
    :refused(:no_closing_mark) => passes_check(capture, block)
      and meter is not none
      and is_well_formed(capture[block.start + 1..block.end])
      and not grammar.has_closing_mark(capture[block.start + 1..block.end])
  }
}

// The earlier message has a line, an ETX and a byte after that. One NAK then leads to the block.
// If that message was refused, there's no sign of another meter inside it.
spec fn is_repeat_of(capture: [u8], earlier: Message, block: Block) -> Bool {
  Block { start, end } = earlier.block
  earlier.meter is some(meter)
    and start < end < capture.size
    and capture[end] == etx
    and repeats.has_lone_nak_spec(capture, end + 2, block.start)
    and (earlier.outcome is :accepted(_)
      or not repeats.may_hold_other_meter_spec(capture[start + 1..end], meter.line))
}

// A repeat has the earlier message's line. Any other message has the line before its block, if any.
spec fn is_attributed(capture: [u8], earlier: Message?, message: Message) -> Bool {
  if earlier is some(repeated) and is_repeat_of(capture, repeated, message.block) {
    message.is_repeat and message.meter == repeated.meter
  } else {
    not message.is_repeat
      and identification.is_meter_of(capture[..message.block.start], message.meter)
  }
}

pub fn decode(capture: [u8]) -> List<Message> {
  claim every message in result {
    framing.is_block(capture, message.block)
      and is_faithful(capture, message.block, message.meter, message.outcome)
  }

  // No readings come from a block that lacks its closing ! or its right check character.
  claim every message in result {
    if message.outcome is :accepted(_) {
      passes_check(capture, message.block)
        and grammar.has_closing_mark(capture[message.block.start + 1..message.block.end])
    }
  }

  claim every i, message in result { is_attributed(capture, result.get(i - 1), message) }

  claim every message in result {
    if message.meter is some(meter) { parser.is_printable(meter.line) }
  }

  // No message is lost, whatever came before it, and none is given twice.
  claim every at in 0..capture.size {
    if framing.opens_block(capture, at) {
      any message in result { message.block.start == at }
    }
  }

  claim every i in 1..result.size { result[i - 1].block.start < result[i].block.start }

  // No byte is part of two messages, unless the first was cut off before its ETX.
  claim every i in 1..result.size {
    result[i - 1].outcome is :refused(:unverified(:no_etx))
      or result[i - 1].end() <= result[i].start()
  }

  // Between a repeat and the end of the message before it, there's only filler and the one NAK.
  claim every i in 1..result.size {
    if result[i].is_repeat {
      repeats.has_lone_nak_spec(capture, result[i - 1].end(), result[i].start())
    }
  }

  var decoded = List<Message>()
  blocks = framing.find_blocks(capture)
  for index, block in blocks {
    invariant decoded.size == index and every i in 0..index { decoded[i].block == blocks[i] }

    repeated = if decoded.last() is some(earlier) {
      repeated_meter(capture, earlier, block)
    } else {
      none
    }

    meter = repeated else identification.find(capture[..block.start])
    outcome = decode_block(capture, block, meter)
    decoded.push(Message { block, meter, is_repeat: repeated is not none, outcome })
  }

  decoded
}

// Returns the earlier message's line if the block is a repeat of it.
fn repeated_meter(capture: [u8], earlier: Message, block: Block) -> Identification? {
  require earlier.block.start < earlier.block.end and block.start < capture.size
  claim result == if is_repeat_of(capture, earlier, block) { earlier.meter } else { none }

  Block { start, end } = earlier.block
  meter = try earlier.meter
  if capture.get(end) != etx or not repeats.has_lone_nak(capture, end + 2, block.start) {
    return none
  }

  // If a meter is cut off and the next one's STX is lost, their blocks run together. What's sent
  // again is then the second meter's block, which mustn't be shown under the first one's name.
  if earlier.outcome is :refused(_)
      and repeats.may_hold_other_meter(capture[start + 1..end], meter.line) {
    return none
  }

  meter
}

fn decode_block(capture: [u8], block: Block, meter: Identification?) -> Outcome {
  require block.start < block.end <= capture.size
  claim is_faithful(capture, block, meter, result)

  if check_failure(capture, block) is some(failure) { return :refused(:unverified(failure)) }
  if meter is none { return :refused(:no_identification) }

  data = capture[block.start + 1..block.end]
  readings = parser.parse(data) catch malformed { return :refused(:malformed(malformed)) }

  // Damage can put an ETX in the middle of a block, and the next byte may happen to pass for the
  // check character. Only the closing ! shows that the block is whole.
  if parser.has_closing_mark(data) { :accepted(readings) } else { :refused(:no_closing_mark) }
}

fn check_failure(capture: [u8], block: Block) -> CheckFailure? {
  require block.start < block.end
  claim (result is none) == passes_check(capture, block)

  if capture.get(block.end) != etx { return :no_etx }
  sent = capture.get(block.end + 1) else return :no_check_character
  if starts_next_message(capture, block.end + 1) { return :no_check_character }

  computed = framing.check_character(capture[block.start + 1..block.end + 1])
  if sent == computed { none } else { :mismatch(sent, computed) }
}

// If a slash after ETX begins a request or the next block's identification line, the capture has
// lost a byte. That may have been the check character, so even a slash that matches can't be it.
fn starts_next_message(capture: [u8], at: Size) -> Bool {
  require at < capture.size
  claim result == starts_next_message_spec(capture, at)

  if capture[at] != '/' { return false }
  if protocol.find_request_end(capture, at) is not none { return true }

  opening = framing.find_delimiter(capture, at)
  capture.get(opening) == stx and identification.find(capture[..opening])?.start == at
}

// A block and its right check character, with STX at `open` and ETX at `close`.
spec fn is_good_block(capture: [u8], open: Int, close: Int) -> Bool {
  0 <= open < close < capture.size - 1
    and capture[open] == stx
    and is_well_formed(capture[open + 1..close])
    and capture[close] == etx
    and capture[close + 1] == framing.check_character_spec(capture[open + 1..close + 1])
}

// A readout as the standard gives it. Its meter's name is `start..end`, and spaces may pad that.
// Slight noise may lie between the line's CR LF and STX.
spec fn is_good_readout(capture: [u8], start: Int, end: Int, open: Int, close: Int) -> Bool {
  0 <= start
    and start + 5 <= end <= open - 2
    and is_good_block(capture, open, close)
    and grammar.has_closing_mark(capture[open + 1..close])
    and capture[start] == '/'
    and capture[start + 1] is 'A'..='Z'
    and (every at in start + 2..start + 4 { capture[at] is 'A'..='Z' | 'a'..='z' })
    and capture[start + 4] is '0'..='9' | 'A'..='Z' | ' '
    and (every at in start + 5..end { capture[at] is ' '..='~' and capture[at] != '/' })
    and capture[end - 1] != ' '
    and (any feed in end + 1..open {
      (every at in end..feed - 1 { capture[at] == ' ' })
        and capture[feed - 1] == '\r'
        and capture[feed] == '\n'
    })
    and (every at in end..open { capture[at] is not '/' | 0x02 | 0x03 | 0x15 })
    and noise.is_slight(capture[end..open])
}

// Whatever comes before a good readout, and whatever slight noise comes before its STX, it gives
// its readings under its meter's name.
pub proof fn good_readout_is_never_lost(
  capture: [u8],
  start: Size,
  end: Size,
  open: Size,
  close: Size,
) {
  require is_good_readout(capture, start, end, open, close)

  // A name that closes the parenthesis of a reading that was cut off looks just like a reading.
  require not identification.is_opened_earlier_spec(capture[..open], start)
    or every at in start..end { capture[at] != ')' }

  // What comes after it matters only if that could make a check character of / start a message.
  require capture[close + 1] != '/'
    or close + 2 == capture.size
    or capture[close + 2] is not '?' | 'A'..='Z' | 'a'..='z'

  claim any message in decode(capture) {
    message.outcome is :accepted(readings)
      and parser.are_readings_of(capture[open + 1..close], readings)
      and message.meter is some(meter)
      and meter.start == start
      and meter.line == capture[start..end]
  }

  prove identification.identifies(capture[..open], start, end)

  grammar.has_no_control_byte(capture[open + 1..close])
}

// A block that has a line of its own is never taken for a repeat, and shown under another name.
pub proof fn own_line_is_kept(capture: [u8], open: Size, start: Size, end: Size) {
  require open < capture.size and identification.identifies(capture[..open], start, end)
  claim every message in decode(capture) {
    if message.block.start == open {
      not message.is_repeat and message.meter is some(meter) and meter.line == capture[start..end]
    }
  }
}

// A request starts a new session, so no repeat follows a refused block that holds one.
pub proof fn request_rules_out_repeat(capture: [u8], index: Size, start: Size, end: Size) {
  spec decoded = decode(capture)

  require index + 1 < decoded.size and decoded[index].outcome is :refused(_)

  spec data = capture[decoded[index].block.start + 1..decoded[index].block.end]

  require protocol.is_request(data, start, end)

  claim not decoded[index + 1].is_repeat
}

// However the first block's data and check character were damaged, a good block that's sent after
// NAK gives its own readings, under the line `start..end` that came before the first.
pub proof fn good_repeat_is_never_lost(
  capture: [u8],
  start: Size,
  end: Size,
  first: Block,
  open: Size,
  close: Size,
) {
  require framing.is_block(capture, first) and capture.get(first.end) == etx
  require identification.identifies(capture[..first.start], start, end)
  require not repeats.may_hold_other_meter_spec(
    capture[first.start + 1..first.end],
    capture[start..end],
  )
  require repeats.has_lone_nak_spec(capture, first.end + 2, open)
  require is_good_block(capture, open, close) and grammar.has_closing_mark(capture[open + 1..close])
  require capture[close + 1] != '/'
    or close + 2 == capture.size
    or capture[close + 2] is not '?' | 'A'..='Z' | 'a'..='z'

  claim any message in decode(capture) {
    message.block.start == open
      and message.outcome is :accepted(readings)
      and parser.are_readings_of(capture[open + 1..close], readings)
      and message.meter is some(meter)
      and meter.line == capture[start..end]
  }

  own_line_is_kept(capture, first.start, start, end)
  grammar.has_no_control_byte(capture[open + 1..close])

  decoded = decode(capture)
  prove framing.opens_block(capture, open)

  // No block opens between the two, so they're neighbors.
  prove every at in first.start + 1..open { not framing.opens_block(capture, at) }
  prove every j in 0..decoded.size {
    every i in 0..j { decoded[i].block.start < decoded[j].block.start }
  }

  prove every i in 0..decoded.size {
    if decoded[i].block.start == open { i > 0 and decoded[i - 1].block.start == first.start }
  }
}

// A changed byte in a block gives no table, even if it looks like STX or ETX. The one exception is
// an ETX after the last reading, which leaves the table as it was sent.
pub proof fn changed_byte_is_caught(sent: [u8], capture: [u8], open: Size, close: Size, at: Size) {
  require open < at < close < sent.size - 1 and is_good_block(sent, open, close)
  require capture.size == sent.size
  require every other in 0..sent.size { (capture[other] != sent[other]) == (other == at) }

  claim every message in decode(capture) {
    if message.block.start == open and message.outcome is :accepted(_) {
      capture[at] == etx and every later in at..close { sent[later] != '(' }
    }
  }

  data = sent[open + 1..close]
  grammar.has_no_control_byte(data)

  // An ETX ends the block early. An STX cuts it off, and any other byte fails the check.
  if capture[at] == etx {
    block = Block { start: open, end: at }
    prove every other: Block {
      if other.start == open and framing.is_block(capture, other) { other == block }
    }

    if grammar.has_closing_mark(capture[open + 1..at]) {
      if is_well_formed(capture[open + 1..at]) { grammar.mark_is_last(data, at - open - 1) }
    }
  } else {
    framing.xor_shows_change(sent[open + 1..close + 1], capture[open + 1..close + 1], at - open - 1)
    prove every other: Block {
      if other.start == open and framing.is_block(capture, other) {
        not passes_check(capture, other)
      }
    }
  }
}
