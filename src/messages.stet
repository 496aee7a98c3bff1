// Decodes a capture into messages, each of which gives all of its readings or none.
part messages_spec, messages_lemmas

import ./framing { Block }
import ./grammar { is_well_formed }
import ./identification { Identification }
import ./noise
import ./parser { Malformed, Reading }
import ./protocol { etx, stx }
import ./repeats

// A repeat has no identification line of its own, so its `meter` is that of the message before it.
pub data Message { block: Block, meter: Identification?, is_repeat: Bool, outcome: Outcome }
pub type Outcome = accepted(List<Reading>) | refused(Refusal)

pub type Refusal =
  | unverified(CheckFailure)
  | no_identification
  | malformed(Malformed)  // Its offset counts from the byte after STX.
  | no_closing_mark

pub type CheckFailure = no_etx | no_check_character | mismatch(sent: u8, computed: u8)

// The offset of the message's own identification line, or of STX if it has none.
pub fn Message.start(self) -> Size {
  if @is_repeat { @block.start } else { @meter?.start else @block.start }
}

// The offset after the check character, or where the message was cut off.
pub fn Message.end(self) -> Int {
  match @outcome {
    :refused(:unverified(:no_etx)) => @block.end
    :refused(:unverified(:no_check_character)) => @block.end + 1
    else => @block.end + 2
  }
}

pub fn decode(capture: [u8]) -> List<Message> {
  claim every message in result {
    framing.is_block(capture, message.block)
      and is_faithful(capture, message.block, message.meter, message.outcome)
  }

  // No readings come from a block that lacks its closing ! or its right check character.
  claim every message in result {
    if message.outcome is :accepted(_) {
      passes_check(capture, message.block)
        and grammar.has_closing_mark(capture[message.block.start + 1..message.block.end])
    }
  }

  claim every i, message in result { is_attributed(capture, result.get(i - 1), message) }

  claim every message in result {
    if message.meter is some(meter) { parser.is_printable(meter.line) }
  }

  // No message is lost, whatever came before it, and none is given twice.
  claim every at in 0..capture.size {
    if framing.opens_block(capture, at) {
      any message in result { message.block.start == at }
    }
  }

  claim every i in 1..result.size { result[i - 1].block.start < result[i].block.start }

  // No byte is part of two messages, unless the first was cut off before its ETX.
  claim every i in 1..result.size {
    result[i - 1].outcome is :refused(:unverified(:no_etx))
      or result[i - 1].end() <= result[i].start()
  }

  // Between a repeat and the end of the message before it, there's only filler and the one NAK.
  claim every i in 1..result.size {
    if result[i].is_repeat {
      repeats.has_lone_nak_spec(capture, result[i - 1].end(), result[i].start())
    }
  }

  var decoded = List<Message>()
  blocks = framing.find_blocks(capture)
  for index, block in blocks {
    invariant decoded.size == index and every i in 0..index { decoded[i].block == blocks[i] }

    repeated = if decoded.last() is some(earlier) {
      repeated_meter(capture, earlier, block)
    } else {
      none
    }

    meter = repeated else identification.find(capture[..block.start])
    outcome = decode_block(capture, block, meter)
    decoded.push(Message { block, meter, is_repeat: repeated is not none, outcome })
  }

  decoded
}

// Returns the earlier message's line if the block is a repeat of it.
fn repeated_meter(capture: [u8], earlier: Message, block: Block) -> Identification? {
  require earlier.block.start < earlier.block.end and block.start < capture.size
  claim result == if is_repeat_of(capture, earlier, block) { earlier.meter } else { none }

  Block { start, end } = earlier.block
  meter = try earlier.meter
  if capture.get(end) != etx or not repeats.has_lone_nak(capture, end + 2, block.start) {
    return none
  }

  // If a meter is cut off and the next one's STX is lost, their blocks run together. What's sent
  // again is then the second meter's block, which mustn't be shown under the first one's name.
  if earlier.outcome is :refused(_)
      and repeats.may_hold_other_meter(capture[start + 1..end], meter.line) {
    return none
  }

  meter
}

fn decode_block(capture: [u8], block: Block, meter: Identification?) -> Outcome {
  require block.start < block.end <= capture.size
  claim is_faithful(capture, block, meter, result)

  if check_failure(capture, block) is some(failure) { return :refused(:unverified(failure)) }
  if meter is none { return :refused(:no_identification) }

  data = capture[block.start + 1..block.end]
  readings = parser.parse(data) catch malformed { return :refused(:malformed(malformed)) }

  // Damage can put an ETX in the middle of a block, and the next byte may happen to pass for the
  // check character. Only the closing ! shows that the block is whole.
  if parser.has_closing_mark(data) { :accepted(readings) } else { :refused(:no_closing_mark) }
}

fn check_failure(capture: [u8], block: Block) -> CheckFailure? {
  require block.start < block.end
  claim (result is none) == passes_check(capture, block)

  if capture.get(block.end) != etx { return :no_etx }
  sent = capture.get(block.end + 1) else return :no_check_character
  if starts_next_message(capture, block.end + 1) { return :no_check_character }

  computed = framing.check_character(capture[block.start + 1..block.end + 1])
  if sent == computed { none } else { :mismatch(sent, computed) }
}

// If a slash after ETX begins a request or the next block's identification line, the capture has
// lost a byte. That may have been the check character, so even a slash that matches can't be it.
fn starts_next_message(capture: [u8], at: Size) -> Bool {
  require at < capture.size
  claim result == starts_next_message_spec(capture, at)

  if capture[at] != '/' { return false }
  if protocol.find_request_end(capture, at) is not none { return true }

  opening = framing.find_delimiter(capture, at)
  capture.get(opening) == stx and identification.find(capture[..opening])?.start == at
}
