// Decodes a capture into messages, each of which gives all of its readings or none.
part messages_spec, messages_lemmas

import ./framing { Block }
import ./grammar { is_well_formed }
import ./identification { Identification }
import ./noise
import ./parser { Malformed, Reading }
import ./protocol { etx, stx }
import ./repeats

pub data Message { block: Block, outcome: Outcome }

// Only a refused message can have come from no known meter.
pub type Outcome = accepted(Origin, List<Reading>) | refused(Origin?, Refusal)

// How a message's meter is known. A repeat takes just the text of the earlier message's line.
pub type Origin = own_line(Identification) | repeat(line: [u8])

pub type Refusal =
  | unverified(CheckFailure)
  | no_identification
  | malformed(Malformed)  // Its offset counts from the byte after STX.
  | no_closing_mark

pub type CheckFailure = no_etx | no_check_character | mismatch(sent: u8, computed: u8)

// The text of the meter's line.
pub fn Origin.meter(self) -> [u8] {
  match self {
    :own_line(own) => own.line
    :repeat(line) => line
  }
}

pub fn Message.origin(self) -> Origin? {
  match @outcome {
    :accepted(origin, _) => origin
    :refused(origin, _) => origin
  }
}

pub fn Message.own_line(self) -> Identification? {
  if @origin() is some(:own_line(own)) { own } else { none }
}

pub fn Message.is_repeat(self) -> Bool { @origin() is some(:repeat(_)) }

// The offset of the message's own line, or of STX if it has none.
pub fn Message.start(self) -> Size { @own_line()?.start else @block.start }

// The offset after the check character, or where the message was cut off.
pub fn Message.end(self) -> Int {
  match @outcome {
    :refused(_, :unverified(:no_etx)) => @block.end
    :refused(_, :unverified(:no_check_character)) => @block.end + 1
    else => @block.end + 2
  }
}

pub fn decode(capture: [u8]) -> List<Message> {
  claim every message in result {
    framing.is_block(capture, message.block)
      and is_faithful(capture, message.block, message.outcome)
  }

  // No readings come from a block that lacks its closing ! or its right check character.
  claim every message in result {
    if message.outcome is :accepted(_, _) {
      passes_check(capture, message.block)
        and grammar.has_closing_mark(capture[message.block.start + 1..message.block.end])
    }
  }

  claim every i, message in result { is_attributed(capture, result.get(i - 1), message) }

  claim every message in result {
    if message.origin() is some(origin) { parser.is_printable(origin.meter()) }
  }

  // No message is lost, whatever came before it, and none is given twice.
  claim every at in 0..capture.size {
    if framing.opens_block(capture, at) {
      any message in result { message.block.start == at }
    }
  }

  claim every i in 1..result.size { result[i - 1].block.start < result[i].block.start }

  // No byte is part of two messages, unless the first was cut off before its ETX.
  claim every i in 1..result.size {
    result[i - 1].outcome is :refused(_, :unverified(:no_etx))
      or result[i - 1].end() <= result[i].start()
  }

  // Between a repeat and the end of the message before it, there's only filler and the one NAK.
  claim every i in 1..result.size {
    if result[i].is_repeat() {
      repeats.has_lone_nak_spec(capture, result[i - 1].end(), result[i].start())
    }
  }

  blocks = framing.find_blocks(capture)
  var decoded = List<Message>()
  decoded.reserve(blocks.size)
  for index, block in blocks {
    invariant decoded.size == index and every i in 0..index { decoded[i].block == blocks[i] }

    origin: Origin? = if decoded.last() is some(earlier)
        and repeated_line(capture, earlier, block) is some(line) {
      :repeat(line)
    } else {
      identification.find(capture[..block.start]).map(own => Origin.own_line(own))
    }

    decoded.push(Message { block, outcome: decode_block(capture, block, origin) })
  }

  decoded
}

// Returns the earlier message's line if the block is a repeat of it.
fn repeated_line(capture: [u8], earlier: Message, block: Block) -> [u8]? {
  require earlier.block.start < earlier.block.end and block.start < capture.size
  claim result == repeated_line_spec(capture, earlier, block)

  Block { start, end } = earlier.block
  line = (try earlier.origin()).meter()
  if capture.get(end) != etx or not repeats.has_lone_nak(capture, end + 2, block.start) {
    return none
  }

  // If a meter is cut off and the next one's STX is lost, their blocks run together. What's sent
  // again is then the second meter's block, which mustn't be shown under the first one's name.
  if earlier.outcome is :refused(_, _)
      and repeats.may_hold_other_meter(capture[start + 1..end], line) {
    return none
  }

  line
}

fn decode_block(capture: [u8], block: Block, origin: Origin?) -> Outcome {
  require block.start < block.end <= capture.size
  claim is_faithful(capture, block, result)
  claim match result {
    :accepted(kept, _) => origin == kept
    :refused(kept, _) => origin == kept
  }

  if check_failure(capture, block) is some(failure) {
    return :refused(origin, :unverified(failure))
  }

  known = origin else return :refused(none, :no_identification)
  data = capture[block.start + 1..block.end]
  readings = parser.parse(data) catch malformed { return :refused(known, :malformed(malformed)) }

  // Damage can put an ETX in the middle of a block, and the next byte may happen to pass for the
  // check character. Only the closing ! shows that the block is whole.
  if parser.has_closing_mark(data) {
    :accepted(known, readings)
  } else {
    :refused(known, :no_closing_mark)
  }
}

fn check_failure(capture: [u8], block: Block) -> CheckFailure? {
  require block.start < block.end
  claim (result is none) == passes_check(capture, block)

  if capture.get(block.end) != etx { return :no_etx }
  sent = capture.get(block.end + 1) else return :no_check_character
  if starts_next_message(capture, block.end + 1) { return :no_check_character }

  computed = framing.check_character(capture[block.start + 1..block.end + 1])
  if sent == computed { none } else { :mismatch(sent, computed) }
}

// If a slash after ETX begins a request or the next block's identification line, the capture has
// lost a byte. That may have been the check character, so even a slash that matches can't be it.
fn starts_next_message(capture: [u8], at: Size) -> Bool {
  require at < capture.size
  claim result == starts_next_message_spec(capture, at)

  if capture[at] != '/' { return false }
  if protocol.find_request_end(capture, at) is not none { return true }

  opening = framing.find_delimiter(capture, at)
  capture.get(opening) == stx and identification.find(capture[..opening])?.start == at
}
