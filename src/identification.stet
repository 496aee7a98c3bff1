// Finds the line with which a meter names itself, such as /ISK5MT174-0001.
import ./framing { etx }

const ack: u8 = 0x06
const acknowledgement_size = 4

// Line ends, and what an idle line leaves in a capture.
pub const filler = ascii_set_where(c => c is 0 | '\r' | '\n' | ' ')

// `start` is the offset of the line's slash.
pub data Identification { start: Size, line: [u8] }

// Takes all that precedes a block's STX. It reads backward from there, so that it doesn't matter
// what's in front of the slash, which may be a check character or half of a line that was cut off.
pub fn find(before: [u8]) -> Identification? {
  claim if result is some(found) {
    found.start + found.line.size < before.size
      and before[found.start..found.start + found.line.size] == found.line
  }

  head = without_acknowledgement(before)
  end = head.trim_end_chars(filler).size
  if not head[end..].has('\n') { return none }

  // A slash inside parentheses is part of a reading, as in (500*imp/kWh).
  var is_in_parentheses = false
  for start in reverse 0..end {
    byte = head[start]
    if byte is not ' '..='~' { break }
    if byte is '(' | ')' { is_in_parentheses = byte == ')' }

    line = head[start..end]
    if is_in_parentheses or not starts_with_maker(line) { continue }

    // A reading that was cut off has lost its closing parenthesis, so there only the line's form
    // tells the rest of a unit, such as /kWh, from the next meter's name.
    if not has_usual_form(line) and ends_inside_reading(head[..start]) { return none }
    return Identification { start, line }
  }

  none
}

// A capture of both directions has the reader's answer, such as ACK 050, before the data block.
fn without_acknowledgement(before: [u8]) -> [u8] {
  trimmed = before.trim_end_chars(filler)
  if is_acknowledgement(trimmed.last_items(acknowledgement_size)) {
    before[..trimmed.size - acknowledgement_size]
  } else {
    before
  }
}

fn is_acknowledgement(bytes: [u8]) -> Bool {
  bytes.size == acknowledgement_size
    and bytes[0] == ack
    and bytes[1..].all(byte => byte.is_digit() or byte.is_letter())
}

// A slash and the maker's three letters.
fn starts_with_maker(line: [u8]) -> Bool {
  line.size >= 4 and line[0] == '/' and line[1..4].all(byte => byte.is_letter())
}

// The maker starts with a capital, and is followed by the character that gives the baud rate.
fn has_usual_form(line: [u8]) -> Bool {
  line.size >= 5 and line[1] is 'A'..='Z' and line[4] is '0'..='9' | 'A'..='Z' | ' '
}

// Whether the last line has a parenthesis that's still open, and isn't a check character.
fn ends_inside_reading(bytes: [u8]) -> Bool {
  for at in reverse 0..bytes.size {
    if bytes[at] == '(' { return at == 0 or bytes[at - 1] != etx }
    if bytes[at] == ')' or bytes[at] is not ' '..='~' { break }
  }

  false
}
