// The protocol's small rules: control bytes, filler, requests and acknowledgements.

// A spec writes 0x15 in place of `nak` and 0x06 in place of `ack`, and spells out the code's sets
// and limits too. If it shared a constant with the code, a slip in that would change both, and the
// proof would still pass. The exceptions are `stx` and `etx`, which many specs use, so
// samples.tests builds its captures from their numbers.
pub const stx: u8 = 0x02
pub const etx: u8 = 0x03
const ack: u8 = 0x06
pub const nak: u8 = 0x15

// Line ends, and what an idle line leaves in a capture.
pub const filler = ascii_set_where(c => c is 0 | '\r' | '\n' | ' ')

pub spec fn is_filler(byte: u8) -> Bool { byte is 0 | '\r' | '\n' | ' ' }

const device_address_bytes = ascii_set_where(c => c is '0'..='9' | 'A'..='Z' | 'a'..='z' | ' ')

// A capture of both directions has the reader's request, /?! or /?ADDRESS!, before each readout.
pub spec fn is_request(bytes: [u8], start: Int, end: Int) -> Bool {
  0 <= start
    and start + 3 <= end <= bytes.size
    and bytes[start] == '/'
    and bytes[start + 1] == '?'
    and (every at in start + 2..end - 1 { bytes[at] is '0'..='9' | 'A'..='Z' | 'a'..='z' | ' ' })
    and bytes[end - 1] == '!'
}

// Returns the offset after the request that starts at `start`, or none if none starts there.
pub fn find_request_end(bytes: [u8], start: Size) -> Size? {
  claim if result is some(end) { is_request(bytes, start, end) }
  claim every end in 0..=bytes.size {
    if is_request(bytes, start, end) { result == end }
  }

  if bytes.get(start) != '/' or bytes.get(start + 1) != '?' { return none }
  last = bytes.skip(start + 2, device_address_bytes)
  if bytes.get(last) == '!' { last + 1 } else { none }
}

// A capture of both directions has the reader's answer, such as ACK 050, before the data block.
pub spec fn is_acknowledgement(lead_in: [u8], start: Int) -> Bool {
  0 <= start <= lead_in.size - 4
    and lead_in[start] == 0x06
    and every at in start + 1..start + 4 { lead_in[at] is '0'..='9' | 'A'..='Z' | 'a'..='z' }
}

pub fn starts_with_acknowledgement(bytes: [u8]) -> Bool {
  bytes.size >= 4
    and bytes[0] == ack
    and bytes[1..4].all(byte => byte.is_digit() or byte.is_letter())
}
