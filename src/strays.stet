// Finds bytes between messages that may be the remains of a readout, such as an identification line
// with no data block, or a block that lost its STX.
import ./identification { filler }

const device_address_bytes = ascii_set_where(c => c is '0'..='9' | 'A'..='Z' | 'a'..='z' | ' ')

// Returns the gap from its first byte that's neither filler nor part of a request, or none if it
// has no such byte.
pub fn find(gap: [u8]) -> [u8]? {
  var rest = gap.trim_start_chars(filler)
  while without_request(rest) is some(after) { rest = after.trim_start_chars(filler) }
  if rest.is_empty() { none } else { rest }
}

// A capture of both directions has the reader's request, /?! or /?ADDRESS!, before each readout.
fn without_request(bytes: [u8]) -> [u8]? {
  address = try bytes.strip_prefix("/?")
  address.trim_start_chars(device_address_bytes).strip_prefix("!")
}

test "filler and requests aren't stray" {
  expect find(each("", "\r\n \0", "/?!\r\n", "\0\0/?!\r\n/?00471100!\r\n")) == none
}

test "anything else is stray" {
  stray = each("x", "/ISK5MT\r\n", "/?12", "1.8.0(1)\r\n")
  expect find("\r\n/?!\r\n{stray}") == stray.bytes
}
