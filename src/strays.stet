// Searches a gap, which is the bytes between two messages, for what may be the remains of a
// readout, such as an identification line with no data block, or a block that lost its STX.
import ./protocol { filler, find_request_end, is_filler, is_request }

// The byte at `at` is filler, or part of a request.
pub spec fn is_skippable(bytes: [u8], at: Int) -> Bool {
  0 <= at < bytes.size
    and (is_filler(bytes[at]) or any start in 0..=at {
      any end in at + 1..=bytes.size { is_request(bytes, start, end) }
    })
}

// Returns the gap from its first byte that's neither filler nor part of a request, or none if it
// has no such byte.
pub fn find(gap: [u8]) -> [u8]? {
  spec skipped = gap.size - (result?.size else 0)
  claim every at in 0..skipped { is_skippable(gap, at) }
  claim if result is some(stray) {
    0 <= skipped < gap.size and stray == gap[skipped..] and not is_skippable(gap, skipped)
  }

  var next = gap.skip(0, filler)
  while find_request_end(gap, next) is some(end) {
    invariant every at in 0..next { is_skippable(gap, at) }
    invariant every start in 0..next {
      every later in next + 1..=gap.size { not is_request(gap, start, later) }
    }

    next = gap.skip(end, filler)
  }

  if next == gap.size { none } else { gap[next..] }
}

test "filler and requests aren't stray" {
  expect find(each("", "\r\n \0", "/?!\r\n", "\0\0/?!\r\n/?00471100!\r\n")) == none
}

test "anything else is stray" {
  stray = each("x", "/ISK5MT\r\n", "/?12", "1.8.0(1)\r\n")
  expect find("\r\n/?!\r\n{stray}") == stray.bytes
}
