// Recognizes the reader's NAK, after which a meter sends its block again without its line.
import ./identification { filler, is_filler }

const nak: u8 = 0x15

// From `start` up to `end`, there's one NAK, and otherwise only filler.
pub spec fn has_lone_nak(bytes: [u8], start: Int, end: Int) -> Bool {
  0 <= start and end <= bytes.size and any asked in start..end {
    bytes[asked] == 0x15 and every at in start..end { at == asked or is_filler(bytes[at]) }
  }
}

// Takes the offsets at which one message ends and the next block starts.
pub fn asks_again(capture: [u8], start: Size, end: Size) -> Bool {
  claim result == has_lone_nak(capture, start, end)

  asked = capture.skip(start, filler)
  capture.get(asked) == nak and asked < end <= capture.skip(asked + 1, filler)
}

test "only one NAK, with any filler around it, asks for a block again" {
  before = each("", "\r\n", "\0 ")
  after = each("", "\r\n", "\0 ")
  middle = each("\u{15}", "", "\u{15}\u{15}", "\u{15} \u{15}", "x\u{15}", "\u{15}/?!", "\u{6}")
  gap = "{before}{middle}{after}"
  expect asks_again("x{gap}\u{2}", 1, 1 + gap.size) == (middle == "\u{15}")
}
