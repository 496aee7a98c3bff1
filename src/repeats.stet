// Recognizes the reader's NAK, after which a meter sends its block again without its line.
import ./identification { filler, is_filler }

const nak: u8 = 0x15

// From `start` up to `end`, there's one NAK, and otherwise only filler.
pub spec fn has_lone_nak(bytes: [u8], start: Int, end: Int) -> Bool {
  0 <= start and end <= bytes.size and any asked in start..end {
    bytes[asked] == 0x15 and every at in start..end { at == asked or is_filler(bytes[at]) }
  }
}

// Takes the offsets at which one message ends and the next block starts.
pub fn asks_again(capture: [u8], start: Size, end: Size) -> Bool {
  require end <= capture.size
  claim result == has_lone_nak(capture, start, end)

  if start >= end { return false }
  asked = capture.skip(start, filler)
  capture.get(asked) == nak and asked < end <= capture.skip(asked + 1, filler)
}

// Some line of the data, taken by itself, is an identification line other than `meter`.
pub spec fn names_other_meter(data: [u8], meter: [u8]) -> Bool {
  any start in 0..data.size {
    any end in start + 1..=data.size {
      is_whole_line(data, start, end)
        and identification.find(data[start..end]) is some(other)
        and other.line != meter
    }
  }
}

spec fn is_whole_line(data: [u8], start: Int, end: Int) -> Bool {
  0 <= start < end <= data.size
    and (start == 0 or data[start - 1] == '\n')
    and (every at in start..end - 1 { data[at] != '\n' })
    and data[end - 1] == '\n'
}

// Takes the bytes between STX and ETX, and the identification line that came before them.
pub fn has_other_meter(data: [u8], meter: [u8]) -> Bool {
  claim result == names_other_meter(data, meter)

  var start = 0
  for at, byte in data {
    invariant 0 <= start <= at and (start == 0 or data[start - 1] == '\n')
    invariant every other in start..at { data[other] != '\n' }

    if byte != '\n' { continue }
    if identification.find(data[start..at + 1]) is some(other) and other.line != meter {
      return true
    }

    start = at + 1
  }

  false
}

test "only one NAK, with any filler around it, asks for a block again" {
  before = each("", "\r\n", "\0 ")
  after = each("", "\r\n", "\0 ")
  middle = each("\u{15}", "", "\u{15}\u{15}", "\u{15} \u{15}", "x\u{15}", "\u{15}/?!", "\u{6}")
  gap = "{before}{middle}{after}"
  expect asks_again("x{gap}\u{2}", 1, 1 + gap.size) == (middle == "\u{15}")
}
