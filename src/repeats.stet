// Recognizes the reader's NAK, after which a meter sends its block again without its line.
import ./protocol { filler, is_filler, nak }

// From `start` up to `end`, there's one NAK, and otherwise only filler.
pub spec fn has_lone_nak_spec(bytes: [u8], start: Int, end: Int) -> Bool {
  0 <= start and end <= bytes.size and any asked in start..end {
    bytes[asked] == 0x15 and every at in start..end { at == asked or is_filler(bytes[at]) }
  }
}

// Takes the offsets at which one message ends and the next block starts.
pub fn has_lone_nak(capture: [u8], start: Size, end: Size) -> Bool {
  require end <= capture.size
  claim result == has_lone_nak_spec(capture, start, end)

  if start >= end { return false }
  asked = capture.skip(start, filler)
  capture.get(asked) == nak and asked < end <= capture.skip(asked + 1, filler)
}

// The data holds a request, or what may be the identification line of a meter other than `meter`.
pub spec fn may_hold_other_meter_spec(data: [u8], meter: [u8]) -> Bool {
  any slash in 0..data.size {
    (any end in 0..=data.size { protocol.is_request(data, slash, end) })
      or (data[slash] == '/'
        and may_name_maker(data[slash + 1..])
        and not ends_as_reading(data, slash)
        and not starts_with_line(data[slash..], meter))
  }
}

// From `from` on, a closing parenthesis comes before any opening one, and before the line's end.
spec fn ends_as_reading(data: [u8], from: Int) -> Bool {
  from >= 0 and any close in from..data.size {
    data[close] == ')' and every at in from..close { data[at] is not '(' | '\r' | '\n' }
  }
}

// Takes the bytes between a refused block's STX and ETX, and the line that came before them. It
// doesn't look for a whole line, since the damage that took an STX may have hit the line as well.
pub fn may_hold_other_meter(data: [u8], meter: [u8]) -> Bool {
  claim result == may_hold_other_meter_spec(data, meter)

  var is_closed = false
  for at, byte in reverse data {
    invariant is_closed == ends_as_reading(data, at)

    if byte is '(' | ')' | '\r' | '\n' { is_closed = byte == ')' }
    if byte != '/' { continue }
    if protocol.find_request_end(data, at) is not none { return true }

    // A slash in a reading, as in (500*imp/KVARH), has a closing parenthesis after it.
    if not is_closed
        and may_name_maker(data[at + 1..])
        and not starts_with_line(data[at..], meter) {
      return true
    }
  }

  false
}

// A maker has three letters, and one of them may be damaged. Those of a value don't count.
fn may_name_maker(after_slash: [u8]) -> Bool {
  claim result == any second in 1..min(3, after_slash.size) {
    after_slash[second] is 'A'..='Z' | 'a'..='z'
      and (any first in 0..second { after_slash[first] is 'A'..='Z' | 'a'..='z' })
      and every at in 0..second { after_slash[at] != '(' }
  }

  after_slash.first_items(3).cut('(').0.count(byte => byte.is_letter()) >= 2
}

fn starts_with_line(bytes: [u8], line: [u8]) -> Bool {
  claim result
    == (bytes.starts_with(line) and any feed in line.size..bytes.size {
      bytes[feed] == '\n' and every at in line.size..feed { is_filler(bytes[at]) }
    })

  bytes.starts_with(line) and bytes[line.size..bytes.skip(line.size, filler)].has('\n')
}

test "only one NAK, with any filler around it, asks for a block again" {
  before = each("", "\r\n", "\0 ")
  after = each("", "\r\n", "\0 ")
  middle = each("\u{15}", "", "\u{15}\u{15}", "\u{15} \u{15}", "x\u{15}", "\u{15}/?!", "\u{6}")
  gap = "{before}{middle}{after}"
  expect has_lone_nak("x{gap}\u{2}", 1, 1 + gap.size) == (middle == "\u{15}")
}

test "a request or a name may be another meter, unless it's a reading or the meter's own line" {
  doubtful =
    each("/?!", "(/?1!)", "/ABC5\r)", "/ABC51.8.0(7)", "/A\0C5", "/AB", "/LGZ4Z\r", "/LGZ4(")
  harmless = each("", "/LGZ4\r\n", "/LGZ4  \n", "1/8.0(7)", "F/F(AB)", "/ABC5)", "(\0/JAN\0)")
  expect may_hold_other_meter("{harmless}{doubtful}\n{harmless}", "/LGZ4")
  expect not may_hold_other_meter("{harmless}{harmless}", "/LGZ4")
}
