// Finds the line with which a meter names itself, such as /ISK5MT174-0001.
import ./noise
import ./protocol { etx, filler, is_filler }

const printable = ascii_set_where(c => c is ' '..='~')

// `start` is the offset of the line's slash.
pub data Identification { start: Size, line: [u8] }

// The offset after the line's text.
pub fn Identification.end(self) -> Int { @start + @line.size }

// The text ends at `end`, and filler leads from there to a line feed. Nothing after it is a slash,
// STX, ETX or NAK, and any noise is slight.
spec fn ends_last_line(before: [u8], end: Int) -> Bool {
  0 < end < before.size
    and not is_filler(before[end - 1])
    and (any feed in end..before.size {
      before[feed] == '\n' and every at in end..feed { is_filler(before[at]) }
    })
    and (every at in end..before.size { before[at] is not '/' | 0x02 | 0x03 | 0x15 })
    and noise.is_slight(before[end..])
}

// The next parenthesis on the line is a closing one.
spec fn is_closed_later(before: [u8], start: Int, end: Int) -> Bool {
  0 <= start and end <= before.size and any close in start..end {
    before[close] == ')' and every at in start..close { before[at] != '(' }
  }
}

// The previous parenthesis on the line is an opening one, and isn't a check character.
pub spec fn is_opened_earlier_spec(before: [u8], start: Int) -> Bool {
  start <= before.size and any open in 0..start {
    before[open] == '('
      and (open == 0 or before[open - 1] != etx)
      and every at in open + 1..start { before[at] is ' '..='~' and before[at] is not '(' | ')' }
  }
}

spec fn has_usual_form_spec(before: [u8], start: Int, end: Int) -> Bool {
  0 <= start
    and start + 4 < end <= before.size
    and before[start + 1] is 'A'..='Z'
    and before[start + 4] is '0'..='9' | 'A'..='Z' | ' '
}

spec fn may_start_line(before: [u8], start: Int, end: Int) -> Bool {
  0 <= start
    and start + 4 <= end <= before.size
    and before[start] == '/'
    and (every at in start + 1..start + 4 { before[at] is 'A'..='Z' | 'a'..='z' })
    and (not is_closed_later(before, start, end)
      or (not is_opened_earlier_spec(before, start) and has_usual_form_spec(before, start, end)))
}

// `before` is all that precedes a block's STX, and `start..end` is that block's identification
// line.
pub spec fn identifies(before: [u8], start: Int, end: Int) -> Bool {
  ends_last_line(before, end)
    and may_start_line(before, start, end)
    and (every at in start..end { before[at] is ' '..='~' })
    and (every later in start + 1..end { not may_start_line(before, later, end) })
    and (not is_opened_earlier_spec(before, start) or has_usual_form_spec(before, start, end))
}

// `meter` is the block's one identification line, whole, and is none only if there's no such line.
pub spec fn is_meter_of(before: [u8], meter: Identification?) -> Bool {
  (if meter is some(found) {
    identifies(before, found.start, found.start + found.line.size)
      and before[found.start..found.start + found.line.size] == found.line
  })
    and every start in 0..before.size {
      every end in 0..before.size {
        if identifies(before, start, end) {
          meter is some(found) and found.start == start and found.line.size == end - start
        }
      }
    }
}

// Takes all that precedes a block's STX. It reads backward from there, so that it doesn't matter
// what's in front of the slash, which may be a check character or half of a line that was cut off.
pub fn find(before: [u8]) -> Identification? {
  claim is_meter_of(before, result)

  end = try find_line_end(before)

  // A slash inside parentheses is part of a reading, as in (500*imp/kWh).
  var is_closed = false, is_in_parentheses = false
  for start in reverse 0..end {
    invariant is_closed == is_closed_later(before, start, end)
    invariant is_in_parentheses == (is_closed and is_opened_earlier_spec(before, start))
    invariant every later in start..end { not may_start_line(before, later, end) }

    byte = before[start]
    if byte is not ' '..='~' { break }
    if byte is '(' | ')' {
      is_closed = byte == ')'
      is_in_parentheses = is_closed and is_opened_earlier(before, start)
    }

    line = before[start..end]
    if is_in_parentheses or not starts_with_maker(line) { continue }

    // A reading that lost its start or its end has just one parenthesis, so there only the line's
    // form tells the rest of a unit, such as /kWh, from a meter's name.
    if not has_usual_form(line) {
      if is_closed { continue }
      if is_opened_earlier(before, start) { return none }
    }

    return Identification { start, line }
  }

  none
}

// Noise can't be a slash, so the line is the text that has the last one.
fn find_line_end(before: [u8]) -> Size? {
  claim if result is some(end) { ends_last_line(before, end) }
  claim every end in 0..before.size {
    every start in 0..end {
      if ends_last_line(before, end)
          and before[start] == '/'
          and (every at in start..end { before[at] is ' '..='~' }) {
        result == end
      }
    }
  }

  slash =
    try before.find_last_where(byte => byte is '/' | protocol.stx | protocol.etx | protocol.nak)
  if before[slash] != '/' { return none }

  end = before[..before.skip(slash, printable)].trim_end_chars(filler).size
  is_ended = before[end..before.skip(end, filler)].has('\n')
  if is_ended and noise.measure(before[end..]).is_slight() { end } else { none }
}

// A slash and the maker's three letters.
fn starts_with_maker(line: [u8]) -> Bool {
  line.size >= 4 and line[0] == '/' and line[1..4].all(byte => byte.is_letter())
}

// The maker starts with a capital, and is followed by the character that gives the baud rate.
fn has_usual_form(line: [u8]) -> Bool {
  line.size >= 5 and line[1] is 'A'..='Z' and line[4] is '0'..='9' | 'A'..='Z' | ' '
}

// Whether a parenthesis on this line is still open at `start`, and isn't a check character.
fn is_opened_earlier(before: [u8], start: Size) -> Bool {
  require start <= before.size
  claim result == is_opened_earlier_spec(before, start)

  for at in reverse 0..start {
    if before[at] == '(' { return at == 0 or before[at - 1] != etx }
    if before[at] == ')' or before[at] is not ' '..='~' { break }
  }

  false
}
