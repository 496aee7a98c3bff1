// Parses a data block into its readings, such as 1.8.0(001234.50*kWh).
import ./grammar { is_well_formed, place_at }

// Every part is a slice of the block, and is never converted to a number. The address is empty if
// the meter sent none, as it does for a register's second value. `open` and `close` are the offsets
// of the parentheses in the block.
pub data Reading { address: [u8], value: [u8], unit: [u8]?, open: Size, close: Size }

pub table Mistake | message: Str {
  unprintable     | "a byte that isn't printable ASCII"
  no_value        | "expected a value in parentheses"
  unclosed        | "expected a closing parenthesis"
  after_end       | "data after the closing !"
}

// `at` is an offset in the block.
pub data Malformed { mistake: Mistake, at: Size }

const separators = ascii_set("\r\n ")
const address_bytes = ascii_set_where(c => c is ' '..='~' and c is not '(' | ')' | '!')

// The standard also bans / and ! here, but meters send dates like 06/01/27 and units like m3/h.
const value_bytes = ascii_set_where(c => c is ' '..='~' and c is not '(' | ')')

pub spec fn is_printable(bytes: [u8]) -> Bool {
  every byte in bytes { byte is ' '..='~' }
}

pub spec fn Reading.is_printable(self) -> Bool {
  is_printable(@address)
    and is_printable(@value)
    and (if @unit is some(unit) { is_printable(unit) })
}

// The block has this reading, byte for byte, and the value ends at the first asterisk.
pub spec fn is_as_sent(block: [u8], reading: Reading) -> Bool {
  Reading { address, value, unit, open, close } = reading
  address.size <= open < close < block.size
    and block[open - address.size..open] == address
    and block[open] == '('
    and block[close] == ')'
    and (every at in open..close { block[at] != ')' })
    and is_split(block[open + 1..close], value, unit)
    and reading.is_printable()
}

spec fn is_split(inside: [u8], value: [u8], unit: [u8]?) -> Bool {
  not value.has('*') and match unit {
    some(sent) => inside == value + ['*'] + sent
    none => inside == value
  }
}

// The address is all that lies between `from` and its parenthesis, less the leading separators.
spec fn has_whole_address(block: [u8], from: Int, reading: Reading) -> Bool {
  start = reading.open - reading.address.size
  0 <= from <= start < block.size
    and (every at in from..start { block[at] is '\r' | '\n' | ' ' })
    and block[start] is not '\r' | '\n' | ' '
}

// There's one reading for each opening parenthesis, in order, and each is as it was sent.
pub spec fn are_readings_of(block: [u8], readings: [Reading]) -> Bool {
  (every reading in readings { is_as_sent(block, reading) })
    and (readings.is_empty() or has_whole_address(block, 0, readings[0]))
    and (every i in 1..readings.size {
      has_whole_address(block, readings[i - 1].close + 1, readings[i])
    })
    and (every at in 0..block.size {
      if block[at] == '(' {
        any reading in readings { reading.open == at }
      }
    })
}

// Takes the bytes between STX and ETX.
pub fn parse(block: [u8]) -> List<Reading> {
  claim succeeds == is_well_formed(block)
  claim if succeeds { are_readings_of(block, result) }

  var readings = List<Reading>(), at = block.skip(0, separators)
  proof grammar.stays(block, 0, at, :between_readings)
  while at < block.size and block[at] != '!' {
    invariant place_at(block, at) is :between_readings
    invariant at
      == block.skip(if readings.last() is some(last) { last.close + 1 } else { 0 }, separators)

    reading = parse_reading(block, at)
    readings.push(reading)
    at = block.skip(reading.close + 1, separators)
    proof grammar.stays(block, reading.close + 1, at, :between_readings)
  }

  if at < block.size {
    rest = block.skip(at + 1, separators)
    proof grammar.stays(block, at + 1, rest, :after_end)
    proof grammar.stays_broken(block, rest + 1)
    if rest < block.size { fail Malformed { mistake: :after_end, at: rest } }
  }

  readings
}

pub fn has_closing_mark(block: [u8]) -> Bool {
  claim result == grammar.has_closing_mark(block)

  block.trim_end_chars(separators).last() == '!'
}

fn parse_reading(block: [u8], start: Size) -> Reading {
  proved require start < block.size and not separators.has(block[start]) and block[start] != '!'
  proved require place_at(block, start) is :between_readings
  claim if succeeds {
    place_at(block, result.close + 1) is :between_readings
  } else {
    not is_well_formed(block)
  }

  claim if succeeds {
    is_as_sent(block, result) and result.open - result.address.size == start
  }

  claim if succeeds {
    every at in start..=result.close {
      if block[at] == '(' { at == result.open }
    }
  }

  open = block.skip(start, address_bytes)
  prove open == start or place_at(block, open) is :in_address

  proof grammar.stays_broken(block, open + 1)
  if block.get(open) != '(' { fail malformed(block, open, :no_value) }

  close = block.skip(open + 1, value_bytes)
  proof grammar.stays(block, open + 1, close, :in_parentheses)
  proof grammar.stays_broken(block, close + 1)
  if block.get(close) != ')' { fail malformed(block, close, :unclosed) }

  (value, unit) = block[open + 1..close].cut('*')
  Reading { address: block[start..open], value, unit, open, close }
}

// Blames the byte at `at` if it has no place anywhere in a block, and otherwise the syntax.
fn malformed(block: [u8], at: Size, mistake: Mistake) -> Malformed {
  is_unprintable = block.get(at) is some(byte) and byte is not ' '..='~' | '\r' | '\n'
  Malformed { mistake: if is_unprintable { :unprintable } else { mistake }, at }
}
