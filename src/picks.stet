// Reads the names that --pick takes, and finds the part of a register that each one names.
import ./registers { register_at_spec }
import ./parser { Reading }

// `text` is the name as it was typed.
pub type Name { pub readonly text: Text, address: Text, part: Size }
  where not address.is_empty() and part >= 1
  claim parser.is_printable(@text.bytes)

pub table BadName | message: LogLine {
  no_address      | "a name has no address"
  unprintable     | "an address isn't printable ASCII"
  bad_part        | "what follows a slash has to be a whole number from 1 up"
}

pub fn parse_names(names: Str) -> List<Name> { names.split(',').map(text => parse_name(text)) }

fn parse_name(text: Str) -> Name {
  (address, digits) = text.cut('/')
  if address.is_empty() { fail BadName.no_address }
  if address.bytes.any(byte => byte is not ' '..='~') { fail BadName.unprintable }

  // A number that's too large for a Size is still a whole number. No register has that many parts.
  part = (digits else "1").bytes.parse_size_clamped() else fail BadName.bad_part
  if part == 0 { fail BadName.bad_part }

  Name { text, address, part }
}

pub type Pick = found(value: [u8], unit: [u8]) | unresolved(Unresolved)
pub type Unresolved = missing | ambiguous

spec fn matches_spec(sent: [u8], wanted: [u8]) -> Bool {
  sent == wanted or sent == wanted + "*255".bytes or any colon in 0..sent.size {
    sent[colon] == ':'
      and (every at in 0..colon { sent[at] != ':' })
      and (sent[colon + 1..] == wanted or sent[colon + 1..] == wanted + "*255".bytes)
  }
}

// The reading at `start` has an address, and so starts a register, and the name matches it.
spec fn is_named(readings: [Reading], start: Int, name: Name) -> Bool {
  0 <= start < readings.size
    and not readings[start].address.is_empty()
    and matches_spec(readings[start].address, name.address.bytes)
}

spec fn is_ambiguous(readings: [Reading], name: Name) -> Bool {
  any first in 0..readings.size {
    any second in 0..readings.size {
      is_named(readings, first, name)
        and is_named(readings, second, name)
        and not registers.are_duplicates_spec(
          register_at_spec(readings, first),
          register_at_spec(readings, second),
        )
    }
  }
}

spec fn has_part(register: [Reading], part: Int, value: [u8], unit: [u8]) -> Bool {
  1 <= part <= register.size
    and register[part - 1].value == value
    and (register[part - 1].unit else []) == unit
}

pub fn find(readings: [Reading], name: Name) -> Pick {
  claim (result is :unresolved(:ambiguous)) == is_ambiguous(readings, name)
  claim if result is :unresolved(:missing) {
    every start in 0..readings.size {
      if is_named(readings, start, name) { register_at_spec(readings, start).size < name.part }
    }
  }

  // A value is never made up, and no register that the name could mean says otherwise.
  claim if result is :found(value, unit) {
    (any start in 0..readings.size { is_named(readings, start, name) })
      and every start in 0..readings.size {
        if is_named(readings, start, name) {
          has_part(register_at_spec(readings, start), name.part, value, unit)
        }
      }
  }

  first = readings.find_where(reading => matches(reading.address, name.address))
    else return :unresolved(:missing)
  register = registers.register_at(readings, first)
  for at in first + 1..readings.size {
    if matches(readings[at].address, name.address)
        and not registers.are_duplicates(registers.register_at(readings, at), register) {
      return :unresolved(:ambiguous)
    }
  }

  reading = register.get(name.part - 1) else return :unresolved(:missing)
  :found(reading.value, reading.unit else [])
}

fn matches(sent: [u8], wanted: [u8]) -> Bool {
  claim result == matches_spec(sent, wanted)

  equals_less_suffix(sent, wanted)
    or (sent.cut(':').1 is some(rest) and equals_less_suffix(rest, wanted))
}

// Some meters end an address with *255 for the current value, as opposed to an earlier month's.
fn equals_less_suffix(address: [u8], wanted: [u8]) -> Bool {
  address == wanted or address.strip_suffix("*255") == wanted
}
