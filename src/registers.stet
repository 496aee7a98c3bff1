// Groups a readout's readings into registers. A register is a reading with an address, and the
// readings without one that follow it. These are its parts, numbered from 1.
import ./parser { Reading }

// `address` is the register's, and the value and the unit are the part's own.
pub data Part { address: [u8], number: Int, value: [u8], unit: [u8] }

// The index of the reading that starts the register of the reading at `at`.
pub spec fn register_start(readings: [Reading], at: Int) -> Int {
  claim if 0 <= at < readings.size { 0 <= result <= at }

  if 0 < at < readings.size and readings[at].address.is_empty() {
    register_start(readings, at - 1)
  } else {
    at
  }
}

pub fn list(readings: [Reading]) -> List<Part> {
  claim result.size == readings.size
  claim every at, part in result {
    part.address == readings[register_start(readings, at)].address
      and part.number == at - register_start(readings, at) + 1
      and part.value == readings[at].value
      and part.unit == (readings[at].unit else [])
  }

  var parts = List<Part>(), start = 0
  for at, reading in readings {
    invariant start == if at == 0 { 0 } else { register_start(readings, at - 1) }

    if not reading.address.is_empty() { start = at }
    address = readings[start].address
    parts.push(Part {
      address,
      number: at - start + 1,
      value: reading.value,
      unit: reading.unit else [],
    })
  }

  parts
}

// The readings from `start` up to the next one that has an address.
pub spec fn register_at_spec(readings: [Reading], start: Int) -> [Reading] {
  if not 0 <= start < readings.size { return [] }
  next = readings[start + 1..].find_where(reading => not reading.address.is_empty())
  if next is some(later_parts) {
    readings[start..start + 1 + later_parts]
  } else {
    readings[start..]
  }
}

// The parts of the register that starts at `start`.
pub fn register_at(readings: [Reading], start: Size) -> [Reading] {
  require start < readings.size
  claim result == register_at_spec(readings, start)

  var end = start + 1
  while end < readings.size and readings[end].address.is_empty() { end += 1 }
  readings[start..end]
}

pub spec fn are_duplicates_spec(first: [Reading], second: [Reading]) -> Bool {
  first.size == second.size and every at in 0..first.size {
    first[at].address == second[at].address
      and first[at].value == second[at].value
      and (first[at].unit else []) == (second[at].unit else [])
  }
}

// Whether two registers have the same address, values and units. An empty unit counts as none.
pub fn are_duplicates(register: [Reading], other: [Reading]) -> Bool {
  claim result == are_duplicates_spec(register, other)

  if register.size != other.size { return false }

  for at, reading in register {
    if reading.address != other[at].address
        or reading.value != other[at].value
        or (reading.unit else []) != (other[at].unit else []) {
      return false
    }
  }

  true
}
