// Groups a readout's readings into registers. A register is a reading with an address, and the
// readings without one that follow it. These are its parts, numbered from 1.
import ./registers { Reading }

// `address` is the register's, and the value and the unit are the part's own.
pub data Part { address: [u8], number: Int, value: [u8], unit: [u8] }

// The index of the reading that starts the register of the reading at `at`.
pub spec fn register_start(readings: [Reading], at: Int) -> Int {
  claim if 0 <= at < readings.size { 0 <= result <= at }

  if 0 < at < readings.size and readings[at].address.is_empty() {
    register_start(readings, at - 1)
  } else {
    at
  }
}

pub fn list(readings: [Reading]) -> List<Part> {
  claim result.size == readings.size
  claim every at, part in result {
    part.address == readings[register_start(readings, at)].address
      and part.number == at - register_start(readings, at) + 1
      and part.value == readings[at].value
      and part.unit == (readings[at].unit else [])
  }

  var parts = List<Part>(), start = 0
  for at, reading in readings {
    if not reading.address.is_empty() { start = at }
    address = readings[start].address
    parts.push(Part {
      address,
      number: at - start + 1,
      value: reading.value,
      unit: reading.unit else [],
    })
  }

  parts
}
