// Builds captures for the tests, with none of the decoder's code.

// STX, the data, ETX and the check character.
pub fn data_block(data: [u8]) -> List<u8> {
  var check: u8 = 0x03
  for byte in data { check ^= byte }
  concat([[0x02], data, [0x03, check]])
}

pub fn readout(meter: Str, data: [u8]) -> List<u8> { concat([meter, "\r\n", data_block(data)]) }

// A good readout with one reading, C.1, whose two characters are chosen to give this check.
pub fn readout_with_check(meter: Str, check: u8) -> List<u8> {
  for first in "01AB".bytes {
    for second in 0x40..0x7f {
      candidate = readout(meter, concat(["C.1(", [first, u8(second)], ")\r\n!\r\n"]))
      if candidate.last() == check { return candidate }
    }
  }

  panic("no value gives the check character {check}")
}
