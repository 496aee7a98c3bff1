// Builds captures for the tests, with none of the decoder's code.

// STX, the data, ETX and the check character.
pub fn data_block(data: [u8]) -> List<u8> {
  var check: u8 = 0x03
  for byte in data { check ^= byte }
  concat([[0x02], data, [0x03, check]])
}

pub fn readout(meter: Str, data: [u8]) -> List<u8> { concat([meter, "\r\n", data_block(data)]) }

// The reading C.1, with two characters that are chosen so that its bytes' exclusive-or is `sum`.
pub fn reading_with_xor(sum: u8) -> List<u8> {
  for first in "01AB".bytes {
    for second in 0x40..0x7f {
      candidate = concat(["C.1(", [first, u8(second)], ")"])
      if data_block(candidate).last() == (sum ^ 0x03) { return candidate }
    }
  }

  panic("no value gives the exclusive-or {sum}")
}

// A good readout with one reading, and this check character.
pub fn readout_with_check(meter: Str, check: u8) -> List<u8> {
  readout(meter, concat([reading_with_xor(check ^ '!' ^ 0x03), "\r\n!\r\n"]))
}

// The reader's NAK, and the block that the meter then sends.
pub fn repeat_of(data: [u8]) -> List<u8> { concat([[0x15], data_block(data)]) }

// Two meters whose blocks run together. `head` is the first, which is cut off, and `opening` is all
// that comes before the second one's STX. That STX is lost, or arrives as `damaged_stx`.
pub fn run_together(head: [u8], opening: [u8], data: [u8], damaged_stx: Str = "") -> List<u8> {
  concat([head, opening, damaged_stx, data_block(data)[1..]])
}
