// Finds the data blocks in a capture, and works out their check characters.
import ./protocol { etx, stx }

// Where a data block lies in its capture. `start` is the offset of its STX. `end` is the offset of
// its ETX, or if it was cut off, of the next STX or the end of the capture.
pub data Block { start: Size, end: Size }

// An STX that comes right after an ETX is a check character, so it opens nothing.
pub spec fn opens_block(capture: [u8], at: Int) -> Bool {
  0 <= at < capture.size and capture[at] == stx and (at == 0 or capture[at - 1] != etx)
}

pub spec fn is_block(capture: [u8], block: Block) -> Bool {
  opens_block(capture, block.start)
    and block.start < block.end <= capture.size
    and (every at in block.start + 1..block.end { capture[at] != stx and capture[at] != etx })
    and (block.end == capture.size or capture[block.end] == stx or capture[block.end] == etx)
}

// Whether a block starts at a byte depends only on that byte and the one before it, so no damage
// further back can hide a block.
pub fn find_blocks(capture: [u8]) -> List<Block> {
  claim every block in result { is_block(capture, block) }
  claim every at in 0..capture.size {
    if opens_block(capture, at) {
      any block in result { block.start == at }
    }
  }

  claim every i in 1..result.size { result[i - 1].start < result[i].start }

  var blocks = List<Block>()
  for at, byte in capture {
    if byte == stx and (at == 0 or capture[at - 1] != etx) {
      blocks.push(Block { start: at, end: find_delimiter(capture, at) })
    }
  }

  blocks
}

// Returns the offset of the first STX or ETX after `start`, or the capture's size if there's none.
pub fn find_delimiter(capture: [u8], start: Size) -> Size {
  require start < capture.size

  var end = start + 1
  while end < capture.size and capture[end] != stx and capture[end] != etx { end += 1 }
  end
}

pub spec fn check_character_spec(bytes: [u8]) -> u8 {
  last = bytes.last() else return 0
  check_character_spec(bytes[..bytes.size - 1]) ^ last
}

// Takes the bytes after STX, up to and including ETX.
pub fn check_character(covered: [u8]) -> u8 {
  claim result == check_character_spec(covered)

  var check: u8 = 0
  for byte in covered { check ^= byte }

  check
}

// Changing one byte always changes the exclusive-or.
pub proof fn xor_shows_change(sent: [u8], arrived: [u8], at: Int) {
  require sent.size == arrived.size and at >= 0
  require every other in 0..sent.size { (arrived[other] != sent[other]) == (other == at) }
  claim (check_character_spec(arrived) != check_character_spec(sent)) == (at < sent.size)

  if sent.size > 0 {
    xor_shows_change(sent[..sent.size - 1], arrived[..sent.size - 1], at)
  }
}
