// Says which data blocks are well formed, a byte at a time. It's only for claims, and shares no
// code with the parser that it judges.

pub type Place = between_readings | in_address | in_parentheses | after_end | broken

pub spec fn after_byte(place: Place, byte: u8) -> Place {
  is_separator = byte is '\r' | '\n' | ' '
  is_text = byte is ' '..='~' and byte is not '(' | ')'
  match place {
    :between_readings | :after_end if is_separator => place
    :between_readings if byte == '!' => :after_end
    :between_readings | :in_address if byte == '(' => :in_parentheses
    :between_readings | :in_address if is_text and byte != '!' => :in_address
    :in_parentheses if byte == ')' => :between_readings
    :in_parentheses if is_text => :in_parentheses
    else => :broken
  }
}

// The place after the first `size` bytes of the block.
pub spec fn place_at(block: [u8], size: Int) -> Place {
  if 0 < size <= block.size {
    after_byte(place_at(block, size - 1), block[size - 1])
  } else {
    :between_readings
  }
}

// Takes the bytes between STX and ETX.
pub spec fn is_well_formed(block: [u8]) -> Bool {
  place_at(block, block.size) is :between_readings | :after_end
}

// The last byte that isn't a separator is the closing !.
pub spec fn has_closing_mark(block: [u8]) -> Bool {
  any mark in 0..block.size {
    block[mark] == '!' and every at in mark + 1..block.size { block[at] is '\r' | '\n' | ' ' }
  }
}

// A run of bytes that each keep the place ends in that place.
pub proof fn stays(block: [u8], from: Int, to: Int, place: Place) {
  require 0 <= from <= to <= block.size
  require place_at(block, from) == place
  require every at in from..to { after_byte(place, block[at]) == place }
  claim place_at(block, to) == place
}

// Nothing that follows a mistake makes up for it.
pub proof fn stays_broken(block: [u8], from: Int) {
  claim if 0 <= from <= block.size and place_at(block, from) is :broken {
    not is_well_formed(block)
  }
}

pub proof fn has_no_control_byte(block: [u8]) {
  require is_well_formed(block)
  claim every at in 0..block.size { block[at] is ' '..='~' | '\r' | '\n' }

  prove every at in 0..block.size { block[at] is ' '..='~' | '\r' | '\n' } by {
    stays_broken(block, at + 1)
  }
}

// If the first `size` bytes are a block with its closing !, no reading comes after them.
pub proof fn mark_is_last(block: [u8], size: Int) {
  require 0 <= size <= block.size and is_well_formed(block)
  require is_well_formed(block[..size]) and has_closing_mark(block[..size])
  claim every at in size..block.size { block[at] != '(' }

  prove every mark in 0..size {
    if block[mark] == '!' and every at in mark + 1..size { block[at] is '\r' | '\n' | ' ' } {
      place_at(block, size) is :after_end
    }
  } by {
    prove every n in mark + 1..=size {
      if block[mark] == '!' and every at in mark + 1..size { block[at] is '\r' | '\n' | ' ' } {
        place_at(block, n) is :after_end | :in_parentheses | :broken
      }
    }
  }

  prove every n in size..=block.size { place_at(block, n) is :after_end | :broken }
  prove every at in size..block.size { block[at] != '(' } by { stays_broken(block, at + 1) }
}
