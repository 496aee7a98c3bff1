// Judges a block's lead-in, which is the bytes between its meter's line and its STX. The speed
// changes there, so noise is likely.
import ./protocol { filler, is_acknowledgement, is_filler, starts_with_acknowledgement }

const max_bytes = 4
const max_letters = 2  // Three could be the maker of a meter whose line lost its slash.

// The byte at `at` is neither filler nor part of a whole acknowledgement.
pub spec fn is_noise(lead_in: [u8], at: Int) -> Bool {
  0 <= at < lead_in.size
    and not is_filler(lead_in[at])
    and every start in at - 3..=at { not is_acknowledgement(lead_in, start) }
}

spec fn count_bytes(lead_in: [u8], end: Int) -> Int {
  range_list(0, end).count(at => is_noise(lead_in, at))
}

spec fn count_letters(lead_in: [u8], end: Int) -> Int {
  range_list(0, end).count(at => is_noise(lead_in, at) and lead_in[at] is 'A'..='Z' | 'a'..='z')
}

// There are up to four bytes of noise, and at most two of them are letters.
pub spec fn is_slight(lead_in: [u8]) -> Bool {
  count_bytes(lead_in, lead_in.size) <= 4 and count_letters(lead_in, lead_in.size) <= 2
}

// All of the noise lies from `start` up to `end`, though filler and acknowledgements may too.
pub data Noise { start: Size, end: Size, bytes: Size, letters: Size }

pub fn Noise.is_slight(self) -> Bool { @bytes <= max_bytes and @letters <= max_letters }

pub fn measure(lead_in: [u8]) -> Noise {
  claim result.is_slight() == is_slight(lead_in)
  claim result.start <= result.end <= lead_in.size
  claim every at in 0..lead_in.size {
    if is_noise(lead_in, at) { result.bytes > 0 and result.start <= at < result.end }
  }

  claim result.bytes == 0 or is_noise(lead_in, result.start)

  var noise = Noise { start: 0, end: 0, bytes: 0, letters: 0 }, acknowledgement_end = 0
  for at, byte in lead_in {
    invariant noise.bytes == count_bytes(lead_in, at)
      and noise.letters == count_letters(lead_in, at)
    invariant noise.start <= noise.end <= at and noise.letters <= noise.bytes <= at
    invariant acknowledgement_end == 0 or is_acknowledgement(lead_in, acknowledgement_end - 4)
    invariant acknowledgement_end < at + 4
    invariant every start in 0..at {
      if is_acknowledgement(lead_in, start) { start + 4 <= acknowledgement_end }
    }

    if starts_with_acknowledgement(lead_in[at..]) { acknowledgement_end = at + 4 }
    if at < acknowledgement_end or filler.has(byte) { continue }
    if noise.bytes == 0 { noise.start = at }
    noise.end = at + 1
    noise.bytes += 1
    if byte.is_letter() { noise.letters += 1 }
  }

  noise
}
